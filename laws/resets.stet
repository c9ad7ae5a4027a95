// A grouper that has been reset acts as a new one. `sort_next` in streams.stet has what a reset
// does to a whole sorter.

part of proved

// Resets a grouper, and gives the same inputs to it and to a new one, which it returns. A none is a
// flush. The inputs can stop anywhere, so the two also give each fix at the same time.
pub fn reset_and_compare(edit grouper: Grouper, inputs: [Message?]) -> Grouper {
  claim promises.are_renumbered(grouper.recent_fixes(), result.fixes, grouper.first_run())
  claim grouper.earlier_fixes == (old grouper).fixes + (old grouper).held()
  claim grouper.late_messages == (old grouper).late_messages + result.late_messages
  claim grouper.dropped_parts
    == (old grouper).dropped_parts + (old grouper).parts_waiting() + result.dropped_parts

  var fresh = Grouper.new(grouper.spread)
  grouper.reset(_ => {})
  spec at_reset = grouper
  spec runs = grouper.first_run()
  for input in inputs {
    invariant grouper.carries_on_from(at_reset) and grouper.is_in_step_with(fresh, runs)
    invariant promises.are_renumbered(grouper.recent_fixes(), fresh.fixes, runs)

    // Since the reset, its counts have risen just as the new one's have.
    invariant grouper.late_messages == at_reset.late_messages + fresh.late_messages
      and grouper.dropped_parts == at_reset.dropped_parts + fresh.dropped_parts

    spec was = grouper
    spec fresh_was = fresh
    if input is some(message) {
      grouper.add(message, _ => {})
      fresh.add(message, _ => {})
      proof grouping.a_message_keeps_them_in_step(was, grouper, fresh_was, fresh, runs, message)
    } else {
      grouper.flush(_ => {})
      fresh.flush(_ => {})
    }

    prove grouper.recent_fixes() == was.recent_fixes() + grouper.fixes[was.fixes.size..]
  }

  fresh
}
