// Why a grouper that has been reset acts as a new one does. The rules leave no choice of what a
// message does, and only ask whether two run numbers are the same.

part of grouper

// Whether all that can matter later is as it is in `fresh`, but with higher run numbers.
pub spec fn Grouper.is_in_step_with(self, fresh: Grouper, runs: Int) -> Bool {
  @spread == fresh.spread
    and @timeline() == Timeline { ..fresh.timeline(), run: fresh.timeline().run + runs }
    and promises.are_renumbered(@held(), fresh.held(), runs)
    and @offsets.all() == fresh.offsets.all()
    and @qualities.all() == fresh.qualities.all()
}

pub proof fn a_message_keeps_them_in_step(
  was: Grouper,
  now: Grouper,
  fresh_was: Grouper,
  fresh: Grouper,
  runs: Int,
  message: Message,
) {
  require was.is_in_step_with(fresh_was, runs)
  require now.has_taken_in(was, message), fresh.has_taken_in(fresh_was, message)

  claim now.is_in_step_with(fresh, runs)
  claim promises.are_renumbered(
    now.fixes[was.fixes.size..],
    fresh.fixes[fresh_was.fixes.size..],
    runs,
  )
  claim now.late_messages - was.late_messages == fresh.late_messages - fresh_was.late_messages
  claim now.dropped_parts - was.dropped_parts == fresh.dropped_parts - fresh_was.dropped_parts

  prove now.recent_heard() == was.recent_heard() + [message]
  prove fresh.recent_heard() == fresh_was.recent_heard() + [message]
  prove now.timeline() == was.timeline().followed_by(message)
  prove fresh.timeline() == fresh_was.timeline().followed_by(message)
  prove now.offsets.all() == fresh.offsets.all()
  prove now.qualities.all() == fresh.qualities.all()
  prove promises.are_renumbered(
    now.queue.released() + now.held(),
    fresh.queue.released() + fresh.held(),
    runs,
  )
  prove now.queue.released().size == fresh.queue.released().size
}
