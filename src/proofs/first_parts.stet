// Why no part is missed while the messages stay within the spread. A part is only dropped or
// replaced, and a fix only goes without one, once no more messages can come for their tick.

part of promises

spec fn highest_tick(heard: [Message]) -> Int {
  claim every message in heard { message.tick <= result }
  claim result == 0 or any message in heard { message.tick == result }

  last = heard.last() else return 0
  max(highest_tick(heard[..heard.size - 1]), Int(last.tick))
}

// Whether a message with this tick would still be within the spread.
spec fn can_come(heard: [Message], tick: Tick, spread: Int) -> Bool {
  highest_tick(heard) <= tick + spread
}

// A released fix was flushed, or else it has its first parts and nothing can add to them.
spec fn is_final(history: History, spread: Int, fix: Fix) -> Bool {
  was_flushed(history.flushes, fix)
    or (has_first_parts(history.heard, fix)
      and (rules.has_both_parts(fix) or not can_come(history.heard, fix.tick, spread)))
}

// Each tick that a position could still begin has its first parts waiting.
spec fn first_parts_wait(history: History, pending: Pending, spread: Int) -> Bool {
  every tick: Tick {
    if history.timeline().is_before(tick) and can_come(history.heard, tick, spread) {
      rules.part_for(pending.offsets, tick) == first_offset(history.heard, tick)
        and rules.part_for(pending.qualities, tick) == first_quality(history.heard, tick)
    }
  }
}

spec fn first_parts_are_safe(history: History, pending: Pending, spread: Int) -> Bool {
  opaque

  not stays_within(history.heard, spread)
    or ((every fix in history.fixes { is_final(history, spread, fix) })
      and (every fix in pending.fixes { has_first_parts(history.heard, fix) })
      and first_parts_wait(history, pending, spread))
}

proof fn safe_parts_are_not_missed(history: History, pending: Pending, spread: Int) {
  require first_parts_are_safe(history, pending, spread)

  claim no_part_is_missed(history, spread)
}

proof fn a_flush_keeps_parts_safe(history: History, pending: Pending, spread: Int) {
  require first_parts_are_safe(history, pending, spread)
  require no_fix_mixes_ticks(history.after_releasing(pending.fixes))

  claim first_parts_are_safe(
    history.after_flushing(pending.fixes),
    Pending { ..pending, fixes: [] },
    spread,
  )
}

proof fn a_message_keeps_parts_safe(
  history: History,
  before: Pending,
  message: Message,
  spread: Int,
  released: [Fix],
  after: Pending,
) {
  spec was = history.timeline()
  spec all = history.heard + [message]
  spec taken_in = Pending { ..after, fixes: released + after.fixes }

  require first_parts_are_safe(history, before, spread), spread >= 0
  require waiting_parts_were_sent(history.heard, before)
  require rules.has_no_repeats(before.offsets), rules.has_no_repeats(before.qualities)
  require every fix in before.fixes { fix.run == was.run }
  require rules.takes_in(was, before, message, spread, taken_in)
  require rules.releases(was.followed_by(message).run, message.tick, spread, released, after.fixes)

  claim first_parts_are_safe(
    history.after_hearing(message).after_releasing(released),
    after,
    spread,
  )

  if not stays_within(all, spread) { return }
  one_more_stays_within(history, message, spread)

  prove every fix in taken_in.fixes { has_first_parts(all, fix) and fix.run == was.run }

  needed_parts_stay(
    was,
    before.offsets,
    message,
    rules.offset_in(message),
    spread,
    after.offsets,
    highest_tick(all),
  )
  needed_parts_stay(
    was,
    before.qualities,
    message,
    rules.quality_in(message),
    spread,
    after.qualities,
    highest_tick(all),
  )
}

proof fn one_more_stays_within(history: History, message: Message, spread: Int) {
  spec was = history.timeline()

  require stays_within(history.heard + [message], spread), spread >= 0

  claim stays_within(history.heard, spread) and can_come(history.heard, message.tick, spread)
  claim was.followed_by(message).run == was.run
  claim message.body is not :position(_) or was.tick <= message.tick

  newest_tick_was_a_position(history.heard, history.first_run)
}

// A message leaves the first part waiting for each tick that's still ahead, and can still come.
proof fn needed_parts_stay<T: Plain + Equal>(
  was: Timeline,
  before: [Early<T>],
  message: Message,
  said: T?,
  spread: Int,
  after: [Early<T>],
  highest: Int,
) {
  require rules.parts_follow(was, before, message, said, spread, after)
  require rules.has_no_repeats(before), every early in before { early.tick <= highest }
  require message.tick <= highest <= message.tick + spread
  require message.body is not :position(_) or (said is none and was.tick <= message.tick)

  claim every tick: Tick {
    if was.followed_by(message).is_before(tick) and highest <= tick + spread {
      rules.part_for(after, tick)
        == (rules.part_for(before, tick) else if message.tick == tick { said } else { none })
    }
  } by {
    if said is some(part) and was.is_before(message.tick) {
      only_a_spent_tick_is_replaced(
        before,
        Early { tick: message.tick, part },
        spread,
        after,
        highest,
        tick,
      )
    }
  }
}

// When there's no room, the waiting parts and the new one have more ticks than the spread covers.
proof fn only_a_spent_tick_is_replaced<T: Plain + Equal>(
  before: [Early<T>],
  early: Early<T>,
  spread: Int,
  after: [Early<T>],
  highest: Int,
  tick: Tick,
) {
  require rules.finds_a_place(before, early, spread, after)
  require rules.has_no_repeats(before), every other in before { other.tick <= highest }
  require early.tick <= highest <= early.tick + spread, highest <= tick + spread

  claim rules.part_for(after, tick)
    == (rules.part_for(before, tick) else if early.tick == tick { early.part } else { none })

  if rules.part_for(before, early.tick) is none
      and every other in before { highest <= other.tick + spread } {
    pigeonhole_in_range(before + [early], other => other.tick, highest - spread, highest + 1)
  }
}
