// Lemmas that say why the rules keep the promises.

part of promises

// What else has to be true between one message and the next, for the promises to go on being kept.
pub spec fn can_be_kept(history: History, pending: Pending, spread: Int) -> Bool {
  held = pending.fixes
  (every fix in held { history.timeline().is_just_after(fix, spread) })
    and held.size <= spread + 1
    and held.all_distinct(fix => fix.tick)
    and none_is_ahead(history.after_releasing(held))
    and waiting_parts_were_sent(history.heard, pending)
    and first_parts_are_safe(history, pending, spread)
}

// It's enough to place a message by the rules, and to release the fixes before the first that isn't
// due.
pub proof fn a_message_keeps_them(
  history: History,
  before: Pending,
  message: Message,
  spread: Int,
  released: [Fix],
  after: Pending,
) {
  spec was = history.timeline()
  spec now = was.followed_by(message)
  spec taken_in = Pending { ..after, fixes: released + after.fixes }
  spec later = history.after_hearing(message).after_releasing(released)

  require are_kept(history, before.fixes, spread), can_be_kept(history, before, spread), spread >= 0
  require rules.has_no_repeats(before.offsets), rules.has_no_repeats(before.qualities)
  require rules.takes_in(was, before, message, spread, taken_in)
  require every fix in released { rules.is_due(fix, now.run, message.tick, spread) }
  require after.fixes.size == 0 or not rules.is_due(after.fixes[0], now.run, message.tick, spread)

  claim rules.releases(now.run, message.tick, spread, released, after.fixes)
  claim are_kept(later, after.fixes, spread) and can_be_kept(later, after, spread)

  fixes_stay_unmixed(history, before, message, spread, taken_in)
  fixes_stay_in_place(history, before, message, taken_in.fixes)
  held_fixes_stay_in_order(history, before, message, spread, taken_in.fixes)
  prove later.timeline() == now
  few_fixes_are_held(later.fixes, after.fixes, now, spread)
  held_ticks_rise(later.fixes, after.fixes, now.run)
  a_message_keeps_parts_safe(history, before, message, spread, released, after)

  // The promise about parts follows from the stronger fact that's kept from message to message.
  safe_parts_are_not_missed(later, after, spread)
}

pub proof fn a_flush_keeps_them(history: History, before: Pending, spread: Int) {
  spec later = history.after_flushing(before.fixes)
  spec after = Pending { ..before, fixes: [] }

  require are_kept(history, before.fixes, spread), can_be_kept(history, before, spread)

  claim are_kept(later, [], spread) and can_be_kept(later, after, spread)

  // A flush changes no fix, so only the promise about parts is at stake.
  a_flush_keeps_parts_safe(history, before, spread)
}

// No fix is for a later tick or run than the newest.
spec fn none_is_ahead(history: History) -> Bool {
  now = history.timeline()
  every fix in history.fixes {
    now.measured is not none and (fix.is_before(now.run, now.tick) or now.is_stamped_on(fix))
  }
}

// The latest fix that's been begun is in the newest run, so the next run is one more than its.
pub proof fn the_last_fix_is_in_the_newest_run(history: History) {
  spec now = history.timeline()
  spec fixes = history.fixes

  require fixes_rise(fixes), none_is_ahead(history), no_tick_lacks_a_fix(history)

  claim if now.measured is none {
    fixes.size == 0 and now.run == history.first_run
  } else {
    fixes.size > 0 and fixes[fixes.size - 1].run == now.run
  }

  newest_tick_was_in_time(history.heard, history.first_run)
}

spec fn waiting_parts_were_sent(heard: [Message], pending: Pending) -> Bool {
  (every early in pending.offsets { was_sent(heard, early.tick, :offset(early.part)) })
    and (every early in pending.qualities { was_sent(heard, early.tick, :quality(early.part)) })
}

proof fn fixes_stay_unmixed(
  history: History,
  before: Pending,
  message: Message,
  spread: Int,
  after: Pending,
) {
  require no_fix_mixes_ticks(history.after_releasing(before.fixes))
  require waiting_parts_were_sent(history.heard, before)
  require rules.takes_in(history.timeline(), before, message, spread, after)

  claim no_fix_mixes_ticks(history.after_hearing(message).after_releasing(after.fixes))
  claim waiting_parts_were_sent(history.heard + [message], after)
}

// A part changes no fix's place, and a position that begins a tick adds one at the end.
proof fn fixes_stay_in_place(history: History, before: Pending, message: Message, after: [Fix]) {
  spec was = history.timeline()
  spec now = was.followed_by(message)
  spec earlier = history.after_releasing(before.fixes)
  spec later = history.after_hearing(message).after_releasing(after)

  require rules.fixes_follow(was, before, message, after)
  require fixes_rise(earlier.fixes), none_is_ahead(earlier)
  require no_tick_lacks_a_fix(earlier), only_positions_decide(earlier)

  claim fixes_rise(later.fixes) and none_is_ahead(later)
  claim no_tick_lacks_a_fix(later)
  claim only_positions_decide(later)

  prove every at, fix in earlier.fixes {
    later.fixes[at].run == fix.run
      and later.fixes[at].tick == fix.tick
      and later.fixes[at].measured == fix.measured
  }

  prove placings_of(later.fixes)
    == placings_of(earlier.fixes) + if was.begins_a_tick(message) { [placing_of(now)] } else { [] }
  a_tick_that_begins_is_due(history, message)
  newest_tick_was_in_time(history.heard, history.first_run)
}

proof fn newest_tick_was_in_time(heard: [Message], first_run: Int) {
  claim timeline_of(heard, first_run).measured is none or any at in 0..heard.size {
    is_position_in_time(heard, first_run, at)
      and timeline_of(heard[..at + 1], first_run).run == timeline_of(heard, first_run).run
      and timeline_of(heard[..at + 1], first_run).tick == timeline_of(heard, first_run).tick
  }

  if heard.size > 0 { newest_tick_was_in_time(heard[..heard.size - 1], first_run) }
}

proof fn held_ticks_rise(fixes: [Fix], held: [Fix], run: Int) {
  require fixes_rise(fixes + held), every fix in held { fix.run == run }

  claim every later in 0..held.size {
    every earlier in 0..later { held[earlier].tick < held[later].tick }
  }
}

pub proof fn fixes_rise_across_a_reset(earlier: [Fix], recent: [Fix]) {
  require fixes_rise(earlier), fixes_rise(recent)
  require every fix in recent { earlier.size == 0 or earlier[earlier.size - 1].run < fix.run }

  claim fixes_rise(earlier + recent)
}

// If a held fix isn't overdue, nor is any after it.
proof fn held_fixes_stay_in_order(
  history: History,
  before: Pending,
  message: Message,
  spread: Int,
  after: [Fix],
) {
  spec was = history.timeline()
  spec now = was.followed_by(message)

  require rules.fixes_follow(was, before, message, after), spread >= 0
  require fixes_rise(history.fixes + before.fixes),
    none_is_ahead(history.after_releasing(before.fixes))
  require every fix in before.fixes { was.is_just_after(fix, spread) }

  claim every later in 0..after.size {
    every earlier in 0..later {
      if rules.is_overdue(after[later], now.run, message.tick, spread) {
        rules.is_overdue(after[earlier], now.run, message.tick, spread)
      }
    }
  }

  claim every fix in after {
    rules.is_overdue(fix, now.run, message.tick, spread) or now.is_just_after(fix, spread)
  }
}

proof fn few_fixes_are_held(fixes: [Fix], held: [Fix], now: Timeline, spread: Int) {
  require fixes_rise(fixes + held), spread >= 0
  require every fix in held { now.is_just_after(fix, spread) }

  claim held.size <= spread + 1

  pigeonhole_in_range(held, fix => fix.tick, now.tick - spread, now.tick + 1)
}

pub proof fn positions_that_never_went_back_are_in_time(heard: [Message], first_run: Int) {
  claim every at, message in heard {
    if message.body is :position(_) and no_position_is_after(heard[..at], message.tick) {
      is_position_in_time(heard, first_run, at)
    }
  } by {
    newest_tick_was_a_position(heard[..at], first_run)
  }
}

proof fn newest_tick_was_a_position(heard: [Message], first_run: Int) {
  claim timeline_of(heard, first_run).tick == 0 or any message in heard {
    message.body is :position(_) and message.tick == timeline_of(heard, first_run).tick
  }

  if heard.size > 0 {
    newest_tick_was_a_position(heard[..heard.size - 1], first_run)
  }
}

// Leaving out the corrections and sentences changes nothing that a position's fate depends on.
proof fn positions_keep_their_course(heard: [Message], first_run: Int) {
  spec all = timeline_of(heard, first_run)
  spec alone = timeline_of(positions_in(heard), first_run)

  claim all.run == alone.run and all.tick == alone.tick and all.late_ticks == alone.late_ticks
  claim all.measured == alone.measured

  last = heard.last() else return
  earlier = heard[..heard.size - 1]
  positions_keep_their_course(earlier, first_run)
  prove last.body is not :position(_)
    or alone == timeline_of(positions_in(earlier), first_run).followed_by(last)
}

proof fn a_tick_that_begins_is_due(history: History, message: Message) {
  spec was = history.timeline()
  spec now = was.followed_by(message)

  claim placings_due(positions_in(history.heard + [message]), history.first_run)
    == placings_due(positions_in(history.heard), history.first_run)
      + if was.begins_a_tick(message) { [placing_of(now)] } else { [] }

  positions_keep_their_course(history.heard, history.first_run)
}
