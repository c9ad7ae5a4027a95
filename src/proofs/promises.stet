// Lemmas that say why the rules keep the promises.

part of promises

// No fix is for a later tick or run than the newest.
pub spec fn none_is_ahead(heard: [Message], first_run: Int, fixes: [Fix]) -> Bool {
  now = timeline_of(heard, first_run)
  every fix in fixes {
    now.measured is not none and (fix.is_before(now.run, now.tick) or now.is_stamped_on(fix))
  }
}

// The latest fix that's been begun is in the newest run, so the next run is one more than its.
pub proof fn the_last_fix_is_in_the_newest_run(heard: [Message], first_run: Int, fixes: [Fix]) {
  spec now = timeline_of(heard, first_run)

  require fixes_rise(fixes), none_is_ahead(heard, first_run, fixes)
  require no_tick_lacks_a_fix(heard, first_run, fixes)

  claim if now.measured is none {
    fixes.size == 0 and now.run == first_run
  } else {
    fixes.size > 0 and fixes[fixes.size - 1].run == now.run
  }
}

pub spec fn waiting_parts_were_sent(heard: [Message], pending: Pending) -> Bool {
  (every early in pending.offsets { was_sent(heard, early.tick, :offset(early.part)) })
    and (every early in pending.qualities { was_sent(heard, early.tick, :quality(early.part)) })
}

pub proof fn fixes_stay_unmixed(
  heard: [Message],
  first_run: Int,
  fixes: [Fix],
  before: Pending,
  message: Message,
  spread: Int,
  after: Pending,
) {
  require no_fix_mixes_ticks(heard, fixes + before.fixes), waiting_parts_were_sent(heard, before)
  require rules.takes_in(timeline_of(heard, first_run), before, message, spread, after)

  claim no_fix_mixes_ticks(heard + [message], fixes + after.fixes)
  claim waiting_parts_were_sent(heard + [message], after)
}

// A part changes no fix's place, and a position that begins a tick adds one at the end.
pub proof fn fixes_stay_in_place(
  heard: [Message],
  first_run: Int,
  fixes: [Fix],
  before: Pending,
  message: Message,
  after: [Fix],
) {
  spec was = timeline_of(heard, first_run)
  spec now = was.followed_by(message)
  spec earlier = fixes + before.fixes
  spec later = fixes + after

  require rules.fixes_follow(was, before, message, after)
  require fixes_rise(earlier), none_is_ahead(heard, first_run, earlier)
  require no_tick_lacks_a_fix(heard, first_run, earlier),
    only_positions_decide(heard, first_run, earlier)

  claim fixes_rise(later) and none_is_ahead(heard + [message], first_run, later)
  claim no_tick_lacks_a_fix(heard + [message], first_run, later)
  claim only_positions_decide(heard + [message], first_run, later)

  prove every at, fix in earlier {
    later[at].run == fix.run and later[at].tick == fix.tick and later[at].measured == fix.measured
  }

  prove placings_of(later)
    == placings_of(earlier) + if was.begins_a_tick(message) { [placing_of(now)] } else { [] }
  a_tick_that_begins_is_due(heard, first_run, message)
  newest_tick_was_in_time(heard, first_run)
}

proof fn newest_tick_was_in_time(heard: [Message], first_run: Int) {
  claim timeline_of(heard, first_run).measured is none or any at in 0..heard.size {
    is_position_in_time(heard, first_run, at)
      and timeline_of(heard[..at + 1], first_run).run == timeline_of(heard, first_run).run
      and timeline_of(heard[..at + 1], first_run).tick == timeline_of(heard, first_run).tick
  }

  if heard.size > 0 { newest_tick_was_in_time(heard[..heard.size - 1], first_run) }
}

pub proof fn held_ticks_rise(fixes: [Fix], held: [Fix], run: Int) {
  require fixes_rise(fixes + held), every fix in held { fix.run == run }

  claim every later in 0..held.size {
    every earlier in 0..later { held[earlier].tick < held[later].tick }
  }
}

pub proof fn fixes_rise_across_a_reset(earlier: [Fix], recent: [Fix]) {
  require fixes_rise(earlier), fixes_rise(recent)
  require every fix in recent { earlier.size == 0 or earlier[earlier.size - 1].run < fix.run }

  claim fixes_rise(earlier + recent)
}

// If a held fix isn't overdue, nor is any after it.
pub proof fn held_fixes_stay_in_order(
  heard: [Message],
  first_run: Int,
  fixes: [Fix],
  before: Pending,
  message: Message,
  spread: Int,
  after: [Fix],
) {
  spec was = timeline_of(heard, first_run)
  spec now = was.followed_by(message)

  require rules.fixes_follow(was, before, message, after), spread >= 0
  require fixes_rise(fixes + before.fixes), none_is_ahead(heard, first_run, fixes + before.fixes)
  require every fix in before.fixes { was.is_just_after(fix, spread) }

  claim every later in 0..after.size {
    every earlier in 0..later {
      if rules.is_overdue(after[later], now.run, message.tick, spread) {
        rules.is_overdue(after[earlier], now.run, message.tick, spread)
      }
    }
  }

  claim every fix in after {
    rules.is_overdue(fix, now.run, message.tick, spread) or now.is_just_after(fix, spread)
  }
}

pub proof fn few_fixes_are_held(fixes: [Fix], held: [Fix], now: Timeline, spread: Int) {
  require fixes_rise(fixes + held), spread >= 0
  require every fix in held { now.is_just_after(fix, spread) }

  claim held.size <= spread + 1

  pigeonhole_in_range(held, fix => fix.tick, now.tick - spread, now.tick + 1)
}

pub proof fn positions_that_never_went_back_are_in_time(heard: [Message], first_run: Int) {
  claim every at, message in heard {
    if message.body is :position(_) and no_position_is_after(heard[..at], message.tick) {
      is_position_in_time(heard, first_run, at)
    }
  } by {
    newest_tick_was_a_position(heard[..at], first_run)
  }
}

proof fn newest_tick_was_a_position(heard: [Message], first_run: Int) {
  claim timeline_of(heard, first_run).tick == 0 or any message in heard {
    message.body is :position(_) and message.tick == timeline_of(heard, first_run).tick
  }

  if heard.size > 0 {
    newest_tick_was_a_position(heard[..heard.size - 1], first_run)
  }
}

// Leaving out the corrections and sentences changes nothing that a position's fate depends on.
proof fn positions_keep_their_course(heard: [Message], first_run: Int) {
  spec all = timeline_of(heard, first_run)
  spec alone = timeline_of(positions_in(heard), first_run)

  claim all.run == alone.run and all.tick == alone.tick and all.late_ticks == alone.late_ticks
  claim all.measured == alone.measured

  last = heard.last() else return
  earlier = heard[..heard.size - 1]
  positions_keep_their_course(earlier, first_run)
  prove last.body is not :position(_)
    or alone == timeline_of(positions_in(earlier), first_run).followed_by(last)
}

pub proof fn a_tick_that_begins_is_due(heard: [Message], first_run: Int, message: Message) {
  spec was = timeline_of(heard, first_run)
  spec now = was.followed_by(message)

  claim placings_due(positions_in(heard + [message]), first_run)
    == placings_due(positions_in(heard), first_run)
      + if was.begins_a_tick(message) { [placing_of(now)] } else { [] }

  positions_keep_their_course(heard, first_run)
}
