// Lemmas that say why the rules keep the promises.

part of promises

// No fix is for a later tick or run than the newest.
pub spec fn none_is_ahead(heard: [Message], fixes: [Fix]) -> Bool {
  now = timeline_of(heard)
  every fix in fixes {
    now.measured is not none and (fix.is_before(now.run, now.tick) or now.is_stamped_on(fix))
  }
}

pub spec fn waiting_parts_were_sent(heard: [Message], pending: Pending) -> Bool {
  (every early in pending.offsets { was_sent(heard, early.tick, :offset(early.part)) })
    and (every early in pending.qualities { was_sent(heard, early.tick, :quality(early.part)) })
}

pub proof fn fixes_stay_unmixed(
  heard: [Message],
  fixes: [Fix],
  before: Pending,
  message: Message,
  spread: Int,
  after: Pending,
) {
  require no_fix_mixes_ticks(heard, fixes + before.fixes), waiting_parts_were_sent(heard, before)
  require rules.takes_in(timeline_of(heard), before, message, spread, after)

  claim no_fix_mixes_ticks(heard + [message], fixes + after.fixes)
  claim waiting_parts_were_sent(heard + [message], after)
}

// A part changes no fix's place, and a position that begins a tick adds one at the end.
pub proof fn fixes_stay_in_place(
  heard: [Message],
  fixes: [Fix],
  before: Pending,
  message: Message,
  after: [Fix],
) {
  spec was = timeline_of(heard)
  spec now = was.followed_by(message)
  spec earlier = fixes + before.fixes
  spec later = fixes + after

  require rules.fixes_follow(was, before, message, after)
  require fixes_rise(earlier), none_is_ahead(heard, earlier)
  require no_tick_lacks_a_fix(heard, earlier), only_positions_decide(heard, earlier)

  claim fixes_rise(later) and none_is_ahead(heard + [message], later)
  claim no_tick_lacks_a_fix(heard + [message], later)
  claim only_positions_decide(heard + [message], later)

  prove every at, fix in earlier {
    later[at].run == fix.run and later[at].tick == fix.tick and later[at].measured == fix.measured
  }

  prove placings_of(later)
    == placings_of(earlier) + if was.begins_a_tick(message) { [placing_of(now)] } else { [] }
  a_tick_that_begins_is_due(heard, message)
  newest_tick_was_in_time(heard)
}

proof fn newest_tick_was_in_time(heard: [Message]) {
  claim timeline_of(heard).measured is none or any at in 0..heard.size {
    is_position_in_time(heard, at)
      and timeline_of(heard[..at + 1]).run == timeline_of(heard).run
      and timeline_of(heard[..at + 1]).tick == timeline_of(heard).tick
  }

  if heard.size > 0 { newest_tick_was_in_time(heard[..heard.size - 1]) }
}

pub proof fn held_ticks_rise(fixes: [Fix], held: [Fix], run: Int) {
  require fixes_rise(fixes + held), every fix in held { fix.run == run }

  claim every later in 0..held.size {
    every earlier in 0..later { held[earlier].tick < held[later].tick }
  }
}

// If a held fix isn't overdue, nor is any after it.
pub proof fn held_fixes_stay_in_order(
  heard: [Message],
  fixes: [Fix],
  before: Pending,
  message: Message,
  spread: Int,
  after: [Fix],
) {
  spec was = timeline_of(heard)
  spec now = was.followed_by(message)

  require rules.fixes_follow(was, before, message, after), spread >= 0
  require fixes_rise(fixes + before.fixes), none_is_ahead(heard, fixes + before.fixes)
  require every fix in before.fixes { was.is_just_after(fix, spread) }

  claim every later in 0..after.size {
    every earlier in 0..later {
      if rules.is_overdue(after[later], now.run, message.tick, spread) {
        rules.is_overdue(after[earlier], now.run, message.tick, spread)
      }
    }
  }

  claim every fix in after {
    rules.is_overdue(fix, now.run, message.tick, spread) or now.is_just_after(fix, spread)
  }
}

pub proof fn few_fixes_are_held(fixes: [Fix], held: [Fix], now: Timeline, spread: Int) {
  require fixes_rise(fixes + held), spread >= 0
  require every fix in held { now.is_just_after(fix, spread) }

  claim held.size <= spread + 1

  pigeonhole_in_range(held, fix => fix.tick, now.tick - spread, now.tick + 1)
}

pub proof fn positions_that_never_went_back_are_in_time(heard: [Message]) {
  claim every at, message in heard {
    if message.body is :position(_) and no_position_is_after(heard[..at], message.tick) {
      is_position_in_time(heard, at)
    }
  } by {
    newest_tick_was_a_position(heard[..at])
  }
}

proof fn newest_tick_was_a_position(heard: [Message]) {
  claim timeline_of(heard).tick == 0 or any message in heard {
    message.body is :position(_) and message.tick == timeline_of(heard).tick
  }

  if heard.size > 0 { newest_tick_was_a_position(heard[..heard.size - 1]) }
}

// Leaving out the corrections and sentences changes nothing that a position's fate depends on.
proof fn positions_keep_their_course(heard: [Message]) {
  spec all = timeline_of(heard)
  spec alone = timeline_of(positions_in(heard))

  claim all.run == alone.run and all.tick == alone.tick and all.late_ticks == alone.late_ticks
  claim all.measured == alone.measured

  last = heard.last() else return
  earlier = heard[..heard.size - 1]
  positions_keep_their_course(earlier)
  prove last.body is not :position(_)
    or alone == timeline_of(positions_in(earlier)).followed_by(last)
}

pub proof fn a_tick_that_begins_is_due(heard: [Message], message: Message) {
  spec was = timeline_of(heard)
  spec now = was.followed_by(message)

  claim placings_due(positions_in(heard + [message]))
    == placings_due(positions_in(heard))
      + if was.begins_a_tick(message) { [placing_of(now)] } else { [] }

  positions_keep_their_course(heard)
}
