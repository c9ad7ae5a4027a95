// What must always be true of the fixes that have come of some messages. Grouper claims them of
// those that it has released or holds, and sort_all in proved.stet claims them of what a Sorter
// reports.

import ./fix { Fix, Part, carries }
import ./message { Message, Position, Tick }
import ./timeline { Timeline, timeline_of }

// Each part of a fix came in a message with that fix's tick.
pub spec fn no_fix_mixes_ticks(heard: [Message], fixes: [Fix]) -> Bool {
  every fix in fixes { is_unmixed(heard, fix) }
}

// No tick of a run gets a second fix, and fixes never go back in time.
pub spec fn fixes_rise(fixes: [Fix]) -> Bool {
  every later in 0..fixes.size {
    every earlier in 0..later {
      fixes[earlier].is_before(fixes[later].run, fixes[later].tick)
    }
  }
}

// Whether this message is a position, and is for the newest tick or begins a newer one or a run.
pub spec fn is_position_in_time(heard: [Message], at: Int) -> Bool {
  require 0 <= at < heard.size

  heard[at].body is :position(_) and heard[at].tick == timeline_of(heard[..at + 1]).tick
}

pub spec fn is_unmixed(heard: [Message], fix: Fix) -> Bool {
  was_sent(heard, fix.tick, :measured(fix.measured))
    and (if fix.offset is some(offset) { was_sent(heard, fix.tick, :offset(offset)) })
    and (if fix.quality is some(quality) { was_sent(heard, fix.tick, :quality(quality)) })
}

spec fn was_sent(heard: [Message], tick: Tick, part: Part) -> Bool {
  any message in heard { message.tick == tick and carries(message, part) }
}

// Each position that came in time has had a fix for its tick.
pub spec fn no_tick_lacks_a_fix(heard: [Message], fixes: [Fix]) -> Bool {
  every at in 0..heard.size {
    if is_position_in_time(heard, at) {
      any fix in fixes { timeline_of(heard[..at + 1]).is_stamped_on(fix) }
    }
  }
}

pub spec fn no_position_is_after(heard: [Message], tick: Tick) -> Bool {
  every message in heard {
    if message.body is :position(_) { message.tick <= tick }
  }
}

// Which positions have had a fix, and in which run, is just what the positions alone call for.
pub spec fn only_positions_decide(heard: [Message], fixes: [Fix]) -> Bool {
  placings_of(fixes) == placings_due(positions_in(heard))
}

// A fix without its correction and its SAT sentence.
pub spec data Placing { run: Int, tick: Tick, measured: Position? }

pub spec fn placings_of(fixes: [Fix]) -> [Placing] {
  fixes.map(fix => Placing { run: fix.run, tick: fix.tick, measured: fix.measured })
}

pub spec fn positions_in(heard: [Message]) -> [Message] {
  heard.filter(message => message.body is :position(_))
}

// There's one for each position that begins a tick.
pub spec fn placings_due(positions: [Message]) -> [Placing] {
  last = positions.last() else return []
  earlier = positions[..positions.size - 1]
  was = timeline_of(earlier)
  now = was.followed_by(last)
  if was.measured is not none and now.tick == was.tick { return placings_due(earlier) }
  placings_due(earlier) + [placing_of(now)]
}

pub spec fn placing_of(now: Timeline) -> Placing {
  Placing { run: now.run, tick: now.tick, measured: now.measured }
}

// The rest of this file is only for the proofs.

pub proof fn positions_that_never_went_back_are_in_time(heard: [Message]) {
  claim every at, message in heard {
    if message.body is :position(_) and no_position_is_after(heard[..at], message.tick) {
      is_position_in_time(heard, at)
    }
  } by {
    newest_tick_was_a_position(heard[..at])
  }
}

proof fn newest_tick_was_a_position(heard: [Message]) {
  claim timeline_of(heard).tick == 0 or any message in heard {
    message.body is :position(_) and message.tick == timeline_of(heard).tick
  }

  if heard.size > 0 { newest_tick_was_a_position(heard[..heard.size - 1]) }
}

// Leaving out the corrections and sentences changes nothing that a position's fate depends on.
proof fn positions_keep_their_course(heard: [Message]) {
  spec all = timeline_of(heard)
  spec alone = timeline_of(positions_in(heard))

  claim all.run == alone.run and all.tick == alone.tick and all.late_ticks == alone.late_ticks
  claim all.measured == alone.measured

  last = heard.last() else return
  earlier = heard[..heard.size - 1]
  positions_keep_their_course(earlier)
  prove heard == earlier + [last]
  prove positions_in(heard)
    == positions_in(earlier) + if last.body is :position(_) { [last] } else { [] }
  prove last.body is not :position(_)
    or alone == timeline_of(positions_in(earlier)).followed_by(last)
}

pub proof fn a_tick_that_begins_is_due(heard: [Message], message: Message) {
  spec was = timeline_of(heard)
  spec now = was.followed_by(message)

  claim placings_due(positions_in(heard + [message]))
    == placings_due(positions_in(heard))
      + if was.begins_a_tick(message) { [placing_of(now)] } else { [] }

  positions = positions_in(heard)
  positions_keep_their_course(heard)
  prove positions_in(heard + [message])
    == positions + if message.body is :position(_) { [message] } else { [] }
  prove (positions + [message])[..positions.size] == positions
}
