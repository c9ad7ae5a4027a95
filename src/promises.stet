// What must always be true of the fixes in a history. Grouper claims it of its own, and the laws in
// laws/streams.stet claim it of what a Sorter reports.

part proofs/first_parts, proofs/promises

import ./fix { Fix, Part, Quality, carries, part_in }
import ./history { History }
import ./message { Message, Offset, Position, Tick }
import ./rules { Pending }
import ./timeline { Timeline, timeline_of }
import ./waiting { Early }

// A fix that's still held counts toward every promise but the last, since its parts may yet come.
pub spec fn are_kept(history: History, held: [Fix], spread: Int) -> Bool {
  begun = history.after_releasing(held)
  no_fix_mixes_ticks(begun)
    and fixes_rise(begun.fixes)
    and no_tick_lacks_a_fix(begun)
    and only_positions_decide(begun)
    and no_part_is_missed(history, spread)
}

// A fix's position and parts each came in a message with that fix's tick.
pub spec fn no_fix_mixes_ticks(history: History) -> Bool {
  every fix in history.fixes { is_unmixed(history.heard, fix) }
}

// No tick of a run gets a second fix, and fixes never go back in time.
pub spec fn fixes_rise(fixes: [Fix]) -> Bool {
  every later in 0..fixes.size {
    every earlier in 0..later {
      fixes[earlier].is_before(fixes[later].run, fixes[later].tick)
    }
  }
}

// Whether this message is a position, and is for the newest tick or begins a newer one or a run.
pub spec fn is_position_in_time(heard: [Message], first_run: Int, at: Int) -> Bool {
  require 0 <= at < heard.size

  heard[at].body is :position(_) and heard[at].tick == timeline_of(heard[..at + 1], first_run).tick
}

pub spec fn is_unmixed(heard: [Message], fix: Fix) -> Bool {
  was_measured(heard, fix)
    and (if fix.offset is some(offset) { was_sent(heard, fix.tick, :offset(offset)) })
    and (if fix.quality is some(quality) { was_sent(heard, fix.tick, :quality(quality)) })
}

spec fn was_measured(heard: [Message], fix: Fix) -> Bool {
  any message in heard {
    message.tick == fix.tick and message.body is :position(position) and position == fix.measured
  }
}

spec fn was_sent(heard: [Message], tick: Tick, part: Part) -> Bool {
  any message in heard { message.tick == tick and carries(message, part) }
}

// Each position that came in time has had a fix for its tick.
pub spec fn no_tick_lacks_a_fix(history: History) -> Bool {
  every at in 0..history.heard.size {
    if is_position_in_time(history.heard, history.first_run, at) {
      any fix in history.fixes {
        timeline_of(history.heard[..at + 1], history.first_run).is_stamped_on(fix)
      }
    }
  }
}

pub spec fn no_position_is_after(heard: [Message], tick: Tick) -> Bool {
  every message in heard {
    if message.body is :position(_) { message.tick <= tick }
  }
}

// Which positions have had a fix, and in which run, is just what the positions alone call for.
pub spec fn only_positions_decide(history: History) -> Bool {
  placings_of(history.fixes) == placings_due(positions_in(history.heard), history.first_run)
}

// Whether they're the fresh fixes, in the same order, with this much added to each one's run.
pub spec fn are_renumbered(fixes: [Fix], fresh: [Fix], runs: Int) -> Bool {
  fixes.size == fresh.size and every at, fix in fixes {
    fix.run == fresh[at].run + runs and Fix { ..fix, run: fresh[at].run } == fresh[at]
  }
}

// A fix without its correction and its SAT sentence.
pub spec data Placing { run: Int, tick: Tick, measured: Position? }

pub spec fn placings_of(fixes: [Fix]) -> [Placing] {
  fixes.map(fix => Placing { run: fix.run, tick: fix.tick, measured: fix.measured })
}

pub spec fn positions_in(heard: [Message]) -> [Message] {
  heard.filter(message => message.body is :position(_))
}

// There's one for each position that begins a tick.
pub spec fn placings_due(positions: [Message], first_run: Int) -> [Placing] {
  last = positions.last() else return []
  earlier = positions[..positions.size - 1]
  was = timeline_of(earlier, first_run)
  now = was.followed_by(last)
  if was.measured is not none and now.tick == was.tick { return placings_due(earlier, first_run) }
  placings_due(earlier, first_run) + [placing_of(now)]
}

pub spec fn placing_of(now: Timeline) -> Placing {
  Placing { run: now.run, tick: now.tick, measured: now.measured }
}

// While the messages stay within the spread, each fix has the first correction and the first SAT
// sentence sent for its tick. If a flush came after its position, it may only have those that came
// before that.
pub spec fn no_part_is_missed(history: History, spread: Int) -> Bool {
  not stays_within(history.heard, spread) or every fix in history.fixes {
    has_first_parts(history.heard, fix) or was_flushed(history.flushes, fix)
  }
}

// Positions never go back, and no message's tick is more than the spread below an earlier one's.
pub spec fn stays_within(heard: [Message], spread: Int) -> Bool {
  every at, later in heard {
    (every earlier in heard[..at] { earlier.tick <= later.tick + spread })
      and (later.body is not :position(_) or no_position_is_after(heard[..at], later.tick))
  }
}

pub spec fn has_first_parts(heard: [Message], fix: Fix) -> Bool {
  fix.offset == first_offset(heard, fix.tick) and fix.quality == first_quality(heard, fix.tick)
}

spec fn was_flushed(flushes: [List<Message>], fix: Fix) -> Bool {
  any heard in flushes { was_measured(heard, fix) and has_first_parts(heard, fix) }
}

spec fn first_offset(heard: [Message], tick: Tick) -> Offset? {
  last = heard.last() else return none
  first_offset(heard[..heard.size - 1], tick)
    else if last.tick == tick { rules.offset_in(last) } else { none }
}

spec fn first_quality(heard: [Message], tick: Tick) -> Quality? {
  last = heard.last() else return none
  first_quality(heard[..heard.size - 1], tick)
    else if last.tick == tick { rules.quality_in(last) } else { none }
}
