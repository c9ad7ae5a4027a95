// What a series of messages says about the receiver's ticks, for claims to use. It's worked out
// from the messages alone, by the rules in NOTES.md. None of this is compiled.

import ./fix { Fix, Part, Quality, part_in }
import ./message { Message, Offset, Position, Tick }

pub spec data Timeline {
  run: Int = 0,
  tick: Tick = 0,
  // All that has been said about that tick, in order.
  parts: List<Part> = [],
  // The rising ticks of the latest positions, if nothing but earlier ticks has come since them.
  late_ticks: List<Tick> = [],
}

pub spec fn timeline_of(heard: [Message]) -> Timeline {
  last = heard.last() else return Timeline {}
  timeline_of(heard[..heard.size - 1]).followed_by(last)
}

pub spec fn Timeline.followed_by(self, message: Message) -> Timeline {
  said: List<Part> = if part_in(message) is some(part) { [part] } else { [] }
  if message.tick > @tick {
    return Timeline { run: @run, tick: message.tick, parts: said }
  }

  if message.tick == @tick {
    return Timeline { run: @run, tick: @tick, parts: @parts + said }
  }

  if message.body is not :position(_) or @late_ticks.last() == message.tick { return self }

  is_rising = @late_ticks.last() is some(last) and last < message.tick
  late_ticks = if is_rising { @late_ticks + [message.tick] } else { [message.tick] }
  if late_ticks.size < 3 { return Timeline { ..self, late_ticks } }
  Timeline { run: @run + 1, tick: message.tick, parts: said }
}

pub spec fn Timeline.measured(self) -> Position? {
  if @parts.first_where(part => part is :measured(_)) is some(:measured(first)) {
    first
  } else {
    none
  }
}

pub spec fn Timeline.offset(self) -> Offset? {
  if @parts.first_where(part => part is :offset(_)) is some(:offset(first)) { first } else { none }
}

pub spec fn Timeline.quality(self) -> Quality? {
  if @parts.first_where(part => part is :quality(_)) is some(:quality(first)) {
    first
  } else {
    none
  }
}

pub spec fn Timeline.is_complete(self) -> Bool {
  @measured() is not none and @offset() is not none and @quality() is not none
}

// Whether the fix is for this run and this tick.
pub spec fn Timeline.is_stamped_on(self, fix: Fix) -> Bool { fix.run == @run and fix.tick == @tick }

// Whether the fix is this tick's, with the first part of each kind that has come, and no other.
pub spec fn Timeline.makes(self, fix: Fix) -> Bool {
  @is_stamped_on(fix)
    and @measured() == fix.measured
    and @offset() == fix.offset
    and @quality() == fix.quality
}

// A part only counts if it's the first of its kind.
pub proof fn first_parts_stay(was: Timeline, message: Message) {
  spec now = was.followed_by(message)
  spec said = part_in(message)
  spec kept = if now.tick == was.tick { was } else { Timeline {} }

  claim if message.tick == now.tick {
    now.measured()
        == (if kept.measured() is none and said is some(:measured(first)) {
          first
        } else {
          kept.measured()
        })
      and now.offset()
        == (if kept.offset() is none and said is some(:offset(first)) {
          first
        } else {
          kept.offset()
        })
      and now.quality()
        == (if kept.quality() is none and said is some(:quality(first)) {
          first
        } else {
          kept.quality()
        })
  } else {
    now.parts == was.parts and now.tick == was.tick and now.run == was.run
  }
}
