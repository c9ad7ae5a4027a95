// What a series of messages says about the receiver's ticks, for claims to use. It's worked out
// from the messages alone, by the rules in NOTES.md. None of this is compiled.

import ./fix { Fix, Part, Quality, part_in }
import ./message { Message, Offset, Position, Tick }

pub spec data Timeline {
  run: Int = 0,
  // The newest tick, once a position has come.
  tick: Tick = 0,
  // The parts that waited for that tick, and all that has been said about it since, in order.
  parts: List<Part> = [],
  // The rising ticks of the latest positions, if they were all earlier than that one.
  late_ticks: List<Tick> = [],
  // The correction and the SAT sentence that are waiting for a position.
  early_offset: Early<Offset>? = none,
  early_quality: Early<Quality>? = none,
}

pub spec data Early<T: Exact> { tick: Tick, part: T }

pub spec fn timeline_of(heard: [Message]) -> Timeline {
  last = heard.last() else return Timeline {}
  timeline_of(heard[..heard.size - 1]).followed_by(last)
}

pub spec fn Timeline.followed_by(self, message: Message) -> Timeline {
  tick = message.tick
  part = part_in(message) else return self
  if part is :measured(_) { return @with_position(tick, part) }
  if not @is_before(tick) {
    return if tick == @tick { Timeline { ..self, parts: @parts + [part] } } else { self }
  }

  match part {
    :offset(offset) if @early_offset?.tick != tick => Timeline {
      ..self,
      early_offset: Early { tick, part: offset },
    }
    :quality(quality) if @early_quality?.tick != tick => Timeline {
      ..self,
      early_quality: Early { tick, part: quality },
    }
    else => self
  }
}

spec fn Timeline.with_position(self, tick: Tick, position: Part) -> Timeline {
  parts = @waiting_for(tick) + [position]
  if @is_before(tick) { return Timeline { run: @run, tick, parts } }
  if tick == @tick {
    return Timeline { ..self, parts: @parts + [position], late_ticks: [] }
  }

  if @late_ticks.last() == tick { return self }

  is_rising = @late_ticks.last() is some(last) and last < tick
  late_ticks = if is_rising { @late_ticks + [tick] } else { [tick] }
  if late_ticks.size < 3 { return Timeline { ..self, late_ticks } }
  Timeline { run: @run + 1, tick, parts }
}

spec fn Timeline.waiting_for(self, tick: Tick) -> List<Part> {
  offsets: List<Part> = if part_for(@early_offset, tick) is some(offset) {
    [:offset(offset)]
  } else {
    []
  }

  qualities: List<Part> = if part_for(@early_quality, tick) is some(quality) {
    [:quality(quality)]
  } else {
    []
  }

  offsets + qualities
}

spec fn part_for<T: Exact>(early: Early<T>?, tick: Tick) -> T? {
  if early?.tick == tick { early?.part } else { none }
}

// Whether a message with this tick is later than the newest, or comes before any position.
pub spec fn Timeline.is_before(self, tick: Tick) -> Bool { @measured() is none or @tick < tick }

// Whether the message is a position that begins a tick.
pub spec fn Timeline.begins_a_tick(self, message: Message) -> Bool {
  message.body is :position(_) and (@is_before(message.tick) or @followed_by(message).run != @run)
}

pub spec fn Timeline.is_waiting(self) -> Bool {
  @early_offset is not none or @early_quality is not none
}

pub spec fn Timeline.measured(self) -> Position? {
  if @parts.first_where(part => part is :measured(_)) is some(:measured(first)) {
    first
  } else {
    none
  }
}

pub spec fn Timeline.offset(self) -> Offset? {
  if @parts.first_where(part => part is :offset(_)) is some(:offset(first)) { first } else { none }
}

pub spec fn Timeline.quality(self) -> Quality? {
  if @parts.first_where(part => part is :quality(_)) is some(:quality(first)) {
    first
  } else {
    none
  }
}

pub spec fn Timeline.is_complete(self) -> Bool {
  @measured() is not none and @offset() is not none and @quality() is not none
}

// Whether the fix is for this run and this tick.
pub spec fn Timeline.is_stamped_on(self, fix: Fix) -> Bool { fix.run == @run and fix.tick == @tick }

// Whether the fix is this tick's, with the first part of each kind that has come, and no other.
pub spec fn Timeline.makes(self, fix: Fix) -> Bool {
  @is_stamped_on(fix)
    and @measured() == fix.measured
    and @offset() == fix.offset
    and @quality() == fix.quality
}

// A part only counts if it's the first of its kind.
pub proof fn first_parts_stay(was: Timeline, message: Message) {
  spec now = was.followed_by(message)
  spec said = part_in(message)
  spec begins = was.begins_a_tick(message)
  spec kept = if begins { Timeline { parts: was.waiting_for(message.tick) } } else { was }

  claim if begins {
    kept.measured() is none
      and kept.offset() == part_for(was.early_offset, message.tick)
      and kept.quality() == part_for(was.early_quality, message.tick)
  }

  claim if begins or (message.tick == was.tick and was.measured() is not none) {
    now.measured()
        == (kept.measured() else if said is some(:measured(first)) { first } else { none })
      and now.offset()
        == (kept.offset() else if said is some(:offset(first)) { first } else { none })
      and now.quality()
        == (kept.quality() else if said is some(:quality(first)) { first } else { none })
  } else {
    now.parts == was.parts and now.tick == was.tick and now.run == was.run
  }
}
