// What a series of messages says about the receiver's ticks, for claims to use. It's worked out
// from the messages alone, by the rules for restarts in README.md and NOTES.md. None of this is
// compiled.

import ./fix { Fix }
import ./message { Message, Position, Tick }

pub spec data Timeline {
  run: Int,
  // The newest tick, once a position has come.
  tick: Tick = 0,
  // The position that began that tick.
  measured: Position? = none,
  // The rising ticks of the latest positions, if they were all earlier than that one.
  late_ticks: List<Tick> = [],
}

// The messages are those since the start or a reset, and their first position begins `first_run`.
pub spec fn timeline_of(heard: [Message], first_run: Int) -> Timeline {
  claim result.run >= first_run
  claim if result.measured is none { result == Timeline { run: first_run } }

  last = heard.last() else return Timeline { run: first_run }
  timeline_of(heard[..heard.size - 1], first_run).followed_by(last)
}

pub spec fn Timeline.followed_by(self, message: Message) -> Timeline {
  tick = message.tick
  :position(measured) = message.body else return self
  if @is_before(tick) { return Timeline { run: @run, tick, measured } }
  if tick == @tick { return Timeline { ..self, late_ticks: [] } }
  if @late_ticks.last() == tick { return self }

  is_rising = @late_ticks.last() is some(last) and last < tick
  late_ticks = if is_rising { @late_ticks + [tick] } else { [tick] }
  if late_ticks.size < 3 { return Timeline { ..self, late_ticks } }
  Timeline { run: @run + 1, tick, measured }
}

// Whether a message with this tick is later than the newest, or comes before any position.
pub spec fn Timeline.is_before(self, tick: Tick) -> Bool { @measured is none or @tick < tick }

// Whether the message is a position that begins a tick.
pub spec fn Timeline.begins_a_tick(self, message: Message) -> Bool {
  message.body is :position(_) and (@is_before(message.tick) or @followed_by(message).run != @run)
}

// Whether the fix is for this run and this tick.
pub spec fn Timeline.is_stamped_on(self, fix: Fix) -> Bool { fix.run == @run and fix.tick == @tick }

// Whether the fix is for this run, and for the newest tick or one within the spread below it.
pub spec fn Timeline.is_just_after(self, fix: Fix, spread: Int) -> Bool {
  fix.run == @run and fix.tick <= @tick <= fix.tick + spread
}
