// The parts of one kind that have come before their tick's position, in a fixed amount of room.

import ./message { Tick }
import ./spread { Spread, max_spread }

const capacity = max_spread + 1

type Slot = Int where 0 <= it <= capacity

pub data Early<T: Plain> { tick: Tick, part: T }

// They're in no order.
pub type Waiting<T: Plain> { slots: [Early<T>; capacity], pub readonly size: Slot = 0 }

// `unused` only fills the empty slots.
pub fn Waiting.new(unused: T) -> Waiting<T> {
  Waiting { slots: [Early { tick: 0, part: unused }; capacity] }
}

pub fn Waiting.all(self) -> [Early<T>] { @slots[..@size] }

// Of two parts with the same tick, the first stays. Returns whether this one replaced another.
pub fn Waiting.hold(edit self, tick: Tick, part: T, spread: Spread) -> Bool {
  if @all().any(early => early.tick == tick) { return false }
  if @size <= spread {
    @slots[@size] = Early { tick, part }
    @size += 1
    return false
  }

  var lowest = 0
  for at in 1..@size {
    if @slots[at].tick < @slots[lowest].tick { lowest = at }
  }

  @slots[lowest] = Early { tick, part }
  true
}

// Keeps just the parts that are above a tick by no more than the spread. Returns the tick's own
// part, and how many others were dropped.
pub fn Waiting.move_on_to(edit self, tick: Tick, spread: Spread) -> (T?, Size) {
  var own: T? = none, kept = 0, dropped = 0
  for at in 0..@size {
    early = @slots[at]
    if early.tick == tick {
      own = early.part
    } else if 0 < Int(early.tick) - Int(tick) <= spread {
      @slots[kept] = early
      kept += 1
    } else {
      dropped += 1
    }
  }

  @size = kept
  (own, dropped)
}
