// The parts of one kind that have come before their tick's position, in a fixed amount of room.

import ./message { Tick }
import ./rules
import ./spread { Spread, max_spread }

const capacity = max_spread + 1

type Slot = Int where 0 <= it <= capacity

pub data Early<T: Plain> { tick: Tick, part: T }

// They're in no order.
pub type Waiting<T: Plain + Equal> { slots: [Early<T>; capacity], pub readonly size: Slot = 0 }
  claim rules.has_no_repeats(@all())

// `unused` only fills the empty slots.
pub fn Waiting.new(unused: T) -> Waiting<T> {
  Waiting { slots: [Early { tick: 0, part: unused }; capacity] }
}

pub fn Waiting.all(self) -> [Early<T>] { @slots[..@size] }

pub fn Waiting.clear(edit self) {
  claim @size == 0

  @size = 0
}

// Of two parts with the same tick, the first stays. Returns whether this one replaced another.
pub fn Waiting.add(edit self, tick: Tick, part: T, spread: Spread) -> Bool {
  claim rules.finds_a_place((old self).all(), Early { tick, part }, spread, @all())
  claim Int(result) == rules.lost((old self).all(), tick, @all())
  claim @size + Int(result) <= old @size + 1

  if @all().any(early => early.tick == tick) { return false }
  if @size <= spread {
    @slots[@size] = Early { tick, part }
    @size += 1
    return false
  }

  var lowest = 0
  for at in 1..@size {
    invariant 0 <= lowest < at
      and every other in 0..at { @slots[lowest].tick <= @slots[other].tick }

    if @slots[at].tick < @slots[lowest].tick { lowest = at }
  }

  @slots[lowest] = Early { tick, part }
  true
}

// Keeps just the parts that are above a tick by no more than the spread. Returns the tick's own
// part, and how many others were dropped.
pub fn Waiting.move_on_to(edit self, tick: Tick, spread: Spread) -> (T?, Size) {
  spec before = (old self).all()

  claim @all() == rules.kept_by(before, tick, spread)
  claim result.0 == rules.part_for(before, tick)
  claim result.1 == rules.lost(before, tick, @all())
  claim @size + result.1 <= old @size

  var own: T? = none, kept = 0, dropped = 0
  for at in 0..@size {
    invariant 0 <= kept and 0 <= dropped and kept + dropped <= at
    invariant every later in at..@size { @slots[later] == before[later] }
    invariant @slots[..kept] == rules.kept_by(before[..at], tick, spread)
    invariant own == rules.part_for(before[..at], tick)
    invariant dropped == before[..at].count(early => not (tick <= early.tick <= tick + spread))

    early = @slots[at]
    if early.tick == tick {
      own = early.part
    } else if 0 < Int(early.tick) - Int(tick) <= spread {
      @slots[kept] = early
      kept += 1
    } else {
      dropped += 1
    }
  }

  proof rules.the_rest_are_lost(before, tick, spread)
  @size = kept
  (own, dropped)
}
