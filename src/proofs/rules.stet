// Lemmas about the parts that wait.

part of rules

pub proof fn one_is_replaced<T: Plain + Equal>(before: [Early<T>], at: Int, early: Early<T>) {
  require 0 <= at < before.size, has_no_repeats(before)
  require every other in before { other.tick != early.tick }

  claim lost(before, early.tick, before.with_item_at(at, early)) == 1

  after = before.with_item_at(at, early)
  prove part_for(after, before[at].tick) is none
  prove every other in 0..before.size {
    if other != at {
      after[other] == before[other] and part_for(after, before[other].tick) is not none
    }
  }

  prove lost(before[..at], early.tick, after) == 0
  prove lost(before[at + 1..], early.tick, after) == 0
  prove before == before[..at] + [before[at]] + before[at + 1..]
}

pub proof fn the_rest_are_lost<T: Plain + Equal>(before: [Early<T>], tick: Tick, spread: Int) {
  require has_no_repeats(before), spread >= 0

  claim has_no_repeats(kept_by(before, tick, spread))
  claim lost(before, tick, kept_by(before, tick, spread))
    == before.count(early => not (tick <= early.tick <= tick + spread))

  prove every early in before {
    (part_for(kept_by(before, tick, spread), early.tick) is not none)
      == (tick < early.tick <= tick + spread)
  }
}

pub proof fn kept_parts_are_found<T: Plain + Equal>(
  waiting: [Early<T>],
  newest: Tick,
  spread: Int,
  tick: Tick,
) {
  claim part_for(kept_by(waiting, newest, spread), tick)
    == if newest < tick <= newest + spread { part_for(waiting, tick) } else { none }
}
