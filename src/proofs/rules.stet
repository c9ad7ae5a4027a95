// Lemmas about the parts that wait.

part of rules

pub proof fn the_rest_are_lost<T: Plain + Equal>(before: [Early<T>], tick: Tick, spread: Int) {
  require has_no_repeats(before), spread >= 0

  claim has_no_repeats(kept_by(before, tick, spread))
  claim lost(before, tick, kept_by(before, tick, spread))
    == before.count(early => not (tick <= early.tick <= tick + spread))

  prove every early in before {
    (part_for(kept_by(before, tick, spread), early.tick) is not none)
      == (tick < early.tick <= tick + spread)
  }
}
