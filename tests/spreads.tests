// What a wider spread changes: how long fixes are held, and how many parts can wait.

import wiresort { Spread }
import ./steps { outcome }

test "a spread is from 0 to 20" {
  expect Spread.of(21) is none and Spread.of(-1) is none
  spread = each(0..=20)
  expect Spread.of(spread) == spread
}

test "a spread of 1 lets corrections run a tick behind, which are late without it" {
  script = "P10 S10 P11 C10 S11 P12 C11 S12"
  expect outcome(script, spread: 1)
    == ("P10 S10 P11 C10 [10 C:1 S] S11 P12 C11 [11 C:1 S] S12 flush [12 S]", 0, 0)
  expect outcome(script) == ("P10 S10 P11 [10 S] C10 S11 P12 [11 S] C11 S12 flush [12 S]", 2, 0)
}

test "a missing part holds up the complete fixes behind it, which keep their first parts" {
  expect outcome("P10 P11 C11 S11 C11:3 P12 C12 S12 S13", spread: 2)
    == ("P10 P11 C11 S11 C11:3 P12 C12 S12 S13 [10] [11 C:1 S] [12 C:1 S] flush", 0, 0)
}

test "within the spread, a position below the newest is late, as is a part with no held fix" {
  expect outcome("P10 P12 P11 C11 C10 S13 S10", spread: 2)
    == ("P10 P12 P11 C11 C10 S13 [10 C:1] S10 flush [12]", 3, 0)
}

test "a repeated position is late unless it's the newest, and its fix is still held" {
  expect outcome("P10 P11 P11", spread: 2) == ("P10 P11 P11 flush [10] [11]", 0, 0)
  expect outcome("P10 P11 P10", spread: 2) == ("P10 P11 P10 flush [10] [11]", 1, 0)
  expect outcome("P10 C10 S10 P10", spread: 2) == ("P10 C10 S10 [10 C:1 S] P10 flush", 1, 0)
}

test "ticks don't wrap round when they're compared with the spread" {
  expect outcome("P4294967294 P4294967295 S30 C4294967294", spread: 20)
    == ("P4294967294 P4294967295 S30 C4294967294 flush [4294967294 C:1] [4294967295]", 1, 0)
}

test "the widest spread holds 21 fixes, and one position can release them all" {
  first = each(0, 1, 21, 22)
  ticks = List.filled_by(first + 21, tick => tick)
  script = ticks.map(tick => "P{tick}").join(" ")
  last_fixes = ticks[first..].map(tick => "[{tick}]").join(" ")
  (log, late, dropped) = outcome("{script} P900", spread: 20)
  expect log.ends_with(" P900 {last_fixes} flush [900]") and log.count("[") == first + 22
  expect late == 0 and dropped == 0
}

test "a spread of 3 lets corrections run three ticks ahead, and one of 2 drops them" {
  script = "C13 P10 S10 C14 P11 S11 C15 P12 S12 C16 P13 S13"
  first_three = "C13 P10 S10 C14 [10 S] P11 S11 C15 [11 S] P12 S12 C16 [12 S]"
  expect outcome(script, spread: 3) == ("{first_three} P13 S13 [13 C:1 S] flush", 0, 0)
  expect outcome(script, spread: 2) == ("{first_three} P13 S13 flush [13 S]", 0, 4)
}

test "a repeat of a waiting part isn't counted, and a new one replaces the lowest tick's" {
  expect outcome("C21 C20:2 C21:3 C22:4 P20 P21 P22", spread: 1)
    == ("C21 C20:2 C21:3 C22:4 P20 P21 P22 [20] flush [21 C:1] [22]", 0, 2)
}

test "a part that has no room replaces the lowest tick's, even if its own is lower still" {
  expect outcome("C21 C22 C20 P20 P21 P22", spread: 1)
    == ("C21 C22 C20 P20 P21 P22 [20 C:1] flush [21] [22]", 0, 2)
}

test "the widest spread has room for 21 parts of each kind" {
  parts = List.filled_by(21, tick => "C{20 - tick} S{tick}").join(" ")
  positions = List.filled_by(21, tick => "P{tick}").join(" ")
  fixes = List.filled_by(21, tick => "P{tick} [{tick} C:1 S]").join(" ")
  expect outcome("{parts} {positions}", spread: 20) == ("{parts} {fixes} flush", 0, 0)
  expect outcome("{parts} C21 S21", spread: 20) == ("{parts} C21 S21 flush", 0, 2)
}

test "every one of 5,000 fixes is corrected, if the spread covers the corrections' lead or lag" {
  lead = each(-20, -1, 3, 20)
  words = List.filled_by(5040, tick => {
    is_on_tour = 20 <= tick < 5020
    correction = if 20 <= tick + lead < 5020 { "C{tick + lead}" } else { "" }
    if not is_on_tour { return correction }
    if lead < 0 { "P{tick} {correction} S{tick}" } else { "{correction} P{tick} S{tick}" }
  })

  (log, late, dropped) = outcome(words.join(" "), spread: try Spread.of(lead.abs()))
  expect log.count(" C:1 S]") == 5000 and late == 0 and dropped == 0

  // With one tick too few, the counts show it.
  (_, short_late, short_dropped) = outcome(words.join(" "), spread: try Spread.of(lead.abs() - 1))
  expect (if lead < 0 { short_late } else { short_dropped }) > 4900
}

test "corrections that run too far ahead can make sentences late, and not be dropped themselves" {
  expect outcome("P10 C13 S10 P11 C14 S11 P12 S12 P13", spread: 2)
    == ("P10 C13 [10] S10 P11 C14 [11] S11 P12 S12 P13 flush [12 S] [13 C:1]", 2, 0)
}
