// What comes of messages in various orders, from a Sorter and from a Grouper that's used alone.

import wiresort { Spread }
import ./steps { outcome }

test "corrections that come a tick early, before the position, cost no fix" {
  expect outcome("C11 P10 S10 C12 P11 S11 C13 P12 S12")
    == ("C11 P10 S10 C12 [10 S] P11 S11 C13 [11 S] P12 S12 flush [12 S]", 0, 3)

  (log, late, dropped) = outcome(List.filled_by(1000, tick => "C{tick + 1} P{tick}").join(" "))
  expect log.count("[") == 1000 and late == 0 and dropped == 1000
}

test "a correction that comes just before its own position is used" {
  expect outcome("P10 S10 C11 P11 S11 C12 P12 S12")
    == ("P10 S10 C11 [10 S] P11 S11 [11 C:1 S] C12 P12 S12 [12 C:1 S] flush", 0, 0)
}

test "fixes resume after a restart, though the corrections keep their old count" {
  (log, late, dropped) = outcome("P500 C500 P1 C501 P2 C502 P3 C503 P4 C504 P5")
  expect log
    == "P500 C500 P1 C501 [500 C:1] P2 C502 "
      + "P3 C503 [3 in run 1] P4 C504 [4 in run 1] P5 flush [5 in run 1]"
  expect late == 2 and dropped == 4
}

test "a stray sentence from the far future costs no fix" {
  expect outcome("P10 C10 S10 S4000000000 P11 C11 S11 P12 C12 S12")
    == (
      "P10 C10 S10 [10 C:1 S] S4000000000 P11 C11 S11 [11 C:1 S] P12 C12 S12 [12 C:1 S] flush",
      0,
      1,
    )
}

test "a waiting part gives way to one of its kind with another tick, but not with the same" {
  expect outcome("C20 C20:2 S21 S20 P20 C22:3 C21:4 P21 P22")
    == ("C20 C20:2 S21 S20 P20 [20 C:1 S] C22:3 C21:4 P21 P22 [21 C:4] flush [22]", 0, 2)
}

test "a position that begins a tick drops the waiting parts of other ticks" {
  expect outcome("P10 C12 P11 P12") == ("P10 C12 [10] P11 P12 [11] flush [12]", 0, 1)
}

test "a part is late once a message with a later tick has sent its fix on" {
  expect outcome("P10 S11 C10 P11") == ("P10 S11 [10] C10 P11 flush [11 S]", 1, 0)
}

test "tick 0 is only the newest once its position has come" {
  expect outcome("C0 S0 P0") == ("C0 S0 P0 [0 C:1 S] flush", 0, 0)
  expect outcome("C0 C1 P0") == ("C0 C1 P0 flush [0]", 0, 2)
}

test "a late part doesn't disturb one that's waiting, and nor does a position that begins no tick" {
  expect outcome("P10 C11:3 C10 C9 P9 P10 P11")
    == ("P10 C11:3 [10] C10 C9 P9 P10 P11 flush [11 C:3]", 4, 0)
}

test "a restart drops the parts that were waiting in the old run" {
  expect outcome("P3 C4 S4 P0 P1 P2 P4")
    == ("P3 C4 [3] S4 P0 P1 P2 P4 [2 in run 1] flush [4 in run 1]", 2, 2)
}

test "the orders in README.md give the fixes that it says" {
  expect outcome("P10 S10 C10") == ("P10 S10 C10 [10 C:1 S] flush", 0, 0)
  expect outcome("P10 flush C10") == ("P10 flush [10] C10 flush", 1, 0)
  expect outcome("P10 S11 C10") == ("P10 S11 [10] C10 flush", 1, 0)
  expect outcome("P9 C10 S9 P10") == ("P9 C10 [9] S9 P10 flush [10 C:1]", 1, 0)
  expect outcome("C10 P9 P10") == ("C10 P9 P10 [9] flush [10]", 0, 1)
  expect outcome("P9 C10 C11 P10") == ("P9 C10 [9] C11 P10 flush [10]", 0, 2)
  expect outcome("C11 P10 C12 P11") == ("C11 P10 C12 [10] P11 flush [11]", 0, 2)
  expect outcome("C11 P10 C12 P11", spread: 1) == ("C11 P10 C12 [10] P11 flush [11 C:1]", 0, 0)
}

test "every late message is counted, however many there are" {
  many = each(300, 70_000)
  script = "P1000" + " C5".repeat(many)
  expect outcome(script) == ("{script} flush [1000]", many, 0)
}

test "a spread of 1 lets corrections run a tick behind, which are late without it" {
  script = "P10 S10 P11 C10 S11 P12 C11 S12"
  expect outcome(script, spread: 1)
    == ("P10 S10 P11 C10 [10 C:1 S] S11 P12 C11 [11 C:1 S] S12 flush [12 S]", 0, 0)
  expect outcome(script) == ("P10 S10 P11 [10 S] C10 S11 P12 [11 S] C11 S12 flush [12 S]", 2, 0)
}

test "a missing part holds up the complete fixes behind it, which keep their first parts" {
  expect outcome("P10 P11 C11 S11 C11:3 P12 C12 S12 S13", spread: 2)
    == ("P10 P11 C11 S11 C11:3 P12 C12 S12 S13 [10] [11 C:1 S] [12 C:1 S] flush", 0, 0)
}

test "within the spread, a position below the newest is late, as is a part with no held fix" {
  expect outcome("P10 P12 P11 C11 C10 S13 S10", spread: 2)
    == ("P10 P12 P11 C11 C10 S13 [10 C:1] S10 flush [12]", 3, 0)
}

test "a repeated position is late unless it's the newest, and its fix is still held" {
  expect outcome("P10 P11 P11", spread: 2) == ("P10 P11 P11 flush [10] [11]", 0, 0)
  expect outcome("P10 P11 P10", spread: 2) == ("P10 P11 P10 flush [10] [11]", 1, 0)
  expect outcome("P10 C10 S10 P10", spread: 2) == ("P10 C10 S10 [10 C:1 S] P10 flush", 1, 0)
}

test "a restart reports every held fix, before any of the new run" {
  expect outcome("P500 P501 C500 P1 P2 P3 C3 S3", spread: 3)
    == ("P500 P501 C500 P1 P2 P3 [500 C:1] [501] C3 S3 [3 C:1 S in run 1] flush", 2, 0)
}

test "ticks don't wrap round when they're compared with the spread" {
  expect outcome("P4294967294 P4294967295 S30 C4294967294", spread: 20)
    == ("P4294967294 P4294967295 S30 C4294967294 flush [4294967294 C:1] [4294967295]", 1, 0)
}

test "a spread is from 0 to 20" {
  expect Spread.of(21) is none and Spread.of(-1) is none
  spread = each(0..=20)
  expect Spread.of(spread) == spread
}

test "the widest spread holds 21 fixes, and one position can release them all" {
  first = each(0, 1, 21, 22)
  ticks = List.filled_by(first + 21, tick => tick)
  script = ticks.map(tick => "P{tick}").join(" ")
  last_fixes = ticks[first..].map(tick => "[{tick}]").join(" ")
  (log, late, dropped) = outcome("{script} P900", spread: 20)
  expect log.ends_with(" P900 {last_fixes} flush [900]") and log.count("[") == first + 22
  expect late == 0 and dropped == 0
}

test "a spread of 3 lets corrections run three ticks ahead, and one of 2 drops them" {
  script = "C13 P10 S10 C14 P11 S11 C15 P12 S12 C16 P13 S13"
  first_three = "C13 P10 S10 C14 [10 S] P11 S11 C15 [11 S] P12 S12 C16 [12 S]"
  expect outcome(script, spread: 3) == ("{first_three} P13 S13 [13 C:1 S] flush", 0, 0)
  expect outcome(script, spread: 2) == ("{first_three} P13 S13 flush [13 S]", 0, 4)
}

test "a repeat of a waiting part isn't counted, and a new one replaces the lowest tick's" {
  expect outcome("C21 C20:2 C21:3 C22:4 P20 P21 P22", spread: 1)
    == ("C21 C20:2 C21:3 C22:4 P20 P21 P22 [20] flush [21 C:1] [22]", 0, 2)
}

test "a part that has no room replaces the lowest tick's, even if its own is lower still" {
  expect outcome("C21 C22 C20 P20 P21 P22", spread: 1)
    == ("C21 C22 C20 P20 P21 P22 [20 C:1] flush [21] [22]", 0, 2)
}

test "a flush reports every held fix, and drops no waiting part" {
  expect outcome("P10 P11 C12 flush C11 P12 S12", spread: 2)
    == ("P10 P11 C12 flush [10] [11] C11 P12 S12 [12 C:1 S] flush", 1, 0)
}

test "the widest spread has room for 21 parts of each kind" {
  parts = List.filled_by(21, tick => "C{20 - tick} S{tick}").join(" ")
  positions = List.filled_by(21, tick => "P{tick}").join(" ")
  fixes = List.filled_by(21, tick => "P{tick} [{tick} C:1 S]").join(" ")
  expect outcome("{parts} {positions}", spread: 20) == ("{parts} {fixes} flush", 0, 0)
  expect outcome("{parts} C21 S21", spread: 20) == ("{parts} C21 S21 flush", 0, 2)
}

test "a restart that goes back only a few ticks can join messages from both sides of it" {
  expect outcome("P10 P11 P12 P9 P10 C10 P11", spread: 3)
    == ("P10 P11 P12 P9 P10 C10 P11 [10 C:1] [11] [12] flush [11 in run 1]", 2, 0)
  expect outcome("P12 C13 P9 P10 P11 P13", spread: 3)
    == ("P12 C13 P9 P10 P11 [12] P13 flush [11 in run 1] [13 C:1 in run 1]", 2, 0)
}

test "every dropped part is counted, however many there are" {
  many = each(300, 70_000)
  script = "C5" + " C6 C5".repeat(many / 2)
  expect outcome(script) == ("{script} flush", 0, many)
}

test "every one of 5,000 fixes is corrected, if the spread covers the corrections' lead or lag" {
  lead = each(-20, -1, 3, 20)
  words = List.filled_by(5040, tick => {
    is_on_tour = 20 <= tick < 5020
    correction = if 20 <= tick + lead < 5020 { "C{tick + lead}" } else { "" }
    if not is_on_tour { return correction }
    if lead < 0 { "P{tick} {correction} S{tick}" } else { "{correction} P{tick} S{tick}" }
  })

  (log, late, dropped) = outcome(words.join(" "), spread: try Spread.of(lead.abs()))
  expect log.count(" C:1 S]") == 5000 and late == 0 and dropped == 0

  // With one tick too few, the counts show it.
  (_, short_late, short_dropped) = outcome(words.join(" "), spread: try Spread.of(lead.abs() - 1))
  expect (if lead < 0 { short_late } else { short_dropped }) > 4900
}

test "corrections that run too far ahead can make sentences late, and not be dropped themselves" {
  expect outcome("P10 C13 S10 P11 C14 S11 P12 S12 P13", spread: 2)
    == ("P10 C13 [10] S10 P11 C14 [11] S11 P12 S12 P13 flush [12 S] [13 C:1]", 2, 0)
}

test "a reset saves the fixes that a restart would cost" {
  expect outcome("P500 C500 S500 R P1 C1 S1 P2 C2 S2")
    == (
      "P500 C500 S500 [500 C:1 S] R P1 C1 S1 [1 C:1 S in run 1] P2 C2 S2 [2 C:1 S in run 1] flush",
      0,
      0,
    )
  expect outcome("P500 C500 S500 P1 C1 S1 P2 C2 S2")
    == ("P500 C500 S500 [500 C:1 S] P1 C1 S1 P2 C2 S2 flush", 6, 0)
}

test "a reset begins a run, even if the next tick is the same or higher" {
  (log, late, dropped) = outcome("P10 C10:3 S10 R P10 C10 S10 R P900 C900 S900")
  expect log
    == "P10 C10:3 S10 [10 C:3 S] R P10 C10 S10 [10 C:1 S in run 1] "
      + "R P900 C900 S900 [900 C:1 S in run 2] flush"
  expect late == 0 and dropped == 0
}

test "a reset drops the waiting parts, and counts them" {
  expect outcome("P10 C10 S10 C11:3 S12 R P11 C11 S11", spread: 2)
    == ("P10 C10 S10 [10 C:1 S] C11:3 S12 R P11 C11 S11 [11 C:1 S in run 1] flush", 0, 2)

  parts = List.filled_by(21, tick => "C{tick} S{tick}").join(" ")
  expect outcome("{parts} R R P0", spread: 20) == ("{parts} R R P0 flush [0]", 0, 42)
}

test "after a reset, parts wait for the first position, with the same spread" {
  expect outcome("P500 C500 S500 R C1 S1 C2 P1 P2", spread: 1)
    == (
      "P500 C500 S500 [500 C:1 S] R C1 S1 C2 P1 [1 C:1 S in run 1] P2 flush [2 C:1 in run 1]",
      0,
      0,
    )
}

test "a reset that follows no position uses up no run" {
  expect outcome("R P5 C5 S5 R C9 R P3 C3 S3")
    == ("R P5 C5 S5 [5 C:1 S] R C9 R P3 C3 S3 [3 C:1 S in run 1] flush", 0, 1)
}

test "a reset breaks a row of late positions, and a later restart is still found" {
  (log, late, dropped) = outcome("P500 C500 S500 P1 P2 R P400 C400 S400 P3 P4 P5")
  expect log
    == "P500 C500 S500 [500 C:1 S] P1 P2 R P400 C400 S400 [400 C:1 S in run 1] "
      + "P3 P4 P5 flush [5 in run 2]"
  expect late == 4 and dropped == 0
}

test "a message that a reset cuts in two is noise" {
  expect outcome("P10 C10 S10 P11@..10 R P11@10.. P1")
    == (
      "P10 C10 S10 [10 C:1 S] (P11@..10) R (P11@10..) P1 flush [1 in run 1]; 20 noise, 1 false start",
      0,
      0,
    )
}

test "a reset reports the held fixes, so that no later part can join them" {
  expect outcome("P10 P11 P12 R P9 P10 C10", spread: 3)
    == ("P10 P11 P12 R [10] [11] [12] P9 P10 C10 flush [9 in run 1] [10 C:1 in run 1]", 0, 0)
}

test "a reset that comes before the old receiver's last position, or too late, still costs fixes" {
  expect outcome("P500 R P501 P1 P2 P3")
    == ("P500 R [500] P501 P1 P2 P3 [501 in run 1] flush [3 in run 2]", 2, 0)
  expect outcome("P500 P1 R P2") == ("P500 P1 R [500] P2 flush [2 in run 1]", 1, 0)
}

test "corrections that run two behind are used, though the wire falls quiet after each tick" {
  words = List.filled_by(5000, tick => if tick < 2 { "P{tick} Q" } else { "P{tick} C{tick - 2} Q" })
  (log, late, dropped) = outcome(words.join(" "), spread: 3)
  expect log.count("[") == 5000 and log.count(" C:1]") == 4998 and late == 0 and dropped == 0
}

test "a pause keeps the fixes held, where a flush would make their corrections late" {
  expect outcome("P10 S10 Q P11 S11 C10 Q P12 S12 C11 Q", spread: 3)
    == ("P10 S10 Q P11 S11 C10 [10 C:1 S] Q P12 S12 C11 [11 C:1 S] Q flush [12 S]", 0, 0)
  expect outcome("P10 S10 flush P11 S11 C10 flush P12 S12 C11 flush", spread: 3)
    == ("P10 S10 flush [10 S] P11 S11 C10 flush [11 S] P12 S12 C11 flush [12 S] flush", 2, 0)
}

test "what a pause leaves held and waiting is still there for a reset" {
  expect outcome("P500 C501 Q R P1", spread: 2)
    == ("P500 C501 Q R [500] P1 flush [1 in run 1]", 0, 1)
}

test "a pause drops no waiting part, and doesn't break a row of late positions" {
  expect outcome("C10 S10 Q Q P10") == ("C10 S10 Q Q P10 [10 C:1 S] flush", 0, 0)
  expect outcome("P500 Q P1 Q P2 Q P3") == ("P500 Q P1 Q P2 Q P3 [500] flush [3 in run 1]", 2, 0)
}

test "the messages that a pause frees join and release fixes as usual" {
  ending = "Q P11 C10 [10 C:1 S] flush [11]; 6 noise, 2 false starts"
  expect outcome("X+P10+S10 Q X+P11+C10 Q", spread: 3)
    == ("(X+P10+S10) Q P10 S10 (X+P11+C10) {ending}", 0, 0)
  expect outcome("X P10 S10 Q X P11 C10 Q", spread: 3)
    == ("(X) (P10) (S10) Q P10 S10 (X) (P11) (C10) {ending}", 0, 0)
}

test "a message that a pause cuts in two is noise" {
  ending = "S10 [10 C:1 S] flush; 20 noise, 1 false start"
  expect outcome("C10 Q P10+P11@..10 Q P11@10..+S10", spread: 1)
    == ("C10 Q (P10+P11@..10) P10 Q (P11@10..+S10) {ending}", 0, 0)
  expect outcome("C10 Q P10 P11@..10 Q P11@10.. S10", spread: 1)
    == ("C10 Q P10 (P11@..10) Q (P11@10..) {ending}", 0, 0)
}

test "no fix comes until three late positions rise in a row, the ticks catch up, or a reset" {
  swapped = "P5000 " + List.filled_by(4000, at => "P{at ^ 1}").join(" ")
  expect outcome(swapped) == ("{swapped} flush [5000]", 4000, 0)
  expect outcome("{swapped} P4000 P4001")
    == ("{swapped} P4000 P4001 [5000] flush [4001 in run 1]", 4001, 0)
  expect outcome("{swapped} P5000 P5001") == ("{swapped} P5000 P5001 [5000] flush [5001]", 4000, 0)
  expect outcome("{swapped} R P1") == ("{swapped} R [5000] P1 flush [1 in run 1]", 4000, 0)
}

test "a stray position that keeps coming back stops the fixes" {
  expect outcome("P10 P999999 P11 P12 P999999 P13 P14 P999999 P15 P16")
    == ("P10 P999999 [10] P11 P12 P999999 P13 P14 P999999 P15 P16 flush [999999]", 6, 0)
}

// C500=P900 has 36 bytes, so its first 35 are a damaged correction.
test "a position inside a correction gets a fix if the correction is damaged or cut by a pause" {
  ending = "P501 P502 P503 [900] flush [503 in run 1]"
  expect outcome("P500 C500=P900@..35 P501 P502 P503")
    == ("P500 (C500=P900@..35) (P501) P900 [500] {ending}; 15 noise, 1 false start", 2, 0)
  expect outcome("P500 C500=P900@..35 Q C500=P900@35.. P501 P502 P503")
    == (
      "P500 (C500=P900@..35) Q P900 [500] (C500=P900@35..) {ending}; 16 noise, 1 false start",
      2,
      0,
    )

  damaged = "P500+C500=P900@..35+P501+P502+P503"
  expect outcome(damaged) == ("({damaged}) P500 P900 [500] {ending}; 15 noise, 1 false start", 2, 0)

  intact = "P500+C500=P900+P501+P502+P503"
  expect outcome(intact)
    == ("({intact}) P500 C500=P900 P501 [500 C:1] P502 [501] P503 [502] flush [503]", 0, 0)
}
