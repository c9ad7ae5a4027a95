// Ticks that start over with no reset, and messages that stray from the far future.

import ./steps { outcome }

test "fixes resume after a restart, though the corrections keep their old count" {
  (log, late, dropped) = outcome("P500 C500 P1 C501 P2 C502 P3 C503 P4 C504 P5")
  expect log
    == "P500 C500 P1 C501 [500 C:1] P2 C502 "
      + "P3 C503 [3 in run 1] P4 C504 [4 in run 1] P5 flush [5 in run 1]"
  expect late == 2 and dropped == 4
}

test "a restart drops the parts that were waiting in the old run" {
  expect outcome("P3 C4 S4 P0 P1 P2 P4")
    == ("P3 C4 [3] S4 P0 P1 P2 P4 [2 in run 1] flush [4 in run 1]", 2, 2)
}

test "a restart reports every held fix, before any of the new run" {
  expect outcome("P500 P501 C500 P1 P2 P3 C3 S3", spread: 3)
    == ("P500 P501 C500 P1 P2 P3 [500 C:1] [501] C3 S3 [3 C:1 S in run 1] flush", 2, 0)
}

test "a restart that goes back only a few ticks can join messages from both sides of it" {
  expect outcome("P10 P11 P12 P9 P10 C10 P11", spread: 3)
    == ("P10 P11 P12 P9 P10 C10 P11 [10 C:1] [11] [12] flush [11 in run 1]", 2, 0)
  expect outcome("P12 C13 P9 P10 P11 P13", spread: 3)
    == ("P12 C13 P9 P10 P11 [12] P13 flush [11 in run 1] [13 C:1 in run 1]", 2, 0)
}

test "a tick count that wraps is a restart, and the parts before it's seen are late" {
  expect outcome("P4294967295 C0 P0 C1 P1 C2 P2 S2 P3 C3", spread: 2)
    == (
      "P4294967295 C0 P0 C1 P1 C2 P2 [4294967295] S2 P3 C3 flush [2 S in run 1] [3 C:1 in run 1]",
      5,
      0,
    )
}

test "no fix comes until three late positions rise in a row, the ticks catch up, or a reset" {
  swapped = "P5000 " + List.filled_by(4000, at => "P{at ^ 1}").join(" ")
  expect outcome(swapped) == ("{swapped} flush [5000]", 4000, 0)
  expect outcome("{swapped} P4000 P4001")
    == ("{swapped} P4000 P4001 [5000] flush [4001 in run 1]", 4001, 0)
  expect outcome("{swapped} P5000 P5001") == ("{swapped} P5000 P5001 [5000] flush [5001]", 4000, 0)
  expect outcome("{swapped} R P1") == ("{swapped} R [5000] P1 flush [1 in run 1]", 4000, 0)
}

test "a stray position that keeps coming back stops the fixes" {
  expect outcome("P10 P999999 P11 P12 P999999 P13 P14 P999999 P15 P16")
    == ("P10 P999999 [10] P11 P12 P999999 P13 P14 P999999 P15 P16 flush [999999]", 6, 0)
}

test "a stray sentence from the far future costs no fix" {
  expect outcome("P10 C10 S10 S4000000000 P11 C11 S11 P12 C12 S12")
    == (
      "P10 C10 S10 [10 C:1 S] S4000000000 P11 C11 S11 [11 C:1 S] P12 C12 S12 [12 C:1 S] flush",
      0,
      1,
    )
}

test "a stray part from the far future releases every held fix" {
  expect outcome("P10 P11 P12 C999999 C10 C11 C12", spread: 20)
    == ("P10 P11 P12 C999999 [10] [11] [12] C10 C11 C12 flush", 3, 0)
}

test "a stray part from the far future replaces a good one, if there's no room to wait" {
  expect outcome("P9 C10 C11 C12 C13 C900 P10", spread: 3)
    == ("P9 C10 C11 C12 C13 [9] C900 P10 flush [10]", 0, 2)
}
