// Resets, which announce that the receiver has started again.

import ./steps { outcome }

test "a reset saves the fixes that a restart would cost" {
  expect outcome("P500 C500 S500 R P1 C1 S1 P2 C2 S2")
    == (
      "P500 C500 S500 [500 C:1 S] R P1 C1 S1 [1 C:1 S in run 1] P2 C2 S2 [2 C:1 S in run 1] flush",
      0,
      0,
    )
  expect outcome("P500 C500 S500 P1 C1 S1 P2 C2 S2")
    == ("P500 C500 S500 [500 C:1 S] P1 C1 S1 P2 C2 S2 flush", 6, 0)
}

test "a reset begins a run, even if the next tick is the same or higher" {
  (log, late, dropped) = outcome("P10 C10:3 S10 R P10 C10 S10 R P900 C900 S900")
  expect log
    == "P10 C10:3 S10 [10 C:3 S] R P10 C10 S10 [10 C:1 S in run 1] "
      + "R P900 C900 S900 [900 C:1 S in run 2] flush"
  expect late == 0 and dropped == 0
}

test "a reset reports the held fixes, so that no later part can join them" {
  expect outcome("P10 P11 P12 R P9 P10 C10", spread: 3)
    == ("P10 P11 P12 R [10] [11] [12] P9 P10 C10 flush [9 in run 1] [10 C:1 in run 1]", 0, 0)
}

test "a reset drops the waiting parts, and counts them" {
  expect outcome("P10 C10 S10 C11:3 S12 R P11 C11 S11", spread: 2)
    == ("P10 C10 S10 [10 C:1 S] C11:3 S12 R P11 C11 S11 [11 C:1 S in run 1] flush", 0, 2)

  parts = List.filled_by(21, tick => "C{tick} S{tick}").join(" ")
  expect outcome("{parts} R R P0", spread: 20) == ("{parts} R R P0 flush [0]", 0, 42)
}

test "what a pause leaves held and waiting is still there for a reset" {
  expect outcome("P500 C501 Q R P1", spread: 2)
    == ("P500 C501 Q R [500] P1 flush [1 in run 1]", 0, 1)
}

test "after a reset, parts wait for the first position, with the same spread" {
  expect outcome("P500 C500 S500 R C1 S1 C2 P1 P2", spread: 1)
    == (
      "P500 C500 S500 [500 C:1 S] R C1 S1 C2 P1 [1 C:1 S in run 1] P2 flush [2 C:1 in run 1]",
      0,
      0,
    )
}

test "a reset that follows no position uses up no run" {
  expect outcome("R P5 C5 S5 R C9 R P3 C3 S3")
    == ("R P5 C5 S5 [5 C:1 S] R C9 R P3 C3 S3 [3 C:1 S in run 1] flush", 0, 1)
}

test "a reset breaks a row of late positions, and a later restart is still found" {
  (log, late, dropped) = outcome("P500 C500 S500 P1 P2 R P400 C400 S400 P3 P4 P5")
  expect log
    == "P500 C500 S500 [500 C:1 S] P1 P2 R P400 C400 S400 [400 C:1 S in run 1] "
      + "P3 P4 P5 flush [5 in run 2]"
  expect late == 4 and dropped == 0
}

test "a reset that comes before the old receiver's last position, or too late, still costs fixes" {
  expect outcome("P500 R P501 P1 P2 P3")
    == ("P500 R [500] P501 P1 P2 P3 [501 in run 1] flush [3 in run 2]", 2, 0)
  expect outcome("P500 P1 R P2") == ("P500 P1 R [500] P2 flush [2 in run 1]", 1, 0)
}

test "a reset groups the messages that a cut frame was hiding, before it starts afresh" {
  wire = "P1+C1=500@..40+C1+P2+C3"
  expect outcome("{wire} R P3")
    == ("({wire}) P1 R C1 P2 [1 C:1] C3 [2] P3 flush [3 in run 1]; 40 noise, 1 false start", 0, 1)
}

test "no frame is completed across a reset, wherever that cuts it" {
  (word, size) = each(("P1", 20), ("S1", 30), ("C1=1008", 1024))
  expect outcome("{word}@..{size}").0.starts_with("({word}@..{size}) {word} flush")
  for cut in 1..size {
    log = outcome("{word}@..{cut} R {word}@{cut}..").0
    expect log.starts_with("({word}@..{cut}) R ({word}@{cut}..) flush; {size} noise,")
  }
}

test "a message that a reset cuts in two is noise" {
  expect outcome("P10 C10 S10 P11@..10 R P11@10.. P1")
    == (
      "P10 C10 S10 [10 C:1 S] (P11@..10) R (P11@10..) P1 flush [1 in run 1]; 20 noise, 1 false start",
      0,
      0,
    )
}
