// Pauses and flushes.

import ./steps { outcome }

test "a pause keeps the fixes held, where a flush would make their corrections late" {
  expect outcome("P10 S10 Q P11 S11 C10 Q P12 S12 C11 Q", spread: 3)
    == ("P10 S10 Q P11 S11 C10 [10 C:1 S] Q P12 S12 C11 [11 C:1 S] Q flush [12 S]", 0, 0)
  expect outcome("P10 S10 flush P11 S11 C10 flush P12 S12 C11 flush", spread: 3)
    == ("P10 S10 flush [10 S] P11 S11 C10 flush [11 S] P12 S12 C11 flush [12 S] flush", 2, 0)
}

test "corrections that run two behind are used, though the wire falls quiet after each tick" {
  words = List.filled_by(5000, tick => if tick < 2 { "P{tick} Q" } else { "P{tick} C{tick - 2} Q" })
  (log, late, dropped) = outcome(words.join(" "), spread: 3)
  expect log.count("[") == 5000 and log.count(" C:1]") == 4998 and late == 0 and dropped == 0
}

test "a pause drops no waiting part, and doesn't break a row of late positions" {
  expect outcome("C10 S10 Q Q P10") == ("C10 S10 Q Q P10 [10 C:1 S] flush", 0, 0)
  expect outcome("P500 Q P1 Q P2 Q P3") == ("P500 Q P1 Q P2 Q P3 [500] flush [3 in run 1]", 2, 0)
}

test "the messages that a pause frees join and release fixes as usual" {
  ending = "Q P11 C10 [10 C:1 S] flush [11]; 6 noise, 2 false starts"
  expect outcome("X+P10+S10 Q X+P11+C10 Q", spread: 3)
    == ("(X+P10+S10) Q P10 S10 (X+P11+C10) {ending}", 0, 0)
  expect outcome("X P10 S10 Q X P11 C10 Q", spread: 3)
    == ("(X) (P10) (S10) Q P10 S10 (X) (P11) (C10) {ending}", 0, 0)
}

test "the positions that a pause frees can show a restart" {
  before = "P500 C501 (X) (P1) (P2) (P3) 63 held"
  expect outcome("P500 C501 X P1 P2 P3 held? Q C3 S3", spread: 2)
    == ("{before} Q P1 P2 P3 [500] C3 S3 [3 C:1 S in run 1] flush; 3 noise, 1 false start", 2, 1)
}

test "a message that a pause cuts in two is noise" {
  ending = "S10 [10 C:1 S] flush; 20 noise, 1 false start"
  expect outcome("C10 Q P10+P11@..10 Q P11@10..+S10", spread: 1)
    == ("C10 Q (P10+P11@..10) P10 Q (P11@10..+S10) {ending}", 0, 0)
  expect outcome("C10 Q P10 P11@..10 Q P11@10.. S10", spread: 1)
    == ("C10 Q P10 (P11@..10) Q (P11@10..) {ending}", 0, 0)
}

test "a flush reports every held fix, and drops no waiting part" {
  expect outcome("P10 P11 C12 flush C11 P12 S12", spread: 2)
    == ("P10 P11 C12 flush [10] [11] C11 P12 S12 [12 C:1 S] flush", 1, 0)
}

test "a flush groups the messages that it frees, and then closes the last tick" {
  wire = "P1+C1=500@..40+C1+P2+P0"
  expect outcome("{wire} held?")
    == ("({wire}) P1 96 held flush C1 P2 [1 C:1] P0 [2]; 40 noise, 1 false start", 1, 0)
}
