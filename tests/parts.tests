// When a correction or a SAT sentence joins its fix, waits, is late or is dropped, at a spread
// of 0.

import ./steps { outcome }

test "the orders in README.md give the fixes that it says" {
  expect outcome("P10 S10 C10") == ("P10 S10 C10 [10 C:1 S] flush", 0, 0)
  expect outcome("P10 flush C10") == ("P10 flush [10] C10 flush", 1, 0)
  expect outcome("P10 S11 C10") == ("P10 S11 [10] C10 flush", 1, 0)
  expect outcome("P9 C10 S9 P10") == ("P9 C10 [9] S9 P10 flush [10 C:1]", 1, 0)
  expect outcome("C10 P9 P10") == ("C10 P9 P10 [9] flush [10]", 0, 1)
  expect outcome("P9 C10 C11 P10") == ("P9 C10 [9] C11 P10 flush [10]", 0, 2)
  expect outcome("C11 P10 C12 P11") == ("C11 P10 C12 [10] P11 flush [11]", 0, 2)
  expect outcome("C11 P10 C12 P11", spread: 1) == ("C11 P10 C12 [10] P11 flush [11 C:1]", 0, 0)
}

test "a correction that comes just before its own position is used" {
  expect outcome("P10 S10 C11 P11 S11 C12 P12 S12")
    == ("P10 S10 C11 [10 S] P11 S11 [11 C:1 S] C12 P12 S12 [12 C:1 S] flush", 0, 0)
}

test "corrections that come a tick early, before the position, cost no fix" {
  expect outcome("C11 P10 S10 C12 P11 S11 C13 P12 S12")
    == ("C11 P10 S10 C12 [10 S] P11 S11 C13 [11 S] P12 S12 flush [12 S]", 0, 3)

  (log, late, dropped) = outcome(List.filled_by(1000, tick => "C{tick + 1} P{tick}").join(" "))
  expect log.count("[") == 1000 and late == 0 and dropped == 1000
}

test "tick 0 is only the newest once its position has come" {
  expect outcome("C0 S0 P0") == ("C0 S0 P0 [0 C:1 S] flush", 0, 0)
  expect outcome("C0 C1 P0") == ("C0 C1 P0 flush [0]", 0, 2)
}

test "a waiting part gives way to one of its kind with another tick, but not with the same" {
  expect outcome("C20 C20:2 S21 S20 P20 C22:3 C21:4 P21 P22")
    == ("C20 C20:2 S21 S20 P20 [20 C:1 S] C22:3 C21:4 P21 P22 [21 C:4] flush [22]", 0, 2)
}

test "a position that begins a tick drops the waiting parts of other ticks" {
  expect outcome("P10 C12 P11 P12") == ("P10 C12 [10] P11 P12 [11] flush [12]", 0, 1)
}

test "a part is late once a message with a later tick has sent its fix on" {
  expect outcome("P10 S11 C10 P11") == ("P10 S11 [10] C10 P11 flush [11 S]", 1, 0)
}

test "a late part doesn't disturb one that's waiting, and nor does a position that begins no tick" {
  expect outcome("P10 C11:3 C10 C9 P9 P10 P11")
    == ("P10 C11:3 [10] C10 C9 P9 P10 P11 flush [11 C:3]", 4, 0)
}

test "every late message is counted, however many there are" {
  many = each(300, 70_000)
  script = "P1000" + " C5".repeat(many)
  expect outcome(script) == ("{script} flush [1000]", many, 0)
}

test "every dropped part is counted, however many there are" {
  many = each(300, 70_000)
  script = "C5" + " C6 C5".repeat(many / 2)
  expect outcome(script) == ("{script} flush", 0, many)
}
