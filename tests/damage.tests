// Frames and sentences that are damaged or malformed.

import ./steps { outcome }

// C500=P900 has 36 bytes, so its first 35 are a damaged correction.
test "a position inside a correction gets a fix if the correction is damaged or cut by a pause" {
  ending = "P501 P502 P503 [900] flush [503 in run 1]"
  expect outcome("P500 C500=P900@..35 P501 P502 P503")
    == ("P500 (C500=P900@..35) (P501) P900 [500] {ending}; 15 noise, 1 false start", 2, 0)
  expect outcome("P500 C500=P900@..35 Q C500=P900@35.. P501 P502 P503")
    == (
      "P500 (C500=P900@..35) Q P900 [500] (C500=P900@35..) {ending}; 16 noise, 1 false start",
      2,
      0,
    )

  damaged = "P500+C500=P900@..35+P501+P502+P503"
  expect outcome(damaged) == ("({damaged}) P500 P900 [500] {ending}; 15 noise, 1 false start", 2, 0)

  intact = "P500+C500=P900+P501+P502+P503"
  expect outcome(intact)
    == ("({intact}) P500 C500=P900 P501 [500 C:1] P502 [501] P503 [502] flush [503]", 0, 0)
}

test "a position inside a correction that a reset cuts gets a fix in the old run" {
  expect outcome("P500 C500=P900@..35 R P1")
    == (
      "P500 (C500=P900@..35) R P900 [500] [900] P1 flush [1 in run 1]; 15 noise, 1 false start",
      0,
      0,
    )
}

test "a sentence that's no well-formed SAT is reported, but adds nothing and is never late" {
  expect outcome("P10 C10 S10= S10=SAT,256,1 S10=SAT,09,0120 S10=SAT,256,1")
    == ("P10 C10 S10= S10=SAT,256,1 S10=SAT,09,0120 [10 C:1 S] S10=SAT,256,1 flush", 0, 0)
}

test "a sentence with a lower-case tick is noise, even with the right check" {
  expect outcome("$0000000a,SAT,9,120*4CC427A6 P10")
    == ("($0000000a,SAT,9,120*4CC427A6) P10 flush [10]; 30 noise, 1 false start", 0, 0)
}
