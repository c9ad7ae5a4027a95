// Frames and sentences that are damaged or malformed.

import ./steps { outcome }

// C500=P900 has 36 bytes, so its first 35 are a damaged correction.
test "a position inside a correction gets a fix if the correction is damaged or cut by a pause" {
  ending = "P501 P502 P503 [900] flush [503 in run 1]"
  expect outcome("P500 C500=P900@..35 P501 P502 P503")
    == ("P500 (C500=P900@..35) (P501) P900 [500] {ending}; 15 noise, 1 false start", 2, 0)
  expect outcome("P500 C500=P900@..35 Q C500=P900@35.. P501 P502 P503")
    == (
      "P500 (C500=P900@..35) Q P900 [500] (C500=P900@35..) {ending}; 16 noise, 1 false start",
      2,
      0,
    )

  damaged = "P500+C500=P900@..35+P501+P502+P503"
  expect outcome(damaged) == ("({damaged}) P500 P900 [500] {ending}; 15 noise, 1 false start", 2, 0)

  intact = "P500+C500=P900+P501+P502+P503"
  expect outcome(intact)
    == ("({intact}) P500 C500=P900 P501 [500 C:1] P502 [501] P503 [502] flush [503]", 0, 0)
}
