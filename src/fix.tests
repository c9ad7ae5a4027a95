test parse_quality {
  "SAT,9,120"                  => Quality { satellites: 9, accuracy_cm: 120 }
  "SAT,255,65535"              => Quality { satellites: 255, accuracy_cm: 65_535 }
  "SAT,256,1"                  => none
  "SAT,9,65536"                => none
  "SAT,9,99999999999999999999" => none
  "SAT,+9,1"                   => none
  "SAT,9"                      => none
  "SAT,9,"                     => none
  "SAT,,9"                     => none
  "SAT,9,120,1"                => none
  "LOG,9,120"                  => none
}

test "a fix applies its correction, even at the edge of the grid" {
  measured = Position { east_cm: 2_147_483_647, north_cm: -2_147_483_648, speed_cm_per_s: 0 }
  bare = Fix { run: 0, tick: 1, measured, offset: none, quality: none }
  corrected = Fix { ..bare, offset: Offset { east_cm: 3, north_cm: -2 } }
  expect (bare.east_cm(), bare.north_cm()) == (2_147_483_647, -2_147_483_648)
  expect (corrected.east_cm(), corrected.north_cm()) == (2_147_483_650, -2_147_483_650)
}
