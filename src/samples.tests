// Short ways for tests to make messages.

import random
import ./message { Correction, Message, Offset, Position, Tick }
import ./spread { Spread }

pub fn sentence(tick: Tick, text: Str) -> Message { Message { tick, body: :sentence(text) } }

pub fn position(tick: Tick, east_cm: i32 = 1000) -> Message {
  Message { tick, body: :position(Position { east_cm, north_cm: -2, speed_cm_per_s: 500 }) }
}

pub fn correction(tick: Tick, station_data: [u8], east_cm: i16 = -30) -> Message {
  offset = Offset { east_cm, north_cm: 7 }
  Message { tick, body: :correction(Correction { offset, station_data }) }
}

// What a receiver might say whose ticks repeat, straggle, run ahead, jump, wrap and start over. A
// none is where its reader flushes. A wider spread gets ticks that stray further, and fewer
// flushes, so that it fills up.
pub fn erratic_inputs(edit rng: random.Rng, spread: Spread = 0) -> List<Message?> {
  var inputs = List<Message?>(), now: Tick = 0
  runs_ahead = rng.chance(0.5)
  for _ in 0..rng.below(150 + 10 * spread) {
    match rng.below(30) {
      0..=8 => now +%= 1
      9 => now -%= u32(rng.below(8))
      10 => now = [u32(0), 1000, 0xffff_fffe][rng.below(3)]
      else => {}
    }

    tick = match rng.below(20) {
      0..=2 => now -% u32(rng.below(4 + spread))
      3..=6 if runs_ahead => now +% u32(rng.below(4 + spread))
      else => now
    }

    inputs.push(match rng.below(10) {
      0..=3 => position(tick, i32(rng.below(1000)))
      4 | 5 => correction(tick, "$#%", i16(rng.below(1000)))
      6 => sentence(tick, "SAT,12,80")
      7 => sentence(tick, "SAT,4,900")
      8 => sentence(tick, if rng.chance(0.5) { "LOG,hello" } else { "SAT,256,1" })
      else => if spread > 0 and rng.below(1 + spread) > 0 { continue } else { none }
    })
  }

  inputs
}

// An erratic receiver's inputs, cut into the stints between resets. Many are empty or have no
// position, and the ticks on the two sides of a reset are often the same or close.
pub fn erratic_stints(edit rng: random.Rng, spread: Spread) -> List<List<Message?>> {
  var stints: List<List<Message?>> = [[]]
  reset_rate = [0.02, 0.3][rng.below(2)]
  for input in erratic_inputs(edit rng, spread) {
    while rng.chance(reset_rate) { stints.push([]) }
    stints[stints.size - 1].push(input)
  }

  stints
}
