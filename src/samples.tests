// Short ways for tests to make messages, and to draw steps.

import random
import ../tests/steps { Step }
import ./message { Correction, Message, Offset, Position, Tick }
import ./spread { Spread }

pub fn sentence(tick: Tick, text: Str) -> Message { Message { tick, body: :sentence(text) } }

pub fn position(tick: Tick, east_cm: i32 = 1000) -> Message {
  Message { tick, body: :position(Position { east_cm, north_cm: -2, speed_cm_per_s: 500 }) }
}

pub fn correction(tick: Tick, station_data: [u8], east_cm: i16 = -30) -> Message {
  offset = Offset { east_cm, north_cm: 7 }
  Message { tick, body: :correction(Correction { offset, station_data }) }
}

// What a receiver might say whose ticks repeat, straggle, run ahead, jump, wrap and start over,
// with some flushes. A wider spread gets ticks that stray further, and fewer flushes, so that it
// fills up.
pub fn erratic_steps(edit rng: random.Rng, spread: Spread = 0) -> List<Step<Message>> {
  var steps = List<Step<Message>>(), now: Tick = 0
  runs_ahead = rng.chance(0.5)
  for _ in 0..rng.below(150 + 10 * spread) {
    match rng.below(30) {
      0..=8 => now +%= 1
      9 => now -%= u32(rng.below(8))
      10 => now = [u32(0), 1000, 0xffff_fffe][rng.below(3)]
      else => {}
    }

    tick = match rng.below(20) {
      0..=2 => now -% u32(rng.below(4 + spread))
      3..=6 if runs_ahead => now +% u32(rng.below(4 + spread))
      else => now
    }

    steps.push(match rng.below(10) {
      0..=3 => :give(position(tick, i32(rng.below(1000))))
      4 | 5 => :give(correction(tick, "$#%", i16(rng.below(1000))))
      6 => :give(sentence(tick, "SAT,12,80"))
      7 => :give(sentence(tick, "SAT,4,900"))
      8 => :give(sentence(tick, if rng.chance(0.5) { "LOG,hello" } else { "SAT,256,1" }))
      else => if spread > 0 and rng.below(1 + spread) > 0 { continue } else { :flush }
    })
  }

  steps
}

// Puts resets among the steps, and one at the end. Many have no position between them, or nothing
// at all, and the ticks on the two sides of a reset are often the same or close.
pub fn with_resets(take steps: List<Step<Message>>, edit rng: random.Rng) -> List<Step<Message>> {
  var mixed = List<Step<Message>>()
  rate = [0.02, 0.3][rng.below(2)]
  for step in take steps {
    while rng.chance(rate) { mixed.push(:reset) }
    mixed.push(step)
  }

  mixed + [:reset]
}

// Puts a pause after a few of the steps, or after them all.
pub fn with_pauses(take steps: List<Step<Message>>, edit rng: random.Rng) -> List<Step<Message>> {
  var mixed = List<Step<Message>>()
  rate = [0.1, 1.0][rng.below(2)]
  for step in take steps {
    mixed.push(step)
    if rng.chance(rate) { mixed.push(:pause) }
  }

  mixed
}

pub fn messages_among(steps: [Step<Message>]) -> List<Message> {
  steps.filter_map(step => if step is :give(message) { message } else { none })
}
