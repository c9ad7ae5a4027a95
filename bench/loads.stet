// Ordinary streams, those that cost the sorter the most, and a way to time them.

import random
import wiresort { Body, Correction, Message, Offset, Position, Sorter, Spread }
import ../demo/receiver

pub data Load { name: Text, wire: List<u8>, spread: Spread = 0 }

pub fn all() -> List<Load> {
  var rng = random.new(1)
  [
    Load { name: "clean tours", wire: receiver.after_tour(1, damage_rate: 0.0).wire },
    Load { name: "10% damaged", wire: receiver.after_tour(1, damage_rate: 0.1).wire },
    Load { name: "random bytes", wire: rng.bytes(4_000_000) },
    Load { name: "false fixes", wire: repeated(concat(["#", wrong_check, " "])) },
    Load { name: "false sentences", wire: repeated("{"$00000000,".repeat(11)}*00000000\r\n") },
    Load { name: "false corrections", wire: repeated(nested_corrections()) },
    Load { name: "longest false starts", wire: repeated(concat([['%', 0xf0, 0x03], wrong_check])) },
    Load { name: "21 fixes held", wire: full_queue(), spread: 20 },
    Load { name: "no room to wait", wire: corrections_alone(), spread: 20 },
  ]
}

fn repeated(pattern: [u8]) -> List<u8> {
  List.filled_by(4000 * pattern.size, at => pattern[at % pattern.size])
}

// A false start only costs a CRC if it ends in something that could be one.
const wrong_check: [u8] = [0x80; 5]

// Every third byte begins a correction, and they all end at the same check.
fn nested_corrections() -> List<u8> {
  var wire = List<u8>()
  for start in 0..=1008 by 3 {
    wire.push('%')
    wire.put_le16(u16(1008 - start))
  }

  concat([wire, [0; 8], wrong_check])
}

const shortest_correction: Body =
  :correction(Correction { offset: Offset { east_cm: 1, north_cm: 1 }, station_data: [] })

// No fix gets its sentence, so each is held for the whole spread. Corrections come at both ends.
fn full_queue() -> List<u8> {
  position: Body = :position(Position { east_cm: 0, north_cm: 0, speed_cm_per_s: 0 })
  var wire = List<u8>()
  for tick in 20..4000 {
    wire.extend(frame(tick, position))
    wire.extend(frame(tick - 20, shortest_correction))
    wire.extend(frame(tick + 20, shortest_correction))
  }

  wire
}

// Each one looks through all those that are waiting, and replaces one.
fn corrections_alone() -> List<u8> {
  var wire = List<u8>()
  for tick in 0..4000 { wire.extend(frame(tick, shortest_correction)) }
  wire
}

fn frame(tick: Int, body: Body) -> List<u8> { wiresort.encode(Message { tick: u32(tick), body }) }

// Pushes the wire again and again, and returns the nanoseconds that each byte took.
pub fn time_per_byte(wire: [u8], chunk_size: Size, stream_size: Size, spread: Spread = 0) -> F64 {
  var sorter = Sorter.new(spread), fixes = 0
  rounds = stream_size.ceil_div(wire.size)
  start = Clock.monotonic()
  for _ in 0..rounds {
    for chunk in wire.chunks(chunk_size) {
      sorter.push(chunk, event => if event is :fix(_) { fixes += 1 })
    }
  }

  sorter.flush(event => if event is :fix(_) { fixes += 1 })
  elapsed = Clock.monotonic() - start

  // Using the results also keeps the compiler from dropping the work.
  counts = sorter.counts()
  if counts.message_bytes + counts.noise_bytes != rounds * wire.size or fixes > counts.messages {
    panic("the counts don't add up")
  }

  elapsed.float_seconds() * 1e9 / F64(rounds * wire.size)
}
