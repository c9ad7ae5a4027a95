// The claims count looks and CRCs. This times all the rest too, such as searching and copying.

import crc
import ../bench/loads

const stream_size = 4_000_000

// By design a byte costs at most one CRC of the largest frame, and the dearest stream here takes
// about that long. The rest is room for a machine whose CRC is fast, or that's busy.
const most_crcs_per_byte = 10.0

// The best of several tries leaves out the time that other programs took.
const tries = 5

fn time_per_crc() -> F64 {
  frame = List.filled(1024, u8(1))
  rounds = 100_000
  var check: u32 = 0
  start = Clock.monotonic()
  for _ in 0..rounds { check = crc.crc32c(check, frame) }
  elapsed = Clock.monotonic() - start

  // Using the result keeps the compiler from dropping the work.
  if check == 0 { panic("these bytes' CRC isn't 0") }
  elapsed.float_seconds() * 1e9 / F64(rounds)
}

fn main() {
  for load in loads.all() {
    // One long wire shows any cost that grows with the size of a chunk.
    wire = List.filled_by(stream_size, at => load.wire[at % load.wire.size])
    for chunk_size in [1, 64, 1025, stream_size] {
      var best = F64.infinity()
      for _ in 0..tries {
        per_byte = loads.time_per_byte(wire, chunk_size, stream_size, load.spread)
        best = min(best, per_byte / time_per_crc())
        if best <= most_crcs_per_byte { break }
      }

      Console.print("{load.name}, in chunks of {chunk_size}: {best.to_fixed(2)} CRCs a byte")
      if best > most_crcs_per_byte { panic("a byte took too long") }
    }
  }
}
