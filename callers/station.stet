// Writes one correction, whose station data is one position.

import io
import wiresort { Correction, Message, Offset, Position, encode }

fn main() {
  there = Position { east_cm: 100, north_cm: 200, speed_cm_per_s: 800 }
  station_data = encode(Message { tick: 900, body: :position(there) })
  correction = Correction { offset: Offset { east_cm: 1, north_cm: 1 }, station_data }
  io.write_stdout(encode(Message { tick: 500, body: :correction(correction) }))
}
