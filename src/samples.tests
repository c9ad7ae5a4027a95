// Short ways for tests to make messages.

import ./message { Correction, Message, Offset, Position, Tick }

pub fn sentence(tick: Tick, text: Str) -> Message { Message { tick, body: :sentence(text) } }

pub fn position(tick: Tick, east_cm: i32 = 1000) -> Message {
  Message { tick, body: :position(Position { east_cm, north_cm: -2, speed_cm_per_s: 500 }) }
}

pub fn correction(tick: Tick, station_data: [u8], east_cm: i16 = -30) -> Message {
  offset = Offset { east_cm, north_cm: 7 }
  Message { tick, body: :correction(Correction { offset, station_data }) }
}
