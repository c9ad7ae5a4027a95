// What the receiver says, apart from how it's written on the wire.

// The receiver's count of its measurements. Every message is stamped with one.
pub type Tick = u32

// Where the receiver measured itself to be, from the origin of the town's grid.
pub data Position { east_cm: i32, north_cm: i32, speed_cm_per_s: u16 }

// What to add to the position that was measured in the same tick.
pub data Offset { east_cm: i16, north_cm: i16 }

// The station's data can be any bytes, and is passed on unread.
pub data Correction { offset: Offset, station_data: [u8] }

pub type Body = sentence(Str) | position(Position) | correction(Correction)

// A message borrows its text or its station data, so copy those to keep them.
pub data Message { tick: Tick, body: Body }
