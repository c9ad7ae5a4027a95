// The formats as README.md gives them, for claims to use. None of this is compiled, and it must
// share no helper or constant with the code that it judges.

import crc
import ./message { Message }

// Whether a message is within its format's limits.
pub spec fn is_sendable(message: Message) -> Bool {
  match message.body {
    :sentence(text) => text.size <= 100 and every c in text.bytes { ' ' <= c <= '~' and c != '*' }
    :position(_) => true
    :correction(correction) => correction.station_data.size <= 1008
  }
}

// A message's bytes on the wire.
pub spec fn frame_of(message: Message) -> [u8] {
  checked = checked_bytes(message)
  check = crc.crc32c_of(0, checked)
  checked + if message.body is :sentence(_) { hex(check) + ['\r', '\n'] } else { septets(check) }
}

// All of a frame that comes before its check.
pub spec fn checked_bytes(message: Message) -> [u8] {
  match message.body {
    :sentence(text) => ['$'] + hex(message.tick) + [','] + text.bytes + ['*']
    :position(position) => ['#']
      + four_bytes(message.tick)
      + four_bytes(u32.wrap(position.east_cm))
      + four_bytes(u32.wrap(position.north_cm))
      + two_bytes(position.speed_cm_per_s)
    :correction(correction) => ['%']
      + two_bytes(u16.wrap(correction.station_data.size))
      + four_bytes(message.tick)
      + two_bytes(u16.wrap(correction.offset.east_cm))
      + two_bytes(u16.wrap(correction.offset.north_cm))
      + correction.station_data
  }
}

// Whether the message's whole, undamaged frame begins at the first byte.
pub spec fn begins_with(bytes: [u8], message: Message) -> Bool {
  is_sendable(message) and bytes.starts_with(frame_of(message))
}

pub spec fn is_first_frame(bytes: [u8], message: Message, size: Int) -> Bool {
  begins_with(bytes, message) and size == frame_of(message).size
}

spec fn two_bytes(n: u16) -> [u8] { [u8.wrap(n), u8.wrap(n >> 8)] }

spec fn four_bytes(n: u32) -> [u8] {
  [u8.wrap(n), u8.wrap(n >> 8), u8.wrap(n >> 16), u8.wrap(n >> 24)]
}

pub spec fn hex(n: u32) -> [u8] {
  [
    hex_digit(n >> 28),
    hex_digit(n >> 24),
    hex_digit(n >> 20),
    hex_digit(n >> 16),
    hex_digit(n >> 12),
    hex_digit(n >> 8),
    hex_digit(n >> 4),
    hex_digit(n),
  ]
}

spec fn hex_digit(n: u32) -> u8 {
  nibble = u8.wrap(n) & 15
  if nibble < 10 { '0' + nibble } else { 'A' + (nibble - 10) }
}

pub spec fn septets(n: u32) -> [u8] {
  [septet(n), septet(n >> 7), septet(n >> 14), septet(n >> 21), septet(n >> 28)]
}

spec fn septet(n: u32) -> u8 { u8.wrap(n) | 0x80 }
