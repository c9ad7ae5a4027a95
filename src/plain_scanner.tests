// A slow model of the scanner, written from the formats' description. It sees the whole stream at
// once, tries every byte as a start, and must share no code with the real one.

import ./message { Correction, Message, Offset, Position }

pub data Reading { messages: List<Message>, message_bytes: Int, noise: List<u8> }

pub fn read_stream(wire: [u8]) -> Reading {
  var reading = Reading { messages: [], message_bytes: 0, noise: [] }, at = 0
  while at < wire.size {
    rest = wire[at..]
    if (sentence(rest) else position(rest) else correction(rest)) is some((message, size)) {
      reading.messages.push(message)
      reading.message_bytes += size
      at += size
    } else {
      reading.noise.push(wire[at])
      at += 1
    }
  }

  reading
}

fn sentence(bytes: [u8]) -> (Message, Int)? {
  if bytes[0] != '$' or bytes.get(9) != ',' { return none }
  tick = try hex_number(bytes[1..9])
  star = try bytes.find('*')
  text = bytes[10..star]
  if text.size > 100 or text.any(byte => byte < 32 or byte > 126) { return none }
  ending = try bytes.slice(star + 1, star + 11)
  if hex_number(ending[..8]) != crc32c(bytes[..star + 1]) { return none }
  if not ending.ends_with("\r\n") { return none }
  (Message { tick, body: :sentence(try text.utf8()) }, star + 11)
}

fn position(bytes: [u8]) -> (Message, Int)? {
  if bytes[0] != '#' or not has_check_at(bytes, 15) { return none }
  place = Position {
    east_cm: i32.wrap(try bytes.le32(5)),
    north_cm: i32.wrap(try bytes.le32(9)),
    speed_cm_per_s: try bytes.le16(13),
  }

  (Message { tick: try bytes.le32(1), body: :position(place) }, 20)
}

fn correction(bytes: [u8]) -> (Message, Int)? {
  data_size = Int(try bytes.le16(1))
  if bytes[0] != '%' or data_size > 1008 or not has_check_at(bytes, 11 + data_size) { return none }
  offset = Offset { east_cm: i16.wrap(try bytes.le16(7)), north_cm: i16.wrap(try bytes.le16(9)) }
  body = Correction { offset, station_data: bytes[11..11 + data_size] }
  (Message { tick: try bytes.le32(3), body: :correction(body) }, 16 + data_size)
}

fn hex_number(digits: [u8]) -> u32? {
  var number = 0
  for digit in digits {
    number = 16 * number + (try "0123456789ABCDEF".bytes.find(digit))
  }

  u32(number)
}

fn has_check_at(bytes: [u8], at: Int) -> Bool {
  septets = bytes.slice(at, at + 5) else return false
  var stated = 0
  for septet in reverse septets {
    if septet < 128 { return false }
    stated = 128 * stated + Int(septet) - 128
  }

  stated == crc32c(bytes[..at])
}

fn crc32c(bytes: [u8]) -> u32 {
  var register: u32 = 0xffff_ffff
  for byte in bytes {
    register ^= u32(byte)
    for _ in 0..8 {
      register = if register % 2 == 1 { (register / 2) ^ 0x82f6_3b78 } else { register / 2 }
    }
  }

  ~register
}

expect crc32c("123456789") == 0xe306_9283  // This is the catalog's check value.
