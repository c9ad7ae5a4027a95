// The three wire formats. A frame is the bytes of one message.
//
//   sentence    '$', tick (8 hex digits), ',', text, '*', check (8 hex digits), CR, LF
//   binary fix  '#', tick (u32), east (i32), north (i32), speed (u16), check (5 septets)
//   correction  '%', data's size (u16), tick (u32), east (i16), north (i16), data, check (5 septets)
//
// Binary numbers are little-endian. The check is the CRC-32C of all the frame's bytes before it.
//
// A check is spelled so that it can't hold a start marker. If it could, a frame that had lost its
// last byte would now and then be completed by the next message's marker, and swallow that message.

part proofs/frame

import crc
import ./checksum
import ./digits
import ./format { frame_of, is_first_frame, is_sendable }
import ./message { Correction, Message, Offset, Position }

pub const max_frame_size = 1024
pub const max_text_size = 100
pub const max_station_data_size = max_frame_size - station_data_start - binary_check_size

pub const start_markers = ascii_set("$#%")
const text_characters = ascii_set_where(c => c is ' '..='~' and c != '*')

const text_start = 10
const sentence_ending_size = 11
const binary_check_size = 5
const position_frame_size = 20
const station_data_start = 11

// Why a message has no frame. A bad character's number is its byte offset in the text.
pub type Unencodable = text_too_long | bad_character(Size) | station_data_too_long

Unencodable is Shown {
  fn text(self) -> Text {
    match self {
      :text_too_long => "a sentence's text can't be over {max_text_size} bytes"
      :bad_character(at) => "byte {at} of the text is a * or isn't printable ASCII"
      :station_data_too_long => "station data can't be over {max_station_data_size} bytes"
    }
  }
}

pub fn encode(message: Message) -> List<u8> fails Unencodable {
  claim if is_sendable(message) { succeeds and result == frame_of(message) } else { fails }

  var frame = List<u8>()
  match message.body {
    :sentence(text) => {
      if text.size > max_text_size { fail :text_too_long }
      valid_size = text.bytes.skip(0, text_characters)
      if valid_size < text.size { fail :bad_character(valid_size) }

      frame.push('$')
      frame.put_be64(digits.to_hex(message.tick))
      frame.extend(",{text}*")
      frame.put_be64(digits.to_hex(checksum.of(frame)))
      frame.extend("\r\n")
    }
    :position(position) => {
      frame.push('#')
      frame.put_le32(message.tick)
      frame.put_le32(u32.wrap(position.east_cm))
      frame.put_le32(u32.wrap(position.north_cm))
      frame.put_le16(position.speed_cm_per_s)
      put_binary_check(edit frame)
    }
    :correction(correction) => {
      if correction.station_data.size > max_station_data_size { fail :station_data_too_long }

      frame.push('%')
      frame.put_le16(u16(correction.station_data.size))
      frame.put_le32(message.tick)
      frame.put_le16(u16.wrap(correction.offset.east_cm))
      frame.put_le16(u16.wrap(correction.offset.north_cm))
      frame.extend(correction.station_data)
      put_binary_check(edit frame)
    }
  }

  frame
}

fn put_binary_check(edit frame: List<u8>) {
  claim frame == old frame + format.septets(crc.crc32c_of(0, old frame))

  check = digits.to_septets(checksum.of(frame)).le_bytes()
  frame.extend(check[..binary_check_size])
}

pub type FrameSize = Int where 1 <= it <= max_frame_size

// What a candidate turned out to be. A whole one comes with its frame's size, and an undecided one
// with the number of bytes that it needs before it's worth examining again.
pub type Verdict = whole(Message, FrameSize) | false_start | undecided(FrameSize)

// Judges the frame that may begin at the first byte. The bytes can run on past its end.
pub fn examine(bytes: [u8]) -> Verdict {
  claim if result is :whole(_, size) { size <= bytes.size }
  claim if result is :undecided(needed) { bytes.size < needed }
  claim if bytes.size > 0 and not start_markers.has(bytes[0]) { result is :false_start }
  claim never panics
  claim terminates

  // It works out one CRC at most, and only to decide a candidate.
  claim checksum.of.calls.size <= 1
  claim if result is :undecided(_) { checksum.of never called }
  claim before checksum.of(data) { data.size < 1024 }

  // It accepts nothing but a message's own frame. proofs/frame.stet shows that it accepts them all.
  claim if result is :whole(message, size) { is_first_frame(bytes, message, size) }

  marker = bytes.first() else return :undecided(1)
  match marker {
    '$' => examine_sentence(bytes)
    '#' => examine_position(bytes)
    '%' => examine_correction(bytes)
    else => :false_start
  }
}

fn examine_sentence(bytes: [u8]) -> Verdict {
  claim if bytes.first() == '$' and result is :whole(message, size) {
    is_first_frame(bytes, message, size)
  }

  if bytes.size < text_start { return :undecided(text_start) }
  if bytes[text_start - 1] != ',' { return :false_start }
  tick = digits.from_hex(bytes.load_be64(1)) else return :false_start

  text = bytes[text_start..].first_items(max_text_size).span(text_characters)
  star = text_start + text.size
  if star == bytes.size { return :undecided(star + 1) }
  if bytes[star] != '*' { return :false_start }

  size = star + sentence_ending_size
  if bytes.size < size { return :undecided(size) }
  if bytes[size - 2] != '\r' or bytes[size - 1] != '\n' { return :false_start }
  check = digits.to_hex(checksum.of(bytes[..star + 1]))
  if bytes.load_be64(star + 1) != check { return :false_start }
  :whole(Message { tick, body: :sentence(text) }, size)
}

fn examine_position(bytes: [u8]) -> Verdict {
  claim if bytes.first() == '#' and result is :whole(message, size) {
    is_first_frame(bytes, message, size)
  }

  frame = bytes.slice(0, position_frame_size) else return :undecided(position_frame_size)
  if not passes_binary_check(frame) { return :false_start }

  position = Position {
    east_cm: i32.wrap(frame.load_le32(5)),
    north_cm: i32.wrap(frame.load_le32(9)),
    speed_cm_per_s: frame.load_le16(13),
  }

  :whole(Message { tick: frame.load_le32(1), body: :position(position) }, frame.size)
}

fn examine_correction(bytes: [u8]) -> Verdict {
  claim if bytes.first() == '%' and result is :whole(message, size) {
    is_first_frame(bytes, message, size)
  }

  data_size = bytes.le16(1) else return :undecided(3)
  if data_size > max_station_data_size { return :false_start }
  data_end = station_data_start + Int(data_size)
  size = data_end + binary_check_size
  frame = bytes.slice(0, size) else return :undecided(size)
  if not passes_binary_check(frame) { return :false_start }

  offset = Offset { east_cm: i16.wrap(frame.load_le16(7)), north_cm: i16.wrap(frame.load_le16(9)) }
  correction = Correction { offset, station_data: frame[station_data_start..data_end] }
  :whole(Message { tick: frame.load_le32(3), body: :correction(correction) }, size)
}

fn passes_binary_check(frame: [u8]) -> Bool {
  require frame.size >= 8
  claim result
    == (frame[frame.size - 5..] == format.septets(crc.crc32c_of(0, frame[..frame.size - 5])))

  stated = frame.load_le64(frame.size - 8) >> (8 * (8 - binary_check_size))

  // This spares the CRC for all but one random false start in 256.
  if not digits.are_septets(stated) { return false }
  stated == digits.to_septets(checksum.of(frame[..frame.size - binary_check_size]))
}
