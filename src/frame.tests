import codec
import ./samples { correction, position, sentence }

fn one_of_each() -> List<Message> {
  [sentence(42, "SAT,9,120"), position(42), correction(42, "$#%")]
}

// These were worked out in another language, with a CRC that goes a bit at a time.
test "each format, byte for byte" {
  expect encode(sentence(42, "SAT,9,120")) == "$0000002A,SAT,9,120*1F33E74A\r\n".bytes
  expect codec.hex(encode(position(42))) == "232a000000e8030000fefffffff4019e8ec7e282"
  expect codec.hex(encode(correction(42, "$#%"))) == "2503002a000000e2ff0700242325ba81e4a28e"
}

fn expect_to_read_back(message: Message, following: [u8]) {
  frame = encode(message)
  wire = concat([frame, following])
  expect examine(wire) == :whole(message, frame.size)
}

test "a message reads back, whatever follows it" (
  tick: u32,
  place: Position,
  offset: Offset,
  filler: List<u8>,
  following: List<u8>,
) {
  var text = ""
  for byte in filler.first_items(100) {
    if byte is ' '..='~' and byte != '*' { text.push(byte) }
  }

  station_data = filler.first_items(1008)

  expect_to_read_back(Message { tick, body: :sentence(text) }, following)
  expect_to_read_back(Message { tick, body: :position(place) }, following)
  expect_to_read_back(
    Message { tick, body: :correction(Correction { offset, station_data }) },
    following,
  )
}

test "the largest messages read back, and larger ones are refused" {
  expect_to_read_back(sentence(42, "$".repeat(100)), [])
  expect_to_read_back(correction(42, "%".repeat(1008)), [])
  expect encode(sentence(42, "$".repeat(101))) fails :text_too_long
  expect encode(correction(42, "%".repeat(1009))) fails :station_data_too_long
}

test "text that a sentence can't hold is refused" {
  expect encode(sentence(42, each("ab*", "ab\r\n", "abé"))) fails :bad_character(2)
}

fn refusal(message: Message) -> Text {
  _ = encode(message) catch problem { return "{problem}" }
  "it was encoded"
}

test "a refusal says what's wrong" {
  expect refusal(sentence(42, "ab*")) == "byte 2 of the text is a * or isn't printable ASCII"
  expect refusal(sentence(42, "*".repeat(101))) == "a sentence's text can't be over 100 bytes"
  expect refusal(correction(42, "x".repeat(1009))) == "station data can't be over 1008 bytes"
}

test "a frame is undecided until its last byte" {
  for message in one_of_each() {
    frame = encode(message)
    for size in 0..frame.size {
      expect examine(frame[..size]) is :undecided(needed) and size < needed <= frame.size
    }
  }
}

test "any flipped bit makes a false start" {
  for message in one_of_each() {
    frame = encode(message)
    for bit in 0..8 * frame.size {
      // The padding lets a correction whose size has grown be decided.
      var damaged = frame + List.filled(max_frame_size, u8(0))
      damaged[bit / 8] ^= u8(1) << (bit % 8)
      expect examine(damaged) == :false_start
    }
  }
}

test "a frame that's too long is a false start, even with the right check" {
  start = "$0000002A,{"x".repeat(101)}*"
  long_sentence = "{start}{Int(crc.crc32c(0, start)).hex(8).upper_ascii()}\r\n"
  expect examine(long_sentence) == :false_start

  var long_correction: List<u8> = ['%']
  long_correction.put_le16(1009)
  long_correction.grow_by(8 + 1009, 0)
  put_binary_check(edit long_correction)
  expect examine(long_correction) == :false_start
}
