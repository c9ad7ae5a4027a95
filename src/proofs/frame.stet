// Lemmas about the frame reader.

part of frame

// Every intact frame is accepted, whatever follows it.
pub proof fn intact_frames_are_accepted(bytes: [u8], message: Message) {
  require format.begins_with(bytes, message)

  claim examine(bytes) is :whole(found, size)
    and found == message
    and size == frame_of(message).size

  if message.body is :sentence(text) { intact_sentences_are_accepted(bytes, message, text) }
  cases message.body
}

proof fn intact_sentences_are_accepted(bytes: [u8], message: Message, text: Str) {
  require format.begins_with(bytes, message), message.body == :sentence(text)

  claim examine(bytes) is :whole(found, size)
    and found == message
    and size == frame_of(message).size

  star = 10 + text.size
  checked = format.checked_bytes(message)
  check = crc.crc32c_of(0, checked)
  prove frame_of(message).size == star + 11
  prove bytes[..star + 1] == checked
  prove bytes[0] == '$' and bytes[9] == ',' and bytes[star] == '*'
  prove bytes[star + 9] == '\r' and bytes[star + 10] == '\n'
  hex_is_loaded(bytes, 1, message.tick)
  hex_is_loaded(bytes, star + 1, check)
  digits.hex_reads_back(message.tick)
  prove bytes[10..star] == text.bytes
  prove bytes[text_start..].first_items(max_text_size).span(text_characters) == text.bytes
}

proof fn hex_is_loaded(bytes: [u8], at: Int, number: u32) {
  require 0 <= at, at + 8 <= bytes.size, bytes[at..at + 8] == format.hex(number)

  claim bytes.load_be64(at) == digits.to_hex(number)
}

// Later bytes only change a verdict that was waiting for them.
pub proof fn verdicts_are_final(bytes: [u8], arrived: Size) {
  // A proof's list can be longer than `examine` takes. Some users' releases fail without the limit.
  require arrived <= bytes.size <= Size.max_items()

  claim examine(bytes[..arrived]) == examine(bytes)
    or (examine(bytes[..arrived]) is :undecided(needed) and bytes.size >= needed)
}
