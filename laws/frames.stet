// What the reader makes of one candidate, and how that fits with `encode`.

part of proved

// A candidate is decided by its first 1,024 bytes at the latest, and no later byte changes a
// verdict.
pub proof fn verdicts_are_prompt_and_final(bytes: [u8], arrived: Size) {
  require arrived <= bytes.size

  claim if arrived >= 1024 { examine(bytes[..arrived]) is not :undecided(_) }
  claim examine(bytes[..arrived]) is :undecided(_) or examine(bytes[..arrived]) == examine(bytes)
}

// The reader accepts whatever `encode` writes, whatever follows it, and finds the same message.
pub proof fn reading_undoes_writing(message: Message, bytes: [u8]) {
  claim if encode(message) returns written and bytes.starts_with(written) {
    examine(bytes) is :whole(found, size) and found == message and size == written.size
  }

  if format.begins_with(bytes, message) { frame.intact_frames_are_accepted(bytes, message) }
}

// What the reader accepts is exactly what `encode` writes for the message that it finds.
pub proof fn writing_undoes_reading(bytes: [u8]) {
  claim if examine(bytes) is :whole(message, size) { encode(message) == bytes[..size] }
}

// A candidate whose size is known waits for its last byte, and isn't examined again before that. A
// sentence's size isn't known until its star, so its text is read afresh whenever more of it comes.
pub proof fn candidates_wait_for_their_last_byte(bytes: [u8], needed: Int) {
  require examine(bytes) is :undecided(asked) and asked == needed

  claim if bytes.first() == '#' { needed == 20 }
  claim if bytes.first() == '%' and bytes.le16(1) is some(data_size) { needed == 16 + data_size }
  claim if bytes.first() == '$' and bytes.size > 10 and bytes[10..].find('*') is some(text_size) {
    needed == 21 + text_size
  }
}
