// Laws about whole streams. This file is only here for its proofs, and users can't import it.

import ./src/format
import ./src/frame { encode, examine }
import ./src/message { Message }
import ./src/reading { messages_in, undecided_end }
import ./wiresort { Scanner, Sorter }

// A scanner's `delivered` is just what its callback has been given, once each and in order.
pub fn push_calls_back(edit scanner: Scanner, chunk: [u8]) -> ProofOnly<List<Message>> {
  claim result == scanner.delivered

  var given = scanner.delivered
  scanner.push(chunk, message => note(edit given, message))
  given
}

pub fn flush_calls_back(edit scanner: Scanner) -> ProofOnly<List<Message>> {
  claim result == scanner.delivered

  var given = scanner.delivered
  scanner.flush(message => note(edit given, message))
  given
}

// Scans a stream that's cut into chunks in any way, with a scanner that's new or has been flushed.
pub fn scan_all(edit scanner: Scanner, chunks: [[u8]]) {
  require scanner.held_bytes == 0

  // It delivers the messages of the whole stream, so the cuts make no difference.
  claim scanner.delivered == old scanner.delivered + messages_in(joined(chunks), :has_ended)

  for done, chunk in chunks {
    invariant scanner.delivered
      == old scanner.delivered + messages_in(joined(chunks[..done]), :may_continue)
    invariant scanner.held() == undecided_end(joined(chunks[..done]))

    scanner.push(chunk, _ => {})
    prove joined(chunks[..done + 1]) == joined(chunks[..done]) + chunk
    proof reading.reading_resumes(joined(chunks[..done]), chunk, :may_continue)
  }

  scanner.flush(_ => {})
  proof reading.reading_resumes(joined(chunks), [], :has_ended)
}

fn note(edit given: ProofOnly<List<Message>>, message: Message) {
  given = proof_only(given + [message])
}

spec fn joined(chunks: [[u8]]) -> [u8] { chunks.flat_map(chunk => chunk) }

// Sorts a stream that's cut into chunks in any way.
pub fn sort_all(chunks: [[u8]]) -> Sorter {
  // Every byte is counted once, as part of a message or as noise.
  claim result.counts().message_bytes + result.counts().noise_bytes
    == chunks.sum(chunk => chunk.size)
  claim never allocates
  claim terminates

  var sorter = Sorter.new()
  for done, chunk in chunks {
    invariant sorter.counts().total_bytes() + sorter.held_bytes()
      == chunks[..done].sum(each => each.size)

    sorter.push(chunk, _ => {})
  }

  sorter.flush(_ => {})
  sorter
}

// A candidate is decided by its first 1,024 bytes at the latest, and no later byte changes a
// verdict.
pub proof fn verdicts_are_prompt_and_final(bytes: [u8], arrived: Size) {
  require arrived <= bytes.size

  claim if arrived >= 1024 { examine(bytes[..arrived]) is not :undecided(_) }
  claim examine(bytes[..arrived]) is :undecided(_) or examine(bytes[..arrived]) == examine(bytes)
}

// The reader accepts whatever `encode` writes, whatever follows it, and finds the same message.
pub proof fn reading_undoes_writing(message: Message, bytes: [u8]) {
  claim if encode(message) returns written and bytes.starts_with(written) {
    examine(bytes) is :whole(found, size) and found == message and size == written.size
  }

  if format.begins_with(bytes, message) { frame.intact_frames_are_accepted(bytes, message) }
}

// What the reader accepts is exactly what `encode` writes for the message that it finds.
pub proof fn writing_undoes_reading(bytes: [u8]) {
  claim if examine(bytes) is :whole(message, size) { encode(message) == bytes[..size] }
}
