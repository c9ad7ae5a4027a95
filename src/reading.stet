// What a stream says, for claims to use. It's read whole, with no chunks and no window, and every
// byte that's outside a message is tried as a start. None of this is compiled.

import ./format { begins_with, frame_of, is_first_frame }
import ./frame { Verdict, examine }
import ./message { Message }

pub type Stream = may_continue | has_ended

// The stream's messages, in order. If it may continue, they stop at the first undecided candidate.
pub spec fn messages_in(wire: [u8], stream: Stream) -> [Message] {
  decreases wire.size

  if wire.size == 0 { return [] }
  match verdict_on(wire) {
    :whole(message, size) => [message] + messages_in(wire[size..], stream)
    :undecided(_) if stream is :may_continue => []
    :undecided(_) | :false_start => messages_in(wire[1..], stream)
  }
}

// The end of the stream, from its first undecided candidate on.
pub spec fn undecided_end(wire: [u8]) -> [u8] {
  decreases wire.size

  if wire.size == 0 { return [] }
  match verdict_on(wire) {
    :whole(_, size) => undecided_end(wire[size..])
    :undecided(_) => wire
    :false_start => undecided_end(wire[1..])
  }
}

// The reader's verdict on the first byte. A proof's streams can be longer than any that code holds.
pub spec fn verdict_on(wire: [u8]) -> Verdict {
  opaque

  claim if result is :whole(_, size) { size <= wire.size }
  claim if result is :whole(message, size) { is_first_frame(wire, message, size) }
  claim if result is :undecided(needed) { wire.size < needed }

  examine(wire[..min(wire.size, 1024)])
}

pub proof fn verdict_is_the_readers(bytes: [u8]) {
  about verdict_on(bytes)
  claim if bytes.size <= 1 << 48 { verdict_on(bytes) == examine(bytes) }

  unfold verdict_on(bytes)
}

// More bytes only change a verdict that was waiting for them.
pub proof fn verdict_stands(wire: [u8], more: [u8]) {
  claim verdict_on(wire + more) == verdict_on(wire)
    or (verdict_on(wire) is :undecided(needed) and wire.size + more.size >= needed)

  both = (wire + more)[..min(wire.size + more.size, 1024)]
  frame.verdicts_are_final(both, min(wire.size, 1024))
}

// A stream can be cut anywhere, as long as its undecided end is carried over.
pub proof fn reading_resumes(wire: [u8], more: [u8], stream: Stream) {
  decreases wire.size
  claim messages_in(wire + more, stream)
    == messages_in(wire, :may_continue) + messages_in(undecided_end(wire) + more, stream)
  claim undecided_end(wire + more) == undecided_end(undecided_end(wire) + more)

  if wire.size == 0 { return }
  if verdict_on(wire) is :undecided(_) { return }
  verdict_stands(wire, more)
  step = if verdict_on(wire) is :whole(_, size) { size } else { 1 }
  reading_resumes(wire[step..], more, stream)
}

// Noise at the front of a stream can be left off.
pub proof fn noise_is_passed_over(wire: [u8], size: Int, stream: Stream) {
  require 0 <= size <= wire.size,
    every start in 0..size { is_noise(verdict_on(wire[start..]), stream) }
  decreases size

  claim messages_in(wire, stream) == messages_in(wire[size..], stream)
  claim if stream is :may_continue { undecided_end(wire) == undecided_end(wire[size..]) }

  if size == 0 { return }
  noise_is_passed_over(wire, size - 1, stream)
}

pub spec fn is_noise(verdict: Verdict, stream: Stream) -> Bool {
  verdict is :false_start or (verdict is :undecided(_) and stream is :has_ended)
}

// An intact message is found, in its place, whatever comes before or after it. The one exception is
// a message that begins inside another intact frame, which makes it that frame's data.
pub proof fn no_intact_message_is_lost(wire: [u8], at: Int, message: Message) {
  require 0 <= at <= wire.size, begins_with(wire[at..], message), not is_inside_a_frame(wire, at)
  decreases at

  claim messages_in(wire, :has_ended)
    == messages_in(wire[..at], :has_ended)
      + [message]
      + messages_in(wire[at + frame_of(message).size..], :has_ended)

  if at == 0 {
    // The scan has reached the frame, and the reader accepts it.
    intact_frames_are_whole(wire, message)
    return
  }

  // What comes first is a message that ends before the frame, or else costs only one byte.
  step = if verdict_on(wire) is :whole(_, size) { size } else { 1 }
  if verdict_on(wire) is :whole(first, size) {
    intact_frames_are_whole(wire[..at], first)
  } else {
    verdict_stands(wire[..at], wire[at..])
  }

  no_intact_message_is_lost(wire[step..], at - step, message)
}

// Whether an intact frame begins before this byte, and runs on over it.
pub spec fn is_inside_a_frame(wire: [u8], at: Int) -> Bool {
  any start in 0..min(at, wire.size) {
    any outer: Message {
      begins_with(wire[start..], outer) and start + frame_of(outer).size > at
    }
  }
}

proof fn intact_frames_are_whole(wire: [u8], message: Message) {
  require begins_with(wire, message)

  claim verdict_on(wire) is :whole(found, size)
    and found == message
    and size == frame_of(message).size

  frame.intact_frames_are_accepted(wire[..min(wire.size, 1024)], message)
}

// Nothing is invented, damaged, repeated or reordered.
pub proof fn only_intact_messages_are_found(wire: [u8], stream: Stream) {
  decreases wire.size

  claim lie_in_order(messages_in(wire, stream), wire)

  if wire.size == 0 { return }
  step = if verdict_on(wire) is :whole(_, size) { size } else { 1 }
  only_intact_messages_are_found(wire[step..], stream)
}

// Whether the wire is these messages' frames, in this order, with any other bytes around them.
pub spec fn lie_in_order(messages: [Message], wire: [u8]) -> Bool {
  decreases wire.size

  first = messages.first() else return true
  if wire.size == 0 { return false }
  (begins_with(wire, first) and lie_in_order(messages[1..], wire[frame_of(first).size..]))
    or lie_in_order(messages, wire[1..])
}
