// Finds the messages in a stream that arrives in chunks.
//
// Each start marker begins a candidate. One that fails costs only its marker, and the scan resumes
// at the very next byte, so any message that began inside it is still found. Chunks are scanned
// where they lie. The window is only for candidates that cross from one chunk to the next.

import ./checksum
import ./count { plus }
import ./format
import ./frame { FrameSize, max_frame_size, start_markers }
import ./message { Message }
import ./reading { Stream, is_noise, messages_in, undecided_end, verdict_on }

// There's room for an undecided candidate, and for enough of the next chunk to decide every
// candidate that begins inside it.
const window_size = 2 * max_frame_size

type HeldSize = Int where 0 <= it < max_frame_size

// What has been decided so far. A false start's marker is one byte of noise.
pub data Counts {
  messages: Int = 0,
  message_bytes: Int = 0,
  noise_bytes: Int = 0,
  false_starts: Int = 0,
}

pub spec fn Counts.total_bytes(self) -> Int { @message_bytes + @noise_bytes }

// Whether just these messages and their bytes have been counted as messages, and no count is above
// the number of bytes.
pub spec fn Counts.describes(self, delivered: [Message]) -> Bool {
  @messages == delivered.size
    and @message_bytes == delivered.sum(each => format.frame_of(each).size)
    and @messages <= @message_bytes
    and 0 <= @false_starts <= @noise_bytes
}

pub type Scanner {
  window: [u8; window_size],
  // The window begins with this many bytes that aren't counted yet, from an undecided candidate on.
  pub readonly held_bytes: HeldSize,
  // That candidate stays undecided until it has at least this many.
  needed_bytes: FrameSize,
  pub readonly counts: Counts,
  // All that `deliver` has been given. It's only for claims, and laws/callbacks.stet ties it to
  // real calls.
  pub readonly delivered: ProofOnly<List<Message>> = proof_only([]),
}
  claim @counts.describes(@delivered)
  claim @held_bytes == 0 or verdict_on(@window[..@held_bytes]) == :undecided(@needed_bytes)

pub spec fn Scanner.held(self) -> [u8] { @window[..@held_bytes] }

pub fn Scanner.new() -> Scanner {
  Scanner { window: [0; window_size], held_bytes: 0, needed_bytes: 1, counts: Counts {} }
}

// Takes the stream's next bytes, and delivers each message that can now be decided, in order.
pub fn Scanner.push(edit self, chunk: [u8], deliver: fn(Message)) {
  // Every byte is counted once, or is still held.
  claim @counts.total_bytes() + @held_bytes
    == (old @counts).total_bytes() + old @held_bytes + chunk.size

  // It delivers what's in the held bytes and the chunk together, and holds just what's undecided.
  claim @delivered == old @delivered + messages_in((old self).held() + chunk, :may_continue)
  claim @held() == undecided_end((old self).held() + chunk)

  // Each byte that's counted pays for one look at a candidate, and for one CRC. The other two looks
  // are at the candidate that's left waiting. One that still lacks its bytes isn't looked at.
  claim frame.examine.calls.size <= old @held_bytes + chunk.size - @held_bytes + 2 except [deliver]
  claim checksum.of.calls.size <= old @held_bytes + chunk.size - @held_bytes except [deliver]
  claim if 0 < old @held_bytes and old @held_bytes + chunk.size < old @needed_bytes {
    frame.examine never called
  } except [deliver]

  spec held = @held()
  var resume_at: Size = 0
  if @held_bytes > 0 {
    copied = chunk.first_items(max_frame_size)
    filled = @held_bytes + copied.size
    @window[@held_bytes..filled].copy_from(copied)
    prove @window[..filled] == held + copied
    if filled < @needed_bytes {
      prove copied == chunk
      proof reading.verdict_stands(held, chunk)
      @held_bytes = filled
      return
    }

    (decided, needed) =
      scan(@window[..filled], :may_continue, edit @counts, edit @delivered, deliver)
    if copied.size == chunk.size {
      if decided > 0 { @window.copy_items(decided, 0, filled - decided) }
      prove @window[..filled - decided] == (held + chunk)[decided..]
      @held_bytes = filled - decided
      @needed_bytes = needed
      return
    }

    resume_at = decided - @held_bytes
    proof reading.reading_resumes(held + copied, chunk[copied.size..], :may_continue)
    prove undecided_end(held + copied) + chunk[copied.size..] == chunk[resume_at..]
  }

  rest = chunk[resume_at..]

  // Whatever the window didn't decide is in the rest of the chunk.
  prove undecided_end(held + chunk) == undecided_end(rest)
  (decided, needed) = scan(rest, :may_continue, edit @counts, edit @delivered, deliver)
  @window[..rest.size - decided].copy_from(rest[decided..])
  @held_bytes = rest.size - decided
  @needed_bytes = needed
}

// Gives up on the candidates that are waiting for more bytes, and delivers the messages behind
// them. Call it when the stream ends or the wire falls quiet. The scanner can be used again
// afterward.
pub fn Scanner.flush(edit self, deliver: fn(Message)) {
  claim @counts.total_bytes() == (old @counts).total_bytes() + old @held_bytes and @held_bytes == 0
  claim @delivered == old @delivered + messages_in((old self).held(), :has_ended)
  claim frame.examine.calls.size <= old @held_bytes except [deliver]
  claim checksum.of.calls.size <= old @held_bytes except [deliver]

  _ = scan(@window[..@held_bytes], :has_ended, edit @counts, edit @delivered, deliver)
  @held_bytes = 0
}

// Counts bytes and delivers messages, up to the first candidate that has to wait for more of the
// stream. Returns how many bytes it counted, and how many it needs from there to get any further.
fn scan(
  bytes: [u8],
  stream: Stream,
  edit counts: Counts,
  edit delivered: ProofOnly<List<Message>>,
  deliver: fn(Message),
) -> (Size, FrameSize) {
  claim result.0 <= bytes.size < result.0 + result.1
  claim if stream is :has_ended { result.0 == bytes.size }
  claim counts.total_bytes() == (old counts).total_bytes() + result.0
  claim delivered == old delivered + messages_in(bytes, stream)
  claim if (old counts).describes(old delivered) { counts.describes(delivered) }
  claim if stream is :may_continue { bytes[result.0..] == undecided_end(bytes) }
  claim result.0 == bytes.size or verdict_on(bytes[result.0..]) == :undecided(result.1)
  claim frame.examine.calls.size <= min(result.0 + 1, bytes.size) except [deliver]
  claim checksum.of.calls.size <= result.0 except [deliver]

  var at: Size = 0, needed: FrameSize = 1
  while at < bytes.size {
    decreases bytes.size - at
    invariant frame.examine.calls.size <= at and checksum.of.calls.size <= at
    invariant old delivered + messages_in(bytes, stream)
      == delivered + messages_in(bytes[at..], stream)
    invariant if (old counts).describes(old delivered) { counts.describes(delivered) }
    invariant if stream is :may_continue { undecided_end(bytes) == undecided_end(bytes[at..]) }

    found = search(bytes[at..], stream)
    proof reading.noise_is_passed_over(bytes[at..], found.noise_size, stream)
    prove bytes[at..][found.noise_size..] == bytes[at + found.noise_size..]
    counts.noise_bytes = plus(counts.noise_bytes, found.noise_size)
    counts.false_starts = plus(counts.false_starts, found.false_starts)
    at += found.noise_size
    match found.next {
      :waiting_for(size) => {
        needed = size
        break
      }
      :message(message, size) => {
        counts.messages = plus(counts.messages, 1)
        counts.message_bytes = plus(counts.message_bytes, size)
        prove bytes[at..][size..] == bytes[at + size..]
        at += size
        deliver(message)
        delivered = proof_only(delivered + [message])
      }
    }
  }

  // A proof only covers the closures in this package, so push's indexes rest on the test as well.
  prove at <= bytes.size < at + needed
  if not (at <= bytes.size < at + needed) { panic("a scan only stops for want of bytes") }
  (at, needed)
}

// A stretch of noise, which may be empty, and what comes after it.
data Found { noise_size: Size, false_starts: Size, next: Next }
type Next = message(Message, FrameSize) | waiting_for(FrameSize)

// Passes over noise and false starts, as far as the first message or the first need for more bytes.
// Each byte begins at most one candidate, and the dearest costs one CRC of the largest frame.
inline fn search(bytes: [u8], stream: Stream) -> Found {
  claim result.false_starts <= result.noise_size <= bytes.size
  claim if result.next is :message(_, size) { result.noise_size + size <= bytes.size }
  claim if result.next is :waiting_for(needed) { bytes.size < result.noise_size + needed }
  claim if result.next is :waiting_for(_) and stream is :has_ended {
    result.noise_size == bytes.size
  }

  // No byte becomes noise if a message begins at it, or if one still might.
  claim every start in 0..result.noise_size { is_noise(verdict_on(bytes[start..]), stream) }

  // It stops only at a real message, or at a candidate that really is undecided.
  claim match result.next {
    :message(message, size) => verdict_on(bytes[result.noise_size..]) == :whole(message, size)
    :waiting_for(needed) => verdict_on(bytes[result.noise_size..]) == :undecided(needed)
  }

  claim frame.examine.calls.size <= min(result.noise_size + 1, bytes.size)
  claim checksum.of.calls.size <= result.noise_size + Int(result.next is :message(_, _))

  var at: Size = 0, false_starts: Size = 0
  while at < bytes.size {
    invariant frame.examine.calls.size <= at and checksum.of.calls.size <= at

    if not start_markers.has(bytes[at]) {
      at += 1 + bytes[at + 1..].find_in_or_end(start_markers)
      continue
    }

    match frame.examine(bytes[at..]) {
      :whole(message, size) => return Found {
        noise_size: at,
        false_starts,
        next: :message(message, size),
      }
      :undecided(needed) if stream is :may_continue => return Found {
        noise_size: at,
        false_starts,
        next: :waiting_for(needed),
      }
      :undecided(_) | :false_start => {
        false_starts += 1
        at += 1
      }
    }
  }

  Found { noise_size: at, false_starts, next: :waiting_for(1) }
}
