// Finds the messages in a stream that arrives in chunks.
//
// Each start marker begins a candidate. One that fails costs only its marker, and the scan resumes
// at the very next byte, so any message that began inside it is still found. Chunks are scanned
// where they lie. The window is only for candidates that cross from one chunk to the next.

import ./frame { FrameSize, max_frame_size, start_markers }
import ./message { Message }

// There's room for an undecided candidate, and for enough of the next chunk to decide every
// candidate that begins inside it.
const window_size = 2 * max_frame_size

type HeldSize = Int where 0 <= it < max_frame_size

// What has been decided so far. A false start's marker is one byte of noise.
pub data Counts {
  messages: Int = 0,
  message_bytes: Int = 0,
  noise_bytes: Int = 0,
  false_starts: Int = 0,
}

pub type Scanner {
  window: [u8; window_size],
  // The window begins with this many bytes that aren't counted yet, from an undecided candidate on.
  pub readonly held_bytes: HeldSize,
  // That candidate stays undecided until it has at least this many.
  needed_bytes: FrameSize,
  pub readonly counts: Counts,
}

pub fn Scanner.new() -> Scanner {
  Scanner { window: [0; window_size], held_bytes: 0, needed_bytes: 1, counts: Counts {} }
}

// Takes the stream's next bytes, and delivers each message that can now be decided, in order.
pub fn Scanner.push(edit self, chunk: [u8], deliver: fn(Message)) {
  var resume_at: Size = 0
  if @held_bytes > 0 {
    joined = chunk.first_items(max_frame_size)
    filled = @held_bytes + joined.size
    @window[@held_bytes..filled].copy_from(joined)
    if filled < @needed_bytes {
      @held_bytes = filled
      return
    }

    (decided, needed) = scan(@window[..filled], :may_continue, edit @counts, deliver)
    if joined.size == chunk.size {
      if decided > 0 { @window.copy_items(decided, 0, filled - decided) }
      @held_bytes = filled - decided
      @needed_bytes = needed
      return
    }

    resume_at = decided - @held_bytes
  }

  rest = chunk[resume_at..]
  (decided, needed) = scan(rest, :may_continue, edit @counts, deliver)
  @window[..rest.size - decided].copy_from(rest[decided..])
  @held_bytes = rest.size - decided
  @needed_bytes = needed
}

// Gives up on the candidates that are waiting for more bytes, and delivers the messages behind
// them. Call it when the stream ends or the wire falls quiet. The scanner can be used again
// afterward.
pub fn Scanner.flush(edit self, deliver: fn(Message)) {
  _ = scan(@window[..@held_bytes], :has_ended, edit @counts, deliver)
  @held_bytes = 0
}

type Stream = may_continue | has_ended

// Counts bytes and delivers messages, up to the first candidate that has to wait for more of the
// stream. Returns how many bytes it counted, and how many it needs from there to get any further.
fn scan(
  bytes: [u8],
  stream: Stream,
  edit counts: Counts,
  deliver: fn(Message),
) -> (Size, FrameSize) {
  var at: Size = 0
  while at < bytes.size {
    if not start_markers.has(bytes[at]) {
      noise_size = bytes[at..].find_in_or_end(start_markers)
      counts.noise_bytes += noise_size
      at += noise_size
      continue
    }

    match frame.examine(bytes[at..]) {
      :whole(message, size) => {
        counts.messages += 1
        counts.message_bytes += size
        at += size
        deliver(message)
      }
      :undecided(needed) if stream is :may_continue => return (at, needed)
      :undecided(_) | :false_start => {
        counts.false_starts += 1
        counts.noise_bytes += 1
        at += 1
      }
    }
  }

  (at, 1)
}
