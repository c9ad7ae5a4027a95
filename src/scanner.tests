import random
import ./frame { encode }
import ./plain_scanner
import ./samples { correction, position, sentence }

// A message can't outlive its delivery, so each is kept as its frame.
data Scanned { frames: List<List<u8>>, counts: Counts }

// Scans a whole stream, in chunks of the given sizes in turn.
fn scan_in_chunks(wire: [u8], chunk_sizes: [Int]) -> Scanned {
  var scanner = Scanner.new(), frames = List<List<u8>>(), at = 0
  while at < wire.size {
    for size in chunk_sizes {
      chunk = wire[at..].first_items(size)
      scanner.push(chunk, message => frames.push(frame_of(message)))
      at += chunk.size
      expect scanner.counts.message_bytes + scanner.counts.noise_bytes + scanner.held_bytes == at
    }
  }

  scanner.flush(message => frames.push(frame_of(message)))
  expect scanner.counts.message_bytes + scanner.counts.noise_bytes == wire.size
  Scanned { frames, counts: scanner.counts }
}

fn frame_of(message: Message) -> List<u8> {
  encode(message) catch _ { panic("a delivered message always has a frame") }
}

fn one_frame_of_each() -> List<List<u8>> {
  [
    encode(sentence(1, "#1 is $5, 10% off")),
    encode(position(0x2324_25)),
    encode(correction(3, "$#%")),
  ]
}

const longest_false_start: [u8] = ['%', 0xf0, 0x03]

test "markers inside a message are only data" {
  frames = one_frame_of_each()
  wire = frames.join([])
  counts = Counts { messages: 3, message_bytes: wire.size }
  expect scan_in_chunks(wire, [each(1, 7, 4096)]) == Scanned { frames, counts }
}

test "a frame that's cut off anywhere doesn't cost the message after it" {
  for cut in one_frame_of_each() {
    for intact in one_frame_of_each() {
      for size in 1..cut.size {
        scanned = scan_in_chunks(concat([cut[..size], intact]), [1, 30])
        expect scanned.frames == [intact] and scanned.counts.noise_bytes == size
      }
    }
  }
}

// If a check could end in any byte, about one of these in 256 would end in the next marker.
test "the next message's marker never completes a frame that lost its last byte" {
  intact = encode(position(5000))
  for tick in 0..2000 {
    cut = encode(position(u32(tick)))
    expect scan_in_chunks(concat([cut[..cut.size - 1], intact]), [64]).frames == [intact]
  }
}

test "a cut frame is a message if the static after it happens to restore its end" {
  sent = encode(position(1))
  static = concat([sent[19..], "zzz"])
  scanned = scan_in_chunks(concat([sent[..19], static]), [19])
  expect scanned.frames == [sent] and scanned.counts.noise_bytes == 3
}

// README.md gives this as a limit. A CRC of 0 so far leaves the next sentence's check right.
test "a cut sentence whose CRC happens to be 0 makes one intact sentence with the next" {
  wire = concat(["$000620F9,SAT,5,909", encode(sentence(0x6_20f9, "LOG,hello"))])
  expect wire == encode(sentence(0x6_20f9, "SAT,5,909$000620F9,LOG,hello"))
  expect scan_in_chunks(wire, [each(1, 4096)]).frames == [wire]
}

test "messages behind nested false starts are recovered" {
  frames = List.filled_by(60, tick => encode(position(u32(tick))))
  wire = concat([longest_false_start, "$00000001,#", longest_false_start, frames.join([])])
  counts = Counts { messages: 60, message_bytes: 1200, noise_bytes: 17, false_starts: 4 }
  expect scan_in_chunks(wire, [each(1, 100, 4096)]) == Scanned { frames, counts }
}

test "a frame inside another is its data, unless the outer one is damaged" {
  inner = encode(position(1))
  var outer = encode(correction(2, inner))
  expect scan_in_chunks(outer, [1]).frames == [outer]
  outer[4] ^= 1
  expect scan_in_chunks(outer, [1]).frames == [inner]
}

test "a message is delivered at its last byte, or as soon as the false start before it fails" {
  var scanner = Scanner.new(), delivered_at = List<Int>()
  wire = concat([encode(position(1)), longest_false_start, encode(position(2)), " ".repeat(2000)])
  for at, byte in wire { scanner.push([byte], _ => delivered_at.push(at + 1)) }
  expect delivered_at == [20, 20 + 1024]
}

// The marker is wiped from the window, so any look at the candidate would show up as noise.
test "a held candidate isn't looked at again until it has the bytes that it needs" {
  (start, size) = each(("#".bytes, 20), (longest_false_start, 1024), ("$00000001,SAT*".bytes, 24))
  var scanner = Scanner.new()
  scanner.push(start, _ => {})
  scanner.window[0] = ' '
  for _ in start.size..size - 1 {
    scanner.push(" ", _ => {})
    scanner.push([], _ => {})
  }

  expect scanner.counts.noise_bytes == 0
  scanner.push(" ", _ => {})
  expect scanner.counts.noise_bytes == size
}

test "a flush frees what a false start was hiding, and scanning goes on" {
  var scanner = Scanner.new(), ticks = List<u32>()
  scanner.push(
    concat([longest_false_start, encode(position(1))]),
    message => ticks.push(message.tick),
  )
  expect ticks.is_empty() and scanner.held_bytes == 23
  scanner.flush(message => ticks.push(message.tick))
  scanner.push(encode(position(2)), message => ticks.push(message.tick))
  expect ticks == [1, 2] and scanner.held_bytes == 0
}

test "the largest frame is found at the edges of the window" {
  largest = encode(correction(1, "x".repeat(1008)))
  wire = concat([longest_false_start, " ".repeat(each(0, 1019, 1020, 1021)), largest, largest])
  chunk_sizes = [each(1, 1022, 1023, 1024), each(1022, 1023, 1024, 1025, 5000)]
  expect scan_in_chunks(wire, chunk_sizes).frames == [largest, largest]
}

// These are the bytes that most often begin or prolong a false start.
fn awkward_bytes(edit rng: random.Rng, size: Size) -> List<u8> {
  awkward = concat(["$#%%*,0A\r\n", [0, 0, 1, 3, 0x80, 0xf0]])
  List.filled_by(size, _ => awkward[rng.below(awkward.size)])
}

fn random_frame(edit rng: random.Rng) -> List<u8> {
  tick = u32.wrap(rng.next())
  match rng.below(8) {
    0 | 1 => encode(sentence(tick, "#%$0000000A,".repeat(9).first_bytes(rng.below(101))))
    2 | 3 => encode(position(tick, i32.wrap(awkward_bytes(edit rng, 4).load_le32(0))))
    4 | 5 => encode(correction(tick, awkward_bytes(edit rng, tick % 30)))
    6 => encode(correction(tick, awkward_bytes(edit rng, 1008 - tick % 3)))
    else => encode(correction(tick, encode(position(tick))))
  }
}

fn noisy_wire(edit rng: random.Rng) -> List<u8> {
  var wire = List<u8>()
  for _ in 0..rng.below(50) {
    var piece = random_frame(edit rng)
    at = rng.below(piece.size)
    match rng.below(10) {
      0 => piece.truncate(at)
      1 => piece[at] ^= u8(1) << rng.below(8)
      2 => _ = piece.remove(at)
      3 => piece.insert(at, '%')
      4 => piece = awkward_bytes(edit rng, at)
      else => {}
    }

    wire.extend(piece)
  }

  wire
}

test "it agrees with the plain scanner on a noisy wire, however that's cut" (seed: u64) {
  var rng = random.new(seed)
  wire = noisy_wire(edit rng)
  plain = plain_scanner.read_stream(wire)
  counts = Counts {
    messages: plain.messages.size,
    message_bytes: plain.message_bytes,
    noise_bytes: plain.noise.size,
    false_starts: plain.noise.count(byte => byte is '$' | '#' | '%'),
  }

  expected = Scanned { frames: plain.messages.map(frame_of), counts }
  expect scan_in_chunks(wire, [wire.size]) == expected
  expect scan_in_chunks(wire, [1]) == expected
  expect scan_in_chunks(wire, [1 + rng.below(40), 0, rng.below(2500)]) == expected
}
