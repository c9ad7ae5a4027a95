import random
import ./src/plain_grouper
import ./src/plain_scanner
import ./src/samples { correction, erratic_inputs, erratic_stints, position, sentence }

fn label(event: Event) -> Text {
  match event {
    :message(found) => "message {found.tick}"
    :fix(ready) => "fix {ready.tick} at {ready.east_cm()}"
  }
}

test "a flush groups the messages that it frees, and then closes the last tick" {
  var sorter = Sorter.new(), events = List<Text>()
  cut_off = encode(correction(1, "x".repeat(500)))
  wire = concat([
    encode(position(1)),
    cut_off[..40],
    encode(correction(1, [])),
    encode(position(2)),
    encode(position(0)),
  ])

  sorter.push(wire, event => events.push(label(event)))
  expect events == ["message 1"] and sorter.held_bytes() == 96

  events.clear()
  sorter.flush(event => events.push(label(event)))
  expect events == ["message 1", "message 2", "fix 1 at 970", "message 0", "fix 2 at 1000"]
  expect sorter.counts()
    == Counts { messages: 4, message_bytes: 76, noise_bytes: 40, false_starts: 1 }
  expect sorter.held_bytes() == 0 and sorter.late_messages() == 1
}

test "a reset groups the messages that a cut frame was hiding, before it starts afresh" {
  var sorter = Sorter.new(), events = List<Text>()
  cut_off = encode(correction(1, "x".repeat(500)))
  hidden = [encode(correction(1, [])), encode(position(2)), encode(correction(3, []))].join([])
  sorter.push(concat([encode(position(1)), cut_off[..40], hidden]), _ => {})

  sorter.reset(event => events.push(label(event)))
  expect events == ["message 1", "message 2", "fix 1 at 970", "message 3", "fix 2 at 1000"]
  expect sorter.held_bytes() == 0 and sorter.dropped_parts() == 1
  expect sorter.counts()
    == Counts { messages: 4, message_bytes: 72, noise_bytes: 40, false_starts: 1 }

  events.clear()
  sorter.push(encode(position(3)), event => events.push(label(event)))
  sorter.flush(event => events.push(label(event)))
  expect events == ["message 3", "fix 3 at 1000"]
}

test "no frame is completed across a reset, wherever that cuts it" {
  sent = encode(each(position(1), sentence(1, "SAT,9,120"), correction(1, "x".repeat(1008))))
  for cut in 1..sent.size {
    var sorter = Sorter.new(), events = List<Text>()
    sorter.push(sent[..cut], event => events.push(label(event)))
    sorter.reset(event => events.push(label(event)))
    sorter.push(sent[cut..], event => events.push(label(event)))
    sorter.flush(event => events.push(label(event)))
    expect events.is_empty() and sorter.counts().noise_bytes == sent.size
  }
}

// Puts a message on the wire, but sometimes cuts it short. Returns whether it's intact.
fn send(outgoing: Message, edit wire: List<u8>, edit rng: random.Rng) -> Bool {
  bytes = encode(outgoing)
  is_intact = rng.chance(0.7)
  wire.extend(bytes[..if is_intact { bytes.size } else { rng.below(bytes.size) }])
  is_intact
}

test "each fix has exactly the parts of its own tick that were sent intact" (seed: u64) {
  var rng = random.new(seed), wire = List<u8>(), expected = List<Fix>()
  for number in 0..40 {
    tick = u32(number)
    has_offset = send(correction(tick, rng.bytes(rng.below(300)), i16(tick)), edit wire, edit rng)
    has_position = send(position(tick, i32(tick)), edit wire, edit rng)
    has_quality = send(sentence(tick, "SAT,9,{tick}"), edit wire, edit rng)
    if not has_position { continue }
    expected.push(Fix {
      run: 0,
      tick,
      measured: Position { east_cm: i32(tick), north_cm: -2, speed_cm_per_s: 500 },
      offset: if has_offset { Offset { east_cm: i16(tick), north_cm: 7 } } else { none },
      quality: if has_quality { Quality { satellites: 9, accuracy_cm: u16(tick) } } else { none },
    })
  }

  var sorter = Sorter.new(), fixes = List<Fix>()
  for chunk in wire.chunks(1 + rng.below(200)) {
    sorter.push(chunk, event => if event is :fix(ready) { fixes.push(ready) })
  }

  sorter.flush(event => if event is :fix(ready) { fixes.push(ready) })
  expect fixes == expected
}

// An event that can be kept, with its message as a frame.
type Kept = frame(List<u8>) | fix(Fix)

fn kept(event: Event) -> Kept {
  match event {
    :message(found) => :frame(encode(found) catch _ { panic("a reported message has a frame") })
    :fix(ready) => :fix(ready)
  }
}

// Each message, and then the fixes that it released. A none is a flush.
fn in_order(arrived: [Message?], released: [List<Fix>]) -> List<Kept> {
  var events = List<Kept>()
  for at, input in arrived {
    if input is some(found) { events.push(:frame(encode(found))) }
    for ready in released[at] { events.push(:fix(ready)) }
  }

  events
}

test "each fix follows the message or flush that it's due at, whatever ticks do" (seed: u64) {
  spread: Spread = each(0, 2, 20)
  var rng = random.new(seed)

  // Some messages are cut short, and can hold up those after them until the next flush.
  var wires: List<List<u8>> = [[]], arrived = List<Message?>()
  for input in erratic_inputs(edit rng, spread) {
    if input is some(outgoing) {
      if send(outgoing, edit wires[wires.size - 1], edit rng) { arrived.push(outgoing) }
    } else {
      wires.push([])
      arrived.push(none)
    }
  }

  arrived.push(none)
  plain = plain_grouper.group(arrived, spread)
  expected = in_order(arrived, plain.ready)

  var sorter = Sorter.new(spread), events = List<Kept>()
  for wire in wires {
    for chunk in wire.chunks(1 + rng.below(100)) {
      sorter.push(chunk, event => events.push(kept(event)))
      if rng.chance(0.2) { sorter.push([], event => events.push(kept(event))) }
    }

    sorter.flush(event => events.push(kept(event)))
  }

  expect events == expected and sorter.late_messages() == plain.late_messages
  expect sorter.dropped_parts() == plain.dropped_parts
}

fn Sorter.all_counts(self) -> List<Int> {
  Counts { messages, message_bytes, noise_bytes, false_starts } = @counts()
  [messages, message_bytes, noise_bytes, false_starts, @late_messages(), @dropped_parts()]
}

// Pushes a chunk, or flushes if it's none, and returns what's reported.
fn Sorter.given(edit self, chunk: [u8]?) -> List<Kept> {
  var events = List<Kept>()
  if chunk is some(bytes) {
    @push(bytes, event => events.push(kept(event)))
  } else {
    @flush(event => events.push(kept(event)))
  }

  events
}

test "a reset reports what a flush would, and then a sorter acts as a new one" (seed: u64) {
  spread: Spread = each(0, 2, 20)
  var rng = random.new(seed), sorter = Sorter.new(spread), wire = List<u8>(), next_run = 0
  for stint in erratic_stints(edit rng, spread) {
    (first_run, earlier_counts) = (next_run, sorter.all_counts())
    var fresh = Sorter.new(spread)
    for at, input in stint + [none] {
      // A chunk can end inside a frame, whose rest then comes after the flush or the reset.
      if input is some(outgoing) { _ = send(outgoing, edit wire, edit rng) }
      rest = wire.split_off(max(0, wire.size - rng.below(30)))
      chunk = replace(edit wire, rest)
      var expected = fresh.given(chunk), events = sorter.given(chunk)
      if input is none { expected.append(fresh.given(none)) }
      if at == stint.size {
        sorter.reset(event => events.push(kept(event)))
      } else {
        if input is none { events.append(sorter.given(none)) }
        for index, count in sorter.all_counts() {
          expect count == earlier_counts[index] + fresh.all_counts()[index]
        }
      }

      for edit event in expected {
        if edit event is :fix(ready) {
          ready.run += first_run
          next_run = ready.run + 1
        }
      }

      expect events == expected and sorter.held_bytes() == fresh.held_bytes()
    }
  }
}

test "a pause between messages frees those that were held up, and changes nothing else" (
  seed: u64,
) {
  spread: Spread = each(0, 2, 20)
  var rng = random.new(seed), sorter = Sorter.new(spread), unpaused = Sorter.new(spread)
  pause_rate = [0.1, 1.0][rng.below(2)]
  for stint in erratic_stints(edit rng, spread) {
    var events = List<Kept>(), expected = List<Kept>()
    for input in stint {
      // A message that's cut short is a false start, which can hold up those after it.
      var wire = List<u8>()
      if input is some(outgoing) { _ = send(outgoing, edit wire, edit rng) }
      chunk: [u8]? = if input is none { none } else { wire[..] }
      events.append(sorter.given(chunk))
      expected.append(unpaused.given(chunk))
      if not rng.chance(pause_rate) { continue }
      sorter.pause(event => events.push(kept(event)))

      // It's now where the other would be, if enough plain noise came to end every false start.
      var outwaited = copy unpaused
      expect events == expected + outwaited.given(List.filled(1024, u8(0)))
      expect sorter.held_bytes() == 0 and outwaited.held_bytes() == 0
      var counts = sorter.all_counts()
      counts[2] += 1024
      expect counts == outwaited.all_counts()
    }

    sorter.reset(event => events.push(kept(event)))
    unpaused.reset(event => expected.push(kept(event)))
    expect events == expected and sorter.all_counts() == unpaused.all_counts()
  }
}

test "pauses at any byte each end a stream, and all the messages are grouped as one" (seed: u64) {
  spread: Spread = each(0, 2, 20)
  var rng = random.new(seed), wire = List<u8>()
  for input in erratic_inputs(edit rng, spread) {
    if input is some(outgoing) { _ = send(outgoing, edit wire, edit rng) }
  }

  var sorter = Sorter.new(spread), events = List<Kept>(), arrived = List<Message?>(), noise = 0
  for burst in wire.chunks(1 + rng.below(200)) {
    events.append(sorter.given(burst))
    sorter.pause(event => events.push(kept(event)))
    reading = plain_scanner.read_stream(burst)
    for found in reading.messages { arrived.push(found) }
    noise += reading.noise.size
    expect sorter.held_bytes() == 0 and sorter.counts().noise_bytes == noise
  }

  events.append(sorter.given(none))
  arrived.push(none)
  plain = plain_grouper.group(arrived, spread)
  expect events == in_order(arrived, plain.ready) and sorter.late_messages() == plain.late_messages
  expect sorter.dropped_parts() == plain.dropped_parts
}
