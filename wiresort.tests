// A whole sorter on drawn streams, against the slow models and against another sorter.

import random
import ./src/plain_grouper
import ./src/plain_scanner
import ./src/samples { correction, erratic_steps, position, sentence, with_pauses, with_resets }
import ./tests/steps { Step, frame_of, sort }

// Puts a message on the wire, but sometimes cuts it short. Returns whether it's intact.
fn send(outgoing: Message, edit wire: List<u8>, edit rng: random.Rng) -> Bool {
  bytes = encode(outgoing)
  is_intact = rng.chance(0.7)
  wire.extend(bytes[..if is_intact { bytes.size } else { rng.below(bytes.size) }])
  is_intact
}

test "each fix has exactly the parts of its own tick that were sent intact" (seed: u64) {
  var rng = random.new(seed), wire = List<u8>(), expected = List<Fix>()
  for number in 0..40 {
    tick = u32(number)
    has_offset = send(correction(tick, rng.bytes(rng.below(300)), i16(tick)), edit wire, edit rng)
    has_position = send(position(tick, i32(tick)), edit wire, edit rng)
    has_quality = send(sentence(tick, "SAT,9,{tick}"), edit wire, edit rng)
    if not has_position { continue }
    expected.push(Fix {
      run: 0,
      tick,
      measured: Position { east_cm: i32(tick), north_cm: -2, speed_cm_per_s: 500 },
      offset: if has_offset { Offset { east_cm: i16(tick), north_cm: 7 } } else { none },
      quality: if has_quality { Quality { satellites: 9, accuracy_cm: u16(tick) } } else { none },
    })
  }

  var sorter = Sorter.new(), fixes = List<Fix>()
  for chunk in wire.chunks(1 + rng.below(200)) {
    sorter.push(chunk, event => if event is :fix(ready) { fixes.push(ready) })
  }

  sorter.flush(event => if event is :fix(ready) { fixes.push(ready) })
  expect fixes == expected
}

// The same step for a sorter, whose frame may be cut short.
fn on_the_wire(step: Step<Message>, edit rng: random.Rng) -> Step<List<u8>> {
  match step {
    :give(outgoing) => {
      var wire = List<u8>()
      _ = send(outgoing, edit wire, edit rng)
      :give(wire)
    }
    :pause => :pause
    :flush => :flush
    :reset => :reset
  }
}

// An event that can be kept, with its message as a frame.
type Kept = frame(List<u8>) | fix(Fix)

// Returns what's reported for a step.
fn Sorter.after(edit self, step: Step<List<u8>>) -> List<Kept> {
  var events = List<Kept>()
  sort(step, edit self, event => events.push(match event {
    :message(found) => :frame(frame_of(found))
    :fix(ready) => :fix(ready)
  }))

  events
}

fn Sorter.all_counts(self) -> List<Int> {
  Counts { messages, message_bytes, noise_bytes, false_starts } = @counts()
  [messages, message_bytes, noise_bytes, false_starts, @late_messages(), @dropped_parts()]
}

// Each message that arrived should be followed by the fixes that the plain grouper releases for it.
fn Sorter.expect_plain_grouping(self, events: [Kept], arrived: [Step<Message>], spread: Spread) {
  plain = plain_grouper.group(arrived, spread)
  var expected = List<Kept>()
  for at, step in arrived {
    if step is :give(found) { expected.push(:frame(encode(found))) }
    for ready in plain.ready[at] { expected.push(:fix(ready)) }
  }

  expect events == expected
  expect @late_messages() == plain.late_messages and @dropped_parts() == plain.dropped_parts
}

test "each fix follows the message or call that it's due at, whatever ticks do" (seed: u64) {
  spread: Spread = each(0, 2, 20)
  var rng = random.new(seed), steps = erratic_steps(edit rng, spread) + [:flush]
  if each(false, true) { steps = with_pauses(with_resets(steps, edit rng), edit rng) }

  var sorter = Sorter.new(spread), events = List<Kept>()
  var wire = List<u8>(), arrived = List<Step<Message>>()
  for step in steps {
    // Some messages are cut short, and can hold up those after them until the next call.
    if step is :give(outgoing) {
      if send(outgoing, edit wire, edit rng) { arrived.push(step) }
      continue
    }

    for chunk in wire.chunks(1 + rng.below(100)) {
      events.append(sorter.after(:give(chunk)))
      if rng.chance(0.2) { events.append(sorter.after(:give([]))) }
    }

    wire.clear()
    events.append(sorter.after(on_the_wire(step, edit rng)))
    arrived.push(step)
  }

  sorter.expect_plain_grouping(events, arrived, spread)
}

test "pauses at any byte each end a stream, and all the messages are grouped as one" (seed: u64) {
  spread: Spread = each(0, 2, 20)
  var rng = random.new(seed), wire = List<u8>()
  for step in erratic_steps(edit rng, spread) {
    if step is :give(outgoing) { _ = send(outgoing, edit wire, edit rng) }
  }

  var sorter = Sorter.new(spread), events = List<Kept>(), arrived = List<Step<Message>>(), noise = 0
  for burst in wire.chunks(1 + rng.below(200)) {
    events.append(sorter.after(:give(burst)))
    events.append(sorter.after(:pause))
    reading = plain_scanner.read_stream(burst)
    for found in reading.messages { arrived.push(:give(found)) }
    noise += reading.noise.size
    expect sorter.held_bytes() == 0 and sorter.counts().noise_bytes == noise
  }

  events.append(sorter.after(:flush))
  sorter.expect_plain_grouping(events, arrived + [:flush], spread)
}

test "a pause between messages frees those that were held up, and changes nothing else" (
  seed: u64,
) {
  spread: Spread = each(0, 2, 20)
  var rng = random.new(seed), sorter = Sorter.new(spread), unpaused = Sorter.new(spread)
  var events = List<Kept>(), expected = List<Kept>()
  for drawn in with_pauses(with_resets(erratic_steps(edit rng, spread), edit rng), edit rng) {
    // A message that's cut short is a false start, which can hold up those after it.
    step = on_the_wire(drawn, edit rng)
    events.append(sorter.after(step))
    if step is :pause {
      // It's now where the other would be, if enough plain noise came to end every false start.
      var outwaited = copy unpaused
      expect events == expected + outwaited.after(:give(List.filled(1024, u8(0))))
      expect sorter.held_bytes() == 0 and outwaited.held_bytes() == 0
      var counts = sorter.all_counts()
      counts[2] += 1024
      expect counts == outwaited.all_counts()
    } else {
      expected.append(unpaused.after(step))
    }

    if step is :reset {
      expect events == expected and sorter.all_counts() == unpaused.all_counts()
      events.clear()
      expected.clear()
    }
  }
}

test "a reset reports what a flush would, and then a sorter acts as a new one" (seed: u64) {
  spread: Spread = each(0, 2, 20)
  var rng = random.new(seed), sorter = Sorter.new(spread), fresh = Sorter.new(spread)
  var wire = List<u8>(), first_run = 0, next_run = 0, earlier_counts = sorter.all_counts()
  for drawn in with_resets(erratic_steps(edit rng, spread), edit rng) {
    // A chunk can end inside a frame, whose rest then comes after the flush or the reset.
    step = on_the_wire(drawn, edit rng)
    if step is :give(bytes) { wire.extend(bytes) }
    rest = wire.split_off(max(0, wire.size - rng.below(30)))
    chunk = replace(edit wire, rest)
    var expected = fresh.after(:give(chunk)), events = sorter.after(:give(chunk))
    if step is :flush | :reset {
      expected.append(fresh.after(:flush))
      events.append(sorter.after(step))
    }

    for edit event in expected {
      if edit event is :fix(ready) {
        ready.run += first_run
        next_run = ready.run + 1
      }
    }

    expect events == expected and sorter.held_bytes() == fresh.held_bytes()
    if step is :reset {
      (fresh, first_run, earlier_counts) = (Sorter.new(spread), next_run, sorter.all_counts())
    }

    for index, count in sorter.all_counts() {
      expect count == earlier_counts[index] + fresh.all_counts()[index]
    }
  }
}
