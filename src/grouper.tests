import random
import ../tests/steps { Step, group }
import ./message { Position }
import ./plain_grouper
import ./samples { correction, erratic_steps, messages_among, position, sentence, with_resets }

// Returns the fixes that are reported for a step.
fn Grouper.after(edit self, step: Step<Message>) -> List<Fix> {
  var fixes = List<Fix>()
  group(step, edit self, fix => fixes.push(fix))
  fixes
}

fn Grouper.given(edit self, message: Message) -> List<Fix> { @after(:give(message)) }

fn fixes_of(messages: [Message]) -> List<Fix> {
  var grouper = Grouper.new()
  fixes = messages.flat_map(message => grouper.given(message))
  fixes + grouper.after(:flush)
}

fn ticks_of(fixes: [Fix]) -> List<Tick> { fixes.map(fix => fix.tick) }

// The run and the tick of each fix that comes from positions with these ticks.
fn stamps_of(ticks: [Tick]) -> List<(Int, Tick)> {
  fixes_of(ticks.map(tick => position(tick))).map(fix => (fix.run, fix.tick))
}

test "a fix is ready as soon as it has its position and both parts, in any order" {
  var messages: List<Message> = [position(7), correction(7, []), sentence(7, "SAT,9,120")]
  var grouper = Grouper.new()
  expect grouper.given(messages.remove(each(0..3))).is_empty()
  expect grouper.given(messages.remove(each(0..2))).is_empty()
  ready = grouper.given(messages[0])
  fix = try ready.first()
  expect ticks_of(ready) == [7] and fix.east_cm() == 970 and fix.quality?.satellites == 9
  expect grouper.after(:flush).is_empty()
}

test "a correction is never lent to the tick before or after" {
  fixes = fixes_of([position(1), correction(2, []), position(3), correction(2, [])])
  expect fixes.map(fix => fix.tick) == [1, 3] and fixes.all(fix => fix.offset is none)
}

test "any sentence with a later tick closes the tick before" {
  var grouper = Grouper.new()
  expect grouper.given(position(1)).is_empty()
  expect ticks_of(grouper.given(sentence(2, "LOG,tunnel"))) == [1]
}

test "positions and parts that come after their tick is closed are counted as late" {
  var grouper = Grouper.new()
  _ = grouper.given(position(5))
  expect ticks_of(grouper.after(:flush)) == [5]
  for message in [position(5), correction(5, []), position(4), sentence(5, "LOG,hello")] {
    expect grouper.given(message).is_empty()
  }

  expect grouper.late_messages == 3 and grouper.after(:flush).is_empty()
}

test "a flush leaves a part waiting for its position" {
  var grouper = Grouper.new()
  _ = grouper.given(correction(5, []))
  expect grouper.after(:flush).is_empty()
  _ = grouper.given(position(5))
  expect grouper.after(:flush).map(fix => fix.east_cm()) == [970]
}

test "fixes resume after a restart, a wrap or a stray tick from the far future" {
  expect stamps_of([900, 0, 1, 2, 3]) == [(0, 900), (1, 2), (1, 3)]
  expect stamps_of([900, 0, 0, 1, 1, 2, 2]) == [(0, 900), (1, 2)]
  expect stamps_of([0xffff_ffff, 0, 1, 2]) == [(0, 0xffff_ffff), (1, 2)]
  expect stamps_of([1, 4_000_000, 2, 3, 4, 5]) == [(0, 1), (0, 4_000_000), (1, 4), (1, 5)]
}

test "stragglers aren't a restart" {
  expect stamps_of([10, 7, 8, 11, 9, 10, 12]) == [(0, 10), (0, 11), (0, 12)]
  expect stamps_of([10, 9, 8, 7, 6]) == [(0, 10)]
  expect stamps_of([10, 9, 9, 9, 9]) == [(0, 10)]
}

test "a late row outlasts flushes, corrections and sentences, but not a position that's in time" {
  other_tick: Tick = each(0, 9, 10, 11)
  row: List<Message> = [
    position(10),
    position(1),
    position(2),
    each(
      correction(other_tick, []),
      sentence(other_tick, "SAT,9,120"),
      sentence(other_tick, "LOG"),
    ),
  ]
  expect fixes_of(row + [position(3)]).map(fix => fix.run) == [0, 1]
  expect stamps_of([10, 1, 2, 10, 3]) == [(0, 10)]

  var grouper = Grouper.new()
  for tick in [u32(10), 1, 2] {
    _ = grouper.given(position(tick))
    _ = grouper.after(:flush)
  }

  _ = grouper.given(position(3))
  expect grouper.after(:flush).map(fix => fix.run) == [1]
}

// There's no room below the old tick for three rising ones.
test "a restart from one of the first three ticks isn't seen as one" {
  expect stamps_of([2, 0, 1, 2, 3]) == [(0, 2), (0, 3)]
}

// The next two show what it costs that restarts aren't announced.
test "a restart that isn't seen can give an old position a new correction with the same tick" {
  fixes = fixes_of([position(2, 100), position(0), position(1), correction(2, [], 7), position(2)])
  expect fixes.map(fix => fix.east_cm()) == [107]
}

test "a replay of three ticks is taken for a restart, so ticks get a second fix" {
  expect stamps_of([3, 4, 1, 2, 3, 4]) == [(0, 3), (0, 4), (1, 3), (1, 4)]
}

test "every position gets its fix while another kind of message keeps ahead of them" {
  lead: Tick = each(1, 900)
  var grouper = Grouper.new()
  for tick in 0..50 {
    closed = grouper.given(correction(u32(tick) + lead, []))
    expect closed.size == min(tick, 1)
    expect closed.all(fix => fix.tick == tick - 1 and fix.offset is none)
    expect grouper.given(position(u32(tick))).is_empty()
  }

  expect ticks_of(grouper.after(:flush)) == [49] and grouper.late_messages == 0
}

test "it agrees with the plain grouper, whatever ticks do and whenever it's flushed or reset" (
  seed: u64,
) {
  spread: Spread = each(0, 1, 2, 5, 20)
  var rng = random.new(seed), grouper = Grouper.new(spread)
  var steps = erratic_steps(edit rng, spread)
  if each(false, true) { steps = with_resets(steps, edit rng) }
  ready = steps.map(step => grouper.after(step))
  expect plain_grouper.group(steps, spread) == plain_grouper.Grouping {
    ready,
    late_messages: grouper.late_messages,
    dropped_parts: grouper.dropped_parts,
  }
}

test "a reset reports the held fixes, drops the waiting parts and begins a run" {
  var grouper = Grouper.new(2)
  for message in [position(5), position(6), correction(7, [])] { _ = grouper.given(message) }
  expect ticks_of(grouper.after(:reset)) == [5, 6] and grouper.dropped_parts == 1

  tick: Tick = each(0, 6, 7)
  _ = grouper.given(position(tick))
  expect grouper.after(:flush).map(fix => (fix.run, fix.tick, fix.east_cm())) == [(1, tick, 1000)]
}

test "no part, flush or spread changes which positions get a fix, or the run" (seed: u64) {
  spread: Spread = each(0, 1, 5, 20)
  var rng = random.new(seed), grouper = Grouper.new(spread)
  steps = erratic_steps(edit rng, spread) + [:flush]
  fixes = steps.flat_map(step => grouper.after(step))
  positions = messages_among(steps).filter(message => message.body is :position(_))
  expect fixes.map(fix => Fix { ..fix, offset: none, quality: none }) == fixes_of(positions)
}

test "the erratic receiver does restart, and does send complete ticks" {
  var rng = random.new(1), fixes = List<Fix>()
  for _ in 0..20 {
    fixes.extend(plain_grouper.group(erratic_steps(edit rng), 0).ready.flat_map(ready => ready))
  }

  expect fixes.count(fix => fix.run > 0) > 20
  expect fixes.count(fix => fix.offset is not none and fix.quality is not none) > 20
}

test "the erratic receiver does fill the widest spread" {
  var rng = random.new(1), most_at_once = 0, dropped_parts = 0
  for _ in 0..20 {
    plain = plain_grouper.group(erratic_steps(edit rng, 20), 20)
    for ready in plain.ready { most_at_once = max(most_at_once, ready.size) }
    dropped_parts += plain.dropped_parts
  }

  expect most_at_once > 10 and dropped_parts > 20
}

// Its positions never go back, and no tick is more than the spread below an earlier one. Some ticks
// have no position, and some have several of each message.
fn steps_within(spread: Spread, edit rng: random.Rng) -> List<Step<Message>> {
  var steps = List<Step<Message>>(), highest = Int(spread), newest = 0
  flush_rate = [0.0, 0.02][rng.below(2)]
  position_rate = [0.02, 0.3][rng.below(2)]
  for _ in 0..rng.below(300) {
    if rng.chance(0.15) { highest += 1 }
    if rng.chance(flush_rate) { steps.push(:flush) }
    if rng.chance(position_rate) {
      newest = min(highest, max(newest, highest - spread) + rng.below(2))
      steps.push(:give(position(u32(newest), i32(rng.below(1000)))))
    } else {
      tick = u32(highest - rng.below(spread + 1))
      steps.push(:give(match rng.below(4) {
        0 => sentence(tick, "SAT,12,80")
        1 => sentence(tick, "SAT,4,900")
        else => correction(tick, "", i16(rng.below(1000)))
      }))
    }
  }

  steps + [:flush]
}

test "within the spread, a fix has its tick's first parts, unless a flush cuts it off" (seed: u64) {
  spread: Spread = each(0, 1, 3, 20)
  var rng = random.new(seed), grouper = Grouper.new(spread)
  steps = steps_within(spread, edit rng)
  var expected = List<Fix>()
  for at, step in steps {
    :give(message) = step else continue
    if message.body is not :position(_) or expected.last()?.tick == message.tick { continue }
    flush_at = at + try steps[at..].find_where(later => later is :flush)
    expected.push(try plain_fix(messages_among(steps[..flush_at]), message.tick))
  }

  expect steps.flat_map(step => grouper.after(step)) == expected
}

// What a receiver does whose ticks never go back.
type Act = next_tick | position(i32) | correction(i16) | good_sky | poor_sky | remark | flush

test "when ticks never go back, each that has a position gets one fix, of its first parts" (
  acts: List<Act>,
) {
  var grouper = Grouper.new(), messages = List<Message>(), fixes = List<Fix>()
  var tick: Tick = 0, late_messages = 0
  for act in acts + [:flush] {
    step: Step<Message> = match act {
      :next_tick => {
        tick += 1
        continue
      }
      :position(east_cm) => :give(position(tick, east_cm))
      :correction(east_cm) => :give(correction(tick, "", east_cm))
      :good_sky => :give(sentence(tick, "SAT,12,80"))
      :poor_sky => :give(sentence(tick, "SAT,4,900"))
      :remark => :give(sentence(tick, "LOG,hello"))
      :flush => :flush
    }

    if step is :give(message) {
      messages.push(message)
      if act is not :remark and fixes.any(fix => fix.tick == tick) { late_messages += 1 }
    }

    // A fix is due at a flush, at a message for a later tick, or once it's complete.
    var due = List<Fix>()
    for begun in 0..=tick {
      if fixes.any(fix => fix.tick == begun) { continue }
      fix = plain_fix(messages, u32(begun)) else continue
      is_complete = fix.offset is not none and fix.quality is not none
      if step is :flush or begun < tick or is_complete { due.push(fix) }
    }

    ready = grouper.after(step)
    expect due.size <= 1 and ready == due and grouper.late_messages == late_messages
    fixes.extend(due)
  }
}

fn plain_fix(messages: [Message], tick: Tick) -> Fix? {
  var measured: Position? = none, offset: Offset? = none, quality: Quality? = none
  for message in reverse messages {
    if message.tick != tick { continue }
    match message.body {
      :position(place) => measured = place
      :correction(body) => offset = body.offset
      :sentence("SAT,12,80") => quality = Quality { satellites: 12, accuracy_cm: 80 }
      :sentence("SAT,4,900") => quality = Quality { satellites: 4, accuracy_cm: 900 }
      :sentence(_) => {}
    }
  }

  Fix { run: 0, tick, measured: try measured, offset, quality }
}
