// A slow model of the grouper, written from NOTES.md. It sees all of its input at once, first cuts
// that into ticks and then looks for each one's fix, and must share no code with the real one.

import ./fix { Fix, Quality }
import ./message { Message, Offset, Position, Tick }

// `ready` has an item for each input: the fixes that it released.
pub data Grouping { ready: List<List<Fix>>, late_messages: Int, dropped_parts: Int }

// The position at `start` begins this tick, which is the newest until the next stretch starts.
data Stretch { run: Int, tick: Tick, start: Size }

// Each stint is the inputs up to a reset. `ready` has an item for each reset too.
pub fn group_with_resets(stints: [List<Message?>], spread: Int) -> Grouping {
  var all = Grouping { ready: [], late_messages: 0, dropped_parts: 0 }, first_run = 0
  for stint in stints {
    (alone, still_waiting) = group_and_count_waiting(stint + [none], spread)
    for fixes in alone.ready {
      all.ready.push(fixes.map(fix => Fix { ..fix, run: first_run + fix.run }))
    }

    all.late_messages += alone.late_messages
    all.dropped_parts += alone.dropped_parts + still_waiting
    if stretches_in(stint).last() is some(last) { first_run += last.run + 1 }
  }

  all
}

// A none stands for a flush.
pub fn group(inputs: [Message?], spread: Int) -> Grouping {
  group_and_count_waiting(inputs, spread).0
}

// Also returns how many parts are left waiting.
fn group_and_count_waiting(inputs: [Message?], spread: Int) -> (Grouping, Int) {
  var ready = List<List<Fix>>.filled(inputs.size, []), not_late = 0, earlier_fix_went_at = 0
  stretches = stretches_in(inputs)
  var waiting = List<Message>(), dropped_parts = 0
  var early = parts_among(inputs[..stretches.first()?.start else inputs.size])
  for index, stretch in stretches {
    not_late += early.size
    dropped_parts += make_wait(early, spread, edit waiting)
    var parts = waiting.filter(message => message.tick == stretch.tick)
    kept = waiting.filter(message => 1 <= Int(message.tick) - Int(stretch.tick) <= spread)
    dropped_parts += waiting.size - parts.size - kept.size
    waiting = kept

    end = stretches.get(index + 1)?.start else inputs.size
    run_end = stretches.first_where(later => later.run > stretch.run)?.start else inputs.size
    var went_at = inputs.size
    for at in stretch.start..inputs.size {
      is_forced = at == run_end
        or inputs[at] is none
        or (inputs[at] is some(next) and Int(next.tick) > Int(stretch.tick) + spread)
      if inputs[at] is some(message)
          and message.tick == stretch.tick
          and is_part(message)
          and (at < end or message.body is not :position(_)) {
        parts.push(message)
        not_late += 1
      }

      fix = fix_of(stretch, parts) else panic("a stretch starts with its position")
      is_complete = fix.offset is not none and fix.quality is not none
      if is_forced or (is_complete and earlier_fix_went_at <= at) {
        ready[at].push(fix)
        went_at = at
        break
      }
    }

    earlier_fix_went_at = went_at
    early = parts_among(inputs[stretch.start..end]).filter(message => message.tick > stretch.tick)
  }

  dropped_parts += make_wait(early, spread, edit waiting)
  late_messages = parts_among(inputs).size - not_late - early.size
  (Grouping { ready, late_messages, dropped_parts }, waiting.size)
}

// It only looks at the positions.
fn stretches_in(inputs: [Message?]) -> List<Stretch> {
  var stretches = List<Stretch>(), late_ticks = List<Tick>()
  for start, input in inputs {
    message = input else continue
    if message.body is not :position(_) { continue }
    tick = message.tick
    newest = stretches.last() else {
      stretches.push(Stretch { run: 0, tick, start })
      continue
    }

    if tick < newest.tick { late_ticks.push(tick) } else { late_ticks.clear() }
    late_ticks.dedup()
    if tick > newest.tick {
      stretches.push(Stretch { run: newest.run, tick, start })
    } else if late_ticks.size >= 3 and late_ticks.last_items(3).is_sorted() {
      stretches.push(Stretch { run: newest.run + 1, tick, start })
      late_ticks.clear()
    }
  }

  stretches
}

// Adds early parts to those that are waiting, and returns how many that replaced.
fn make_wait(early: [Message], spread: Int, edit waiting: List<Message>) -> Int {
  from early

  var replaced = 0
  for message in early {
    ticks = waiting.filter(other => is_same_kind(other, message)).map(other => other.tick)
    if ticks.has(message.tick) { continue }
    if ticks.size == spread + 1 {
      waiting.retain(other => not (is_same_kind(other, message) and other.tick == ticks.min()))
      replaced += 1
    }

    waiting.push(message)
  }

  replaced
}

fn is_same_kind(a: Message, b: Message) -> Bool {
  (a.body is :sentence(_)) == (b.body is :sentence(_))
}

fn parts_among(inputs: [Message?]) -> List<Message> {
  inputs.filter_map(input => input).filter(is_part)
}

fn fix_of(stretch: Stretch, parts: [Message]) -> Fix? {
  var measured: Position? = none, offset: Offset? = none, quality: Quality? = none
  for message in reverse parts {
    match message.body {
      :position(place) => measured = place
      :correction(body) => offset = body.offset
      :sentence(text) => quality = quality_in(text)
    }
  }

  Fix { run: stretch.run, tick: stretch.tick, measured: try measured, offset, quality }
}

fn is_part(message: Message) -> Bool {
  :sentence(text) = message.body else return true
  quality_in(text) is not none
}

// It only knows the sentences that the tests send.
fn quality_in(text: Str) -> Quality? {
  match text {
    "SAT,12,80" => Quality { satellites: 12, accuracy_cm: 80 }
    "SAT,4,900" => Quality { satellites: 4, accuracy_cm: 900 }
    else => none
  }
}
