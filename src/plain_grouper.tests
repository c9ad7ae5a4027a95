// A slow model of the grouper, written from the rules in README.md and NOTES.md. It sees all of its
// steps at once, first cuts them into ticks and then looks for each one's fix, and must share no
// code with the real one.

import ../tests/steps { Step }
import ./fix { Fix, Quality }
import ./message { Message, Offset, Position, Tick }
import ./samples

// `ready` has an item for each step: the fixes that it released.
pub data Grouping { ready: List<List<Fix>>, late_messages: Int, dropped_parts: Int }

// The position at `start` begins this tick, which is the newest until the next stretch starts.
data Stretch { run: Int, tick: Tick, start: Size }

pub fn group(steps: [Step<Message>], spread: Int) -> Grouping {
  var all = Grouping { ready: [], late_messages: 0, dropped_parts: 0 }, first_run = 0, start = 0
  for at, step in steps {
    if step is not :reset and at < steps.size - 1 { continue }
    (alone, still_waiting) = group_up_to_a_reset(steps[start..at + 1], spread)
    for fixes in alone.ready {
      all.ready.push(fixes.map(fix => Fix { ..fix, run: first_run + fix.run }))
    }

    all.late_messages += alone.late_messages
    all.dropped_parts += alone.dropped_parts + if step is :reset { still_waiting } else { 0 }
    if stretches_in(steps[start..at]).last() is some(last) { first_run += last.run + 1 }
    start = at + 1
  }

  all
}

// Only the last step can be a reset. Also returns how many parts are left waiting.
fn group_up_to_a_reset(steps: [Step<Message>], spread: Int) -> (Grouping, Int) {
  var ready = List<List<Fix>>.filled(steps.size, []), not_late = 0, earlier_fix_went_at = 0
  stretches = stretches_in(steps)
  var waiting = List<Message>(), dropped_parts = 0
  var early = usable_among(steps[..stretches.first()?.start else steps.size])
  for index, stretch in stretches {
    not_late += early.size
    dropped_parts += make_wait(early, spread, edit waiting)
    var used = waiting.filter(message => message.tick == stretch.tick)
    kept = waiting.filter(message => 1 <= Int(message.tick) - Int(stretch.tick) <= spread)
    dropped_parts += waiting.size - used.size - kept.size
    waiting = kept

    end = stretches.get(index + 1)?.start else steps.size
    run_end = stretches.first_where(later => later.run > stretch.run)?.start else steps.size
    var went_at = steps.size
    for at in stretch.start..steps.size {
      is_forced = at == run_end
        or steps[at] is :flush | :reset
        or (steps[at] is :give(next) and Int(next.tick) > Int(stretch.tick) + spread)
      if steps[at] is :give(message)
          and message.tick == stretch.tick
          and is_usable(message)
          and (at < end or message.body is not :position(_)) {
        used.push(message)
        not_late += 1
      }

      fix = fix_of(stretch, used) else panic("a stretch starts with its position")
      is_complete = fix.offset is not none and fix.quality is not none
      if is_forced or (is_complete and earlier_fix_went_at <= at) {
        ready[at].push(fix)
        went_at = at
        break
      }
    }

    earlier_fix_went_at = went_at
    early = usable_among(steps[stretch.start..end]).filter(message => message.tick > stretch.tick)
  }

  dropped_parts += make_wait(early, spread, edit waiting)
  late_messages = usable_among(steps).size - not_late - early.size
  (Grouping { ready, late_messages, dropped_parts }, waiting.size)
}

// It only looks at the positions.
fn stretches_in(steps: [Step<Message>]) -> List<Stretch> {
  var stretches = List<Stretch>(), late_ticks = List<Tick>()
  for start, step in steps {
    :give(message) = step else continue
    if message.body is not :position(_) { continue }
    tick = message.tick
    newest = stretches.last() else {
      stretches.push(Stretch { run: 0, tick, start })
      continue
    }

    if tick < newest.tick { late_ticks.push(tick) } else { late_ticks.clear() }
    late_ticks.dedup()
    if tick > newest.tick {
      stretches.push(Stretch { run: newest.run, tick, start })
    } else if late_ticks.size >= 3 and late_ticks.last_items(3).is_sorted() {
      stretches.push(Stretch { run: newest.run + 1, tick, start })
      late_ticks.clear()
    }
  }

  stretches
}

// Adds early parts to those that are waiting, and returns how many that replaced.
fn make_wait(early: [Message], spread: Int, edit waiting: List<Message>) -> Int {
  from early

  var replaced = 0
  for message in early {
    ticks = waiting.filter(other => is_same_kind(other, message)).map(other => other.tick)
    if ticks.has(message.tick) { continue }
    if ticks.size == spread + 1 {
      waiting.retain(other => not (is_same_kind(other, message) and other.tick == ticks.min()))
      replaced += 1
    }

    waiting.push(message)
  }

  replaced
}

fn is_same_kind(a: Message, b: Message) -> Bool {
  (a.body is :sentence(_)) == (b.body is :sentence(_))
}

fn usable_among(steps: [Step<Message>]) -> List<Message> {
  samples.messages_among(steps).filter(is_usable)
}

fn fix_of(stretch: Stretch, used: [Message]) -> Fix? {
  var measured: Position? = none, offset: Offset? = none, quality: Quality? = none
  for message in reverse used {
    match message.body {
      :position(place) => measured = place
      :correction(body) => offset = body.offset
      :sentence(text) => quality = quality_in(text)
    }
  }

  Fix { run: stretch.run, tick: stretch.tick, measured: try measured, offset, quality }
}

// Whether it's a position or a part.
fn is_usable(message: Message) -> Bool {
  :sentence(text) = message.body else return true
  quality_in(text) is not none
}

// It only knows the sentences that the tests send.
fn quality_in(text: Str) -> Quality? {
  match text {
    "SAT,12,80" => Quality { satellites: 12, accuracy_cm: 80 }
    "SAT,4,900" => Quality { satellites: 4, accuracy_cm: 900 }
    else => none
  }
}
