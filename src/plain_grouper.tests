// A slow model of the grouper, written from NOTES.md. It sees all of its input at once, first cuts
// that into ticks and then looks for each one's fix, and must share no code with the real one.

import ./fix { Fix, Quality }
import ./message { Message, Offset, Position, Tick }

// `ready` has an item for each input: the fix that it gave rise to, if any.
pub data Grouping { ready: List<Fix?>, late_messages: Int }

// The inputs from `start` on, until the next stretch starts, come while this is the newest tick.
data Stretch { run: Int, tick: Tick, start: Size }

// A none stands for a flush.
pub fn group(inputs: [Message?]) -> Grouping {
  var ready = List<Fix?>.filled(inputs.size, none), in_time = 0
  stretches = stretches_in(inputs)
  for index, stretch in stretches {
    end = stretches.get(index + 1)?.start else inputs.size
    var parts = List<Message>()
    for at in stretch.start..min(end + 1, inputs.size) {
      if inputs[at] is some(message)
          and at < end
          and message.tick == stretch.tick
          and is_part(message) {
        parts.push(message)
        in_time += 1
      }

      fix = fix_of(stretch, parts) else continue
      if at == end or inputs[at] is none or (fix.offset is not none and fix.quality is not none) {
        ready[at] = fix
        break
      }
    }
  }

  all_parts = inputs.count(input => input is some(message) and is_part(message))
  Grouping { ready, late_messages: all_parts - in_time }
}

fn stretches_in(inputs: [Message?]) -> List<Stretch> {
  var stretches: List<Stretch> = [Stretch { run: 0, tick: 0, start: 0 }]
  for start, input in inputs {
    message = input else continue
    newest = stretches[stretches.size - 1]
    if message.tick > newest.tick {
      stretches.push(Stretch { run: newest.run, tick: message.tick, start })
    } else if ends_in_a_restart(inputs[newest.start..=start], newest.tick) {
      stretches.push(Stretch { run: newest.run + 1, tick: message.tick, start })
    }
  }

  stretches
}

// Whether the last three different positions rose, with only earlier ticks since the first of them.
fn ends_in_a_restart(inputs: [Message?], newest_tick: Tick) -> Bool {
  var ticks = List<Tick>()
  for input in inputs {
    message = input else continue
    if message.tick >= newest_tick {
      ticks.clear()
    } else if message.body is :position(_) {
      ticks.push(message.tick)
    }
  }

  ticks.dedup()
  ticks.size >= 3 and ticks.last_items(3).is_sorted()
}

fn fix_of(stretch: Stretch, parts: [Message]) -> Fix? {
  var measured: Position? = none, offset: Offset? = none, quality: Quality? = none
  for message in reverse parts {
    match message.body {
      :position(place) => measured = place
      :correction(body) => offset = body.offset
      :sentence(text) => quality = quality_in(text)
    }
  }

  Fix { run: stretch.run, tick: stretch.tick, measured: try measured, offset, quality }
}

fn is_part(message: Message) -> Bool {
  :sentence(text) = message.body else return true
  quality_in(text) is not none
}

// It only knows the sentences that the tests send.
fn quality_in(text: Str) -> Quality? {
  match text {
    "SAT,12,80" => Quality { satellites: 12, accuracy_cm: 80 }
    "SAT,4,900" => Quality { satellites: 4, accuracy_cm: 900 }
    else => none
  }
}
