// Reads a spread and a list of steps, and prints each step with its events and the counts after it.
//
// A step is `pause`, `flush`, `reset` or something to push. P10, C10 and S10 push tick 10's
// position, correction and SAT sentence, and x25F003 pushes those bytes.

import codec
import io
import wiresort { Body, Correction, Event, Message, Offset, Position, Sorter, Spread }

data BadInput { word: Text }

fn bytes_for(word: Str) -> List<u8> {
  if word.strip_prefix("x") is some(hex) { return codec.from_hex(hex) else fail BadInput { word } }
  body: Body = match word[0] {
    'P' => :position(Position { east_cm: 100, north_cm: 200, speed_cm_per_s: 800 })
    'C' => :correction(Correction { offset: Offset { east_cm: 1, north_cm: 1 }, station_data: [] })
    'S' => :sentence("SAT,9,120")
    else => fail BadInput { word }
  }

  tick = u32.of(word[1..].to_int() else fail BadInput { word }) else fail BadInput { word }
  wiresort.encode(Message { tick, body })
}

// [10 C S] is a fix for tick 10 that has its correction and its SAT sentence.
fn label(event: Event) -> Text {
  match event {
    :message(found) => match found.body {
      :position(_) => "P{found.tick}"
      :correction(_) => "C{found.tick}"
      :sentence(_) => "S{found.tick}"
    }
    :fix(fix) => {
      var text = "{fix.tick}"
      if fix.offset is not none { text.add(" C") }
      if fix.quality is not none { text.add(" S") }
      if fix.run > 0 { text.add(" in run {fix.run}") }
      "[{text}]"
    }
  }
}

fn take_step(step: Str, edit sorter: Sorter, report: fn(Event)) {
  match step {
    "pause" => sorter.pause(report)
    "flush" => sorter.flush(report)
    "reset" => sorter.reset(report)
    else => sorter.push(bytes_for(step), report)
  }
}

fn main() {
  input = io.read_stdin().utf8_lossy()
  words = input.words().list()
  word = words.first() else fail BadInput { word: "" }
  spread = Spread.of(word.to_int() else fail BadInput { word }) else fail BadInput { word }

  var sorter = Sorter.new(spread)
  for step in words[1..] {
    var line = "{step}:"
    take_step(step, edit sorter, event => line.add(" {label(event)}"))
    counts = sorter.counts()
    line.add(" | {counts.messages} messages in {counts.message_bytes} bytes")
    line.add(", {counts.noise_bytes} noise, {counts.false_starts} false starts")
    line.add(", {sorter.held_bytes()} held")
    Console.print("{line}, {sorter.late_messages()} late, {sorter.dropped_parts()} dropped")
  }
}
