// The one way that tests say what's done to a sorter, and what comes of it. It isn't a .tests file,
// since callers/play.stet is released with it.
//
// A script is a series of these words.
//
//   P10            a position for tick 10
//   C10, C10:3     its correction, of 1 cm or 3 cm each way
//   C10=P9, C10=5  a correction whose station data is P9's frame, or five bytes of filler
//   S10, S10=LOG   its sentence, which is SAT,9,120 unless another text is given
//   $000A,x*0      just that text, and then CR and LF
//   X              a false start that holds up the next 1,021 bytes
//   P10@..5        the first five bytes of one of those, and P10@5.. is the rest
//   X+P10          several of those in one push
//   Q, flush, R    a pause, a flush and a reset
//   held?          a look at `held_bytes`
//
// Its log has each word, and then what was reported for it. A push that begins by reporting its own
// message is only written once, and any other is in parentheses. [10 C:3 S] is a fix for tick 10
// that's corrected by 3 cm, and has its SAT sentence. The log ends with any noise.

import wiresort { Body, Correction, Event, Fix, Grouper, Message, Offset, Position, Sorter, Spread }

// A sorter is given bytes, and a grouper is given messages.
pub type Step<T> = give(T) | pause | flush | reset

const here = Position { east_cm: 100, north_cm: 200, speed_cm_per_s: 800 }

data BadWord { word: Text }
data Disagreement { about: Text }

pub fn sort(step: Step<List<u8>>, edit sorter: Sorter, report: fn(Event)) {
  match step {
    :give(chunk) => sorter.push(chunk, report)
    :pause => sorter.pause(report)
    :flush => sorter.flush(report)
    :reset => sorter.reset(report)
  }
}

pub fn group(step: Step<Message>, edit grouper: Grouper, report: fn(Fix)) {
  match step {
    :give(message) => grouper.add(message, report)
    :pause => {}  // A grouper holds no bytes.
    :flush => grouper.flush(report)
    :reset => grouper.reset(report)
  }
}

// Plays a script on a new sorter, and then flushes. Returns the log, how many messages were late,
// and how many parts were dropped. Fails if a lone grouper makes anything else of the same
// messages, or the counts disagree with what was reported.
pub fn outcome(script: Str, spread: Spread? = none) -> (Text, Int, Int) {
  var sorter = if spread is some(given) { Sorter.new(given) } else { Sorter.new() }
  var witness = Witness {
    grouper: if spread is some(given) { Grouper.new(given) } else { Grouper.new() },
  }

  var log = List<Text>()
  for word in "{script} flush".words() {
    if word == "held?" {
      log.push("{sorter.held_bytes()} held")
      continue
    }

    step = step_for(word)
    reported = witness.watch(step, edit sorter)
    if step is not :give(_) {
      log.push(word)
    } else if reported.first() != word {
      log.push("({word})")
    }

    log.extend(reported)
  }

  (log.join(" ") + noise_in(sorter), sorter.late_messages(), sorter.dropped_parts())
}

// What a sorter's fixes and counts should be, going by the messages that it has reported.
type Witness { grouper: Grouper, messages: Int = 0, message_bytes: Int = 0 }

// Has the sorter take a step, and returns a label for each event.
fn Witness.watch(edit self, step: Step<List<u8>>, edit sorter: Sorter) -> List<Text> {
  var reported = List<Text>(), expected = List<Text>()
  sort(step, edit sorter, event => match event {
    :message(found) => {
      reported.push(word_for(found))
      expected.push(word_for(found))
      @grouper.add(found, fix => expected.push(label(fix)))
      @messages += 1
      @message_bytes += frame_of(found).size
    }
    :fix(fix) => reported.push(label(fix))
  })

  if step is :flush { @grouper.flush(fix => expected.push(label(fix))) }
  if step is :reset { @grouper.reset(fix => expected.push(label(fix))) }
  if reported != expected { fail Disagreement { about: "{reported} and {expected}" } }
  if not @has_counts_of(sorter) { fail Disagreement { about: "the counts" } }
  if step is not :give(_) and sorter.held_bytes() != 0 { fail Disagreement { about: "held bytes" } }
  reported
}

fn Witness.has_counts_of(self, sorter: Sorter) -> Bool {
  sorter.counts().messages == @messages
    and sorter.counts().message_bytes == @message_bytes
    and sorter.late_messages() == @grouper.late_messages
    and sorter.dropped_parts() == @grouper.dropped_parts
}

fn step_for(word: Str) -> Step<List<u8>> {
  match word {
    "Q" => :pause
    "flush" => :flush
    "R" => :reset
    else => {
      var chunk = List<u8>()
      for piece in word.split('+') { chunk.extend(bytes_for(piece) else fail BadWord { word }) }
      :give(chunk)
    }
  }
}

fn bytes_for(word: Str) -> List<u8>? {
  (whole, range) = word.cut('@')
  bytes = try uncut_bytes_for(whole)
  (start, end) = (range else "..").cut_text("..")
  copy try bytes.slice(start.to_int() else 0, (try end).to_int() else bytes.size)
}

fn uncut_bytes_for(word: Str) -> List<u8>? {
  if word == "X" { return ['%', 0xf0, 0x03] }
  if word.starts_with("$") { return concat([word, "\r\n"]) }

  (head, contents) = word.cut('=')
  (name, cm) = head.cut(':')
  tick = try u32.of(try name.last_bytes(max(0, name.size - 1)).to_int())
  size = try i16.of(try (cm else "1").to_int())
  var station_data = List<u8>()
  body: Body = match name[0] {
    'P' => :position(here)
    'S' => :sentence(contents else "SAT,9,120")
    'C' => {
      if contents is some(given) { station_data = try station_data_for(given) }
      :correction(Correction { offset: Offset { east_cm: size, north_cm: size }, station_data })
    }
    else => return none
  }

  frame_of(Message { tick, body })
}

fn station_data_for(word: Str) -> List<u8>? {
  if word.to_int() is some(size) { return List.filled(try u16.of(size), u8('x')) }
  tick = try u32.of(try (try word.strip_prefix("P")).to_int())
  frame_of(Message { tick, body: :position(here) })
}

// It's empty if the message has no frame.
pub fn frame_of(message: Message) -> List<u8> {
  wiresort.encode(message) catch _ { [] }
}

// The word that sends just this message.
fn word_for(message: Message) -> Text {
  tick = message.tick
  word = match message.body {
    :position(_) => "P{tick}"
    :sentence("SAT,9,120") => "S{tick}"
    :sentence(text) => "S{tick}={text}"
    :correction(Correction { offset, station_data }) => {
      var text = "C{tick}"
      if offset.east_cm != 1 { text.add(":{offset.east_cm}") }
      if station_data.starts_with("#") and station_data.le32(1) is some(relayed) {
        text.add("=P{relayed}")
      } else if station_data.size > 0 {
        text.add("={station_data.size}")
      }

      text
    }
  }

  if bytes_for(word) == frame_of(message) { word } else { "not {word}" }
}

fn label(fix: Fix) -> Text {
  var text = "{fix.tick}"
  if fix.offset is not none { text.add(" C:{fix.east_cm() - here.east_cm}") }
  if fix.quality is some(quality) {
    is_usual = quality.satellites == 9 and quality.accuracy_cm == 120
    text.add(if is_usual { " S" } else { " S:{quality.satellites},{quality.accuracy_cm}" })
  }

  if fix.run > 0 { text.add(" in run {fix.run}") }
  "[{text}]"
}

fn noise_in(sorter: Sorter) -> Text {
  counts = sorter.counts()
  if counts.noise_bytes == 0 and counts.false_starts == 0 { return "" }
  "; {counts.noise_bytes} noise, {counts.false_starts.with_noun("false start", "false starts")}"
}
