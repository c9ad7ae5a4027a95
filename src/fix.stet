// A position fix, and what each message adds to one.

import ./message { Message, Offset, Position, Tick }

// What the sentence "SAT,9,120" says: nine satellites were used, and the fix is good to 120 cm.
pub data Quality { satellites: u8, accuracy_cm: u16 }

// All that the receiver said about one tick.
pub data Fix {
  // How many times the ticks had started afresh, at a restart or a reset. Within a run, they only
  // rise.
  run: Int,
  tick: Tick,
  measured: Position,
  offset: Offset?,
  quality: Quality?,
}

// How far east the receiver is, with the tick's correction applied if there was one.
pub fn Fix.east_cm(self) -> Int { Int(@measured.east_cm) + (@offset?.east_cm else 0) }

// How far north the receiver is, with the tick's correction applied if there was one.
pub fn Fix.north_cm(self) -> Int { Int(@measured.north_cm) + (@offset?.north_cm else 0) }

// What a correction or a SAT sentence adds to its tick's fix.
pub type Part = offset(Offset) | quality(Quality)

// Returns none for a position, and for a sentence that isn't a well-formed SAT.
pub fn part_in(message: Message) -> Part? {
  claim every part: Part { (result == part) == carries(message, part) }

  match message.body {
    :position(_) => none
    :correction(correction) => :offset(correction.offset)
    :sentence(text) => :quality(try parse_quality(text))
  }
}

fn parse_quality(text: Str) -> Quality? {
  claim every quality: Quality { (result == quality) == states(text.bytes, quality) }

  (satellites, accuracy) = (try text.strip_prefix("SAT,")).cut(',')
  Quality {
    satellites: try u8.of(try satellites.parse_digits(10)),
    accuracy_cm: try u16.of(try (try accuracy).parse_digits(10)),
  }
}

// Whether the message says this. It's what claims hold `part_in` to, so it mustn't call that.
pub spec fn carries(message: Message, part: Part) -> Bool {
  match part {
    :offset(offset) => message.body is :correction(correction) and correction.offset == offset
    :quality(quality) => message.body is :sentence(text) and states(text.bytes, quality)
  }
}

spec fn states(text: [u8], quality: Quality) -> Bool {
  text.starts_with("SAT,") and any comma in 4..text.size {
    text[comma] == ','
      and spells(text[4..comma], quality.satellites)
      and spells(text[comma + 1..], quality.accuracy_cm)
  }
}

spec fn spells(digits: [u8], number: Int) -> Bool {
  digits.size > 0
    and (every c in digits { '0' <= c <= '9' })
    and value_of_digits(digits, 10) == number
}

pub spec fn Fix.is_before(self, run: Int, tick: Tick) -> Bool {
  @run < run or (@run == run and @tick < tick)
}
