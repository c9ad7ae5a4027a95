// The rules in NOTES.md for what a message does to the fixes that are held, stated for claims to
// hold a Grouper to. None of this is compiled.

import ./fix { Fix, Quality, part_in }
import ./message { Message, Offset, Tick }
import ./timeline { Timeline, part_for }

// Whether `after` is the fixes that were held, with what the message adds to them. A position that
// begins a tick adds a fix, with the parts that waited for it, and a part joins its tick's fix.
pub spec fn takes_in(was: Timeline, held: [Fix], message: Message, after: [Fix]) -> Bool {
  if not was.begins_a_tick(message) {
    return after.size == held.size and every at, fix in held { after[at] == joined(fix, message) }
  }

  after.size == held.size + 1
    and after[..held.size] == held
    and was.followed_by(message).is_stamped_on(after[held.size])
    and message.body == :position(after[held.size].measured)
    and after[held.size].offset == part_for(was.early_offset, message.tick)
    and after[held.size].quality == part_for(was.early_quality, message.tick)
}

// Of two parts of a kind, the first stays.
pub spec fn joined(fix: Fix, message: Message) -> Fix {
  if message.tick != fix.tick { return fix }
  Fix {
    ..fix,
    offset: fix.offset else offset_in(message),
    quality: fix.quality else quality_in(message),
  }
}

pub spec fn offset_in(message: Message) -> Offset? {
  if part_in(message) is some(:offset(offset)) { offset } else { none }
}

pub spec fn quality_in(message: Message) -> Quality? {
  if part_in(message) is some(:quality(quality)) { quality } else { none }
}

// Whether a fix can't be held past a message with this tick, which leaves the ticks in this run.
pub spec fn is_overdue(fix: Fix, run: Int, tick: Tick, spread: Int) -> Bool {
  fix.run != run or tick > fix.tick + spread
}

pub spec fn has_both_parts(fix: Fix) -> Bool { fix.offset is not none and fix.quality is not none }

// A position is late if it's below the newest and shows no restart. So is a position or a part that
// isn't ahead of the newest, if no fix is held for its tick.
pub spec fn is_late(was: Timeline, held: [Fix], message: Message) -> Bool {
  if part_in(message) is none or was.is_before(message.tick) or was.begins_a_tick(message) {
    return false
  }

  (message.body is :position(_) and message.tick < was.tick)
    or every fix in held { fix.tick != message.tick }
}
