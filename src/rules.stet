// The rules in README.md and NOTES.md for what a message does to the fixes that are held and the
// parts that wait, stated for claims to hold a Grouper to. None of this is compiled.

part proofs/rules

import ./fix { Fix, Part, Quality, part_in }
import ./message { Message, Offset, Tick }
import ./timeline { Timeline }
import ./waiting { Early }

// All that a grouper has been given and hasn't finished with.
pub spec data Pending {
  fixes: List<Fix>,
  offsets: List<Early<Offset>>,
  qualities: List<Early<Quality>>,
}

// Whether `after` is what's pending once a message has had its place, before any fix is released.
pub spec fn takes_in(
  was: Timeline,
  before: Pending,
  message: Message,
  spread: Int,
  after: Pending,
) -> Bool {
  fixes_follow(was, before, message, after.fixes)
    and parts_follow(was, before.offsets, message, offset_in(message), spread, after.offsets)
    and parts_follow(was, before.qualities, message, quality_in(message), spread, after.qualities)
}

// A position that begins a tick adds a fix, with the parts that waited for it, and a part joins its
// tick's fix.
pub spec fn fixes_follow(was: Timeline, before: Pending, message: Message, after: [Fix]) -> Bool {
  held = before.fixes
  if not was.begins_a_tick(message) {
    return after.size == held.size
      and every at, fix in held { after[at] == with_part_from(fix, message) }
  }

  after.size == held.size + 1
    and after[..held.size] == held
    and was.followed_by(message).is_stamped_on(after[held.size])
    and message.body == :position(after[held.size].measured)
    and after[held.size].offset == part_for(before.offsets, message.tick)
    and after[held.size].quality == part_for(before.qualities, message.tick)
}

// `said` is the message's part, if it's of the kind that these are.
pub spec fn parts_follow<T: Plain + Equal>(
  was: Timeline,
  before: [Early<T>],
  message: Message,
  said: T?,
  spread: Int,
  after: [Early<T>],
) -> Bool {
  tick = message.tick
  if was.begins_a_tick(message) { return after == kept_by(before, tick, spread) }
  part = said else return after == before
  if not was.is_before(tick) { return after == before }
  finds_a_place(before, Early { tick, part }, spread, after)
}

// Those that go on waiting when a position begins this tick.
pub spec fn kept_by<T: Plain>(waiting: [Early<T>], tick: Tick, spread: Int) -> [Early<T>] {
  waiting.filter(early => tick < early.tick <= tick + spread)
}

// A repeat changes nothing. Any other early part is added if there's room, and otherwise replaces
// the one with the lowest tick.
pub spec fn finds_a_place<T: Plain + Equal>(
  before: [Early<T>],
  early: Early<T>,
  spread: Int,
  after: [Early<T>],
) -> Bool {
  if part_for(before, early.tick) is not none { return after == before }
  if before.size < spread + 1 { return after == before + [early] }
  any at, lowest in before {
    after == before.with_item_at(at, early) and every other in before { lowest.tick <= other.tick }
  }
}

pub spec fn part_for<T: Plain>(waiting: [Early<T>], tick: Tick) -> T? {
  if waiting.find_where(early => early.tick == tick) is some(at) { waiting[at].part } else { none }
}

pub spec fn has_no_repeats<T: Plain>(waiting: [Early<T>]) -> Bool {
  waiting.all_distinct(early => early.tick)
}

// How many of the parts that were waiting are neither waiting now, nor for the message's own tick.
pub spec fn lost<T: Plain>(before: [Early<T>], tick: Tick, after: [Early<T>]) -> Int {
  before.count(early => early.tick != tick and part_for(after, early.tick) is none)
}

pub spec fn with_part_from(fix: Fix, message: Message) -> Fix {
  if message.tick == fix.tick and part_in(message) is some(part) {
    with_part(fix, part)
  } else {
    fix
  }
}

// Of two parts of a kind, the first stays.
pub spec fn with_part(fix: Fix, part: Part) -> Fix {
  match part {
    :offset(offset) if fix.offset is none => Fix { ..fix, offset }
    :quality(quality) if fix.quality is none => Fix { ..fix, quality }
    else => fix
  }
}

pub spec fn offset_in(message: Message) -> Offset? {
  if part_in(message) is some(:offset(offset)) { offset } else { none }
}

pub spec fn quality_in(message: Message) -> Quality? {
  if part_in(message) is some(:quality(quality)) { quality } else { none }
}

// A fix goes when it's overdue, or as soon as it has both parts and no earlier one is held.
pub spec fn releases(run: Int, tick: Tick, spread: Int, released: [Fix], held: [Fix]) -> Bool {
  (every fix in released { is_due(fix, run, tick, spread) })
    and (every fix in held { not is_overdue(fix, run, tick, spread) })
    and (held.size == 0 or not has_both_parts(held[0]))
}

// Whether a fix goes, if no earlier one is held.
pub spec fn is_due(fix: Fix, run: Int, tick: Tick, spread: Int) -> Bool {
  is_overdue(fix, run, tick, spread) or has_both_parts(fix)
}

// Whether a fix can't be held past a message with this tick, which leaves the ticks in this run.
pub spec fn is_overdue(fix: Fix, run: Int, tick: Tick, spread: Int) -> Bool {
  fix.run != run or tick > fix.tick + spread
}

pub spec fn has_both_parts(fix: Fix) -> Bool { fix.offset is not none and fix.quality is not none }

// A position is late if it's below the newest and shows no restart. So is a position or a part that
// isn't ahead of the newest, if no fix is held for its tick.
pub spec fn is_late(was: Timeline, held: [Fix], message: Message) -> Bool {
  if message.body is not :position(_) and part_in(message) is none { return false }
  if was.is_before(message.tick) or was.begins_a_tick(message) { return false }

  (message.body is :position(_) and message.tick < was.tick)
    or every fix in held { fix.tick != message.tick }
}
