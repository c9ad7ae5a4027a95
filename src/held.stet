// A queue of fixes that are held for their parts, oldest first, in a fixed amount of room.

import ./fix { Fix, Part }
import ./message { Position, Tick }
import ./rules
import ./spread { max_spread }

// The newest tick can have a fix here, and so can each that's within the spread below it. One more
// is for a new position's, which joins the queue before those that it releases have left.
const capacity = max_spread + 2

type Slot = Int where 0 <= it <= capacity

// The fixes that were last released stay where they are, just before the held ones, to be read.
pub type HeldFixes {
  slots: [Fix; capacity],
  first_released: Slot = 0,
  first_held: Slot = 0,
  end: Slot = 0,
} where first_released <= first_held <= end

pub fn HeldFixes.new() -> HeldFixes {
  nowhere = Position { east_cm: 0, north_cm: 0, speed_cm_per_s: 0 }
  unused = Fix { run: 0, tick: 0, measured: nowhere, offset: none, quality: none }
  HeldFixes { slots: [unused; capacity] }
}

pub fn HeldFixes.all(self) -> [Fix] { @slots[@first_held..@end] }

// The fixes that the latest `release` let go, until the next `push`.
pub fn HeldFixes.released(self) -> [Fix] { @slots[@first_released..@first_held] }

pub fn HeldFixes.push(edit self, fix: Fix) {
  claim @all() == (old self).all() + [fix]

  if @end == capacity {
    size = @end - @first_held

    // laws/safety.stet shows that this never happens. As a `require`, it would rest on Grouper's
    // claims, and every user's release would have to prove those again.
    if size == capacity { panic("only the fixes within the spread are held") }
    @slots.copy_items(@first_held, 0, size)
    @first_released = 0
    @first_held = 0
    @end = size
  }

  @slots[@end] = fix
  @end += 1
}

pub fn HeldFixes.has_fix_for(self, tick: Tick) -> Bool { @find(tick) is not none }

// It searches from the newest, which is the one that most messages are for.
inline fn HeldFixes.find(self, tick: Tick) -> Size? {
  @all().find_last_where(fix => fix.tick == tick)
}

// Gives a part to its tick's fix, unless that has one of its kind. Returns whether the fix is held.
pub fn HeldFixes.join(edit self, tick: Tick, part: Part) -> Bool {
  spec before = (old self).all()

  claim result == any fix in before { fix.tick == tick }
  claim @all().size == before.size
  claim if before.all_distinct(fix => fix.tick) {
    every at, fix in before {
      @all()[at] == if fix.tick == tick { rules.with_part(fix, part) } else { fix }
    }
  }

  at = @find(tick) else return false
  edit fix = @slots[@first_held + at]
  match part {
    :offset(offset) => fix.offset = fix.offset else offset
    :quality(quality) => fix.quality = fix.quality else quality
  }

  true
}

// Lets this many of the oldest fixes go.
pub fn HeldFixes.release(edit self, count: Size) {
  require count <= @all().size
  claim @released() == (old self).all()[..count] and @all() == (old self).all()[count..]

  @first_released = @first_held
  @first_held += count
}
