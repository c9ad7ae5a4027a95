// Groups messages into one fix per tick.

import ./count { plus }
import ./fix { Fix, Quality, part_in }
import ./held { HeldFixes }
import ./message { Message, Offset, Tick }
import ./promises
import ./rules { Pending }
import ./spread { Spread }
import ./timeline { Timeline, timeline_of }
import ./waiting { Waiting }

// This many late positions in a row, with rising ticks, show that the ticks have started over.
const late_positions_for_restart = 3

pub type Grouper {
  pub readonly spread: Spread,
  newest: Newest = Newest {},
  late_streak: LateStreak = LateStreak {},
  queue: HeldFixes,
  offsets: Waiting<Offset>,
  qualities: Waiting<Quality>,
  // The positions, corrections and SAT sentences that came too late for their tick's fix.
  pub readonly late_messages: Int = 0,
  // The corrections and SAT sentences that waited for a position, and were dropped or replaced.
  pub readonly dropped_parts: Int = 0,
  // All the messages that it has been given, and the fixes that it has released. They're only for
  // claims.
  pub readonly heard: ProofOnly<List<Message>> = proof_only([]),
  pub readonly fixes: ProofOnly<List<Fix>> = proof_only([]),
}
  claim promises.no_fix_mixes_ticks(@heard, @fixes + @held())
  claim promises.fixes_rise(@fixes + @held())
  claim promises.no_tick_lacks_a_fix(@heard, @fixes + @held())
  claim promises.only_positions_decide(@heard, @fixes + @held())
  // A fix is only held while it's within the spread of the newest tick.
  claim every fix in @held() { timeline_of(@heard).is_just_after(fix, @spread) }
  claim @held().size <= @spread + 1
  // No count can overflow before the count of messages would.
  claim @late_messages <= @heard.size and @newest.run <= @heard.size
  claim @dropped_parts + @offsets.size + @qualities.size <= @heard.size
  // The others tie its state to that history.
  claim promises.none_is_ahead(@heard, @fixes + @held())
  claim promises.waiting_parts_were_sent(@heard, @pending())
  claim @newest.agrees_with(timeline_of(@heard))
  claim @late_streak.agrees_with(timeline_of(@heard))

// The latest tick that a position has begun, which is none until one has come.
type Newest { run: Int = 0, tick: Tick? = none }

type StreakLength = Int where 0 <= it < late_positions_for_restart

// The late positions that have come with rising ticks, since the last position for the newest tick.
type LateStreak { length: StreakLength = 0, last_tick: Tick = 0 }

pub fn Grouper.new(spread: Spread = 0) -> Grouper {
  claim result.spread == spread and result.late_messages == 0 and result.dropped_parts == 0
  claim result.pending() == Pending { fixes: [], offsets: [], qualities: [] }

  Grouper {
    spread,
    queue: HeldFixes.new(),
    offsets: Waiting.new(Offset { east_cm: 0, north_cm: 0 }),
    qualities: Waiting.new(Quality { satellites: 0, accuracy_cm: 0 }),
  }
}

// Takes the next message, and reports each fix that it releases.
pub fn Grouper.add(edit self, message: Message, report: fn(Fix)) {
  claim @heard == old @heard + [message]

  @take_in(message)
  for ready in @queue.released() { report(ready) }
}

// Reports every fix that's held, without waiting for the rest of its messages. The parts that are
// waiting for a position go on waiting.
pub fn Grouper.flush(edit self, report: fn(Fix)) {
  @release_all()
  for ready in @queue.released() { report(ready) }
}

// Gives a message its place, and releases the fixes that are then due.
fn Grouper.take_in(edit self, message: Message) {
  spec was = timeline_of(old @heard)
  spec now = was.followed_by(message)

  claim @heard == old @heard + [message]
  claim @fixes == old @fixes + @queue.released()

  // A new run only begins where the positions' ticks go back.
  claim if message.body is not :position(_) or message.tick >= was.tick {
    @newest.run == old @newest.run
  }

  claim rules.takes_in(was, (old self).pending(), message, @spread, Pending {
    ..@pending(),
    fixes: @queue.released() + @held(),
  })

  // A fix goes when it's overdue, or as soon as it has both parts and no earlier one is held.
  claim every fix in @queue.released() {
    rules.is_overdue(fix, now.run, message.tick, @spread) or rules.has_both_parts(fix)
  }

  claim every fix in @held() { not rules.is_overdue(fix, now.run, message.tick, @spread) }
  claim if @held().first() is some(oldest) { not rules.has_both_parts(oldest) }

  claim @late_messages == old @late_messages + Int(rules.is_late(was, (old self).held(), message))
  claim @dropped_parts
    == old @dropped_parts
      + rules.lost((old @offsets).all(), message.tick, @offsets.all())
      + rules.lost((old @qualities).all(), message.tick, @qualities.all())

  spec before = @pending()
  prove before.fixes.all_distinct(fix => fix.tick) by {
    promises.held_ticks_rise(@fixes, before.fixes, was.run)
  }

  tick = message.tick
  begins_a_tick =
    message.body is :position(_) and follow_tick(edit @newest, edit @late_streak, tick)
  prove begins_a_tick == was.begins_a_tick(message)
  prove @newest.agrees_with(now) and @late_streak.agrees_with(now)
  is_early = @newest.is_before(tick)
  match part_in(message) {
    none => {}
    some(:measured(measured)) if begins_a_tick => {
      (offset, offsets_dropped) = @offsets.move_on_to(tick, @spread)
      (quality, qualities_dropped) = @qualities.move_on_to(tick, @spread)
      @dropped_parts = plus(@dropped_parts, offsets_dropped + qualities_dropped)
      @queue.push(Fix { run: @newest.run, tick, measured, offset, quality })
    }
    some(:measured(_)) if tick != @newest.tick => @late_messages = plus(@late_messages, 1)
    some(:offset(offset)) if is_early => {
      if @offsets.hold(tick, offset, @spread) { @dropped_parts = plus(@dropped_parts, 1) }
    }
    some(:quality(quality)) if is_early => {
      if @qualities.hold(tick, quality, @spread) { @dropped_parts = plus(@dropped_parts, 1) }
    }
    some(part) => if not @queue.join(tick, part) { @late_messages = plus(@late_messages, 1) }
  }

  spec after = @pending()
  prove rules.fixes_follow(was, before, message, after.fixes)
  prove rules.takes_in(was, before, message, @spread, after)
  proof promises.fixes_stay_unmixed(@heard, @fixes, before, message, @spread, after)
  proof promises.fixes_stay_in_place(@heard, @fixes, before, message, after.fixes)
  proof promises.held_fixes_stay_in_order(@heard, @fixes, before, message, @spread, after.fixes)
  held = @queue.all()
  @queue.release(held.find_where(fix => not is_due(fix, @newest.run, tick, @spread)) else held.size)
  prove @queue.released() + @held() == after.fixes
  prove @fixes + @queue.released() + @held() == @fixes + after.fixes
  prove timeline_of(@heard + [message]) == now
  prove every fix in @held() { not rules.is_overdue(fix, now.run, tick, @spread) }
  prove every fix in @held() { now.is_just_after(fix, @spread) }
  proof promises.few_fixes_are_held(@fixes + @queue.released(), @held(), now, @spread)
  @heard = proof_only(@heard + [message])
  @fixes = proof_only(@fixes + @queue.released())
}

fn Grouper.release_all(edit self) {
  claim @heard == old @heard and @late_messages == old @late_messages
  claim @dropped_parts == old @dropped_parts
  claim @offsets.all() == (old @offsets).all() and @qualities.all() == (old @qualities).all()
  claim @queue.released() == (old self).held() and @held().size == 0
  claim @fixes == old @fixes + @queue.released()

  @queue.release(@queue.all().size)
  @fixes = proof_only(@fixes + @queue.released())
}

// Whether the oldest held fix goes, after a message with this tick.
fn is_due(fix: Fix, run: Int, tick: Tick, spread: Spread) -> Bool {
  is_complete = fix.offset is not none and fix.quality is not none
  is_complete or Int(tick) - Int(fix.tick) > spread or fix.run != run
}

// Moves on to a position's tick, unless it's late or repeats the newest. Returns whether it did.
fn follow_tick(edit newest: Newest, edit late_streak: LateStreak, tick: Tick) -> Bool {
  if newest.tick is some(newest_tick) and tick < newest_tick {
    length = late_streak.length_with(tick)
    if length < late_positions_for_restart {
      late_streak = LateStreak { length, last_tick: tick }
      return false
    }

    newest.run = plus(newest.run, 1)
  }

  late_streak = LateStreak {}
  if tick == newest.tick { return false }
  newest.tick = tick
  true
}

// A repeated tick doesn't break the streak, or a receiver that says everything twice could never
// start over.
fn LateStreak.length_with(self, tick: Tick) -> Size {
  if @length == 0 or tick < @last_tick {
    1
  } else if tick > @last_tick {
    @length + 1
  } else {
    @length
  }
}

// Until a position has come, every tick is still ahead.
fn Newest.is_before(self, tick: Tick) -> Bool {
  if @tick is some(newest) { newest < tick } else { true }
}

// These definitions are for claims.

// The fixes that haven't been reported yet, oldest first.
pub spec fn Grouper.held(self) -> [Fix] { @queue.all() }

spec fn Grouper.pending(self) -> Pending {
  Pending { fixes: @held(), offsets: @offsets.all(), qualities: @qualities.all() }
}

spec fn Newest.agrees_with(self, told: Timeline) -> Bool {
  @run == told.run and @tick == if told.measured is none { none } else { told.tick }
}

spec fn LateStreak.agrees_with(self, told: Timeline) -> Bool {
  @length == told.late_ticks.size and (@length == 0 or told.late_ticks.last() == @last_tick)
}
