// Groups messages into one fix per tick.

part proofs/afresh

import ./count { plus }
import ./fix { Fix, Quality, part_in }
import ./held { HeldFixes }
import ./history { History }
import ./message { Message, Offset, Tick }
import ./promises
import ./rules { Pending }
import ./spread { Spread }
import ./timeline { Timeline }
import ./waiting { Waiting }

// This many late positions in a row, with rising ticks, show that the ticks have started over.
const late_positions_for_restart = 3

pub type Grouper {
  pub readonly spread: Spread,
  newest: Newest = Newest {},
  late_row: LateRow = LateRow {},
  queue: HeldFixes,
  offsets: Waiting<Offset>,
  qualities: Waiting<Quality>,
  // The positions, corrections and SAT sentences that came too late for their tick's fix.
  pub readonly late_messages: Int = 0,
  // The corrections and SAT sentences that waited for a position, and were dropped or replaced.
  pub readonly dropped_parts: Int = 0,
  // The rest are only for claims, which read them as one `history()` since the latest reset. They
  // stay separate fields because callers' own claims can name them, as callers/own_claims.stet
  // does.
  //
  // All the messages that it has been given, and the fixes that it has released.
  pub readonly heard: ProofOnly<List<Message>> = proof_only([]),
  pub readonly fixes: ProofOnly<List<Fix>> = proof_only([]),
  // What those were at the latest reset. The rest of each are the *recent* ones.
  pub readonly earlier_heard: ProofOnly<List<Message>> = proof_only([]),
  pub readonly earlier_fixes: ProofOnly<List<Fix>> = proof_only([]),
  // The recent messages, at each flush since that reset.
  pub readonly flushes: ProofOnly<List<List<Message>>> = proof_only([]),
}
  claim promises.are_kept(@history(), @held(), @spread)
  // A fix is only held while it's within the spread of the newest tick.
  claim every fix in @held() { @timeline().is_just_after(fix, @spread) }
  claim @held().size <= @spread + 1
  // No run goes on past a reset, and no run's number is used again.
  claim promises.fixes_rise(@earlier_fixes)
  claim every fix in @recent_fixes() + @held() { fix.run >= @first_run() }
  // No count can overflow before the count of messages would.
  claim @late_messages <= @heard.size and @newest.run + Int(@newest.tick is not none) <= @heard.size
  claim @dropped_parts + @offsets.size + @qualities.size <= @heard.size
  // The others tie its state to that history.
  claim @heard == @earlier_heard + @recent_heard() and @fixes == @earlier_fixes + @recent_fixes()
  claim promises.can_be_kept(@history(), @pending(), @spread)
  claim @newest.agrees_with(@timeline()) and @late_row.agrees_with(@timeline())

// The latest tick that a position has begun. At the start and after a reset it's none, and the run
// is the one that the next position will begin.
type Newest { run: Int = 0, tick: Tick? = none }

type RowLength = Int where 0 <= it < late_positions_for_restart

// The late positions that have come with rising ticks, since the last position for the newest tick.
type LateRow { length: RowLength = 0, last_tick: Tick = 0 }

pub fn Grouper.new(spread: Spread = 0) -> Grouper {
  claim result.spread == spread and result.late_messages == 0 and result.dropped_parts == 0
  claim result.pending() == Pending { fixes: [], offsets: [], qualities: [] }

  Grouper {
    spread,
    queue: HeldFixes.new(),
    offsets: Waiting.new(Offset { east_cm: 0, north_cm: 0 }),
    qualities: Waiting.new(Quality { satellites: 0, accuracy_cm: 0 }),
  }
}

// Takes the next message, and reports each fix that it releases.
pub fn Grouper.add(edit self, message: Message, report: fn(Fix)) {
  claim @has_taken_in(old self, message)

  @take_in(message)
  for ready in @queue.released() { report(ready) }
}

// Reports every fix that's held, without waiting for the rest of its messages. The parts that are
// waiting for a position go on waiting.
pub fn Grouper.flush(edit self, report: fn(Fix)) {
  claim @has_released_all(old self)
  claim promises.no_tick_lacks_a_fix(@history())
  claim promises.only_positions_decide(@history())

  @release_all()
  for ready in @queue.released() { report(ready) }
}

// Reports every fix that's held, drops the parts that are waiting, and starts afresh. The next
// position begins a new run, whatever its tick. The counts carry on.
pub fn Grouper.reset(edit self, report: fn(Fix)) {
  claim @has_started_afresh(old self) and @has_kept_promises_since(old self)

  @flush(report)
  @start_afresh()
}

// Gives a message its place, and releases the fixes that are then due. It takes no callback, so its
// proof holds whatever a caller passes to `add`. Ordinary streams are faster with it inline.
inline fn Grouper.take_in(edit self, message: Message) {
  claim @has_taken_in(old self, message)

  tick = message.tick

  // A position that begins a tick has its fix held, with any parts that were waiting for it. Any
  // other is late, unless it repeats the newest while that one's fix is held.
  if message.body is :position(measured) {
    if follow_tick(edit @newest, edit @late_row, tick) {
      (offset, offsets_dropped) = @offsets.move_on_to(tick, @spread)
      (quality, qualities_dropped) = @qualities.move_on_to(tick, @spread)
      @dropped_parts = plus(@dropped_parts, offsets_dropped + qualities_dropped)
      @queue.push(Fix { run: @newest.run, tick, measured, offset, quality })
    } else if tick != @newest.tick or not @queue.has_fix_for(tick) {
      @late_messages = plus(@late_messages, 1)
    }
  }

  // An early part waits, and may replace another. Any other joins its tick's held fix, or is late.
  is_early = @newest.is_before(tick)
  match part_in(message) {
    none => {}
    some(:offset(offset)) if is_early => {
      if @offsets.add(tick, offset, @spread) { @dropped_parts = plus(@dropped_parts, 1) }
    }
    some(:quality(quality)) if is_early => {
      if @qualities.add(tick, quality, @spread) { @dropped_parts = plus(@dropped_parts, 1) }
    }
    some(part) => if not @queue.join(tick, part) { @late_messages = plus(@late_messages, 1) }
  }

  // The held fixes go in order, as far as the first that isn't due.
  held = @queue.all()
  @queue.release(held.find_where(fix => not is_due(fix, @newest.run, tick, @spread)) else held.size)

  // The rest is only for claims.
  spec history = (old self).history()
  spec before = (old self).pending()
  spec released = @queue.released()
  @heard = proof_only(@heard + [message])
  @fixes = proof_only(@fixes + released)
  prove @history() == history.after_hearing(message).after_releasing(released)
  proof promises.a_message_keeps_them(history, before, message, @spread, released, @pending())
}

fn Grouper.release_all(edit self) {
  claim @has_released_all(old self)

  spec history = @history()
  proof promises.a_flush_keeps_them(history, @pending(), @spread)
  @queue.release(@queue.all().size)
  @fixes = proof_only(@fixes + @queue.released())
  @flushes = proof_only(@flushes + [history.heard])
}

fn Grouper.start_afresh(edit self) {
  proved require @held().size == 0
  claim @has_started_afresh(old self)

  proof promises.the_last_fix_is_in_the_newest_run(@history())
  @dropped_parts = plus(@dropped_parts, @offsets.size + @qualities.size)
  @offsets.clear()
  @qualities.clear()
  if @newest.tick is not none { @newest = Newest { run: plus(@newest.run, 1) } }
  @late_row = LateRow {}
  @earlier_heard = @heard
  @earlier_fixes = @fixes
  @flushes = proof_only([])
}

// Whether the oldest held fix goes, after a message with this tick.
fn is_due(fix: Fix, run: Int, tick: Tick, spread: Spread) -> Bool {
  is_complete = fix.offset is not none and fix.quality is not none
  is_complete or Int(tick) - Int(fix.tick) > spread or fix.run != run
}

// Moves on to a position's tick, unless it's late or repeats the newest. Returns whether it did.
fn follow_tick(edit newest: Newest, edit late_row: LateRow, tick: Tick) -> Bool {
  if newest.tick is some(newest_tick) and tick < newest_tick {
    length = late_row.length_with(tick)
    if length < late_positions_for_restart {
      late_row = LateRow { length, last_tick: tick }
      return false
    }

    newest.run = plus(newest.run, 1)
  }

  late_row = LateRow {}
  if tick == newest.tick { return false }
  newest.tick = tick
  true
}

// A repeated tick doesn't break the row, or a receiver that says everything twice could never
// start over.
fn LateRow.length_with(self, tick: Tick) -> Size {
  if @length == 0 or tick < @last_tick {
    1
  } else if tick > @last_tick {
    @length + 1
  } else {
    @length
  }
}

// Until a position has come, every tick is still ahead.
fn Newest.is_before(self, tick: Tick) -> Bool {
  if @tick is some(newest) { newest < tick } else { true }
}

// These definitions are for claims.

// The fixes that haven't been reported yet, oldest first.
pub spec fn Grouper.held(self) -> [Fix] { @queue.all() }

pub spec fn Grouper.parts_waiting(self) -> Int { @offsets.size + @qualities.size }

pub spec fn Grouper.recent_heard(self) -> [Message] {
  @heard[min(@earlier_heard.size, @heard.size)..]
}

pub spec fn Grouper.recent_fixes(self) -> [Fix] { @fixes[min(@earlier_fixes.size, @fixes.size)..] }

// All that it has been through since it was made or last reset.
spec fn Grouper.history(self) -> History {
  History {
    first_run: @first_run(),
    heard: @recent_heard(),
    fixes: @recent_fixes(),
    flushes: @flushes,
  }
}

spec fn Grouper.timeline(self) -> Timeline { @history().timeline() }

// The run that the first position since the start or the latest reset begins.
pub spec fn Grouper.first_run(self) -> Int {
  if @earlier_fixes.last() is some(last) { last.run + 1 } else { 0 }
}

// Whether it has the spread that `before` had, and hasn't been reset since.
pub spec fn Grouper.carries_on_from(self, before: Grouper) -> Bool {
  @spread == before.spread
    and @earlier_heard == before.earlier_heard
    and @earlier_fixes == before.earlier_fixes
}

// Whether the history that `before` was part of has kept the promises, with no fix left held. Since
// `before` itself, there must have been just one flush or reset, at the end.
pub spec fn Grouper.has_kept_promises_since(self, before: Grouper) -> Bool {
  heard = @heard[min(before.earlier_heard.size, @heard.size)..]
  fixes = @fixes[min(before.earlier_fixes.size, @fixes.size)..]
  flushes = before.flushes + [heard]
  promises.are_kept(
    History { first_run: before.first_run(), heard, fixes, flushes },
    [],
    before.spread,
  )
}

spec fn Grouper.pending(self) -> Pending {
  Pending { fixes: @held(), offsets: @offsets.all(), qualities: @qualities.all() }
}

// Whether it's what the rules make of `before` and a message.
spec fn Grouper.has_taken_in(self, before: Grouper, message: Message) -> Bool {
  was = before.timeline()
  released = @queue.released()
  taken_in = Pending { ..@pending(), fixes: released + @held() }
  dropped_parts = rules.lost(before.offsets.all(), message.tick, @offsets.all())
    + rules.lost(before.qualities.all(), message.tick, @qualities.all())

  // A new run only begins where the positions' ticks go back.
  goes_back = message.body is :position(_) and message.tick < was.tick

  @carries_on_from(before)
    and @heard == before.heard + [message]
    and @fixes == before.fixes + released
    and @flushes == before.flushes
    and (goes_back or @newest.run == before.newest.run)
    and rules.takes_in(was, before.pending(), message, @spread, taken_in)
    and rules.releases(was.followed_by(message).run, message.tick, @spread, released, @held())
    and @late_messages == before.late_messages + Int(rules.is_late(was, before.held(), message))
    and @dropped_parts == before.dropped_parts + dropped_parts
}

// Whether it has released all that `before` held, and changed nothing else.
spec fn Grouper.has_released_all(self, before: Grouper) -> Bool {
  @carries_on_from(before)
    and @heard == before.heard
    and @queue.released() == before.held()
    and @fixes == before.fixes + before.held()
    and @flushes == before.flushes + [@recent_heard()]
    and @pending() == Pending { ..before.pending(), fixes: [] }
    and @late_messages == before.late_messages
    and @dropped_parts == before.dropped_parts
}

// Whether it has released all that `before` held, dropped and counted all that was waiting, and has
// only the spread, the counts and the run numbers left to tell it from a new one.
spec fn Grouper.has_started_afresh(self, before: Grouper) -> Bool {
  @spread == before.spread
    and @heard == before.heard
    and @fixes == before.fixes + before.held()
    and @earlier_heard == @heard
    and @earlier_fixes == @fixes
    and @flushes == []
    and @pending() == Pending { fixes: [], offsets: [], qualities: [] }
    and @late_messages == before.late_messages
    and @dropped_parts == before.dropped_parts + before.parts_waiting()
}

spec fn Newest.agrees_with(self, told: Timeline) -> Bool {
  @run == told.run and @tick == if told.measured is none { none } else { told.tick }
}

spec fn LateRow.agrees_with(self, told: Timeline) -> Bool {
  @length == told.late_ticks.size and (@length == 0 or told.late_ticks.last() == @last_tick)
}
