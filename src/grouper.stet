// Groups messages into one fix per tick.

import ./count { plus }
import ./fix { Fix, Part, Quality, part_in }
import ./message { Message, Offset, Position, Tick }
import ./promises
import ./timeline { Early, Timeline, timeline_of }

// This many late positions in a row, with rising ticks, show that the ticks have started over.
const late_positions_for_restart = 3

pub type Grouper {
  newest: Group = Group { run: 0, tick: 0 },
  late_streak: LateStreak = LateStreak {},
  // The positions, corrections and SAT sentences that came after their tick was closed.
  pub readonly late_messages: Int = 0,
  // All the messages that it has been given, and the fixes that it has reported. They're only for
  // claims.
  pub readonly heard: ProofOnly<List<Message>> = proof_only([]),
  pub readonly fixes: ProofOnly<List<Fix>> = proof_only([]),
}
  claim promises.no_fix_mixes_ticks(@heard, @fixes)
  claim promises.fixes_rise(@fixes)
  claim promises.no_closed_tick_lacks_a_fix(@heard, @fixes)
  // Neither count can overflow before the count of messages would.
  claim @late_messages <= @heard.size and @newest.run <= @heard.size
  // The others tie its state to that history.
  claim @newest.agrees_with(timeline_of(@heard))
  claim @late_streak.agrees_with(timeline_of(@heard))
  claim @newest.is_delivered == (any fix in @fixes { timeline_of(@heard).is_stamped_on(fix) })
  claim @newest.is_delivered or not @newest.is_complete()
  claim @newest.measured is not none or (@newest.tick == 0 and not @newest.is_delivered)
  claim every fix in @fixes {
    fix.is_before(@newest.run, @newest.tick) or timeline_of(@heard).is_stamped_on(fix)
  }
  // Every fix that the positions call for has been given, unless it's the newest tick's.
  claim promises.placings_due(promises.positions_in(@heard))
    == promises.placings_of(@fixes)
      + if @newest.is_open() { [promises.placing_of(timeline_of(@heard))] } else { [] }
  // A part that waits has closed the newest tick, so two fixes are never due at once.
  claim not (@newest.is_open() and timeline_of(@heard).is_waiting())

// What has arrived for one tick, or ahead of it. Only a position begins a tick, so only a new
// grouper's group has none.
type Group {
  run: Int,
  tick: Tick,
  measured: Position? = none,
  offset: Offset? = none,
  quality: Quality? = none,
  is_delivered: Bool = false,
  early_offset: Waiting<Offset> = Waiting {},
  early_quality: Waiting<Quality> = Waiting {},
}

// Room for one part that has come before its tick's position.
type Waiting<T: Plain> { tick: Tick = 0, part: T? = none }

type StreakLength = Int where 0 <= it < late_positions_for_restart

// The late positions that have come with rising ticks, since the last position for the newest tick.
type LateStreak { length: StreakLength = 0, last_tick: Tick = 0 }

pub fn Grouper.new() -> Grouper { Grouper {} }

// Takes the next message, and reports each fix that it releases.
pub fn Grouper.add(edit self, message: Message, report: fn(Fix)) {
  claim @heard == old @heard + [message]

  if @take_in(message) is some(ready) { report(ready) }
}

// Reports every fix that's held, without waiting for the rest of its messages. The parts that are
// waiting for a position go on waiting.
pub fn Grouper.flush(edit self, report: fn(Fix)) {
  if @release_all() is some(ready) { report(ready) }
}

// Returns a fix if the message completes its own tick or closes an earlier one.
fn Grouper.take_in(edit self, message: Message) -> Fix? {
  spec was = timeline_of(old @heard)
  spec now = was.followed_by(message)

  claim @heard == old @heard + [message]
  claim @fixes == old @fixes + listed(result)

  // A new run only begins where the positions' ticks go back.
  claim if message.body is not :position(_) or message.tick >= old @newest.tick {
    @newest.run == old @newest.run
  }

  // A tick's fix comes with a later tick's message or a restart, or else as soon as it has all
  // three parts.
  spec closes = was.is_before(message.tick) or now.run != was.run
  spec has_gone = not closes and (old self).has_given_a_fix()
  claim if closes and (old self).owes_a_fix() {
    result is some(fix) and was.makes(fix)
  } else {
    (result is not none) == (message.tick == now.tick and now.is_complete() and not has_gone)
      and every fix in listed(result) { now.makes(fix) }
  }

  // A part is late if it's for an earlier tick, or one whose fix has gone.
  spec is_late = message.tick < now.tick or (message.tick == was.tick and has_gone)
  claim @late_messages == old @late_messages + Int(is_late and part_in(message) is not none)

  proof timeline.first_parts_stay(was, message)
  var ready = follow_tick(edit @newest, edit @late_streak, message)
  prove @newest.run == now.run and @newest.tick == now.tick
  prove @late_streak.agrees_with(now)
  is_early = @newest.is_before(message.tick)
  match part_in(message) {
    none => {}
    some(:offset(offset)) if is_early => @newest.early_offset.hold(message.tick, offset)
    some(:quality(quality)) if is_early => @newest.early_quality.hold(message.tick, quality)
    some(_) if message.tick != @newest.tick or @newest.is_delivered => {
      @late_messages = plus(@late_messages, 1)
    }
    some(part) => {
      // A position only completes the tick that it begins if parts were waiting. They have closed
      // the tick before already, so no message has two fixes to return.
      @newest.add(part)
      if @newest.is_complete() { ready = @newest.deliver() }
    }
  }

  prove @newest.agrees_with(now)
  prove timeline_of(@heard + [message]) == now
  proof promises.fixes_stay_unmixed(@heard, @fixes, message, listed(ready))
  proof promises.closed_ticks_keep_their_fixes(@heard, @fixes, message, listed(ready))
  proof promises.a_tick_that_begins_is_due(@heard, message)
  @heard = proof_only(@heard + [message])
  @fixes = proof_only(@fixes + listed(ready))
  ready
}

fn Grouper.release_all(edit self) -> Fix? {
  claim @heard == old @heard and @late_messages == old @late_messages
  claim @fixes == old @fixes + listed(result)
  claim (result is not none) == (old self).owes_a_fix() and not @owes_a_fix()
  claim if result is some(fix) { timeline_of(@heard).makes(fix) }
  claim promises.no_tick_lacks_a_fix(@heard, @fixes)
  claim promises.only_positions_decide(@heard, @fixes)

  ready = @newest.deliver()
  proof if ready is some(fix) { promises.made_fixes_are_unmixed(@heard, fix) }
  @fixes = proof_only(@fixes + listed(ready))
  ready
}

// Moves on to a position's tick, unless it's late. Returns the fix that the message closes, as any
// with a later tick does.
fn follow_tick(edit newest: Group, edit late_streak: LateStreak, message: Message) -> Fix? {
  tick = message.tick
  if message.body is not :position(_) {
    return if newest.is_before(tick) { newest.deliver() } else { none }
  }

  var run = newest.run
  if tick < newest.tick {
    length = late_streak.length_with(tick)
    if length < late_positions_for_restart {
      late_streak = LateStreak { length, last_tick: tick }
      return none
    }

    run = plus(run, 1)
  }

  late_streak = LateStreak {}
  if tick == newest.tick and newest.measured is not none { return none }
  closed = newest.deliver()
  offset = newest.early_offset.part_for(tick)
  quality = newest.early_quality.part_for(tick)
  newest = Group { run, tick, offset, quality }
  closed
}

// Takes the place of a part with another tick. Of two with the same tick, the first stays.
fn Waiting.hold(edit self, tick: Tick, part: T) {
  if @part_for(tick) is none { self = Waiting { tick, part } }
}

fn Waiting.part_for(self, tick: Tick) -> T? {
  if tick == @tick { @part } else { none }
}

// A repeated tick doesn't break the streak, or a receiver that says everything twice could never
// start over.
fn LateStreak.length_with(self, tick: Tick) -> Size {
  if @length == 0 or tick < @last_tick {
    1
  } else if tick > @last_tick {
    @length + 1
  } else {
    @length
  }
}

// Until a position has come, every tick is still ahead.
fn Group.is_before(self, tick: Tick) -> Bool { @measured is none or @tick < tick }

// The first part of each kind is the one that counts.
fn Group.add(edit self, part: Part) {
  match part {
    :measured(position) => @measured = @measured else position
    :offset(offset) => @offset = @offset else offset
    :quality(quality) => @quality = @quality else quality
  }
}

fn Group.is_complete(self) -> Bool {
  @measured is not none and @offset is not none and @quality is not none
}

// Returns the group's fix if it has a position, but only once.
fn Group.deliver(edit self) -> Fix? {
  if @is_delivered { return none }
  measured = try @measured
  @is_delivered = true
  Fix { run: @run, tick: @tick, measured, offset: @offset, quality: @quality }
}

// These definitions are for claims.

// Whether the newest tick has had its fix.
pub spec fn Grouper.has_given_a_fix(self) -> Bool {
  any fix in @fixes { timeline_of(@heard).is_stamped_on(fix) }
}

// Whether the newest tick has a position, and hasn't had its fix.
pub spec fn Grouper.owes_a_fix(self) -> Bool {
  timeline_of(@heard).measured() is not none and not @has_given_a_fix()
}

spec fn listed(ready: Fix?) -> [Fix] {
  if ready is some(fix) { [fix] } else { [] }
}

spec fn Group.is_open(self) -> Bool { @measured is not none and not @is_delivered }

// A group takes no more of its own parts once it's delivered.
spec fn Group.agrees_with(self, told: Timeline) -> Bool {
  has_its_parts = @offset == told.offset() and @quality == told.quality()
  @run == told.run
    and @tick == told.tick
    and @measured == told.measured()
    and (@is_delivered or has_its_parts)
    and @early_offset.agrees_with(told.early_offset)
    and @early_quality.agrees_with(told.early_quality)
}

spec fn Waiting.agrees_with(self, told: Early<T>?) -> Bool {
  @part == told?.part and (@part is none or told?.tick == @tick)
}

spec fn LateStreak.agrees_with(self, told: Timeline) -> Bool {
  @length == told.late_ticks.size and (@length == 0 or told.late_ticks.last() == @last_tick)
}
