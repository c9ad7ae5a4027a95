// Groups messages into one fix per tick.

import ./count { plus }
import ./fix { Fix, Part, Quality, part_in }
import ./message { Message, Offset, Position, Tick }
import ./promises
import ./timeline { Timeline, timeline_of }

// This many late positions in a row, with rising ticks, show that the ticks have started over.
const late_positions_for_restart = 3

pub type Grouper {
  newest: Group = Group { run: 0, tick: 0 },
  late_streak: LateStreak = LateStreak {},
  // The positions, corrections and SAT sentences that came after their tick was closed.
  pub readonly late_messages: Int = 0,
  // All the messages that it has been given, and the fixes that it has returned. They're only for
  // claims.
  pub readonly heard: ProofOnly<List<Message>> = proof_only([]),
  pub readonly fixes: ProofOnly<List<Fix>> = proof_only([]),
}
  claim promises.no_fix_mixes_ticks(@heard, @fixes)
  claim promises.fixes_rise(@fixes)
  claim promises.no_closed_tick_lacks_a_fix(@heard, @fixes)
  // Neither count can overflow before the count of messages would.
  claim @late_messages <= @heard.size and @newest.run <= @heard.size
  // The others tie its state to that history.
  claim @newest.agrees_with(timeline_of(@heard))
  claim @late_streak.agrees_with(timeline_of(@heard))
  claim @newest.is_delivered == (any fix in @fixes { timeline_of(@heard).is_stamped_on(fix) })
  claim @newest.is_delivered or not @newest.is_complete()
  claim every fix in @fixes {
    fix.is_before(@newest.run, @newest.tick) or timeline_of(@heard).is_stamped_on(fix)
  }

// What has arrived for one tick.
type Group {
  run: Int,
  tick: Tick,
  measured: Position? = none,
  offset: Offset? = none,
  quality: Quality? = none,
  is_delivered: Bool = false,
}

type StreakLength = Int where 0 <= it < late_positions_for_restart

// The late positions that have come with rising ticks, since the last message that was on time.
type LateStreak { length: StreakLength = 0, last_tick: Tick = 0 }

pub fn Grouper.new() -> Grouper { Grouper {} }

// Takes the next message, and returns a fix if that completes its own tick or closes an earlier
// one.
pub fn Grouper.add(edit self, message: Message) -> Fix? {
  spec was = timeline_of(old @heard)
  spec now = was.followed_by(message)

  claim @heard == old @heard + [message]
  claim @fixes == old @fixes + listed(result)

  // A new run only begins where ticks go back.
  claim if message.tick >= old @newest.tick { @newest.run == old @newest.run }

  // A tick's fix comes when the next tick begins, or else as soon as it has all three parts.
  claim if now.tick != was.tick {
    (result is not none) == (old self).owes_a_fix()
      and every fix in listed(result) { was.makes(fix) }
  } else {
    (result is not none) == (now.is_complete() and not (old self).has_given_a_fix())
      and every fix in listed(result) { now.makes(fix) }
  }

  // A part is late if it's for an earlier tick, or one whose fix has gone.
  spec is_late =
    message.tick < now.tick or (message.tick == was.tick and (old self).has_given_a_fix())
  claim @late_messages == old @late_messages + Int(is_late and part_in(message) is not none)

  proof timeline.first_parts_stay(was, message)
  var ready = follow_tick(edit @newest, edit @late_streak, message)
  prove @newest.run == now.run and @newest.tick == now.tick
  prove @late_streak.agrees_with(now)
  if part_in(message) is some(part) {
    if message.tick != @newest.tick or @newest.is_delivered {
      @late_messages = plus(@late_messages, 1)
    } else {
      // A message that closed a tick is the first of its own, so it can't complete that too.
      @newest.add(part)
      if @newest.is_complete() { ready = @newest.deliver() }
    }
  }

  prove @newest.agrees_with(now)
  prove timeline_of(@heard + [message]) == now
  proof promises.fixes_stay_unmixed(@heard, @fixes, message, listed(ready))
  proof promises.closed_ticks_keep_their_fixes(@heard, @fixes, message, listed(ready))
  @heard = proof_only(@heard + [message])
  @fixes = proof_only(@fixes + listed(ready))
  ready
}

// Returns the newest tick's fix without waiting for the rest of its messages. If the tick has no
// position yet, it stays open.
pub fn Grouper.flush(edit self) -> Fix? {
  claim @heard == old @heard and @late_messages == old @late_messages
  claim @fixes == old @fixes + listed(result)
  claim (result is not none) == (old self).owes_a_fix() and not @owes_a_fix()
  claim if result is some(fix) { timeline_of(@heard).makes(fix) }
  claim promises.no_tick_lacks_a_fix(@heard, @fixes)
  claim promises.only_positions_decide(@heard, @fixes)

  ready = @newest.deliver()
  proof if ready is some(fix) { promises.made_fixes_are_unmixed(@heard, fix) }
  @fixes = proof_only(@fixes + listed(ready))
  ready
}

// Moves on to the message's tick, unless it's late. Returns the fix of the tick that this closes.
fn follow_tick(edit newest: Group, edit late_streak: LateStreak, message: Message) -> Fix? {
  var run = newest.run
  if message.tick < newest.tick {
    if message.body is not :position(_) { return none }
    length = late_streak.length_with(message.tick)
    if length < late_positions_for_restart {
      late_streak = LateStreak { length, last_tick: message.tick }
      return none
    }

    run = plus(run, 1)
  }

  late_streak = LateStreak {}
  if message.tick == newest.tick { return none }
  closed = newest.deliver()
  newest = Group { run, tick: message.tick }
  closed
}

// A repeated tick doesn't break the streak, or a receiver that says everything twice could never
// start over.
fn LateStreak.length_with(self, tick: Tick) -> Size {
  if @length == 0 or tick < @last_tick {
    1
  } else if tick > @last_tick {
    @length + 1
  } else {
    @length
  }
}

// The first part of each kind is the one that counts.
fn Group.add(edit self, part: Part) {
  match part {
    :measured(position) => @measured = @measured else position
    :offset(offset) => @offset = @offset else offset
    :quality(quality) => @quality = @quality else quality
  }
}

fn Group.is_complete(self) -> Bool {
  @measured is not none and @offset is not none and @quality is not none
}

// Returns the group's fix if it has a position, but only once.
fn Group.deliver(edit self) -> Fix? {
  if @is_delivered { return none }
  measured = try @measured
  @is_delivered = true
  Fix { run: @run, tick: @tick, measured, offset: @offset, quality: @quality }
}

// These definitions are for claims.

// Whether the newest tick has had its fix.
pub spec fn Grouper.has_given_a_fix(self) -> Bool {
  any fix in @fixes { timeline_of(@heard).is_stamped_on(fix) }
}

// Whether the newest tick has a position, and hasn't had its fix.
pub spec fn Grouper.owes_a_fix(self) -> Bool {
  timeline_of(@heard).measured() is not none and not @has_given_a_fix()
}

spec fn listed(ready: Fix?) -> [Fix] {
  if ready is some(fix) { [fix] } else { [] }
}

// A group takes no more parts once it's delivered.
spec fn Group.agrees_with(self, told: Timeline) -> Bool {
  has_its_parts =
    @measured == told.measured() and @offset == told.offset() and @quality == told.quality()
  @run == told.run and @tick == told.tick and (@is_delivered or has_its_parts)
}

spec fn LateStreak.agrees_with(self, told: Timeline) -> Bool {
  @length == told.late_ticks.size and (@length == 0 or told.late_ticks.last() == @last_tick)
}
