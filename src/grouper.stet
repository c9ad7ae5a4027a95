// Groups messages into one fix per tick.

import ./fix { Fix, Part, Quality, part_in }
import ./message { Message, Offset, Position, Tick }

// This many late positions in a row, with rising ticks, show that the ticks have started over.
const late_positions_for_restart = 3

pub type Grouper {
  newest: Group = Group { run: 0, tick: 0 },
  late_streak: LateStreak = LateStreak {},
  // The positions, corrections and SAT sentences that came after their tick was closed.
  pub readonly late_messages: Int = 0,
}

// What has arrived for one tick.
type Group {
  run: Int,
  tick: Tick,
  measured: Position? = none,
  offset: Offset? = none,
  quality: Quality? = none,
  is_delivered: Bool = false,
}

// The late positions that have come with rising ticks, since the last message that was on time.
type LateStreak { length: Int = 0, last_tick: Tick = 0 }

pub fn Grouper.new() -> Grouper { Grouper {} }

// Takes the next message, and returns a fix if that completes its own tick or closes an earlier
// one.
pub fn Grouper.add(edit self, message: Message) -> Fix? {
  // A new run only begins where ticks go back.
  claim if message.tick >= old @newest.tick { @newest.run == old @newest.run }

  closed = @follow_tick(message)
  part = part_in(message) else return closed
  if message.tick != @newest.tick or @newest.is_delivered {
    @late_messages += 1
    return closed
  }

  // A message that closed a tick is the first of its own, so it can't have completed that too.
  @newest.add(part)
  if @newest.is_complete() { @newest.deliver() } else { closed }
}

// Returns the newest tick's fix without waiting for the rest of its messages. If the tick has no
// position yet, it stays open.
pub fn Grouper.flush(edit self) -> Fix? { @newest.deliver() }

// Moves on to the message's tick, unless it's late. Returns the fix of the tick that this closes.
fn Grouper.follow_tick(edit self, message: Message) -> Fix? {
  var run = @newest.run
  if message.tick < @newest.tick {
    if message.body is not :position(_) { return none }
    @late_streak.extend(message.tick)
    if @late_streak.length < late_positions_for_restart { return none }
    run += 1
  }

  @late_streak = LateStreak {}
  if message.tick == @newest.tick { return none }
  closed = @newest.deliver()
  @newest = Group { run, tick: message.tick }
  closed
}

// A repeated tick doesn't break the streak, or a receiver that says everything twice could never
// start over.
fn LateStreak.extend(edit self, tick: Tick) {
  if @length == 0 or tick < @last_tick { @length = 1 } else if tick > @last_tick { @length += 1 }
  @last_tick = tick
}

// The first part of each kind is the one that counts.
fn Group.add(edit self, part: Part) {
  match part {
    :measured(position) => @measured = @measured else position
    :offset(offset) => @offset = @offset else offset
    :quality(quality) => @quality = @quality else quality
  }
}

fn Group.is_complete(self) -> Bool {
  @measured is not none and @offset is not none and @quality is not none
}

// Returns the group's fix if it has a position, but only once.
fn Group.deliver(edit self) -> Fix? {
  if @is_delivered { return none }
  measured = try @measured
  @is_delivered = true
  Fix { run: @run, tick: @tick, measured, offset: @offset, quality: @quality }
}

// These definitions are for the laws in proved.stet.

pub spec fn Grouper.tick(self) -> Tick { @newest.tick }

pub spec fn holds(grouper: Grouper, part: Part) -> Bool {
  match part {
    :measured(position) => grouper.newest.measured == position
    :offset(offset) => grouper.newest.offset == offset
    :quality(quality) => grouper.newest.quality == quality
  }
}

// Whether the grouper is done with this fix's tick.
pub spec fn Grouper.has_closed(self, fix: Fix) -> Bool {
  fix.is_before(@newest.run, @newest.tick)
    or (fix.run == @newest.run and fix.tick == @newest.tick and @newest.is_delivered)
}
