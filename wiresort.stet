// Separates the text sentences, binary fixes and correction frames that share one noisy wire, and
// groups them into one position fix per tick.
//
// Most programs only need a Sorter. Its two halves, Scanner and Grouper, can also be used alone.

pub module

// Every index and shift has to be proved safe, so that nothing on the wire can crash the caller.
must only panic explicitly

import ./src/fix
import ./src/frame
import ./src/grouper
import ./src/message
import ./src/scanner
import ./src/spread
import ./src/work

pub type Tick = message.Tick
pub type Message = message.Message
pub type Body = message.Body
pub type Position = message.Position
pub type Correction = message.Correction
pub type Offset = message.Offset
pub type Unencodable = frame.Unencodable
pub type Scanner = scanner.Scanner
pub type Counts = scanner.Counts
pub type Grouper = grouper.Grouper
pub type Fix = fix.Fix
pub type Quality = fix.Quality
pub type Spread = spread.Spread

// A fix comes just after the message that released it. One message can release several.
pub type Event = message(Message) | fix(Fix)

// The claims in laws/ read these fields.
pub type Sorter { internal readonly scanner: Scanner, internal readonly grouper: Grouper }

// The spread is how many ticks, from 0 to 20, a fix's parts may be out of step with its position.
// For a number that comes from outside, use `Spread.of`, which returns none for any other.
pub fn Sorter.new(spread: Spread = 0) -> Sorter {
  claim result.grouper.spread == spread

  Sorter { scanner: Scanner.new(), grouper: Grouper.new(spread) }
}

// Takes the wire's next bytes, of any number, and reports each message and fix that's now ready.
pub fn Sorter.push(edit self, chunk: [u8], report: fn(Event)) {
  spec uncounted = (old @scanner).held_bytes + chunk.size
  claim work.is_paid_for(uncounted - @scanner.held_bytes, free_looks: 2) except [report]

  // Where a chunk ends never costs a fix the parts that are still on their way.
  claim Grouper.flush never called except [report]

  @scanner.push(chunk, found => report_with_fixes(found, edit @grouper, report))
}

// Reports the messages that a false start is holding up, and any fixes that those release. The
// other fixes stay held. Call it when the wire falls quiet, and not after every read, since a
// message that has only partly arrived becomes noise.
pub fn Sorter.pause(edit self, report: fn(Event)) {
  claim work.is_paid_for(old @scanner.held_bytes, free_looks: 0) except [report]

  // Only the messages that it frees can release a fix, or drop a part.
  claim Grouper.flush never called except [report]
  claim Grouper.reset never called except [report]

  @scanner.flush(found => report_with_fixes(found, edit @grouper, report))
}

// Does what a pause does, and then reports every held fix, so a part that comes for one afterward
// is late. Call it when the stream ends.
pub fn Sorter.flush(edit self, report: fn(Event)) {
  claim work.is_paid_for(old @scanner.held_bytes, free_looks: 0) except [report]

  // A flush never costs a fix the parts that a false start was holding up.
  claim before Grouper.add(_, _, _) { Grouper.flush never called } except [report]

  @pause(report)
  @grouper.flush(ready => report(:fix(ready)))
}

// Starts afresh, for when the receiver has been power-cycled or swapped. Call it between the old
// receiver's last byte and the new one's first. It reports all that a flush would, and drops the
// parts that are waiting. The next position begins a new run, and the counts carry on.
pub fn Sorter.reset(edit self, report: fn(Event)) {
  claim work.is_paid_for(old @scanner.held_bytes, free_looks: 0) except [report]

  // The messages that a false start was holding up belong before the reset.
  claim before Grouper.add(_, _, _) { Grouper.reset never called } except [report]

  @pause(report)
  @grouper.reset(ready => report(:fix(ready)))
}

fn report_with_fixes(found: Message, edit groups: Grouper, report: fn(Event)) {
  claim groups.heard == old groups.heard + [found]

  report(:message(found))
  groups.add(found, ready => report(:fix(ready)))
}

pub fn Sorter.counts(self) -> Counts {
  claim result == @scanner.counts

  @scanner.counts
}

// The bytes that have been pushed, but can't be counted as a message or as noise yet.
pub fn Sorter.held_bytes(self) -> Int { @scanner.held_bytes }

// The positions, corrections and SAT sentences that were reported, but came too late for a fix.
pub fn Sorter.late_messages(self) -> Int {
  // The grouper claims that each late message adds one to this, and that no other does.
  claim result == @grouper.late_messages

  @grouper.late_messages
}

// The corrections and SAT sentences that waited for a position, and were dropped or replaced.
pub fn Sorter.dropped_parts(self) -> Int {
  claim result == @grouper.dropped_parts

  @grouper.dropped_parts
}

// Returns the bytes that a receiver would send for a message.
pub fn encode(outgoing: Message) -> List<u8> fails Unencodable { frame.encode(outgoing) }
