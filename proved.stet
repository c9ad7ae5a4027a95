// Laws about whole streams. This file is only here for its proofs, and users can't import it.
//
// src/reading.stet proves that `messages_in` loses no intact message, and invents none.

import ./src/checksum
import ./src/count
import ./src/format
import ./src/frame { encode, examine }
import ./src/grouper as grouping
import ./src/history { History }
import ./src/message { Message }
import ./src/promises
import ./src/reading { messages_in, undecided_end }
import ./src/timeline { timeline_of }
import ./wiresort { Event, Fix, Grouper, Scanner, Sorter, Spread }

// Each of these ends one stream of bytes, and begins the next.
pub type Ending = pause | flush | reset

// A law that takes one of these holds for every call that changes a sorter, or a grouper.
pub type Call = push([u8]) | end(Ending)
pub type GrouperCall = add(Message) | flush | reset

fn call_grouper(edit grouper: Grouper, call: GrouperCall, report: fn(Fix)) {
  match call {
    :add(message) => grouper.add(message, report)
    :flush => grouper.flush(report)
    :reset => grouper.reset(report)
  }
}

// A scanner's `delivered` is just what its callback has been given, once each and in order.
pub fn a_scanner_calls_back(edit scanner: Scanner, call: Call) -> ProofOnly<List<Message>> {
  claim result == scanner.delivered

  var given = scanner.delivered
  match call {
    :push(chunk) => scanner.push(chunk, message => note(edit given, message))
    :end(_) => scanner.flush(message => note(edit given, message))
  }

  given
}

// In the same way, a grouper's `fixes` are just what its callback has been given.
pub fn a_grouper_calls_back(edit grouper: Grouper, call: GrouperCall) -> ProofOnly<List<Fix>> {
  claim result == grouper.fixes

  var given = grouper.fixes
  call_grouper(edit grouper, call, fix => note(edit given, fix))
  given
}

// Scans a stream that's cut into chunks in any way, with a scanner that's new or has been flushed.
pub fn scan_all(edit scanner: Scanner, chunks: [[u8]]) {
  require scanner.held_bytes == 0

  // It delivers the messages of the whole stream, so the cuts make no difference.
  claim scanner.delivered == old scanner.delivered + messages_of(chunks)

  for done, chunk in chunks {
    invariant scanner.delivered
      == old scanner.delivered + messages_in(stream_of(chunks[..done]), :may_continue)
    invariant scanner.held() == undecided_end(stream_of(chunks[..done]))

    scanner.push(chunk, _ => {})
    proof reading.reading_resumes(stream_of(chunks[..done]), chunk, :may_continue)
  }

  scanner.flush(_ => {})
  proof reading.reading_resumes(stream_of(chunks), [], :has_ended)
}

fn note<T>(edit given: ProofOnly<List<T>>, item: T) { given = proof_only(given + [item]) }

spec fn stream_of(chunks: [[u8]]) -> [u8] { chunks.flat_map(chunk => chunk) }

spec fn messages_of(chunks: [[u8]]) -> [Message] { messages_in(stream_of(chunks), :has_ended) }

spec fn size_of(chunks: [[u8]]) -> Int { chunks.sum(chunk => chunk.size) }

// All that a sorter's callback has been given.
pub data Reported {
  messages: ProofOnly<List<Message>> = proof_only([]),
  fixes: ProofOnly<List<Fix>> = proof_only([]),
}

fn Reported.note(edit self, event: Event) {
  match event {
    :message(message) => @messages = proof_only(@messages + [message])
    :fix(fix) => @fixes = proof_only(@fixes + [fix])
  }
}

// A sorter, and all that its callback has been given. Each message that it has found has been
// reported and grouped, and each fix has been reported. So the claims of its scanner and its
// grouper are true of what a caller sees.
pub type Watched { pub readonly sorter: Sorter, pub readonly reported: Reported }
  claim @reported.messages == @sorter.scanner.delivered
  claim @sorter.grouper.heard == @sorter.scanner.delivered
  claim @reported.fixes == @sorter.grouper.fixes

// Each call has its own method, since the prover can't follow all of their loops at once.
pub fn Watched.push(edit self, chunk: [u8]) { @sorter.push(chunk, event => @reported.note(event)) }

pub fn Watched.pause(edit self) { @sorter.pause(event => @reported.note(event)) }

pub fn Watched.flush(edit self) {
  claim @sorter.grouper.flushes == (old @sorter).grouper.flushes + [@sorter.grouper.recent_heard()]

  @sorter.flush(event => @reported.note(event))
}

pub fn Watched.reset(edit self) {
  claim @sorter.grouper.has_kept_promises_since((old @sorter).grouper)

  @sorter.reset(event => @reported.note(event))
}

// The history of a new sorter that has reported these, and has only been flushed at the end.
spec fn Reported.history(self) -> History {
  History { first_run: 0, heard: @messages, fixes: @fixes, flushes: [@messages] }
}

// Sorts a stream that's cut into chunks in any way, with a sorter that's new or has been paused,
// flushed or reset.
pub fn Watched.sort_next(edit self, chunks: [[u8]], ending: Ending) {
  spec earlier = (old @reported).messages
  spec earlier_bytes = (old @sorter).counts().total_bytes()
  spec was = (old @sorter).grouper

  // It leaves the sorter ready for another stream, so these laws hold after any number of pauses,
  // flushes and resets.
  proved require @sorter.held_bytes() == 0
  claim @sorter.held_bytes() == 0

  claim @reported.messages == earlier + messages_of(chunks)
  claim @sorter.counts().total_bytes() == earlier_bytes + size_of(chunks)
  claim @sorter.counts().describes(@reported.messages)
  claim promises.fixes_rise(@reported.fixes)
  claim if ending is not :pause { @sorter.grouper.has_kept_promises_since(was) }

  // A pause adds no flush to those that can cost a fix a part. The fixes that it leaves held are
  // judged with the rest, at the next flush or reset.
  claim if ending is :pause {
    @sorter.grouper.carries_on_from(was) and @sorter.grouper.flushes == was.flushes
  }

  // The only flush that can cost a fix a part is the one at the end of each stream.
  claim if ending is :flush {
    @sorter.grouper.carries_on_from(was)
      and @sorter.grouper.flushes == was.flushes + [@sorter.grouper.recent_heard()]
  }

  // No later fix can draw on a message that was reported up to a reset.
  claim if ending is :reset {
    @sorter.grouper.earlier_heard == @reported.messages
      and @sorter.grouper.earlier_fixes == @reported.fixes
      and @sorter.grouper.spread == was.spread
      and @sorter.grouper.flushes == []
  }

  for done, chunk in chunks {
    invariant @sorter.grouper.carries_on_from(was) and @sorter.grouper.flushes == was.flushes
    invariant @sorter.scanner.delivered
      == earlier + messages_in(stream_of(chunks[..done]), :may_continue)
    invariant @sorter.scanner.held() == undecided_end(stream_of(chunks[..done]))
    invariant @sorter.counts().total_bytes() + @sorter.held_bytes()
      == earlier_bytes + size_of(chunks[..done])

    @push(chunk)
    proof reading.reading_resumes(stream_of(chunks[..done]), chunk, :may_continue)
  }

  match ending {
    :pause => @pause()
    :flush => @flush()
    :reset => @reset()
  }

  // Without this, the proof needs the longer search.
  proof promises.fixes_rise_across_a_reset(
    @sorter.grouper.earlier_fixes,
    @sorter.grouper.recent_fixes(),
  )
  proof reading.reading_resumes(stream_of(chunks), [], :has_ended)
}

// Gives a new sorter any number of streams that each end in a pause, and then one that ends in a
// flush. Each is cut into chunks in any way.
pub fn sort_all(spread: Spread, paused: [List<[u8]>], last: [[u8]]) -> Watched {
  spec counts = result.sorter.counts()
  spec messages = result.reported.messages
  spec fixes = result.reported.fixes

  // The messages are those of each whole stream, so the cuts make no difference.
  claim messages == paused.flat_map(chunks => messages_of(chunks)) + messages_of(last)

  // Every byte is counted once, as part of a message that was reported or as noise.
  claim counts.message_bytes + counts.noise_bytes
    == paused.sum(chunks => size_of(chunks)) + size_of(last)
  claim counts.describes(messages)

  claim promises.no_fix_mixes_ticks(result.reported.history()) and promises.fixes_rise(fixes)

  // Each position that came in time has a fix for its tick.
  claim promises.no_tick_lacks_a_fix(result.reported.history())

  // So has any whose tick is no lower than an earlier position's, whatever the rule for restarts
  // is, and whatever else is on the wire.
  claim every at, message in messages {
    if message.body is :position(_)
        and promises.no_position_is_after(messages[..at], message.tick) {
      any fix in fixes { fix.tick == message.tick }
    }
  }

  // No correction or sentence changes which positions get a fix, or in which run.
  claim promises.only_positions_decide(result.reported.history())

  // While the messages stay within the spread, each fix has the first parts sent for its tick.
  claim if promises.stays_within(messages, spread) {
    every fix in fixes { promises.has_first_parts(messages, fix) }
  }

  claim never allocates
  claim terminates

  var watched = Watched { sorter: Sorter.new(spread), reported: Reported {} }
  spec at_start = watched.sorter.grouper
  for done, chunks in paused {
    invariant watched.sorter.grouper.carries_on_from(at_start)
      and watched.sorter.grouper.flushes == []
    invariant watched.reported.messages == paused[..done].flat_map(each => messages_of(each))
    invariant watched.sorter.counts().total_bytes() == paused[..done].sum(each => size_of(each))

    watched.sort_next(chunks, :pause)
  }

  watched.sort_next(last, :flush)
  proof promises.positions_that_never_went_back_are_in_time(watched.reported.messages, 0)
  watched
}

// A pause that frees no message reports nothing, and leaves the grouper just as it was.
pub fn a_pause_alone_changes_no_fix(edit sorter: Sorter, edit reported: Reported) {
  claim if sorter.scanner.delivered == (old sorter).scanner.delivered {
    identical(sorter.grouper, (old sorter).grouper) and identical(reported, old reported)
  }

  sorter.pause(event => reported.note(event))
}

// The spread never changes which positions get a fix, in which run, or in what order.
pub proof fn the_spread_places_no_fix(
  one: Spread,
  another: Spread,
  paused: [List<[u8]>],
  last: [[u8]],
) {
  claim if sort_all(one, paused, last) returns first
      and sort_all(another, paused, last) returns second {
    promises.placings_of(first.reported.fixes) == promises.placings_of(second.reported.fixes)
  }
}

// Resets a grouper, and gives the same inputs to it and to a new one, which it returns. A none is a
// flush. The inputs can stop anywhere, so the two also give each fix at the same time.
pub fn reset_and_compare(edit grouper: Grouper, inputs: [Message?]) -> Grouper {
  claim promises.are_renumbered(grouper.recent_fixes(), result.fixes, grouper.first_run())
  claim grouper.earlier_fixes == (old grouper).fixes + (old grouper).held()
  claim grouper.late_messages == (old grouper).late_messages + result.late_messages
  claim grouper.dropped_parts
    == (old grouper).dropped_parts + (old grouper).parts_waiting() + result.dropped_parts

  var fresh = Grouper.new(grouper.spread)
  grouper.reset(_ => {})
  spec at_reset = grouper
  spec runs = grouper.first_run()
  for input in inputs {
    invariant grouper.carries_on_from(at_reset) and grouper.is_in_step_with(fresh, runs)
    invariant promises.are_renumbered(grouper.recent_fixes(), fresh.fixes, runs)

    // Since the reset, its counts have risen just as the new one's have.
    invariant grouper.late_messages == at_reset.late_messages + fresh.late_messages
      and grouper.dropped_parts == at_reset.dropped_parts + fresh.dropped_parts

    spec was = grouper
    spec fresh_was = fresh
    if input is some(message) {
      grouper.add(message, _ => {})
      fresh.add(message, _ => {})
      proof grouping.a_message_keeps_them_in_step(was, grouper, fresh_was, fresh, runs, message)
    } else {
      grouper.flush(_ => {})
      fresh.flush(_ => {})
    }

    prove grouper.recent_fixes() == was.recent_fixes() + grouper.fixes[was.fixes.size..]
  }

  fresh
}

// No call can crash a sorter in any state, short of overflowing a count. Each CRC is of under 1 KB,
// and the calls themselves claim how many there are.
pub fn any_sorter_call_is_safe(edit sorter: Sorter, call: Call) {
  claim never panics except [count.plus]
  claim never allocates
  claim terminates
  claim before checksum.of(data) { data.size < 1024 }

  match call {
    :push(chunk) => sorter.push(chunk, _ => {})
    :end(:pause) => sorter.pause(_ => {})
    :end(:flush) => sorter.flush(_ => {})
    :end(:reset) => sorter.reset(_ => {})
  }
}

// Nor can any crash a grouper that's used alone, so its queue always has room.
pub fn any_grouper_call_is_safe(edit grouper: Grouper, call: GrouperCall) {
  claim never panics except [count.plus]
  claim never allocates
  claim terminates

  call_grouper(edit grouper, call, _ => {})
}

// That exception lets off every panic in `plus`, so this says that it has no other.
pub fn a_count_that_fits_is_safe(so_far: Int, more: Size) {
  proved require so_far + more < 1 << 63
  claim never panics

  _ = count.plus(so_far, more)
}

// And no count is above the number of bytes, so that takes 2^63 of them.
pub proof fn counts_are_bounded(watched: Watched) {
  spec sorter = watched.sorter
  spec counts = sorter.counts()

  claim max(counts.message_bytes, counts.noise_bytes) <= counts.total_bytes()
  claim max(counts.messages, counts.false_starts) <= counts.total_bytes()
  claim max(sorter.late_messages(), sorter.dropped_parts()) <= counts.total_bytes()
  claim timeline_of(sorter.grouper.recent_heard(), sorter.grouper.first_run()).run
    <= counts.total_bytes()
}

// A candidate is decided by its first 1,024 bytes at the latest, and no later byte changes a
// verdict.
pub proof fn verdicts_are_prompt_and_final(bytes: [u8], arrived: Size) {
  require arrived <= bytes.size

  claim if arrived >= 1024 { examine(bytes[..arrived]) is not :undecided(_) }
  claim examine(bytes[..arrived]) is :undecided(_) or examine(bytes[..arrived]) == examine(bytes)
}

// The reader accepts whatever `encode` writes, whatever follows it, and finds the same message.
pub proof fn reading_undoes_writing(message: Message, bytes: [u8]) {
  claim if encode(message) returns written and bytes.starts_with(written) {
    examine(bytes) is :whole(found, size) and found == message and size == written.size
  }

  if format.begins_with(bytes, message) { frame.intact_frames_are_accepted(bytes, message) }
}

// What the reader accepts is exactly what `encode` writes for the message that it finds.
pub proof fn writing_undoes_reading(bytes: [u8]) {
  claim if examine(bytes) is :whole(message, size) { encode(message) == bytes[..size] }
}

// A candidate whose size is known waits for its last byte, and isn't examined again before that. A
// sentence's size isn't known until its star, so its text is read afresh whenever more of it comes.
pub proof fn candidates_wait_for_their_last_byte(bytes: [u8], needed: Int) {
  require examine(bytes) is :undecided(asked) and asked == needed

  claim if bytes.first() == '#' { needed == 20 }
  claim if bytes.first() == '%' and bytes.le16(1) is some(data_size) { needed == 16 + data_size }
  claim if bytes.first() == '$' and bytes.size > 10 and bytes[10..].find('*') is some(text_size) {
    needed == 21 + text_size
  }
}
