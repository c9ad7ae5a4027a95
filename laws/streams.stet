// What is reported for whole streams, however they are cut into chunks. src/reading.stet proves
// that `messages_in` loses no intact message, and invents none.

part of proved

spec fn stream_of(chunks: [[u8]]) -> [u8] { chunks.flat_map(chunk => chunk) }

spec fn messages_of(chunks: [[u8]]) -> [Message] { messages_in(stream_of(chunks), :has_ended) }

spec fn size_of(chunks: [[u8]]) -> Int { chunks.sum(chunk => chunk.size) }

// Scans a stream that's cut into chunks in any way, with a scanner that's new or has been flushed.
pub fn scan_all(edit scanner: Scanner, chunks: [[u8]]) {
  require scanner.held_bytes == 0

  // It delivers the messages of the whole stream, so the cuts make no difference.
  claim scanner.delivered == old scanner.delivered + messages_of(chunks)

  for done, chunk in chunks {
    invariant scanner.delivered
      == old scanner.delivered + messages_in(stream_of(chunks[..done]), :may_continue)
    invariant scanner.held() == undecided_end(stream_of(chunks[..done]))

    scanner.push(chunk, _ => {})
    proof reading.reading_resumes(stream_of(chunks[..done]), chunk, :may_continue)
  }

  scanner.flush(_ => {})
  proof reading.reading_resumes(stream_of(chunks), [], :has_ended)
}

// Sorts a stream that's cut into chunks in any way, with a sorter that's new or has been paused,
// flushed or reset.
pub fn Watched.sort_next(edit self, chunks: [[u8]], ending: Ending) {
  spec earlier = (old @reported).messages
  spec earlier_bytes = (old @sorter).counts().total_bytes()
  spec was = (old @sorter).grouper

  // It leaves the sorter ready for another stream, so these laws hold after any number of pauses,
  // flushes and resets.
  proved require @sorter.held_bytes() == 0
  claim @sorter.held_bytes() == 0

  claim @reported.messages == earlier + messages_of(chunks)
  claim @sorter.counts().total_bytes() == earlier_bytes + size_of(chunks)
  claim @sorter.counts().describes(@reported.messages)
  claim promises.fixes_rise(@reported.fixes)
  claim if ending is not :pause { @sorter.grouper.has_kept_promises_since(was) }

  // A pause adds no flush to those that can cost a fix a part. The fixes that it leaves held are
  // judged with the rest, at the next flush or reset.
  claim if ending is :pause {
    @sorter.grouper.carries_on_from(was) and @sorter.grouper.flushes == was.flushes
  }

  // The only flush that can cost a fix a part is the one at the end of each stream.
  claim if ending is :flush {
    @sorter.grouper.carries_on_from(was)
      and @sorter.grouper.flushes == was.flushes + [@sorter.grouper.recent_heard()]
  }

  // No later fix can draw on a message that was reported up to a reset.
  claim if ending is :reset {
    @sorter.grouper.earlier_heard == @reported.messages
      and @sorter.grouper.earlier_fixes == @reported.fixes
      and @sorter.grouper.spread == was.spread
      and @sorter.grouper.flushes == []
  }

  for done, chunk in chunks {
    invariant @sorter.grouper.carries_on_from(was) and @sorter.grouper.flushes == was.flushes
    invariant @sorter.scanner.delivered
      == earlier + messages_in(stream_of(chunks[..done]), :may_continue)
    invariant @sorter.scanner.held() == undecided_end(stream_of(chunks[..done]))
    invariant @sorter.counts().total_bytes() + @sorter.held_bytes()
      == earlier_bytes + size_of(chunks[..done])

    @push(chunk)
    proof reading.reading_resumes(stream_of(chunks[..done]), chunk, :may_continue)
  }

  match ending {
    :pause => @pause()
    :flush => @flush()
    :reset => @reset()
  }

  // Without this, the proof needs the longer search.
  proof promises.fixes_rise_across_a_reset(
    @sorter.grouper.earlier_fixes,
    @sorter.grouper.recent_fixes(),
  )
  proof reading.reading_resumes(stream_of(chunks), [], :has_ended)
}

// Gives a new sorter any number of streams that each end in a pause, and then one that ends in a
// flush. Each is cut into chunks in any way.
pub fn sort_all(spread: Spread, paused: [List<[u8]>], last: [[u8]]) -> Watched {
  spec counts = result.sorter.counts()
  spec messages = result.reported.messages
  spec fixes = result.reported.fixes

  // The messages are those of each whole stream, so the cuts make no difference.
  claim messages == paused.flat_map(chunks => messages_of(chunks)) + messages_of(last)

  // Every byte is counted once, as part of a message that was reported or as noise.
  claim counts.message_bytes + counts.noise_bytes
    == paused.sum(chunks => size_of(chunks)) + size_of(last)
  claim counts.describes(messages)

  claim promises.no_fix_mixes_ticks(result.reported.history()) and promises.fixes_rise(fixes)

  // Each position that came in time has a fix for its tick.
  claim promises.no_tick_lacks_a_fix(result.reported.history())

  // So has any whose tick is no lower than an earlier position's, whatever the rule for restarts
  // is, and whatever else is on the wire.
  claim every at, message in messages {
    if message.body is :position(_)
        and promises.no_position_is_after(messages[..at], message.tick) {
      any fix in fixes { fix.tick == message.tick }
    }
  }

  // No correction or sentence changes which positions get a fix, or in which run.
  claim promises.only_positions_decide(result.reported.history())

  // While the messages stay within the spread, each fix has the first parts sent for its tick.
  claim if promises.stays_within(messages, spread) {
    every fix in fixes { promises.has_first_parts(messages, fix) }
  }

  claim never allocates
  claim terminates

  var watched = Watched { sorter: Sorter.new(spread), reported: Reported {} }
  spec at_start = watched.sorter.grouper
  for done, chunks in paused {
    invariant watched.sorter.grouper.carries_on_from(at_start)
      and watched.sorter.grouper.flushes == []
    invariant watched.reported.messages == paused[..done].flat_map(each => messages_of(each))
    invariant watched.sorter.counts().total_bytes() == paused[..done].sum(each => size_of(each))

    watched.sort_next(chunks, :pause)
  }

  watched.sort_next(last, :flush)
  proof promises.positions_that_never_went_back_are_in_time(watched.reported.messages, 0)
  watched
}

// The history of a new sorter that has reported these, and has only been flushed at the end.
spec fn Reported.history(self) -> History {
  History { first_run: 0, heard: @messages, fixes: @fixes, flushes: [@messages] }
}

// The spread never changes which positions get a fix, in which run, or in what order.
pub proof fn the_spread_places_no_fix(
  one: Spread,
  another: Spread,
  paused: [List<[u8]>],
  last: [[u8]],
) {
  claim if sort_all(one, paused, last) returns first
      and sort_all(another, paused, last) returns second {
    promises.placings_of(first.reported.fixes) == promises.placings_of(second.reported.fixes)
  }
}
