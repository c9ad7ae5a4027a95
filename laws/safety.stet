// No input crashes a sorter or a grouper, hangs it or makes it grow.

part of proved

// No call can crash a sorter in any state, short of overflowing a count. Each CRC is of under 1 KB,
// and the calls themselves claim how many there are.
pub fn any_sorter_call_is_safe(edit sorter: Sorter, call: Call) {
  claim never panics except [count.plus]
  claim never allocates
  claim terminates
  claim before checksum.of(data) { data.size < 1024 }

  match call {
    :push(chunk) => sorter.push(chunk, _ => {})
    :end(:pause) => sorter.pause(_ => {})
    :end(:flush) => sorter.flush(_ => {})
    :end(:reset) => sorter.reset(_ => {})
  }
}

// Nor can any crash a grouper that's used alone, so its queue always has room.
pub fn any_grouper_call_is_safe(edit grouper: Grouper, call: GrouperCall) {
  claim never panics except [count.plus]
  claim never allocates
  claim terminates

  call_grouper(edit grouper, call, _ => {})
}

// That exception lets off every panic in `plus`, so this says that it has no other.
pub fn a_count_that_fits_is_safe(so_far: Int, more: Size) {
  proved require so_far + more < 1 << 63
  claim never panics

  _ = count.plus(so_far, more)
}

// And no count is above the number of bytes, so that takes 2^63 of them.
pub proof fn counts_are_bounded(watched: Watched) {
  spec sorter = watched.sorter
  spec counts = sorter.counts()

  claim max(counts.message_bytes, counts.noise_bytes) <= counts.total_bytes()
  claim max(counts.messages, counts.false_starts) <= counts.total_bytes()
  claim max(sorter.late_messages(), sorter.dropped_parts()) <= counts.total_bytes()
  claim timeline_of(sorter.grouper.recent_heard(), sorter.grouper.first_run()).run
    <= counts.total_bytes()
}
