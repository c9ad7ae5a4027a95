// Every count that grows with the stream is added to here, so that this is its only way to panic.

// No count is ever above the number of bytes pushed, or of messages for a Grouper that's used
// alone.
pub fn plus(count: Int, more: Size) -> Int {
  count.checked_add(more) else panic("no wire carries 2^63 bytes")
}
