// The limit on what a sorter's call may do, for claims to use. None of this is compiled.

import ./checksum
import ./frame

// Each byte that a call counts pays for one look at a candidate, and for one CRC.
pub spec fn is_paid_for(counted_bytes: Int, free_looks: Int) -> Bool {
  frame.examine.calls.size <= counted_bytes + free_looks and checksum.of.calls.size <= counted_bytes
}
