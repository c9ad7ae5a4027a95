// The claims about work count this function's calls, since they can't count std's. So package.stet
// lets no other module work out a frame's CRC.

import crc

pub inline fn of(bytes: [u8]) -> u32 { crc.crc32c(0, bytes) }
