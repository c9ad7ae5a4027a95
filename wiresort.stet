// Separates the text sentences, binary fixes and correction frames that share one noisy wire, and
// groups them into one position fix per tick.

pub module

import ./src/fix
import ./src/frame
import ./src/grouper
import ./src/message
import ./src/scanner

pub type Tick = message.Tick
pub type Message = message.Message
pub type Body = message.Body
pub type Position = message.Position
pub type Correction = message.Correction
pub type Offset = message.Offset
pub type Unencodable = frame.Unencodable
pub type Scanner = scanner.Scanner
pub type Counts = scanner.Counts
pub type Grouper = grouper.Grouper
pub type Fix = fix.Fix
pub type Quality = fix.Quality

// Returns the bytes that a receiver would send for a message.
pub fn encode(outgoing: Message) -> List<u8> fails Unencodable { frame.encode(outgoing) }
