// The laws that make real calls, or compare several. They're only here for their proofs, and users
// can't import them. "What's proved" in README.md names the claim behind each promise.

part laws/callbacks, laws/frames, laws/pauses, laws/resets, laws/safety, laws/streams

import ./src/checksum
import ./src/count
import ./src/format
import ./src/frame { encode, examine }
import ./src/grouper as grouping
import ./src/history { History }
import ./src/message { Message }
import ./src/promises
import ./src/reading { messages_in, undecided_end }
import ./src/timeline { timeline_of }
import ./wiresort { Event, Fix, Grouper, Scanner, Sorter, Spread }

// Each of these ends one stream of bytes, and begins the next.
pub type Ending = pause | flush | reset

// A law that takes one of these holds for every call that changes a sorter, or a grouper.
pub type Call = push([u8]) | end(Ending)
pub type GrouperCall = add(Message) | flush | reset

fn call_grouper(edit grouper: Grouper, call: GrouperCall, report: fn(Fix)) {
  match call {
    :add(message) => grouper.add(message, report)
    :flush => grouper.flush(report)
    :reset => grouper.reset(report)
  }
}
