// What a grouper has been through since it was made or last reset, for claims to use. Each promise
// is about one such history. None of this is compiled.

import ./fix { Fix }
import ./message { Message }
import ./timeline { Timeline, timeline_of }

pub spec data History {
  // The run that its first position begins.
  first_run: Int,
  heard: List<Message>,
  // The fixes that have been released.
  fixes: List<Fix>,
  // The messages that had been heard at each flush.
  flushes: List<List<Message>>,
}

pub spec fn History.timeline(self) -> Timeline { timeline_of(@heard, @first_run) }

pub spec fn History.after_hearing(self, message: Message) -> History {
  History { ..self, heard: @heard + [message] }
}

pub spec fn History.after_releasing(self, fixes: [Fix]) -> History {
  History { ..self, fixes: @fixes + fixes }
}

pub spec fn History.after_flushing(self, held: [Fix]) -> History {
  History { ..self, fixes: @fixes + held, flushes: @flushes + [@heard] }
}
