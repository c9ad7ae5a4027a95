// The other claims are about proof-only lists of messages and fixes. These laws show that those are
// just what the callbacks were given.

part of proved

// A scanner's `delivered` is just what its callback has been given, once each and in order.
pub fn a_scanner_calls_back(edit scanner: Scanner, call: Call) -> ProofOnly<List<Message>> {
  claim result == scanner.delivered

  var given = scanner.delivered
  match call {
    :push(chunk) => scanner.push(chunk, message => note(edit given, message))
    :end(_) => scanner.flush(message => note(edit given, message))
  }

  given
}

// In the same way, a grouper's `fixes` are just what its callback has been given.
pub fn a_grouper_calls_back(edit grouper: Grouper, call: GrouperCall) -> ProofOnly<List<Fix>> {
  claim result == grouper.fixes

  var given = grouper.fixes
  call_grouper(edit grouper, call, fix => note(edit given, fix))
  given
}

fn note<T>(edit given: ProofOnly<List<T>>, item: T) { given = proof_only(given + [item]) }

// All that a sorter's callback has been given.
pub data Reported {
  messages: ProofOnly<List<Message>> = proof_only([]),
  fixes: ProofOnly<List<Fix>> = proof_only([]),
}

fn Reported.note(edit self, event: Event) {
  match event {
    :message(message) => @messages = proof_only(@messages + [message])
    :fix(fix) => @fixes = proof_only(@fixes + [fix])
  }
}

// A sorter, and all that its callback has been given. Each message that it has found has been
// reported and grouped, and each fix has been reported. So the claims of its scanner and its
// grouper are true of what a caller sees.
pub type Watched { pub readonly sorter: Sorter, pub readonly reported: Reported }
  claim @reported.messages == @sorter.scanner.delivered
  claim @sorter.grouper.heard == @sorter.scanner.delivered
  claim @reported.fixes == @sorter.grouper.fixes

// Each call has its own method, since the prover can't follow all of their loops at once.
pub fn Watched.push(edit self, chunk: [u8]) { @sorter.push(chunk, event => @reported.note(event)) }

pub fn Watched.pause(edit self) { @sorter.pause(event => @reported.note(event)) }

pub fn Watched.flush(edit self) {
  claim @sorter.grouper.flushes == (old @sorter).grouper.flushes + [@sorter.grouper.recent_heard()]

  @sorter.flush(event => @reported.note(event))
}

pub fn Watched.reset(edit self) {
  claim @sorter.grouper.has_kept_promises_since((old @sorter).grouper)

  @sorter.reset(event => @reported.note(event))
}
