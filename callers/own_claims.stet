// Has claims of its own that name a grouper's proof-only fields, which any caller can read.

import wiresort { Grouper, Message, Position }

fn add(edit grouper: Grouper, message: Message) {
  claim grouper.heard == (old grouper).heard + [message]
  claim grouper.carries_on_from(old grouper) and grouper.first_run() == (old grouper).first_run()

  grouper.add(message, _ => {})
}

fn flush(edit grouper: Grouper) {
  claim grouper.fixes == (old grouper).fixes + (old grouper).held()
  claim grouper.flushes == (old grouper).flushes + [grouper.recent_heard()]

  grouper.flush(_ => {})
}

fn reset(edit grouper: Grouper) {
  claim grouper.earlier_heard == grouper.heard and grouper.earlier_fixes == grouper.fixes
  claim grouper.recent_fixes() == [] and grouper.parts_waiting() == 0

  grouper.reset(fix => Console.print("a fix for tick {fix.tick}"))
}

fn main() {
  here = Position { east_cm: 100, north_cm: 200, speed_cm_per_s: 800 }
  var grouper = Grouper.new()
  flush(edit grouper)
  add(edit grouper, Message { tick: 10, body: :position(here) })
  reset(edit grouper)
}
