// Gives a lone grouper one position, and resets it.

import wiresort { Fix, Grouper, Message, Position }

fn show(fix: Fix) { Console.print("a fix for tick {fix.tick}") }

fn main() {
  here = Position { east_cm: 100, north_cm: 200, speed_cm_per_s: 800 }
  var grouper = Grouper.new()
  grouper.add(Message { tick: 10, body: :position(here) }, show)
  grouper.reset(show)
}
