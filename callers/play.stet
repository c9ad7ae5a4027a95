// Plays each line of its input as a script of tests/steps.stet, at several spreads, and prints the
// outcomes.

import io
import wiresort { Spread }
import ../tests/steps

const spreads: List<Spread> = [0, 1, 2, 3, 20]

fn main() {
  for script in io.read_stdin().utf8_lossy().lines() {
    for spread in spreads {
      (log, late, dropped) = steps.outcome(script, spread)
      Console.print("spread {spread}: {log} | {late} late, {dropped} dropped")
    }
  }
}
