# Reviews

## 2027-01-07, at adf4c0c
**No bug found.**

### What I tried
All of it went through a separate program that imports the package with `stet add`.
- 20,000 random streams, with 3.2 million messages and 490,000 fixes, against a model in Python written from README.md and NOTES.md. Every message, fix and count agreed, and a lone `Scanner` and `Grouper` matched the `Sorter` at every call. The streams had spreads of 0 to 20, ticks that repeat, straggle, wrap and start over, cut and damaged frames, frames nested in station data, sizes at and just over each limit, and odd `SAT` text. They came in chunks from empty to whole, some around 1,024 and 2,048 bytes, with flushes and resets inside frames.
- The ticket's first six cases, README.md's example and the two under its Limits, `Sorter.new(21)`, and the demo.
- A lone `Grouper` and `encode`, on what no wire could carry: text that isn't ASCII, numbers of a million digits, and 70 KB of station data.
- The benchmark, and 2 MB each of five kinds of false start in three chunk sizes. None took over 0.2 s.

### For the owner to decide
Each of these follows the rules in README.md and NOTES.md, but could hurt a user. `P10`, `C10` and `S10` are tick 10's position, correction and `SAT` sentence. The spread is 0 unless one is given.

1. **Flushing when the wire falls quiet, as README.md advises, can undo the spread.** Take a receiver that pauses after each tick, and whose corrections run one behind. With a spread of 3 or 20, `P10 S10 flush P11 S11 C10 flush P12 S12 C11 flush` corrects no fix. Without the flushes, every correction is used. They're counted as late, but "Choosing a spread" doesn't list flushing among the causes that no spread helps. Should a `Sorter` be able to free the messages behind a false start, and keep its fixes held?
2. **A frame inside a damaged correction's station data is taken as the receiver's own.** Send `P500`, then a correction that has lost its last byte and whose data holds a `P900` from elsewhere, then `P501 P502 P503`. The box gets a fix for tick 900 at that other place, with nothing to mark it, and none for 501 or 502. A reset inside such a correction gives that fix too. This matters only if stations can relay frames in these formats.
3. **Without a reset, a fix can have the wrong side's correction, with nothing to mark it.** In `P0 P1 P2`, a restart, and then `P0 C0 P1 C1 P2 C2`, the old position for tick 2 gets the new correction, and all three new positions get no fix. With a spread of 3, `P10 P11 P12 P9 P10 C10 P11` does the same to tick 10.
4. **Without a reset, a restart can cost far more than the two fixes that README.md gives,** if positions never rise three times in a row. `P5000` and then 4,000 positions swapped in pairs (`P1 P0 P3 P2 …`) gives no fix after 5000's. A stray position that keeps coming back does the same: `P10 P999999 P11 P12 P999999 P13 P14 P999999 …`. `late_messages()` shows both.
5. **A replay sends the bus back.** Complete ticks 10 to 13, and then 10 to 12 again, give a second fix for tick 12, after 13's, in run 1.
6. **One stray message with a far-future tick releases every held fix.** With a spread of 20, `P10 P11 P12 C999999 C10 C11 C12` gives three uncorrected fixes, and three late corrections. A `LOG` sentence with such a tick releases them too.
7. **A false start that passes its check costs the message inside it,** which SPEC.md says never happens. `$000620F9,SAT,5,909` and then an intact `S7` gives one sentence for tick 401657, and no `S7`. It takes a one in four billion chance or a forger, and these formats can't tell it from a real sentence.

## 2027-01-07, at d900886
**Two bugs, and both stop a user's program from being released.** I found no wrong message, fix or count. To see either, run `stet new box tool`, remove the starter's tests, script and rules.stet, add this package with `stet add PATH bus/wiresort`, and put the program in src/main.stet.

### Bug 1. A program that calls `reset` can't be released
- **Input.** README.md's first example, with `sorter.flush(show)` changed to `sorter.reset(show)`. Run `stet release`.
- **Right answer.** It's released, as the unchanged example is. This is a package for other programs to import, README.md tells them to call `reset`, and a release is how a Stet program ships.
- **What happened.** Nothing was built:
  ```text
  deps/bus.wiresort/src/grouper.stet:140:7: error: unproved: This call may not satisfy a `require` clause, and `must only panic explicitly` covers it. This is in package `bus/wiresort`. Its author needs to fix it.
  ```
- **How far it goes.** All seven programs that I tried with a reset failed there, including one with an empty callback and one with a lone `Grouper`. `--fresh --thorough` doesn't help, and nor does `stet prove deps` first. `stet build` works, and its program gives the right answers.
- **What doesn't show it.** `stet release` passes on the package itself, and on test/long_day.stet, which resets from inside the package. `stet prove` passes in the user's project.

### Bug 2. A program that pushes to one sorter from another's callback can no longer be released
- **Input.** This reads frames that a station relays in its corrections. Put `may read stdin` in package.stet, and run `stet release`.
  ```stet
  import io
  import bus/wiresort { Sorter }

  fn main() {
    var outer = Sorter.new(), inner = Sorter.new()
    outer.push(io.read_stdin(), event => if event is :message(m) and m.body is :correction(c) {
      inner.push(c.station_data, _ => Console.print("relayed"))
    })
  }
  ```
- **Right answer.** It's released, as it is with the package at d23cf3c, before the spread. README.md allows any callback that can't fail, and the spread's ticket (ce59885) says that a program that uses a sorter must build unchanged.
- **What happened.** Nothing was built, here or at 9af5b42, before the reset:
  ```text
  release: FAILED: the claim at deps/bus.wiresort/src/proofs/frame.stet:48 isn't proved.
  ```
- **How far it goes.** Two sorters side by side are released, and so are two nested `Scanner`s. A larger program with nested sorters fails in the same way, even with `--fresh --thorough`, and gives the right answers under `stet build`.

### What else I tried
The last review checked the answers against a model of the rules, so I looked at the rest.
- Releases of other callers that don't reset, which all passed: a lone `Scanner` or `Grouper`, the two joined by hand, a `Grouper` in a sorter's callback, sorters in a record or a list, and callers with a claim or `must only panic explicitly` of their own.
- The promise that a program which never resets gets the same events and counts. 2,000 random streams agreed at every call with the package before the reset, and 2,000 more with the package before the spread.
- 226,000 damaged frames, judged by what was really sent: bytes changed, lost or doubled, either end cut off, two bits flipped, and another frame spliced in. Each was followed by a good frame and a reset. No intact message was lost, none was invented, and the bytes added up.
- A plain build, a development build and JavaScript, which agreed on 200 streams with resets.
- The ticket's seventh case, the largest and smallest coordinates with the largest offsets, a sorter copied in the middle of a frame, and one chunk of over 4 GB.
- Memory. 100,000 sorters took about 3.4 KB each, and 612 MB with 3,000 resets ran in under 1 MB.

### For the owner to decide
These follow README.md, and add to the seven above.

8. **One stray part from the far future pushes out a good one that's waiting, if there's no room.** With a spread of 3, `P9 C10 C11 C12 C13 C900 P10` leaves tick 10 uncorrected. The stray is then dropped too, so `dropped_parts()` rises by 2, which "Choosing a spread" would read as too small a spread.
9. **One old position that's still in the box's read buffer undoes a reset.** `P500`, a reset, and then `P501 P1 P2 P3` gives the old receiver's 501 as the first fix of the new run, and none for 1 or 2. README.md warns of it, but the box has to be able to tell which receiver each byte came from.
