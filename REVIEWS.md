# Reviews

## 2027-01-07, at adf4c0c
**No bug found.**

### What I tried
All of it went through a separate program that imports the package with `stet add`.
- 20,000 random streams, with 3.2 million messages and 490,000 fixes, against a model in Python written from README.md and NOTES.md. Every message, fix and count agreed, and a lone `Scanner` and `Grouper` matched the `Sorter` at every call. The streams had spreads of 0 to 20, ticks that repeat, straggle, wrap and start over, cut and damaged frames, frames nested in station data, sizes at and just over each limit, and odd `SAT` text. They came in chunks from empty to whole, some around 1,024 and 2,048 bytes, with flushes and resets inside frames.
- The ticket's first six cases, README.md's example and the two under its Limits, `Sorter.new(21)`, and the demo.
- A lone `Grouper` and `encode`, on what no wire could carry: text that isn't ASCII, numbers of a million digits, and 70 KB of station data.
- The benchmark, and 2 MB each of five kinds of false start in three chunk sizes. None took over 0.2 s.

### For the owner to decide
Each of these follows the rules in README.md and NOTES.md, but could hurt a user. `P10`, `C10` and `S10` are tick 10's position, correction and `SAT` sentence. The spread is 0 unless one is given.

1. **Flushing when the wire falls quiet, as README.md advises, can undo the spread.** Take a receiver that pauses after each tick, and whose corrections run one behind. With a spread of 3 or 20, `P10 S10 flush P11 S11 C10 flush P12 S12 C11 flush` corrects no fix. Without the flushes, every correction is used. They're counted as late, but "Choosing a spread" doesn't list flushing among the causes that no spread helps. Should a `Sorter` be able to free the messages behind a false start, and keep its fixes held?
2. **A frame inside a damaged correction's station data is taken as the receiver's own.** Send `P500`, then a correction that has lost its last byte and whose data holds a `P900` from elsewhere, then `P501 P502 P503`. The box gets a fix for tick 900 at that other place, with nothing to mark it, and none for 501 or 502. A reset inside such a correction gives that fix too. This matters only if stations can relay frames in these formats.
3. **Without a reset, a fix can have the wrong side's correction, with nothing to mark it.** In `P0 P1 P2`, a restart, and then `P0 C0 P1 C1 P2 C2`, the old position for tick 2 gets the new correction, and all three new positions get no fix. With a spread of 3, `P10 P11 P12 P9 P10 C10 P11` does the same to tick 10.
4. **Without a reset, a restart can cost far more than the two fixes that README.md gives,** if positions never rise three times in a row. `P5000` and then 4,000 positions swapped in pairs (`P1 P0 P3 P2 …`) gives no fix after 5000's. A stray position that keeps coming back does the same: `P10 P999999 P11 P12 P999999 P13 P14 P999999 …`. `late_messages()` shows both.
5. **A replay sends the bus back.** Complete ticks 10 to 13, and then 10 to 12 again, give a second fix for tick 12, after 13's, in run 1.
6. **One stray message with a far-future tick releases every held fix.** With a spread of 20, `P10 P11 P12 C999999 C10 C11 C12` gives three uncorrected fixes, and three late corrections. A `LOG` sentence with such a tick releases them too.
7. **A false start that passes its check costs the message inside it,** which SPEC.md says never happens. `$000620F9,SAT,5,909` and then an intact `S7` gives one sentence for tick 401657, and no `S7`. It takes a one in four billion chance or a forger, and these formats can't tell it from a real sentence.
