# wiresort
Separates the text sentences, binary fixes and correction frames that share one noisy wire, and groups them into one position fix per tick. Any format's start marker can occur inside another's data, so each marker only begins a candidate. If that fails its check, the scan resumes at the next byte, and finds the messages that it was hiding. A sorter takes about 3.5 KB, whatever its spread, and never uses the heap.

Add it to a program with `stet add PATH/TO/THIS/FOLDER bus/wiresort`.

```stet
import bus/wiresort { Event, Message, Position, Sorter }

fn show(event: Event) {
  match event {
    :message(message) => Console.print("a message for tick {message.tick}")
    :fix(fix) => Console.print("tick {fix.tick} is at {fix.east_cm()}, {fix.north_cm()}")
  }
}

fn main() {
  here = Position { east_cm: 1200, north_cm: -300, speed_cm_per_s: 800 }
  frame = wiresort.encode(Message { tick: 7, body: :position(here) })

  var sorter = Sorter.new()
  sorter.push("#oops", show)  // This false start runs on into the real frame.
  sorter.push(frame, show)
  sorter.flush(show)
  Console.print("{sorter.counts().noise_bytes} bytes of noise")
}
```
```text
a message for tick 7
tick 7 is at 1200, -300
5 bytes of noise
```

| Call | What it does |
|-|-|
| `Sorter.new(spread)` | Makes a sorter whose fixes wait for parts that are up to `spread` ticks out of step. That's from 0 to 20, and 0 if you leave it out. |
| `push(chunk, report)` | Takes any number of bytes, and reports each message and fix that's ready. `report` can't fail, and has to copy any text or station data that it keeps. |
| `pause(report)` | Reports the messages that a false start is holding up, and any fixes that those release. The other fixes stay held. Call it when the wire falls quiet. |
| `flush(report)` | Reports all that a pause would, and then every held fix. Call it when the stream ends. |
| `reset(report)` | Reports all that a flush would, drops the parts that are waiting, and starts afresh with the same spread. Call it when you power-cycle or swap the receiver. |
| `counts()` | The messages, message bytes, noise bytes and false starts so far. |
| `held_bytes()` | The bytes that aren't counted yet, which are under 1,024. |
| `late_messages()` | The messages that came too late for their tick's fix. |
| `dropped_parts()` | The parts that came early and waited for a position, but were dropped or replaced, or were still waiting at a reset. |

A fix has its tick's position, and the same tick's *parts*, its correction and `SAT` sentence, if they arrived in time. It's held until it has both and no earlier fix is held, or any message arrives whose tick is more than the spread above its own, or the ticks restart, or you flush or reset. A tick with no position has no fix. The sorter's halves, `Scanner` and `Grouper`, can also be used alone. A `Grouper` takes a spread too, and its `add`, `flush` and `reset` report fixes to a callback. A `Grouper` needs no pause, since it holds no bytes. A `Scanner` only needs its flush, which leaves nothing behind.

Only positions decide which tick is the newest, so no correction, sentence or spread can cost a position its fix. A position that comes after one with a later tick is late, even within the spread, and gets no fix unless it shows a restart (see Limits). So if fixes stop coming, look at `late_messages()`.

## When to pause, flush or reset
| When | Call | Held bytes | Held fixes | Waiting parts |
|-|-|-|-|-|
| The wire has fallen quiet | `pause` | Finished | Stay held | Go on waiting |
| The stream has ended, or you won't wait any longer for a fix | `flush` | Finished | Reported | Go on waiting |
| The receiver has started again | `reset` | Finished | Reported | Dropped |

All three finish the bytes in the same way. The intact messages that a false start was holding up are reported, and join and release fixes by the usual rules. A message that had only partly arrived is noise, apart from any whole frame inside it. So don't call any of them after every read, which can end in the middle of a message.

### Pausing
A false start holds up the messages behind it until as many as 1,024 bytes have come, however long that takes. So call `pause` when the wire falls quiet. A pause between messages never costs a fix its correction or `SAT` sentence, and no pause breaks a row of late positions.

**After a pause, held fixes go on waiting until messages resume or you flush.** A sorter has no clock, so if the receiver has stopped for good, its last fixes only come when you flush or reset.

### Flushing
Call `flush` when the stream ends, or when the wire has been quiet for so long that you'd rather have the held fixes as they are. **A flush can make parts late at any spread,** since it sends on the fixes that they would have joined. If corrections run behind and you flush after each tick, no fix is corrected.

### Resetting
Call `reset` whenever you know that the receiver has started again, as when you power-cycle it or switch to a spare. Push the old receiver's last bytes first, or throw them away, and reset before you push any of the new one's. If an old position is pushed after the reset, it begins the new run, and the new receiver's ticks can look late again. When the wire has only fallen quiet, pause instead.

- **What came before is finished, as by a flush.** The held fixes are reported in their old run. The parts that were waiting are dropped, and counted by `dropped_parts()`.
- **What comes after is treated as by a new sorter,** except that the counts and run numbers carry on. All that this page says about positions, parts and spreads applies afresh. Parts wait for the first position, which gets its fix and begins a new run, whatever its tick. That run's number is one more than the last, or 0 if no position has ever come, so a second reset before that position uses up no number.

A reset avoids the second and third of the Limits below, for the restart that it announces. No fix is lost, the new run can't go unseen, and no fix or message has things from both sides of it. It doesn't prevent a restart that you don't know of, a stray position from the far future, a replay, or a false start that passes its check between two resets. But if a restart or a stray has stopped the fixes, a reset starts them again.

## Choosing a spread
Suppose that positions never go back, and no message's tick is more than the spread below any earlier message's. Then each fix has the first correction and `SAT` sentence sent for its tick, unless you flush between its position and that part. So corrections that run up to three ticks behind, or ahead, need `Sorter.new(spread: 3)`. If they run two behind while sentences run two ahead, that takes 4.

To find the spread that a receiver needs, start at 0 and watch the two counts. Raise it until they stop falling, and use the smallest that gets them there. They may not move at all until it's wide enough, so try 20 to see how low they can go.
- **`late_messages()` rises when parts run further behind than the spread.** Parts that run too far ahead can raise it too, since they send fixes on before their other parts have come. No spread helps a late position, a part whose position was lost, a part whose fix you've flushed, or a repeat that comes after its fix has gone.
- **`dropped_parts()` rises when parts run further ahead than the spread.** No spread helps an early part whose position was lost.

**The cost is delay.** Fixes come in order, so one missing part holds up its own fix and all those behind it, even complete ones, until a message comes that's more than the spread later. At ten ticks a second, a spread of 20 can make that about two seconds. If a receiver sends no `SAT` sentences, every fix waits that long. Messages are never delayed by the spread.

A spread's type is `Spread`, so `Sorter.new(21)` doesn't compile, and passing an Int that turns out to be out of range panics. For a number from a setting, use `Spread.of(number)`, which returns none unless it's from 0 to 20.

## Which orders give corrected fixes
While ticks never go back, each tick's messages can come in any order, and its correction is used unless you flush between the position and it. In general, it depends on where the correction falls. This table is for a spread of 0. `P10` is the position for tick 10, `C10` its correction and `S10` its `SAT` sentence.

| The correction comes | For example | Tick 10's fix |
|-|-|-|
| After its position, and before a flush or any message with a later tick | `P10 S10 C10` | Corrected |
| After one of those | `P10 S11 C10` | Uncorrected, and the correction is counted as late |
| Early, and its own position is the next to begin a tick | `P9 C10 S9 P10` | Corrected |
| Early, but another position begins a tick first | `C10 P9 P10` | Uncorrected, since the correction is dropped |
| Early, but an early correction for another tick follows it | `P9 C10 C11 P10` | Uncorrected, since only one can wait |

A correction is early if its tick is later than the newest position's, or no position has come. Any other is late unless a fix is held for its tick, even after a restart that hasn't been seen yet. There's room for one more early correction than the spread, and after that a new one replaces the one with the lowest tick. A position that begins a tick keeps those that are above it by no more than the spread. The same goes for `SAT` sentences.

A correction that's dropped or replaced is counted by `dropped_parts()`, and not as late. So a receiver that always sends `C11 P10 C12 P11` shows there, and needs a spread of 1. Look at a fix's `offset` to see whether it was corrected.

## The demo
demo/ is a sightseeing bus's commentary box, with a simulated receiver that damages one frame in ten:

    stet build demo/main.stet -o tmp/demo && tmp/demo

## The formats
| Format | Bytes |
|-|-|
| Sentence | `$`, tick, `,`, text, `*`, check, CR, LF |
| Binary fix | `#`, tick (u32), east and north in cm (i32 each), speed in cm/s (u16), check |
| Correction | `%`, size of the data (u16), tick (u32), east and north offsets in cm (i16 each), up to 1,008 bytes of station data, check |

- A sentence's tick and check are eight upper-case hex digits each. Its text is up to 100 printable ASCII characters other than `*`. The text `SAT,9,120` means nine satellites and an accuracy of 120 cm.
- Binary numbers are little-endian. A binary check is five bytes of seven bits each, lowest first, with their top bits set.
- Each check is the CRC-32C of all the frame's bytes before it. It can't hold a start marker, so a frame that lost its last byte can't borrow one from the next message.

## Limits
- **A false start that passes its check is a message,** and what's inside it is its data, since nothing on the wire tells it from a real one. Noise manages that about once in four billion well-formed false starts, and someone who forges a check can do it at will. For example, a sentence that's cut off after `$000620F9,SAT,5,909` swallows any short sentence that comes next.
- **Without a reset, a restart has to be guessed from the ticks.** Three late positions in a row, with rising ticks, begin a new run, which a fix's `run` counts. **No fix comes until that happens, or the ticks catch up** and pass the old one. If the new positions rise, that costs two fixes, but otherwise it can cost any number: `P5000` and then `P1 P0 P3 P2 …` gives no fix after 5000's for as long as those stay below it. A stray position from the far future costs the same, and one that keeps coming back breaks the row each time. `late_messages()` shows all this, and a reset ends it. A restart goes unseen if the ticks reach the old one before three positions have come, and then a fix can join messages with the same tick from both sides of it.
- **If a restart goes back only a few ticks, and you don't reset, a part can join a held fix with its tick from before the restart.** With a spread of 3, `P10 P11 P12 P9 P10 C10 P11` gives the new `C10` to the old fix for tick 10. In the same way, a part that was waiting before the restart can join a fix of the new run, if it's within the spread of the position that begins that run.
- **A relayed position can move the bus.** If a correction is damaged, or a pause, flush or reset cuts it, any whole frame in its station data is reported as the receiver's own, since nothing on the wire says whose it is. A position there can give an ordinary fix somewhere else, and cost true ones as a stray does. `P500`, a damaged correction whose data is `P900`, and then `P501 P502 P503` gives a fix for 900, and none for 501 or 502.
- **A replay of three old positions counts as a restart,** even from inside a damaged correction. Old positions then come as fixes of a new run.
- **Only the three formats above are read,** and anything else is noise. A sentence holds at most 100 characters, and a correction 1,008 bytes of station data, so no frame is over 1,024 bytes.

## Speed
These are nanoseconds a byte on one Xeon core, over 150 MB, which is about a day of the demo's receiver. They come from bench/main.stet, and vary by about a third from run to run.

| Stream | In 64 KB chunks | In 64-byte chunks | A byte at a time |
|-|-:|-:|-:|
| Tours, with 10% of frames damaged | 1.2 | 1.8 | 13 |
| Random bytes | 0.8 | 1.4 | 25 |
| Nested false sentences | 5 | 6 | 46 |
| A false correction at every third byte | 21 | 21 | 29 |

Those have a spread of 0. With a spread of 20, the streams that keep the most fixes held or parts waiting cost less than the nested false sentences do.

## What's proved
**Frames** (src/format.stet). A *frame* is one message's bytes, and it's *intact* if it's whole and passes its check.
- `encode` writes the formats above, and refuses just the messages that are outside their limits.
- An intact frame is read back as the message that was written, whatever follows it. Nothing else is read as a message.
- It takes at most 1,024 bytes to tell a frame from a false start, and no later byte changes the answer.

**Messages** (src/reading.stet, and `sort_all` and `sort_next` in proved.stet). Each pause, flush or reset ends one *stream* of bytes and begins the next. These hold for every stream.
- The same messages are reported, however the stream is cut into chunks.
- A false start never costs an intact message, unless the false start passes its check (see Limits). Every intact frame is reported, except one that begins inside another intact frame.
- Each message that's reported has its own intact frame in the stream, and they come in that order.
- Every byte is counted once. Message bytes are the sizes of the reported frames, and noise bytes are all the rest.

**Fixes** (src/promises.stet, src/timeline.stet and src/rules.stet). These hold at every spread, wherever pauses fall, and afresh from each reset.
- A fix's position and parts all come from reported messages with that fix's tick. If the receiver restarts and you don't reset, they can be from both sides of the restart (see Limits).
- Within a run, the fixes' ticks rise, so no tick gets two fixes in one run. Without a reset, a new run begins at the third late position in a row with rising ticks, and at no other time.
- The positions alone decide which of them get a fix, in which run and in what order. No correction, sentence or spread changes that.
- If a position's tick is the highest so far in its run, that tick gets a fix, by the next flush or reset at the latest.
- Each fix has the first correction and the first `SAT` sentence sent for its tick, as long as no position has gone back, and no message's tick has been more than the spread below an earlier one's. Once either happens, this isn't promised again until you reset. A part that comes after a flush can also miss its fix, if its position came before that flush.
- A `Grouper` gives a fix at the first of these, and no sooner: it has both parts and no earlier fix is held, a message arrives whose tick is more than the spread above its own, a new run begins, or you flush or reset.
- Parts wait, join a fix, come late, and are dropped or replaced just as NOTES.md says. Each late message adds one to the late count, and each dropped or replaced part adds one to the dropped count. Nothing else changes those counts.
- A `Sorter` passes its spread and every message to its grouper, reports every fix, and returns the grouper's counts from `late_messages()` and `dropped_parts()`. It only flushes or resets its grouper when you flush or reset, and it first passes on the messages that a false start was holding up.

**Pauses** (`sort_with_pauses` and `a_pause_alone_changes_no_fix` in proved.stet)
- A pause leaves no byte uncounted, and does nothing to the fixes but pass on the messages that it frees. If it frees none, it reports nothing, and the held fixes, the waiting parts and any row of late positions stay just as they were.
- While the reported messages stay within the spread, as above, each fix has its first correction and `SAT` sentence, however many pauses come between them.

**Resets** (`sort_next` and `reset_and_compare` in proved.stet)
- No message has bytes from both sides of a reset, and no fix has messages from both.
- A reset gives every held fix, and adds the waiting parts to the dropped count. The counts of bytes, messages and late messages carry on.
- The first position after a reset gets a fix, whatever its tick. Its run is one more than the last fix's, or 0 if there has been none.
- After a reset, a `Sorter` finds the messages that a new one would.
- After a reset, a `Grouper` gives the same fixes as a new one with its spread, at the same times, except that its run numbers carry on. Its late and dropped counts rise by just as much as the new one's.

**Work and crashes.** A *candidate* is a start marker and the bytes after it, which may turn out to be a frame.
- For each byte that it counts, a push, a pause, a flush or a reset looks at no more than one candidate, and works out at most one CRC, of under 1 KB. A push may look at two more candidates.
- Once an unfinished candidate's size is known, no push looks at it again until its last byte has come. A sentence's size isn't known until its `*`, so its text is read afresh as more of it arrives.
- A grouper holds at most one more fix than its spread, whatever comes.
- Sorting always ends and never allocates. It can only panic if a count overflows, and no count is ever above the number of bytes pushed.

### Where the proofs stop
- `push`, `add`, `pause`, `flush` and `reset` are proved with the callbacks in this package, and not with yours. What a callback does isn't counted as work.
- An intact frame isn't always an undamaged one, since heavy damage passes the check about once in four billion times. The proofs also trust the standard library's CRC-32C.
- The `encode` that you call is one line that calls the proved one in src/frame.stet. That line is only tested.
- The limit on CRCs counts those that go through src/checksum.stet. package.stet keeps the rest of the library from calling `crc.crc32c`, but not from working out a CRC some other way.
- The proofs show that the code keeps the rules for restarts, for when a fix goes, and for what waits, is late or is dropped. They don't show that those are good rules.

### Checked as it runs
`stet add` reports three calls of `panic`, and no unproved guards. No guard rests on a claim, so your release only proves this package's claims again if your program has claims too.
- **"no wire carries 2^63 bytes"** guards every count. At a byte a nanosecond, a sorter would reach it after 292 years.
- **"a scan only stops for want of bytes"** is proved never to happen with this package's callbacks. It stays so that the window's indexes are safe in a build with yours, which can't rely on that proof.
- **"only the fixes within the spread are held"** is proved never to happen too, and stays in the same way for the indexes of a grouper's queue.

## What's only tested
- The time per byte, since the proofs count looks and CRCs, and not searching or copying. test/hostile_streams.stet fails if any of the benchmark's streams costs more per byte than ten CRCs of 1 KB. The dearest costs about one.
- That a `Sorter` reports each fix at the right place among the messages. It's compared with a plain model, on ticks that repeat, straggle, run ahead, wrap and start over, at spreads of 0, 2 and 20.
- That a whole `Sorter` acts as a new one after a reset, with the same events from each call and the same rise in every count. The proofs cover each half. It's compared with a new sorter on erratic streams that resets cut at any byte.
- That a whole `Sorter` gives the same events and counts with pauses between its messages as without, whatever the ticks do. It's compared with one that never pauses, and with the plain model when pauses fall at any byte.
- The table of orders above, and what the two counts show when a spread is too small. The proofs cover the rules that those follow from.
- That the spreads are just those from 0 to 20.
- That a flipped bit in a frame makes it a false start, and that a frame which lost its end isn't completed by the next one. Those are tried on samples. About one cut in four billion is completed, as in the example under Limits.
- The exact count of false starts, the reason that `encode` gives for a refusal, and a fix's `east_cm()` and `north_cm()`.
- That a separate program which adds the package can be released. test/releases.sh releases the example above and programs in callers/, which make every call from every callback, with and without a claim of their own. It also fails if any guard here comes to rest on a claim.
- The built program as a whole, on a day of simulated tours, with and without a reset after each.
