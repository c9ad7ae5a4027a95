# wiresort
The commentary box on a sightseeing bus plays each story when its position receiver says that the stop is near. The receiver numbers its measurements in *ticks*. For each tick it sends a position, a correction to that position, and a `SAT` sentence that says how accurate it is. Those come in three formats, mixed on one noisy wire.

This package turns that wire's bytes into whole messages, and groups the messages into one *fix* per tick. Any format's start marker can also occur in noise, or inside another message. When such a *false start* fails its check, the package scans again from the next byte, and finds the messages that it was hiding. A sorter takes about 3.5 KB, and never uses the heap.

## Sorting a wire
Make a program with `stet new box tool empty`. In its folder, run `stet add PATH/TO/THIS/FOLDER bus/wiresort`, put this in src/main.stet, and run `stet run src/main.stet`.

```stet
import bus/wiresort { Correction, Event, Message, Offset, Position, Sorter }

fn show(event: Event) {
  match event {
    :message(message) => Console.print("a message for tick {message.tick}")
    :fix(fix) => Console.print("tick {fix.tick} is at {fix.east_cm()}, {fix.north_cm()}")
  }
}

fn main() {
  // These stand in for the receiver.
  here = Position { east_cm: 1200, north_cm: -300, speed_cm_per_s: 800 }
  nudge = Correction { offset: Offset { east_cm: 5, north_cm: 5 }, station_data: [] }
  position = wiresort.encode(Message { tick: 7, body: :position(here) })
  correction = wiresort.encode(Message { tick: 7, body: :correction(nudge) })
  wire = concat([position, "#", correction])  // The false start holds up the correction.

  // Push the bytes as you read them, in chunks of any size.
  var sorter = Sorter.new()
  for chunk in wire.chunks(8) { sorter.push(chunk, show) }

  Console.print("The wire falls quiet.")
  sorter.pause(show)

  Console.print("The tour ends.")
  sorter.flush(show)
  Console.print("bytes of noise: {sorter.counts().noise_bytes}")
}
```
```text
a message for tick 7
The wire falls quiet.
a message for tick 7
The tour ends.
tick 7 is at 1205, -295
bytes of noise: 1
```

Every intact message is reported, even one that's late, repeated or of no use to a fix. The callback can't fail, and has to copy any text or station data that it keeps. `counts()` gives the messages, message bytes, noise bytes and false starts so far, and `held_bytes()` gives the bytes that aren't counted yet, which are under 1,024.

For a whole commentary box, with a simulated receiver that damages one message in ten, run `stet run demo/main.stet` in this folder.

### When to pause, flush or reset
Each of these does all that the one before it does. None belongs after every read, since a message that has only partly arrived becomes noise.

- **Call `pause` when the wire falls quiet.** A false start holds up the messages behind it until as many as 1,024 bytes have come, however long that takes. A pause reports those messages, and any fixes that they release. The other fixes stay held. A sorter has no clock, so if the receiver has stopped for good, its last fixes only come when you flush or reset.
- **Call `flush` when the stream ends,** or when you won't wait any longer for a fix. It reports every held fix as it is, so whatever comes for one afterward is late. The parts that are waiting go on waiting. If corrections run behind and you flush after each tick, no fix is corrected, at any spread.
- **Call `reset` when you know that the receiver has started again,** as when you power-cycle or swap it. It drops the parts that are waiting, and the sorter then acts as a new one, except that its counts carry on. Push the old receiver's last bytes first, or throw them away, and reset before you push any of the new one's. An old position that's pushed after the reset can make the new ticks look late.

A fix's `run` counts the times that the ticks have started over. The first position after a reset gets a fix whatever its tick, in the next run, or in run 0 if no position has ever come.

A sorter's two halves can also be used alone. A `Scanner` finds the messages, and has `push` and `flush`. A `Grouper` makes the fixes, takes a spread as a sorter does, and has `add`, `flush` and `reset`.

## How fixes are made
A fix is one tick's position, with that tick's *parts* if they came in time. Its parts are its correction and its `SAT` sentence, and its `offset` and `quality` show which it got. The *spread* is how many ticks the parts may be out of step with the positions. In the examples it's 0, and `P10`, `C10` and `S10` are tick 10's position, correction and sentence.

- **A position with a new highest tick begins a fix.** No other message decides which tick is the newest, so a tick with no position has no fix. A position that comes after one with a later tick is *late*, even within the spread, and gets no fix unless it shows a restart (see Limits).
- **A fix is *held* for its parts,** which can come in any order, as in `P10 S10 C10`. It's reported once it has both and no earlier fix is held. It's reported without them when any message comes whose tick is more than the spread above its own, or at a restart, a flush or a reset.
- **A part *waits* if it's ahead of the newest position,** or if no position has come. So `P9 C10 S9 P10` gives a corrected fix for tick 10. A waiting part can be *dropped* if parts run further ahead than the spread, as `C10` is in `C10 P9 P10` and in `P9 C10 C11 P10`.
- **Any other part is late unless its tick's fix is held,** as `C10` is in `P10 S11 C10`.

NOTES.md has the finer points, such as repeats and how many parts can wait.

### Choosing a spread
The spread is from 0 to 20, and is 0 unless you give one. It has to cover the furthest that any message's tick falls below an earlier one's. So corrections that run up to three ticks behind, or ahead, need `Sorter.new(spread: 3)`. If they run two behind while sentences run two ahead, that takes 4. `Sorter.new(21)` doesn't compile, and an Int that turns out to be out of range panics. For a number from a setting, use `Spread.of(number)`, which returns none if it's out of range.

To find the spread that a receiver needs, start at 0, and use the smallest that brings these two counts as low as they'll go. They may not move at all until it's wide enough, so try 20 to see how low that is.
- **`late_messages()` rises when parts run further behind than the spread.** Parts that run too far ahead can raise it too, since they send fixes on before their other parts have come. No spread helps a late position, a part whose position was lost or whose fix was flushed, or a repeat that comes after its fix has gone.
- **`dropped_parts()` rises when parts run further ahead than the spread,** as in `C11 P10 C12 P11`, which needs a spread of 1. It also counts the parts that a reset drops. No spread helps an early part whose position was lost.

**The cost is delay.** One missing part holds up its own fix and all those behind it, even complete ones. At ten ticks a second, a spread of 20 can make that about two seconds, and if a receiver sends no `SAT` sentences, every fix waits that long. The spread never delays a message.

## The formats
A *frame* is one message's bytes, which `encode` writes. It's *intact* if it's whole and passes its check. Anything else on the wire is noise, including a frame in another format or over these limits. No frame is over 1,024 bytes.

| Format | Bytes |
|-|-|
| Sentence | `$`, tick, `,`, text, `*`, check, CR, LF |
| Position (a binary fix) | `#`, tick (u32), east and north in cm (i32 each), speed in cm/s (u16), check |
| Correction | `%`, size of the data (u16), tick (u32), east and north offsets in cm (i16 each), up to 1,008 bytes of station data, check |

- A sentence's tick and check are eight upper-case hex digits each. Its text is up to 100 printable ASCII characters other than `*`. The text `SAT,9,120` means nine satellites and an accuracy of 120 cm.
- Binary numbers are little-endian. A binary check is five bytes of seven bits each, lowest first, with their top bits set.
- Each check is the CRC-32C of all the frame's bytes before it. It can't hold a start marker, so a frame that lost its last byte can't borrow one from the next message.

## Limits
**A restart that you don't announce has to be guessed.** A *restart* is when the ticks start over, or wrap round, with no reset. Three late positions in a row, with rising ticks, begin a new run at the third. A reset avoids the next two limits for the restart that it announces, and prevents none of the others.
- **The fixes stop until the restart is seen,** or until the ticks catch up and pass the old one. That costs two fixes if the new positions rise, and any number if they don't, as in `P5000 P1 P0 P3 P2 …`. If fixes stop coming, look at `late_messages()`. A reset starts them again.
- **A fix can have messages from both sides of a restart,** with nothing to mark it. That can happen if the ticks catch up before three positions have come, so that the restart is never seen. It can also happen if they go back only a few ticks. With a spread of 3, `P10 P11 P12 P9 P10 C10 P11` gives the new `C10` to the old fix for tick 10, and an old part that was waiting can likewise join a new fix.
- **A replay of three old positions counts as a restart,** so they can send the bus back, in a new run.

**A stray message from the far future is believed.**
- **A stray position stops the fixes as a restart does.** If it keeps coming back, it breaks the row each time.
- **A stray correction or sentence releases every held fix,** so the parts that they were held for are late. With a spread of 20, `P10 P11 P12 C999999 C10 C11 C12` corrects no fix.
- **A stray part pushes out a good one if there's no room to wait.** With a spread of 3, `P9 C10 C11 C12 C13 C900 P10` leaves tick 10 uncorrected. Both parts are counted as dropped, which can look like too small a spread.

**Nothing on the wire says whose a frame is.**
- **A relayed position can move the bus.** A frame in a correction's station data is only data while that correction is intact. If the correction is damaged, or a pause, a flush or a reset cuts it, the frame is reported as the receiver's own. It can then act as a stray or a replay. `P500`, a damaged correction whose data is `P900`, and then `P501 P502 P503` gives a fix for 900, and none for 501 or 502.
- **A false start that passes its check is a message,** and what's inside it is its data. Noise manages that about once in four billion well-formed false starts, as does heavy damage to a real frame, and a forger can do it at will. For example, a sentence that's cut off after `$000620F9,SAT,5,909` swallows any short sentence that comes next.

## Speed
These are nanoseconds a byte on one Xeon core, over 150 MB, which is about a day of the demo's receiver. They come from bench/main.stet, and vary by about a third from run to run.

| Stream | In 64 KB chunks | In 64-byte chunks | A byte at a time |
|-|-:|-:|-:|
| Tours, with 10% of frames damaged | 1.2 | 1.8 | 13 |
| Random bytes | 0.8 | 1.4 | 25 |
| Nested false sentences | 5 | 6 | 46 |
| A false correction at every third byte | 21 | 21 | 29 |

Those have a spread of 0. With a spread of 20, the streams that keep the most fixes held or parts waiting cost less than the nested false sentences do.

## What's proved
Each promise is followed by the claims behind it. Those about whole streams are in laws/, and the rest are in src/.

**Frames**
- `encode` writes the formats above, and refuses just the messages that are outside their limits (`frame.encode`).
- An intact frame is read back as the message that was written, whatever follows it, and nothing else is read as a message (`reading_undoes_writing`, `writing_undoes_reading`).
- It takes at most 1,024 bytes to tell a frame from a false start, and no later byte changes the answer (`verdicts_are_prompt_and_final`).

**Messages.** Each pause, flush or reset ends one *stream* of bytes and begins the next, so no message has bytes from both sides of one.
- The same messages are reported, however a stream is cut into chunks and whatever came before it (`sort_next`).
- Every intact frame is reported, except one that begins inside another intact frame (`no_intact_message_is_lost`).
- Each message that's reported has its own intact frame in the stream, and they come in that order (`only_intact_messages_are_found`).
- Every byte is counted once. Message bytes are the sizes of the reported frames, and noise bytes are all the rest (`sort_next`).

**Fixes.** These hold at every spread, wherever pauses fall, and afresh from each reset (`sort_all`, `sort_next`).
- A fix's position and parts all come from messages with its tick that were reported since the latest reset (`no_fix_mixes_ticks`).
- Within a run, the fixes' ticks rise, so no tick gets two (`fixes_rise`).
- If a position's tick is the highest so far in its run, that tick gets a fix, by the next flush or reset at the latest (`no_tick_lacks_a_fix`).
- The positions alone decide which of them get a fix, in which run and in what order. Runs begin and are numbered just as this page and NOTES.md say (`only_positions_decide`).
- Each fix has the first correction and the first `SAT` sentence sent for its tick, unless a flush comes between its position and that part. That's promised until a position goes back, or a message's tick is more than the spread below an earlier one's (`no_part_is_missed`).

**Calls**
- A `Grouper` holds and reports fixes, and has parts wait, join, come late or be dropped, just as this page and NOTES.md say. Its two counts count just the late messages and the dropped parts (`Grouper.add`, `Grouper.flush`, `Grouper.reset`).
- A `Sorter` passes its spread and every message to its grouper, and reports the grouper's fixes and counts. It only flushes or resets the grouper when you do, and first passes on the messages that were held up (wiresort.stet, `Watched`).
- A pause that frees no message reports nothing, and leaves the grouper just as it was (`a_pause_alone_changes_no_fix`).
- After a reset, a `Grouper` gives the same fixes as a new one, at the same times, apart from their run numbers. Its counts rise by just as much (`reset_and_compare`).

**Work and crashes.** A *candidate* is a start marker and the bytes after it.
- For each byte that it counts, a call looks at no more than one candidate, and works out at most one CRC, of under 1 KB. A push may look at two more candidates (`is_paid_for`, `any_sorter_call_is_safe`).
- Once an unfinished candidate's size is known, no push looks at it again until its last byte has come. A sentence's size isn't known until its `*`, so its text is read afresh as more arrives (`Scanner.push`, `candidates_wait_for_their_last_byte`).
- A grouper holds at most one more fix than its spread (`Grouper`).
- Sorting always ends and never allocates. It can only panic if a count overflows, and no count is ever above the number of bytes pushed (laws/safety.stet).

### Where the proofs stop
- The calls are proved with the callbacks in this package, and not with yours. What a callback does isn't counted as work.
- The proofs trust the standard library's CRC-32C. They count the CRCs that go through src/checksum.stet, and package.stet keeps the rest of the library from calling `crc.crc32c`, but not from working out a CRC some other way.
- They show that the code keeps the rules for fixes and restarts, and not that those are good rules.
- `stet add` reports three calls of `panic`, and no unproved guards. One is for a count that passes 2^63, which would take 292 years at a byte a nanosecond. The other two are proved never to happen with this package's callbacks, and stay to keep its indexes safe with yours. So your release only proves this package's claims again if your program has claims too.

## What's only tested
- The time per byte is tested, since the proofs don't count searching or copying. test/hostile_streams.stet fails if any of the benchmark's streams costs more per byte than ten CRCs of 1 KB. The dearest costs about one.
- A whole `Sorter` is compared with a plain model, to see that it reports each fix at the right place among the messages. The ticks repeat, straggle, run ahead, wrap and start over, at spreads of 0, 2 and 20, and pauses fall at any byte.
- It's also compared with a new sorter after resets that fall at any byte, and with one that never pauses when pauses fall between messages. Their events and counts have to agree.
- Samples show that a flipped bit makes a frame a false start, and that a frame which lost its end isn't completed by the next one.
- Tests cover the examples of fixes on this page, what the counts show when a spread is too small, and that the spreads are just 0 to 20. They also cover the count of false starts, a fix's `east_cm()` and `north_cm()`, the reasons for `encode`'s refusals, and the one line by which the `encode` that you call reaches the proved one.
- test/releases.sh releases the example above and other separate programs, which make every call from every callback, with and without claims of their own. It fails if one of the package's guards comes to rest on a claim.
- test/long_day.stet runs the built package on a day of simulated tours, with and without a reset after each.

AGENTS.md says where things are, if you're going to change the package.
