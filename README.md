# wiresort
Separates the text sentences, binary fixes and correction frames that share one noisy wire, and groups them into one position fix per tick. Any format's start marker can occur inside another's data, so each marker only begins a candidate. If that fails its check, the scan resumes at the next byte, and finds the messages that it was hiding. A sorter takes about 2 KB, and never uses the heap.

Add it to a program with `stet add PATH/TO/THIS/FOLDER bus/wiresort`.

```stet
import bus/wiresort { Event, Message, Position, Sorter }

fn show(event: Event) {
  match event {
    :message(message) => Console.print("a message for tick {message.tick}")
    :fix(fix) => Console.print("tick {fix.tick} is at {fix.east_cm()}, {fix.north_cm()}")
  }
}

fn main() {
  here = Position { east_cm: 1200, north_cm: -300, speed_cm_per_s: 800 }
  frame = wiresort.encode(Message { tick: 7, body: :position(here) })

  var sorter = Sorter.new()
  sorter.push("#oops", show)  // This false start runs on into the real frame.
  sorter.push(frame, show)
  sorter.flush(show)
  Console.print("{sorter.counts().noise_bytes} bytes of noise")
}
```
```text
a message for tick 7
tick 7 is at 1200, -300
5 bytes of noise
```

| Call | What it does |
|-|-|
| `push(chunk, report)` | Takes any number of bytes, and reports each message and fix that's ready. `report` can't fail, and has to copy any text or station data that it keeps. |
| `flush(report)` | Reports all that's held back. A false start can hold up messages for as long as 1,024 bytes take, so call this when the wire falls quiet or ends. Don't call it after every read, since half a message becomes noise. |
| `counts()` | The messages, message bytes, noise bytes and false starts so far. |
| `held_bytes()` | The bytes that aren't counted yet, which are under 1,024. |
| `late_messages()` | The messages that came too late for their tick's fix. |

A fix has its tick's position, and the same tick's correction and `SAT` sentence if they arrived. It's reported once it has all three, or a later tick begins, or you flush. A tick with no position has no fix. The sorter's halves, `Scanner` and `Grouper`, can also be used alone.

demo/ is a sightseeing bus's commentary box, with a simulated receiver that damages one frame in ten:

    stet build demo/main.stet -o tmp/demo && tmp/demo

## The formats
| Format | Bytes |
|-|-|
| Sentence | `$`, tick, `,`, text, `*`, check, CR, LF |
| Binary fix | `#`, tick (u32), east and north in cm (i32 each), speed in cm/s (u16), check |
| Correction | `%`, size of the data (u16), tick (u32), east and north offsets in cm (i16 each), up to 1,008 bytes of station data, check |

- A sentence's tick and check are eight upper-case hex digits each. Its text is up to 100 printable ASCII characters other than `*`. The text `SAT,9,120` means nine satellites and an accuracy of 120 cm.
- Binary numbers are little-endian. A binary check is five bytes of seven bits each, lowest first, with their top bits set.
- Each check is the CRC-32C of all the frame's bytes before it. It can't hold a start marker, so a frame that lost its last byte can't borrow one from the next message.

## Speed
These are nanoseconds a byte on one Xeon core, over 150 MB, which is about a day of the demo's receiver. They come from bench/main.stet, and vary by about a third from run to run.

| Stream | In 64 KB chunks | In 64-byte chunks | A byte at a time |
|-|-:|-:|-:|
| Tours, with 10% of frames damaged | 1.2 | 1.8 | 13 |
| Random bytes | 0.8 | 1.4 | 25 |
| Nested false sentences | 5 | 6 | 46 |
| A false correction at every third byte | 21 | 21 | 29 |

## What's proved
- Every byte is counted once: after a flush, message bytes and noise bytes add up to the bytes pushed, however they were cut into chunks.
- Each part of a fix comes from a message with that fix's tick.
- Fixes have rising ticks, so no tick gets two, until the receiver's ticks start over. Then `fix.run` goes up (NOTES.md).
- A search through a stretch of bytes never passes over a place where the frame reader would find a message, even inside a false start. Short of a flush, it doesn't pass over an undecided candidate either.
- A candidate is decided within 1,024 bytes, and no later byte changes the verdict.
- Sorting always ends, never allocates, and never indexes out of range.

The claims about `push` and `flush` as a whole are checked for the callbacks in this package, and not for yours.

## What's only tested or checked
- That the frame reader accepts exactly the formats above, and that the window carries candidates from chunk to chunk. So "a false start never costs an intact message" is tested from end to end, against a plain scanner and on a day of simulated tours.
- That each tick with a position does get a fix, with all the parts that came in time, and that fixes resume after a restart.
- The work per byte is bounded by design, since a byte begins at most one candidate, which costs at most one CRC of 1 KB. That's only timed.
- Two things are checked on every call: that the counts fit in 64 bits, and that a scan only stops for want of bytes.
