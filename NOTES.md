# Notes

## Open questions
None.

## Rules that must always hold
1. A false start never costs an intact message that began inside it, unless it passes its check. Then it's a message, and what's inside it is its data.
2. Every byte is counted once, as part of a message or as noise.
3. A fix never combines messages stamped with different ticks.
4. A tick whose position arrives in time gets one fix, and never a second in the same run.
5. Only whole, undamaged messages are delivered, in the order they were sent, however the stream is cut into chunks.
6. No stream can crash the sorter, make it grow, or cost it more than a fixed amount of work per byte.
7. Which positions get a fix, and in which run, depends only on the positions, whatever corrections and sentences come among them.

## Other rules
A *part* is a correction or a well-formed SAT sentence.
- The formats, and their limits, are those in README.md.
- A whole frame inside an intact correction's data is only data. If the correction is damaged, the inner frame is delivered.
- Every intact message is reported, even one that's late, repeated or of no use to a fix.
- If a tick has two messages of one kind, its fix uses the first that wasn't dropped or replaced.
- Only positions decide which tick is the newest. A position is late only if an earlier position of this run had a higher tick, or its own tick's fix has gone.
- Any message with a later tick sends the newest tick's fix on, even a sentence that isn't a part. A part for an earlier tick than the newest, or whose fix has gone, is counted as late.
- A part for a later tick than the newest, or that comes before any position, waits. One correction and one SAT sentence can wait. Another early part of the same kind takes its place if its tick is different, and if it's the same, the first stays. A late part takes nothing's place.
- The next position that begins a tick takes the waiting parts that have its tick, and drops the others. A flush drops none, and nor does a position that begins no tick. A part that's dropped or replaced isn't counted as late.
- Restarts aren't announced. Three late positions in a row, with rising ticks, begin a new *run* at the third. A replay of three old positions counts as a restart too.
- A restart, or a tick count that wraps, costs the fixes of the first two positions that arrive after it, and so does a stray position from the far future. The third's fix lacks whatever came before its position.
- A restart can't be seen if the ticks reach the old one before three positions have arrived, as they always do from tick 2 or earlier. The run goes on, and fixes resume there. If the old tick was still open, or a part was waiting, a fix can have messages from both sides of the restart.
- A row of rising late positions isn't broken by a flush, a repeated position, or any correction or sentence. A position for the newest tick or a later one breaks it.
- A SAT sentence that's malformed, or has over 255 satellites or 65,535 cm, adds nothing to a fix.
