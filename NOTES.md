# Notes

## Open questions
None.

## Rules that must always hold
1. A false start never costs an intact message that began inside it, unless it passes its check. Then it's a message, and what's inside it is its data.
2. Every byte is counted once, as part of a message or as noise.
3. A fix never combines messages stamped with different ticks.
4. A tick whose position arrives in time gets one fix, and never a second in the same run.
5. Only whole, undamaged messages are delivered, in the order they were sent, however the stream is cut into chunks.
6. No stream can crash the sorter, make it grow, or cost it more than a fixed amount of work per byte.
7. Which positions get a fix, in which run and in what order, depends only on the positions and the resets, whatever the spread is, and whatever corrections and sentences come among them.
8. Suppose that positions never go back, and no message's tick is more than the spread below any earlier message's. Then each fix has the first correction and the first SAT sentence sent for its tick, unless a flush comes between its position and that part. This applies afresh from each reset, to the messages up to the next.
9. No message and no fix is made of things from both sides of a reset.
10. After a reset, a sorter treats the bytes that follow just as a new one with its spread would, except that its counts and run numbers carry on.
11. A separate program that uses the package as README.md describes can be released, whichever calls it makes.
12. A pause between messages never costs a fix its correction or SAT sentence.
13. Every rule about bytes, messages and fixes holds wherever pauses fall.

## Other rules
A *part* is a correction or a well-formed SAT sentence.
- The formats, and their limits, are those in README.md.
- A sorter or a grouper has a *spread* of 0 to 20 ticks, which is 0 unless one is given. Any other number is refused.
- A whole frame inside an intact correction's data is only data. If the correction is damaged, the inner frame is delivered.
- Every intact message is reported, even one that's late, repeated or of no use to a fix.
- If a tick has two messages of one kind, its fix uses the first that wasn't dropped or replaced.
- Only positions decide which tick is the newest. A position is late only if an earlier position of this run had a higher tick, or its own tick's fix has gone.
- A position that begins a tick has its fix *held*. The fix is reported when a message arrives whose tick is more than the spread above its own, even a sentence that isn't a part. Ticks don't wrap round in that comparison.
- A held fix is reported sooner once it has both parts, and no earlier fix is held. A flush reports every held fix, and so does a restart, before any fix of the new run.
- A part joins its tick's held fix, and a second of its kind isn't late. A part for the newest tick or an earlier one is late if no fix is held for its tick. A position below the newest is late even if one is.
- A part for a later tick than the newest, or that comes before any position, waits. There's room for one more correction than the spread, and as many SAT sentences. If one of its kind already waits for its tick, the first stays. Otherwise, if there's no room, it replaces the one of its kind with the lowest tick, even if its own is lower still. A late part takes nothing's place.
- A position that begins a tick, even at a restart, takes the waiting parts that have its tick. It keeps those that are above it by no more than the spread, and drops the others. A flush drops none, and nor does a position that begins no tick.
- A waiting part that's dropped or replaced is counted as dropped, and not as late. A repeat of a waiting part is counted as neither.
- A sorter's *pause* finishes the bytes as a flush does. It reports the intact messages behind a false start or inside a message that had only partly arrived, and the rest is noise. Those messages join and release fixes as any do. The pause itself releases no fix and drops no waiting part.
- A *reset* of a sorter or a grouper first reports all that a flush would, so that rules 1 and 4 hold. That's the held fixes, and the intact messages behind a false start or inside a message that had only partly arrived. The rest of that message is noise.
- A reset then drops the parts that are waiting, and counts them as dropped. No count goes back to zero. The other rules here apply afresh, so until a position comes, parts wait and none is late.
- The first position after a reset begins a new *run* and gets its fix, whatever its tick. That run's number is one more than the last, or 0 if no position has ever come. So two resets with no position between them begin only one run.
- A *restart* is when the ticks start over with no reset. Three late positions in a row, with rising ticks, begin a new run at the third. A replay of three old positions counts as a restart too.
- After a restart, a tick count that wraps, or a stray position from the far future, no position gets a fix until three late ones rise in a row, or the ticks catch up and pass the newest. That costs two fixes if the positions rise, and any number if they don't or the stray keeps coming back. The late count shows it, and a reset ends it. The third position's fix lacks whatever came before that position.
- A restart can't be seen if the ticks reach the old one before three positions have arrived, as they always do from tick 2 or earlier. The run goes on, and fixes resume there. If a fix was still held, or a part was waiting, a fix can have messages from both sides of the restart.
- So can a fix at a restart that is seen, if it goes back only a few ticks. Before the third position, a new part can join an old held fix. After it, an old part that was kept waiting can join a new fix.
- A row of rising late positions isn't broken by a pause, a flush, a repeated position, or any correction or sentence. A position for the newest tick or a later one breaks it, and so does a reset.
- A SAT sentence that's malformed, or has over 255 satellites or 65,535 cm, adds nothing to a fix.
