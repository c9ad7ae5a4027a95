# Notes

## Open questions
None.

## Rules that must always hold
README.md explains the words. These hold at every spread, and wherever pauses fall.
1. A false start never costs an intact message that began inside it, unless it passes its check. Then it's a message, and what's inside it is its data.
2. Every byte is counted once, as part of a message or as noise.
3. Only whole, undamaged messages are delivered, in the order they were sent, however the stream is cut into chunks.
4. No stream can crash the sorter, make it grow, or cost it more than a fixed amount of work per byte.
5. A fix never combines messages stamped with different ticks.
6. A tick whose position arrives in time gets one fix, and never a second in the same run. Which positions get a fix, in which run and in what order, depends only on the positions and the resets.
7. A pause between messages never costs a fix a part. Suppose too that since the start or the latest reset, no position has gone back, and no message's tick has been more than the spread below an earlier message's. Then each fix has the first correction and the first SAT sentence sent for its tick, unless a flush comes between its position and that part.
8. No message and no fix is made of things from both sides of a reset. After one, a sorter acts just as a new one with its spread would, except that its counts and run numbers carry on.
9. A separate program that uses the package as README.md describes can be released, whichever calls it makes.

## Other rules
These fill in "How fixes are made" in README.md.
- **Repeats.** If a tick has two messages of one kind, its fix uses the first that wasn't dropped or replaced. A repeat of a part, or of the newest position, isn't late while its tick's fix is held. A repeat of a waiting part is neither late nor dropped. A position below the newest is late even if its tick's fix is held.
- **Releasing.** Ticks don't wrap round when they're compared with the spread. A restart reports every held fix before any fix of the new run.
- **Room to wait.** There's room for one more early correction than the spread, and for as many SAT sentences. If there's no room, an early part replaces the one of its kind with the lowest tick, even if its own is lower still. The one that it replaces is counted as dropped. A late part takes nothing's place.
- **The end of a wait.** A position that begins a tick, even at a restart, takes the waiting parts that have its tick. It keeps those that are above it by no more than the spread, and drops the others. A position that begins no tick drops none. A dropped part isn't also counted as late.
- **Restarts.** A row of late positions is broken by a reset, or by a position for the newest tick or a later one. It isn't broken by a pause, a flush, a repeat of its last position, or any correction or sentence. Until its third position, parts are judged against the old newest tick, so that position's fix lacks whatever came before it. The ticks always catch up first if the old one was 2 or lower, and then the old run goes on.
- **SAT sentences.** One that's malformed, or has over 255 satellites or 65,535 cm, isn't a part, and adds nothing to a fix.
