# Notes

## Open questions
- **What if a false start passes its check?** Nothing on the wire tells it from a real message, so it counts as one, and what lies inside it is its data. Every format has a 32-bit check, so noise manages that about once in four billion well-formed false starts. Someone who forges a check can do it at will. For example, a sentence that's cut off after `$000620F9,SAT,5,909` swallows any short sentence that comes next. The alternative is that an inner frame always wins. Then no intact message would be lost to one that began before it, but no message could carry a whole frame, and one with a marker in its data could be held up.
- **Can ticks go back?** SPEC.md doesn't say. If they never could, a receiver's restart, or one stray tick from the far future, would silence the box for good. So three late positions in a row, with rising ticks, begin a new *run*, and "one fix per tick" holds within a run. A replay of three old ticks looks just like a restart, and is taken for one.
- **What are the formats?** SPEC.md only calls them invented. README.md has the ones chosen here, and their sizes set the size of the window.

## Rules that must always hold
1. A false start never costs an intact message that began inside it.
2. Every byte is counted once, as part of a message or as noise.
3. A fix never combines messages stamped with different ticks.
4. A tick whose position arrives in time gets one fix, and never a second.
5. Only whole, undamaged messages are delivered, in the order they were sent, however the stream is cut into chunks.
6. No stream can crash the sorter, make it grow, or cost it more than a fixed amount of work per byte.

## Other rules
- A whole frame inside an intact correction's data is only data. If the correction is damaged, the inner frame is delivered.
- Every intact message is reported, even one that's late, repeated or of no use to a fix.
- If a tick has two messages of one kind, its fix uses the first.
- Any message with a later tick closes the tick before it. A position, correction or SAT sentence for a closed tick is counted as late.
- A restart, or a tick count that wraps, costs the fixes of its first two ticks. The third's lacks whatever came before its position.
- A restart from tick 2 or earlier can't be seen. The run goes on, and fixes resume once the ticks pass the old ones.
- A row of rising late positions isn't broken by a flush, a repeated position, or a correction or sentence for an earlier tick. Any message for the newest tick or a later one breaks it.
- A flush leaves a tick open if it has no position yet.
- A SAT sentence that's malformed, or has over 255 satellites or 65,535 cm, adds nothing to a fix.
