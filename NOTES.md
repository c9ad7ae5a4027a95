# Notes

## Open questions
- **What if a false start passes its check?** Nothing on the wire tells it from a real message, so it counts as one, and what lies inside it is its data. Every format has a 32-bit check, so noise manages that about once in four billion well-formed false starts. Someone who forges a check can do it at will.
- **Can ticks go back?** SPEC.md doesn't say. If they never could, a receiver's restart, or one stray tick from the far future, would silence the box for good. So three late positions in a row, with rising ticks, begin a new *run*, and "one fix per tick" holds within a run. A replay of three old ticks looks just like a restart, and is taken for one.
- **What are the formats?** SPEC.md only calls them invented. README.md has the ones chosen here, and their sizes set the size of the window.

## Rules that must always hold
1. A false start never costs an intact message that began inside it.
2. Every byte is counted once, as part of a message or as noise.
3. A fix never combines messages stamped with different ticks.
4. A tick whose position arrives in time gets one fix, and never a second.
5. Only whole, undamaged messages are delivered, in the order they were sent, however the stream is cut into chunks.
6. No stream can crash the sorter, make it grow, or cost it more than a fixed amount of work per byte.
