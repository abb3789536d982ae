# Notes

## Open questions for the owner
- **What does a delayed batch hold while it waits?** SPEC.md only says that its remaining weeks move later. Plants that are already on a bench don't vanish, so a batch that has started keeps this week's area for the length of the delay. One that hasn't started holds nothing until its new start. A batch counts as started from the Monday of its first week.
- **Should a new spacing schedule reach batches that are already reserved?** It doesn't. They keep the areas that they were accepted with, even through a delay.
- **May a manager reserve too?** SPEC.md names only growers, but doesn't forbid it. A manager may, and the batch is then theirs.
- **Is a zone's bench area one pool?** It is. A batch isn't placed on particular benches, and may span several.
- **When does a week turn?** On Monday at 00:00 UTC, wherever the greenhouse is.

## What must always hold
1. No zone is ever promised more bench area in a week than it has, even when people act at once.
2. A reservation or a delay that fits is never refused for lack of space.
3. A refused change leaves everything as it was, and names the first week that would overflow.
4. A batch has the space that it needs in every week of its life. A delay leaves no gap under its plants, loses none of its weeks, and doesn't rewrite the past.
5. Only a manager delays a batch or changes zones, benches, crops and accounts. No grower cancels another's batch.
6. The forecast never leaves out a week that's tighter than one that it shows.
