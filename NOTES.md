# Notes

## Open questions about the spec
- **May a full comparison mark far more than changed?** It can here, if over 500 lines differ and few lines occur just once, as in a column of data. In 100,000 lines drawn from 5,000 values, cutting 600 and changing the first and last marks 604 lines, and `recompare_all` turns that into 146,000. `new` and `refine` use the same search. A shorter answer needs a slower search, or `recompare_all` could keep the old blocks when they mark fewer lines.
- **Is a block still the same one if `recompare_all` moves it along repeated lines?** Not here. A blank line that's typed above another is marked where it was typed, and `recompare_all` reports that it vanished and that one appeared below. Keeping its id would mean matching blocks by their lines, and not just by their place.

## Rules that must always hold
1. Reverting all the blocks, in any order, gives me exactly what I saved.
2. No difference is ever hidden: a line with no mark is the same in both copies, however small the budget.
3. An edit changes just the lines that it names, and one that's refused changes nothing.
4. A block outside the recompared stretch keeps its identity, and no two blocks ever share one.
5. The report tells me of every block that came or went, so my own list of marks never goes stale.
6. A keystroke recompares only the lines near it, unless it leaves the copies equal, and a stretch that's over the budget is one coarse block until I refine it.
7. Going to the next change never skips one.
8. No edit stops or hangs my editor.
9. I can release a program that imports the package, whatever its items are.
10. An edit uses one thread, and its time doesn't grow in proportion to the lines that follow it.
11. There are no blocks exactly when the two copies are equal.

## Other rules that a user would notice
- A stretch takes in every block that the edit overlaps or touches. If the edit leaves the copies equal, it reaches just far enough to take in all the others too.
- It also takes in a neighboring block if only repeated lines lie between them, so that either change could be on their far side, and if the budget has room. If it has none, two blocks that cancel out can stay until `recompare_all`, or until the copies are equal.
- Among repeated lines, a block of only added or only removed lines is marked as late in its stretch as it can be.
- In a stretch, an old block passes into the first new one that it overlaps or touches in the copy that wasn't edited, and vanishes if there's none. A new block keeps the id of the first that passed into it, and any others are reported as merged. `refine` and `recompare_all` go by the saved copy.
- At each end of a stretch, an edit drops at most as many equal lines as the budget and its own new lines add up to. So reverting a block or saving never leaves a coarse one.
- A coarse block also stops being coarse at `recompare_all`, or when a later edit's stretch takes it in and fits the budget.
- Editing a block that's larger than the budget makes it coarse again, even if it had been refined, unless it's only added lines or only removed ones.
- `new`, `refine` and `recompare_all` have no budget, and take time in proportion to the lines that they compare.
- A block with no lines on one side, such as a removal, starts at the line that follows it there. At the end of the copy, that's one past the last line.
- A comparison marks the fewest lines that it can if at most 500 differ. Beyond that it may mark more.
