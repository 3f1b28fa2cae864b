# Notes

## Open questions about the spec
None.

## Rules that must always hold
These hold of single edits, of each stretch of a batch or of a replaced copy, and of a resumed diff, whatever list and copies I resumed from.

1. Reverting all the blocks, in any order, gives me exactly what I saved.
2. No difference is ever hidden: a line with no mark is the same in both copies, however small the budget. There are no blocks exactly when the two copies are equal.
3. An edit or a batch changes just the lines that it names, and one that's refused changes nothing.
4. A block outside the recompared stretch keeps its identity, and no two blocks ever share one. An edit never moves a block that it doesn't touch to other lines, or takes its id, unless that marks fewer lines.
5. The report tells me of every block that came or went, so my own list of marks never goes stale.
6. A keystroke recompares only the lines near it, unless it leaves the copies equal, and a stretch that's over the budget is one coarse block until I refine it. Replacing a copy does read all of it.
7. Going to the next change never skips one.
8. No edit or batch stops or hangs my editor. Each uses one thread. An edit's time doesn't grow in proportion to the lines that follow it, nor a batch's as its edits times the blocks. With the default budget, 100,000 small edits take about a second at most, whatever the lines are.
9. Every comparison marks the fewest lines if at most 2,000 differ, and `recompare_all` never marks more than before. Both count the lines of both copies.
10. Taking a bookmark changes nothing. With the same copies it gives me back the same blocks and ids, in any later run, and an id that had gone doesn't come back. One whose blocks don't add up to its own sizes is refused as damaged, whatever the copies are.
11. I can release a program that imports the package, whatever its items are.

## Other rules that a user would notice
- A stretch takes in every block that the edit overlaps or touches. If the edit leaves the copies equal, it reaches just far enough to take in all the others too.
- It also tries a neighboring block if only repeated lines lie between them, so that either change could be on their far side, and if the budget has room. If it has none, two blocks that cancel out can stay until `recompare_all` finds that they do, or until the copies are equal.
- It tries one neighbor at a time, and pays for each from its budget, even one that it leaves. The earlier one goes first, unless an earlier one has been left. It never looks past a neighbor that it leaves, but tries it again after taking in the other.
- If a stretch leaves a neighbor, but the two together could meet yet another, it tries its other neighbor whatever lies between them.
- In a batch, a neighbor may be another stretch, which is taken in whole. A stretch that's left with no block is looked past, and is taken in along with the neighbor beyond it.
- A batch's stretches are first compared by themselves. Then they try their neighbors, from the first stretch to the last, each with what's left of its own budget. One that's taken in before its turn has no turn.
- Among repeated lines, a block of only added or only removed lines is marked as late in its stretch as it can be. A block that `recompare_all` keeps stays where it is, and a piece of a coarse one stops a line short of the next block.
- In a stretch, an old block passes into the first new one that it overlaps or touches in the copy that wasn't edited, and vanishes if there's none. A new block keeps the id of the first that passed into it, and any others are reported as merged. `refine` and `recompare_all` go by the saved copy.
- At each end of a stretch, an edit drops at most as many equal lines as the budget and its own new lines add up to. In a batch, those are the new lines of all the stretch's edits. So reverting a block or saving never leaves a coarse one.
- A coarse block also stops being coarse at `recompare_all`, or when a later edit's stretch takes it in and fits the budget.
- Editing a block that's larger than the budget makes it coarse again, even if it had been refined, unless it's only added lines or only removed ones.
- `new`, `refine`, `recompare_all` and the comparison in `replace_copy` have no budget, and take time in proportion to the lines that they compare.
- A block with no lines on one side, such as a removal, starts at the line that follows it there. At the end of the copy, that's one past the last line.
- `recompare_all` reports a block that it keeps as updated.
- A batch's edit that changes nothing still has a stretch, as it would alone.
- A bookmark has no checksum, so a number that's been changed is only noticed if no diff of those copies could have given it.
- A bookmark that says that over 2^55 ids have been given out is refused as damaged, so that a later edit can't run out of them.
