# Notes

## Open questions about the spec
None.

## Rules that must always hold
These hold of single edits, of each stretch of a batch or of a replaced copy, and of a resumed diff, whatever list and copies I resumed from.

1. Reverting all the blocks, in any order, gives me exactly what I saved.
2. No difference is ever hidden: a line with no mark is the same in both copies, however small the budget. There are no blocks exactly when the two copies are equal.
3. An edit or a batch changes just the lines that it names, and one that's refused changes nothing.
4. A block outside the recompared stretch keeps its identity, and no two blocks ever share one. An edit never moves a block that it doesn't touch to other lines, or takes its id, unless that marks fewer lines.
5. The report tells me of every block that came or went, so my own list of marks never goes stale.
6. A keystroke recompares only the lines near it, unless it leaves the copies equal, and a stretch that's over the budget is one coarse block until I refine it. Replacing a copy does read all of it.
7. Going to the next change never skips one.
8. No edit or batch stops or hangs my editor. Each uses one thread. An edit's time doesn't grow in proportion to the lines that follow it, nor a batch's as its edits times the blocks. With the default budget, 100,000 small edits take about a second at most, whatever the lines are.
9. Every comparison marks the fewest lines if at most 2,000 differ, and `recompare_all` never marks more than before. Both count the lines of both copies.
10. Taking a bookmark changes nothing. With the same copies it gives me back the same blocks and ids, in any later run, and an id that had gone doesn't come back. One is refused as damaged, whatever the copies are, if a block runs past its sizes or its unmarked lines aren't as many in both copies.
11. I can release a program that imports the package, whatever its items are.

## Other rules that a user would notice
### Blocks and ids
- Two blocks always have an unchanged line between them, and one that isn't coarse never starts with the same line in both copies.
- A block with no lines on one side, such as a removal, starts at the line that follows it there. At the end of the copy, that's one past the last line.
- Among repeated lines, a block of only added or only removed lines is marked as late in its stretch as it can be.
- In a stretch, an old block passes into the first new one that it overlaps or touches in the copy that wasn't edited, and vanishes if there's none. A new block keeps the id of the first that passed into it, and any others are reported as merged. `refine` and `recompare_all` go by the saved copy.
- Reverting a block removes it, and so does a batch of reverts. Unless that leaves the copies equal, the others only move along with their lines.

### Stretches and the budget
- A stretch takes in every block that the edit overlaps or touches. If an edit or a batch leaves the copies equal, there's one stretch whatever the budget. It reaches just far enough to take in all the blocks, and each vanishes.
- Before a stretch is searched, equal lines are dropped from its ends. At each end that's at most the budget plus the new lines of the stretch's edits. Lines that were only added or only removed need no search. So reverting a block or saving never leaves a coarse one.
- A coarse block is alone in its stretch. It also stops being coarse when a later edit's stretch takes it in and fits the budget. Editing a block that's over the budget makes it coarse again, even if it had been refined, unless it's only added lines or only removed ones.
- The budget counts the lines that are searched, and not time. It leaves out moving lines and blocks, looking for repeats beside a stretch's blocks, and telling whether copies of one size are equal, which can read on from the first block to the last.
- `new`, `refine`, `recompare_all` and the comparison in `replace_copy` have no budget, and take time in proportion to the lines that they compare. A million lines take a second or two at most. Reading a range takes time in proportion to its own length.

### Neighbors
- A stretch tries a neighboring block if only repeated lines lie between them, so that either change could be on their far side, and if the budget has room. If it has none, two blocks that cancel out can stay until `recompare_all` finds that they do, or until the copies are equal. A neighbor that's left has no event.
- It tries one neighbor at a time, and pays for each from its budget, even one that it leaves. The earlier one goes first, unless an earlier one has been left. It never looks past a neighbor that it leaves, but tries it again after taking in the other.
- If a stretch leaves a neighbor, but the two together could meet yet another, it tries its other neighbor whatever lies between them.
- A batch's stretches are first compared by themselves. Then they take turns from the first to the last, each with what's left of its own budget. A neighbor may be another stretch, which is taken in whole, and has no turn if it hadn't had one. One that's left with no block is looked past, and is taken in along with the neighbor beyond it.
- Those turns share an allowance, so a batch may take in fewer neighbors than its edits would one by one. A try costs the lines that are compared times those among them that are marked. The allowance starts at the square of the budget, and each edit adds 200 when its stretch is reached. A stretch that can't pay ends its turn.

### Batches and replacing a copy
- Where several edits start at one place, those with an empty range go first, in the order listed.
- Edits share a stretch if they touch each other or the same block. Even an edit that changes nothing is in a stretch, each stretch has an edit, and an empty batch has none. A batch of one edit does what that edit does alone.
- The stretches are in order, with an unchanged line between any two, and no id passes from one to another. Their regions are as they are after the batch, and their events compare before it with after it.
- A stretch's `shift` is how far the edited copy's lines have moved from there to the next. `shift_of` takes a block from before the batch, and is 0 for one that has an event.
- A batch goes through all the blocks, so for a few edits among many blocks it's slower than separate ones.
- `replace_copy` compares the new lines with the old as `Diff.new` would, and can't be refused. Each difference has its range in the old lines, `before`, and in the new ones, `after`. The same lines again change nothing.

### `recompare_all`
- The unchanged lines that the old blocks and the new comparison both pair in the same way divide the copies into parts. A part with no coarse block keeps its old blocks in place, unless the new ones mark fewer lines there. A part with a coarse block takes the new ones, unless they mark more. Then only its coarse blocks are compared, each by itself, and a piece of one stops a line short of the next block.
- It never marks more lines than its full comparison does. A block with the same saved span as before has the same id, and one that it keeps is reported as updated.

### Bookmarks
- A bookmark has five numbers, and six more for each block, in the fixed layout that bookmarks.stet gives. None is negative, and it holds no budget. A resumed diff's coarse blocks are still coarse, and its new ids go on from where they were.
- The blocks don't fit the copies if a line with no mark differs, a block that isn't coarse starts with the same line in both, or there are blocks and the copies are equal.
- A bookmark has no checksum, so a number that's been changed is only noticed if no diff of those copies could have given it.
- One that says that over 2^55 ids have been given out is refused as damaged, so that a later edit can't run out of them.
