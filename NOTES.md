# Notes

## Open questions about the spec
- **What is the work budget counted in?** Items here, and not time, so that the same edits always give the same blocks.
- **Must the blocks be the ones that a full comparison would find?** Not here. Recomparing only near each edit can't promise that, so the blocks are always right but may be larger than they have to be.
- **Does the next change wrap around at the end?** Not here. A caller that wants that falls back on the first block.

## Rules that must always hold
1. Reverting all the blocks, in any order, gives me exactly what I saved.
2. No difference is ever hidden: a line with no mark is the same in both copies, however small the budget.
3. An edit changes just the lines that it names, and one that's refused changes nothing.
4. A block outside the recompared stretch keeps its identity, and no two blocks ever share one.
5. The report tells me of every block that came or went, so my own list of marks never goes stale.
6. A keystroke compares only the lines near it, and a stretch that's over the budget is one coarse block until I refine it.
7. Going to the next change never skips one.
