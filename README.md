# livediff
An editor draws marks in its margin beside the lines that differ from the saved copy. This package keeps those changed blocks up to date without a full comparison on every keystroke. You give it each edit, or a batch of them. It recompares just the stretch between the nearest unchanged lines, and reports what became of each block there. Blocks keep their ids, even across a restart, so you can pin things to them.

Add it to a Stet program with `stet add DIR local/livediff`, where DIR is this folder.

```stet
import local/livediff { Diff, Edit }

fn main() {
  saved: List<Text> = ["bread", "milk", "eggs"]
  var diff = Diff.new(saved, saved)

  // Replace line 1 with two lines. Lines count from 0, and `end` isn't included.
  report = diff.apply(Edit { start: 1, end: 2, items: ["oat milk", "jam"] })
  if report.events[0] is :appeared(block) {
    Console.print("mark lines {block.current.start}..{block.current.end}")  // mark lines 1..3
  }

  // When the editor is idle, refine whatever was too large to compare on a keystroke.
  while diff.blocks.first_where(block => block.is_coarse) is some(coarse) { diff.refine(coarse.id) }

  // Revert the next change after line 0. An editor would make this edit to its own buffer too.
  if diff.next_change(0) is some(block) and diff.revert_edit(block.id) is some(change) {
    diff.apply(change)
  }

  Console.print(diff.current.list().join(", "))  // bread, milk, eggs
}
```

demo/ has more examples: a whole margin in main.stet, and then batch.stet, reload.stet and restart.stet. Run one with `stet run demo/batch.stet`.

## Calls
Edits and lines are those of the current copy, unless you add `side: :saved`. The lines can be of any type that can be a Map's key and owns its data, such as Text and not Str.

| Call | What it does |
|-|-|
| `Diff.new(saved, current, budget)` | Compares the copies in full. The budget is optional. |
| `apply(edit)` | Makes an edit and returns a report. |
| `apply_all(edits)` | Makes a batch of edits to one copy, as for many cursors or a replace-all. |
| `replace_copy(side, items)` | Gives a copy all its new lines, as after a reload. It makes the `differences` as one batch, and returns them with the `report`. |
| `refine(id)` | Compares one block in full, so that it's no longer coarse. |
| `recompare_all()` | Compares the copies in full again, which can shorten the blocks. It leaves none coarse. |
| `next_change(line)`, `previous_change(line)` | Finds the nearest block that starts after a line, or before it. They don't wrap around. |
| `blocks_touching(start, end)` | Finds the blocks to draw beside those lines. It requires `0 <= start <= end`. |
| `block(id)` | Returns a block as it is now, or none if it's gone. |
| `revert_edit(id)` | Returns the edit that puts back a block's saved lines. Apply it before any edit that would move them. |
| `bookmark()` | Records the blocks and their ids as a `List<Int>`, to store when the editor closes. |
| `Diff.resume(saved, current, bookmark, budget)` | Gives a diff with those blocks and ids. The budget is optional. |

**A copy** is `diff.saved`, `diff.current` or `diff.items(side)`. It has a `size`, and `get(line)` gives one line or none. `list()` gives them all, as `items()` does in a claim. `range(start, end)` copies some lines and `view(start, end)` borrows them, and both require `0 <= start <= end <= size`. When the user saves, apply `Edit { side: :saved, start: 0, end: diff.saved.size, items: diff.current.list() }`.

**A block** has an `id`, a `saved` span and a `current` span. For added lines the first span is empty, and for removed lines the second is. `diff.blocks` has them in order, and is empty just when there's nothing to save.

**A report** has the `stretch` that was recompared, and one of these `events` for each block that was or is in it. Later blocks move along with their lines, and have no event.

| Event | Meaning |
|-|-|
| `:appeared(block)`, `:vanished(id)` | A block came or went. |
| `:grew(block)`, `:shrank(block)`, `:updated(block)` | It has more lines, fewer or as many, counting both copies. |
| `:split(piece, origin)` | A new block broke off from `origin`, which is now the first piece. |
| `:merged(gone, into)` | A block became part of an earlier one. |

**In a batch,** every position is as it was before the batch, so the edits can be in any order. Its report has the `side` and the `stretches`, each with its `region`, `events` and `shift`. To keep marks of your own, move each by `shift_of(block)`, and then follow `events()`.

## Refusals
A call that's refused changes nothing. A batch's refusal gives the edits' positions in the list, counting from 0.

| Failure | Meaning |
|-|-|
| `OutOfRange` | The copy has no such lines for `apply`. |
| `BatchRefusal.out_of_range(position, range)` | It has none for that edit, and `range` is the `OutOfRange`. |
| `BatchRefusal.different_copies(first, second)` | Two edits name different copies. |
| `BatchRefusal.overlap(first, second)` | Two ranges share a line, or an empty one lies strictly inside the other. They may touch. |
| `ResumeRefusal.cut_short` | The bookmark is empty, or has lost its end. |
| `ResumeRefusal.damaged` | No diff gives such a list, whatever the copies are. |
| `ResumeRefusal.other_size(side)` | That copy isn't the size that it was. |
| `ResumeRefusal.other_items` | The blocks don't fit the copies' lines. |

## Limits
- **An edit searches at most `diff.budget` lines,** counting both copies. That's 2,000 by default, and you can change it. A larger stretch becomes one block with `is_coarse` set, which may include unchanged lines until you refine it. Each stretch of a batch has a whole budget, so a very large one can make a batch slow.
- **A comparison marks the fewest lines if at most 2,000 differ,** so with the default budget no edit's search can miss the fewest. Beyond that it may mark many more, and `replace_copy` can lose the ids of distant blocks. Use `apply_all` if you know the edits.
- **Edits can leave more marked than a full comparison would,** as when a passage is moved or a batch is very large. Call `recompare_all` when the editor is idle.
- **Among repeated lines, an edit can take in a neighboring block,** and so move it or take its id. It only does that to mark fewer lines.
- **A bookmark holds no lines,** so `resume` accepts any copies that its blocks fit. It may give out again the ids that were given out after the bookmark was taken.

NOTES.md has the finer rules.

## Speed
These are mean times from bench/main.stet, on one thread.

| | 10,000 lines, 1,000 blocks | 1,000,000 lines, 11,000 blocks |
|-|-:|-:|
| Change a line | 0.5 µs | 3 µs |
| Add or remove a line | 1 µs | 12 µs |
| Change two lines in a batch | 25 µs | 0.3 ms |
| Paste over 900 lines | 0.2 ms | 0.2 ms |
| Compare in full | 1.3 ms | 180 ms |

A batch of 100,000 small edits takes about a second at most.

## What's proved
These are proved for lines of Text, for any calls in any order and with any budget.

- No difference is ever hidden, and there are no blocks exactly when the copies are equal.
- Reverting all the blocks, in any order, gives exactly the saved copy.
- An edit or a batch changes just the lines that it names, and is refused just for the reasons above. `replace_copy` leaves exactly the new lines.
- A block outside the recompared stretches keeps its id. No two blocks share an id, and a diff never uses one again.
- A caller that follows the reports has exactly the diff's blocks. Finding a block by its id or by a line never skips one.
- An edit searches no more lines than the budget, and nor does any one search of `apply_all`. They make a block coarse only if it's over the budget, and refining each coarse block leaves none.
- `recompare_all` never marks more lines than before.
- A diff's own bookmark and copies give back its blocks and ids, unless it had given out over 2^55 ids. Whatever it was resumed from, a diff keeps the rules above.
- The calls that make or change a diff always end. No index or sum can fail if a call meets its `require`, short of a copy of over 2^48 lines or 2^55 new blocks, and so long as memory lasts.

The proofs don't trust the search, which uses Stet's `diff` library. Each pair of lines that's taken from it is checked on every call, and a wrong one is a panic. That the library ends rests on its own proofs.

## What's only tested
- The marks are as few as the limits above say, and the search never panics.
- A stretch takes in the right neighbors, and no block that an edit doesn't touch is moved unless fewer lines are marked.
- A batch of one edit does what that edit does alone, and each of a batch's stretches keeps to the budget in all.
- `replace_copy` finds the differences that a new diff would, and `recompare_all` keeps the right blocks.
- `resume` gives the right refusal for copies that have changed, and later calls answer as they would have without a restart.
- The blocks and reports are those of the plain version in tests/plain.tests.
- Edits stay quick and use one thread. The scripts in test/ time them in large files.
- Lines of other types than Text work, and a program that imports the package can be released.
