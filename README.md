# livediff
Keeps the changed blocks between a saved sequence and one that's being edited, as an editor needs for the marks in its margin. Give it each edit, to either copy. It recompares just the stretch between the nearest unchanged items, and reports what became of each block there. The items are usually lines, but can be of any type that can be a Map's key and owns its data, such as Text and not Str.

Add it to a Stet program with `stet add DIR local/livediff`, where DIR is this folder.

```stet
import local/livediff { Diff, Edit }

fn main() {
  saved: List<Text> = ["bread", "milk", "eggs"]
  var diff = Diff.new(saved, saved)

  // Replace line 1 with two lines. Lines count from 0, and `end` isn't included.
  report = diff.apply(Edit { start: 1, end: 2, items: ["oat milk", "jam"] })
  if report.events[0] is :appeared(block) {
    Console.print("mark lines {block.current.start}..{block.current.end}")  // mark lines 1..3
  }

  // When the editor is idle, refine whatever was too large to compare on a keystroke.
  while diff.blocks.first_where(block => block.is_coarse) is some(coarse) { diff.refine(coarse.id) }

  // Revert the next change after line 0. An editor would make this edit to its own buffer too.
  if diff.next_change(0) is some(block) and diff.revert_edit(block.id) is some(change) {
    diff.apply(change)
  }

  Console.print(diff.current.list().join(", "))  // bread, milk, eggs
}
```

demo/main.stet draws a margin through a longer session. Build it with `stet build demo/main.stet -o tmp/demo`.

## Calls
| Call | What it does |
|-|-|
| `Diff.new(saved, current, budget)` | Compares the copies in full. The budget is optional. |
| `bookmark()` | A list of numbers that records the blocks and their ids, to store when the editor closes. |
| `Diff.resume(saved, current, bookmark, budget)` | A diff with those blocks and ids, or else a `ResumeRefusal`. The budget is optional. |
| `saved`, `current`, `blocks`, `budget` | The two copies, the blocks in order, and the budget, which you can change. |
| `apply(edit)` | Makes an edit and returns a report. It fails with `OutOfRange` if the copy has no such lines. |
| `apply_all(edits)` | Makes a batch of edits to one copy, or else none of them, and returns one report. |
| `replace_copy(side, items)` | Gives a copy all its new lines, and returns the differences and a batch's report. |
| `refine(id)` | Compares one block in full, so that it's no longer coarse. |
| `recompare_all()` | Compares the copies in full again, and never marks more lines than before. It leaves nothing coarse. |
| `next_change(line)`, `previous_change(line)` | The nearest block that starts after a line, or before it. They don't wrap around. |
| `blocks_touching(start, end)` | The blocks to draw beside those lines. It requires `0 <= start <= end`. |
| `block(id)` | A block as it is now, or none if it's gone. |
| `revert_edit(id)` | The edit that puts back a block's saved lines. Apply it before any edit that would move them. |

**A copy** isn't a List, so read `saved` or `current` like this. `items(side)` gives either one. A range requires `0 <= start <= end <= size`, and takes time in proportion to its own length.

| To get | Write |
|-|-|
| Its size | `diff.current.size` |
| One line, or none if it isn't there | `diff.current.get(line)` |
| A List of copies of some lines | `diff.current.range(start, end)` |
| A List that only borrows them | `diff.current.view(start, end)` |
| A List of all its lines | `diff.current.list()` |
| All its lines, in a claim | `diff.current.items()` |

Edits and lines are those of the current copy, unless you add `side: :saved`. When the user saves, apply `Edit { side: :saved, start: 0, end: diff.saved.size, items: diff.current.list() }`.

**A block** has an `id`, a `saved` span and a `current` span. For added lines the first span is empty, and for removed lines the second is. Two blocks always have an unchanged line between them.

**A report** has the `stretch` that was recompared, and one event for each block that was or is in it. Blocks after the stretch move along with their lines, and have no event.

| Event | Meaning |
|-|-|
| `:appeared(block)`, `:vanished(id)` | A block came or went. |
| `:grew(block)`, `:shrank(block)`, `:updated(block)` | It has more lines, fewer or as many, counting both copies. |
| `:split(piece, origin)` | A new block broke off from `origin`, which is now the first piece. |
| `:merged(gone, into)` | A block became part of an earlier one. |

**The budget** is the most lines that an edit may search, counting both copies, and is 2,000 by default. Equal lines at the stretch's ends are dropped first, and lines that were only added or only removed need no search. A larger stretch becomes one block with `is_coarse` set, which may include unchanged lines. It can be reverted like any other.

**Among repeated lines,** such as blank ones, a stretch also tries the neighboring block on each side, if the budget has room. It takes one in only if that marks fewer lines than leaving it, as when a blank line is removed and another is added. Otherwise the neighbor stays in place, with its id and no event.

**There's something to save** just when `blocks` isn't empty. An edit that leaves the copies equal takes all the blocks into its stretch, whatever the budget, and reports each as vanished.

Since only the stretch is recompared, the blocks can be larger than a full comparison would make them, as when a long passage is moved past a short one. An editor can call `recompare_all` whenever it's idle to shorten them. The unchanged lines that the old blocks and the new comparison both pair in the same way divide the copies into parts. A part with no coarse block keeps its old blocks, in place and with their ids, unless the new ones mark fewer lines there. A part with a coarse block takes the new ones, unless they mark more. Then only its coarse blocks are compared, each by itself.

**A comparison marks the fewest lines if at most 2,000 differ,** counting both copies. That goes for `new`, `refine`, `recompare_all`, `replace_copy` and each stretch that's searched, so with the default budget no edit's search can miss the fewest. Beyond 2,000, a comparison may mark many more, if few lines occur just once. `recompare_all` may then fail to shorten the blocks. With `replace_copy`, blocks far from any real change can then lose their ids, so use `apply_all` if you know the edits.

## Changing many places in one step
Use `apply_all` for many cursors, replace-all or a formatter's edits.

```stet
import local/livediff { Diff, Edit }

fn main() {
  var diff = Diff<Text>.new(["bread", "milk", "eggs", "tea"], ["bread", "milk", "Eggs", "tea"])
  var marks = Map.of(diff.blocks, block => (block.id, block))

  // Every position is as it was before the batch, so the edits can be in any order.
  report = diff.apply_all([
    Edit { start: 4, end: 4, items: ["jam"] },
    Edit { start: 0, end: 1, items: ["rolls", "rice"] },
  ])

  // To keep marks of your own, move them, and then follow the events.
  for _, edit mark in marks { mark.on(report.side).shift(report.shift_of(mark)) }
  for event in report.events() {
    match event {
      :appeared(block) | :grew(block) | :shrank(block) | :updated(block) | :split(block, _) => {
        marks[block.id] = block
      }
      :vanished(gone) | :merged(gone, _) => _ = marks.swap_remove(gone)
    }
  }

  starts = marks.map((_, mark) => mark.current.start)
  Console.print("marks at {starts.sorted()}")  // marks at [0, 3, 5]
}
```

Edits may touch. Where several start at one place, those with an empty range go first, in the order listed. A batch with a fault changes nothing, and fails with a `BatchRefusal`, which gives the edits' positions in the list, counting from 0.

| Refusal | Meaning |
|-|-|
| `:out_of_range(position, range)` | The copy has no such lines. `range` is that edit's `OutOfRange`. |
| `:different_copies(first, second)` | Two edits name different copies. |
| `:overlap(first, second)` | Two ranges share a line, or an empty one lies strictly inside the other. |

Edits share a stretch if they touch each other or the same block. The others each have their own, with a whole budget, so the lines between distant edits aren't recompared. Among repeated lines, a stretch may take in another, if that marks fewer lines. If the batch leaves the copies equal, there's one stretch, in which every block vanishes. An empty batch has none.

**A batch of several edits may take in fewer neighbors** than the same edits would one by one, so that it never hangs. Its stretches take turns from the first to the last, and share an allowance. Trying a neighbor costs the lines that are compared times the lines among them that are marked. The allowance starts at the square of the budget, which is more than one stretch can spend, and each edit adds 200 when its stretch is reached. A stretch that can't pay ends its turn. So in a large batch, changes that cancel out can stay marked until `recompare_all`, if they're far apart or among many others.

**A batch's report** has the `side` that was edited, and the `stretches` in order, with an unchanged line between any two. Each has its `region` after the batch, its `events`, and the `shift` of the edited copy's lines from there to the next. `events()` lists all the events, which compare before the batch with after it. `shift_of(block)` says how far a block from before the batch has moved, and is 0 for one that has an event.

## Replacing a copy
Use `replace_copy` when you only have the new lines, as after a reload. It compares them with that copy's old lines in full, as `Diff.new` would, and makes the differences as one batch under the usual budget. So the blocks keep their ids, and the same lines again change nothing. It can't be refused.

```stet
import local/livediff { Diff }

fn main() {
  var buffer: List<Text> = ["bread", "Milk", "eggs", "tea"]
  var diff = Diff<Text>.new(["bread", "milk", "eggs", "tea"], buffer)
  id = diff.blocks[0].id

  // Each difference has its range in the old lines, `before`, and in the new ones, `after`.
  replaced = diff.replace_copy(:current, ["# list", "bread", "Milk", "eggs"])
  for difference in reverse replaced.differences {
    items = diff.current.range(difference.after.start, difference.after.end)
    buffer.replace_range(difference.before.start, difference.before.end, items)
  }

  Console.print(buffer.join(", "))  // # list, bread, Milk, eggs
  if diff.block(id) is some(block) { Console.print("still marked at {block.current.start}") }  // 2
}
```

`replaced.report` is the batch's report.

## Picking up after a restart
A new diff numbers its blocks afresh, and may put them elsewhere. To keep them, store a bookmark when the editor closes, and resume from it.

```stet
import local/livediff { Diff, Edit }

fn open(saved: List<Text>, current: List<Text>, bookmark: [Int]) -> Diff<Text> {
  Diff.resume(saved, current, bookmark) catch refusal {
    // A new diff's ids have nothing to do with the old ones, so drop what was pinned to those.
    Console.print("starting afresh: {refusal}")
    Diff.new(saved, current)
  }
}

fn main() {
  saved: List<Text> = ["bread", "milk", "eggs", "tea"]
  var diff = Diff.new(saved, saved)
  diff.apply(Edit { start: 3, end: 4, items: ["coffee"] })
  commented = diff.blocks[0].id
  diff.apply(Edit { start: 0, end: 1, items: ["rolls"] })

  // When the editor closes, store these two together.
  backup = diff.current.list()
  bookmark = diff.bookmark()

  // In its next run, the comment is still on the same block.
  resumed = open(saved, backup, bookmark)
  if resumed.block(commented) is some(block) {
    Console.print("comment at {block.current.start}")  // comment at 3
  }

  _ = open(saved, backup, [])  // starting afresh: the bookmark is empty or has been cut short
}
```

A bookmark is a `List<Int>` with five numbers, and six more for each block. None is negative. It holds no lines and no budget, and taking it changes nothing. The resumed diff has the same blocks, coarse ones included, and a new block never gets the id of one that had gone by then.

| Refusal | Meaning |
|-|-|
| `:cut_short` | The list is empty, or has lost its end. |
| `:damaged` | No diff gives such a list, whatever the copies are. For example, a block runs past a size that the list gives, or the unmarked lines before, between or after the blocks aren't as many in both copies. |
| `:other_size(side)` | That copy isn't the size that it was. |
| `:other_items` | The blocks don't fit the copies. A line with no mark differs, a block that isn't coarse starts with the same line in both, or there are blocks and the copies are equal. |

So a copy that changed while the editor was closed can't hide a difference. Since the bookmark has no lines, a change that the blocks still fit goes unnoticed, and they keep their ids.

## Speed
These are mean times from bench/main.stet. An edit uses one thread.

| | 10,000 lines, 1,000 blocks | 1,000,000 lines, 11,000 blocks |
|-|-:|-:|
| Change a line | 1 µs | 4 µs |
| Add or remove a line | 2 µs | 16 µs |
| Change two lines in a batch | 50 µs | 0.6 ms |
| Paste over 900 lines | 0.3 ms | 0.3 ms |
| Compare in full | 2 ms | 220 ms |
| Refine a block as large as the file | 7 ms | 300 ms |

Adding or removing a line moves the later blocks, which is most of its time here. Each copy is kept in pieces, so the rest only grows with the square root of its size. With few blocks it takes 0.3 µs in 10,000 lines, 1 µs in a million and 4 µs in ten million.

If an edit leaves the copies the same size, it has to tell whether they're equal. It tries the line where they last differed, and the start of each block. Only if those are all equal does it read on from the first block until it finds a difference, which it remembers for the next edit.

A batch goes through its edits and through all the blocks, so for a few edits among many blocks it's slower than separate ones. In a million lines, bench/batches.stet makes 100,000 edits in 0.15 s. Replacing a copy there takes 20 ms with the same lines, and 0.3 s with 200,000 differences. With the default budget, bench/replace_all.stet makes 100,000 small edits among repeated lines in 0.1 to 0.4 s, or 0.8 s if they join a million changed lines into large blocks. A batch's allowance grows with the square of the budget, so a very large budget can make it slow.

A new diff of a million lines that are reversed, sorted or nearly all the same takes about a second at most, in bench/comparisons.stet.

Taking a bookmark goes through the blocks, and resuming reads both copies without searching them. With 100,000 blocks in a million lines, the two take 60 ms together.

bench/session.stet plays a million mixed edits in a file of 200,000 lines, in 3 s. Its memory peaks at 75 MB, while the copies are first compared in full.

## What's proved
The proofs are checked for lines of Text. They cover any calls in any order, with any budget. They show that every change is marked, but not that the marks are as small as they could be.

**Differences**
- No difference is ever hidden: the copies are the same outside the blocks.
- There are no blocks exactly when the copies are equal. An edit that leaves them equal reports each block as vanished.
- A block that isn't coarse never starts with the same line in both copies. `new` and `recompare_all` leave no coarse block.
- Among repeated lines, a block of only added or only removed lines is marked as late in its stretch as it can be. But `recompare_all` may leave a block where it was. And if any block was coarse, it may end a block one line before another, old or new.
- `recompare_all` never marks more lines than before, or than its full comparison does. If it marks as many as before and no block was coarse, the blocks and their ids are just as they were.
- An edit replaces just the lines that it names. It's refused only if they aren't there, and then nothing changes. Refining and recomparing change neither copy. Reading a copy gives just the lines that were asked for.
- Reverting a block removes it. Unless that leaves the copies equal, it only moves the others along with their lines. Reverting them all, in any order, gives exactly the saved copy. Saving leaves no block.

**The stretch and the budget**
- An edit's stretch has the edited lines, and reaches no further than the blocks that touch them. If it fits the budget, or the copies are now equal, it may reach on to the far end of another block.
- An edit searches no more lines in all than the budget. Before it searches, it drops equal lines from the stretch's ends. At each end, that's at most the budget plus the number of its new lines.
- An edit leaves a coarse block only if what's left to search is over the budget, and then that's the stretch's only block. Otherwise the lines from its first block to its last fit the budget, or needed no search.
- `refine` leaves no coarse block in its stretch, and refining each coarse block in turn comes to an end with none left.

**Ids and reports**
- A block outside the reported stretch keeps its id, and only moves along with its lines. None comes or goes there.
- Inside the stretch, ids go by place in the copy that wasn't edited, or in the saved copy for `refine` and `recompare_all`. An old block passes into the first new one that it overlaps or touches, and vanishes if there's none. A new block keeps the id of the first that passed into it.
- After `recompare_all`, a block with the same saved span as before has the same id.
- No two blocks share an id, and an id that's gone never comes back.
- There's one event of the right kind for each block that was or is in the stretch. A caller that moves its later marks and follows the events has exactly the diff's blocks. proofs/follower.stet shows how.
- `block` finds the block with an id whenever there is one. `next_change`, `previous_change` and `blocks_touching` never skip a block.

**Batches and replacing a copy**
- A batch is refused just when it has one of the three faults. The refusal names edits that have it, and nothing changes. Otherwise it replaces just the lines that its edits name, and edits that start at one place go in the order given above. An empty batch leaves the copies and the blocks as they were, and has no stretch.
- Replacing a copy gives it exactly the new lines, and they're the same as the old ones outside the differences. The same lines again give no difference or stretch, and leave the blocks as they were.
- The stretches are in order, with an unchanged line between any two. Each edit is in a stretch, and each stretch has an edit.
- If a batch leaves the copies equal, there's one stretch, and each block vanishes. Otherwise a stretch that's over the budget has only lines that were in an edit or a block.
- In each stretch, ids and events follow the rules above, and blocks are marked as late as they can be. A coarse block is over the budget and alone in its stretch, and other blocks fit the budget as an edit's do. No search that `apply_all` makes is over the budget.
- A block outside the stretches keeps its id, and moves by `shift_of`. None comes or goes there, and no id passes from one stretch to another. A caller that follows the report as the example does has exactly the diff's blocks.

**Bookmarks**
- Resuming from a diff's bookmark and copies gives the same blocks, with their places, ids and coarseness, and new ids go on from where they were when it was taken. It isn't refused, unless over 2^55 ids had been given out.
- A resumed diff has just the copies and the budget that it was given. Whatever the list and the copies were, it hides no difference, has no blocks exactly when they're equal, and gives no two blocks one id. What's proved of the other calls holds of it too.
- A bookmark has just the copies' sizes, the next id and the blocks, in a fixed layout. One that has lost any of its end is refused as cut short. A list in that layout is refused as damaged, whatever the copies are, if a block runs past one of its sizes or its unmarked lines aren't as many in both copies.

**Panics**
- No index, sum or conversion in this package can fail, if a call meets its `require`. The two exceptions are a copy of over 2^48 lines, and running out of ids, which takes at least 2^55 new blocks.
- `new`, `apply`, `apply_all`, `replace_copy`, `refine`, `recompare_all`, `bookmark` and `resume` always come to an end.

### Where the proofs stop
- A block is only sure to keep its id outside a stretch. Among repeated lines, a stretch can take in a block that the edit didn't touch and mark it elsewhere, with a new id. That it only does so to mark fewer lines is only tested.
- The differences that `replace_copy` finds aren't proved to be small, so its stretches can take in blocks whose lines didn't change. That can happen when over 2,000 lines differ.
- `resume` only checks that the blocks fit the copies, so it can accept a bookmark that was taken from other lines. Nor can it know of ids that were given out after the bookmark, so it may give those out again.
- A small stretch with only one shortest answer is compared directly. Any other is searched by Stet's `diff` library, and then by shortest.stet if over 500 lines are marked. The proofs trust neither's answers. Each pair of lines that's taken from them is checked on every call, and a wrong one is a panic. That the library doesn't panic itself is only tested, and that it ends rests on its own proofs.
- The budget is proved as a count of lines, and not as a time. It leaves out moving lines and blocks, telling whether the copies are equal, and looking for repeats after a stretch's last block or between it and its neighbors.
- The proofs take memory not to run out.

## What's only tested
- That unchanged lines between two changes are left unmarked, and that a comparison marks the fewest lines if at most 2,000 differ.
- That where no line is repeated, a stretch takes in only the blocks that the edit touches, unless the copies are now equal.
- That a batch of one edit does what that edit does alone, and that a batch of reverts removes just those blocks.
- Which neighbors a stretch takes in, and that a block which no edit touches keeps its place and its id unless fewer lines are marked.
- How many equal lines a batch's stretch drops at its ends, that its searches add up to no more than the budget, and that the batch keeps to its allowance.
- That `replace_copy` finds the differences that a new diff would, and gives the blocks that their batch would.
- Which parts keep their blocks when `recompare_all` changes some.
- Which refusal `resume` gives in any other case, and that the calls after a restart answer just as they would have without one, given the same budget.
- That every block and report is the one that the plain version in tests/plain.tests gives. test/session.sh checks that of edits and refining in a real build.
- That an edit uses one thread, and that its time hardly grows with the file, even among long blocks that cancel out. test/scaling.sh checks those, and test/batches.sh checks the time and the thread of large batches and of a restart.
- That 100,000 small edits take about a second at most, and a new diff of a million lines a second or two. test/replace_all.sh and test/comparisons.sh time those on files that were made to be slow.
- Items of other types than Text, and that a program which imports the package can be released. test/importer.sh tries that with 13 types.
