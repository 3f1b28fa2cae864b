// Among repeated items, such as blank lines, a change could be marked in more than one place.

import livediff { Diff, Edit, Region }
import ../helpers { Budget, Letter, Step, batch_story, diff_of, marks, story, typed, undo_of }

test "removing one of several equal lines and adding another leaves no mark" {
  var diff = diff_of("a___b", "a___b")
  (removed_at, added_at) = each((1, 3), (3, 1))
  diff.apply(typed(removed_at, removed_at + 1, ""))
  expect story(diff.apply(typed(added_at, added_at, "_"))) == "vanished 0"
}

test "typing on a blank line uses up the one that was marked as added" {
  var diff = diff_of("a___b", "a____b")
  expect marks(diff) == "4:>_"
  diff.apply(typed(1, 2, "X"))
  expect marks(diff) == "1:>X"
}

test "a function that's added at the end has its own closing brace, whatever changed before it" {
  expect marks(diff_of("a(x)", "a(x)_(y)")) == "4:>_(y)"
  expect marks(diff_of("a(x)", "b(x)_(y)")) == "0:a>b 4:>_(y)"
  expect marks(diff_of("a(x)_(y)", "b(x)")) == "0:a>b 4:_(y)>"
}

test "a block among repeats keeps its place and its id when an earlier line has changed" {
  var diff = diff_of("ax__", "ax___")
  diff.apply(typed(0, 1, "b"))
  report = if each(true, false) { diff.recompare_all() } else { diff.apply(typed(0, 5, "cx___")) }
  expect story(report) == "updated 1, updated 0"
  expect diff.blocks[1].region() == Region.of(4, 4, 4, 5)
}

test "a run of repeats that's over the budget stays an anchor" {
  var diff = diff_of("______ab", "______aZ", 4)
  diff.apply(typed(0, 1, ""))
  diff.apply(typed(5, 5, "_"))
  expect marks(diff) == "0:_> 6:>_ 7:b>Z"
  diff.recompare_all()
  expect marks(diff) == "7:b>Z"
}

test "a batch's stretches that cancel out become one, and have no event" {
  var diff = diff_of("a___bc", "a___bC")
  blocks = copy diff.blocks
  expect batch_story(diff.apply_all([typed(1, 2, ""), typed(4, 4, "_")])) == "1..4/1..4"
  expect diff.blocks == blocks
}

test "a batch's stretch takes in an old block on either side" {
  var diff = diff_of("a___b___c", "a___b___C")
  diff.apply(typed(1, 2, ""))
  diff.apply(typed(7, 7, "_"))
  expect marks(diff) == "1:_> 8:c>_C"
  report = diff.apply_all([typed(3, 3, "_"), typed(4, 5, "")])
  expect batch_story(report) == "1..4/1..4 vanished 1; 5..9/5..9 shrank 0"
  expect marks(diff) == "8:c>C"
}

test "a stretch with no change doesn't keep two others from canceling out" {
  var diff = diff_of("a______bc", "a______bC")
  report = diff.apply_all([typed(1, 2, ""), typed(4, 5, "_"), typed(7, 7, "_")])
  expect batch_story(report) == "1..7/1..7"
}

test "a batch's stretches stay apart if neither's budget has room for the other" {
  (budget, expected) = each((6, "1..4/1..4"), (5, "1..2/1..1 appeared 1; 4..4/3..4 appeared 2"))
  var diff = diff_of("a___bc", "a___bC", budget)
  expect batch_story(diff.apply_all([typed(1, 2, ""), typed(4, 4, "_")])) == expected
}

test "changes still cancel out all through a long batch, after its first ones have cost a lot" {
  set_time_limit(120s)
  var saved = List<Int>(), edits = List<Edit<Int>>()
  for record in 1..=5000 {
    edits.push(Edit { start: saved.size, end: saved.size + 4, items: [0, record, -1, record] })
    saved += [record, record, record, 0, 0]
  }

  saved.push(-2)
  costly_end = saved.size
  for pair in 1..=5000 {
    edits.push(Edit { start: saved.size, end: saved.size + 1, items: [] })
    edits.push(Edit { start: saved.size + 20, end: saved.size + 20, items: [0] })
    saved += List.filled(20, 0) + [pair]
  }

  var diff = Diff.new(saved, saved)
  diff.apply_all(edits)
  expect diff.blocks.last() is some(last) and last.saved.end < costly_end
}

test "undoing every edit leaves no mark" (saved: List<Letter>, steps: List<Step>, budget: Budget) {
  var diff = Diff.new(saved, saved, budget.size), undo = List<Edit<Letter>>()
  for step in steps {
    change = step.within(diff)
    undo.push(undo_of(change, diff))
    diff.apply(change)
  }

  for change in reverse undo { diff.apply(change) }
  expect diff.current.list() == saved and diff.blocks.is_empty()
}

// Tries every way to add or remove one item, `depth` times over.
fn explore(diff: Diff<u8>, depth: Int) {
  expect diff.blocks.is_empty() == (diff.saved.list() == diff.current.list())
  if depth == 0 { return }
  for at in 0..=diff.current.size {
    var changes: List<Edit<u8>> = [typed(at, at, "a"), typed(at, at, "b")]
    if at < diff.current.size { changes.push(typed(at, at + 1, "")) }
    for change in changes {
      var next = copy diff
      next.apply(change)
      explore(next, depth - 1)
    }
  }
}

test "there are marks exactly when the copies differ, after any four small edits" {
  set_time_limit(120s)
  saved = each("aaa", "aaba", "abab", "abba")
  explore(diff_of(saved, saved, each(0, livediff.default_budget)), 4)
}
