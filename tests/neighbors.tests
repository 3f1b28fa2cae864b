// Among repeated lines, a stretch takes in a neighbor just when that marks fewer of them.

import livediff { Block, Diff, Edit, Side }
import ../helpers {
  Batch, Budget, Letter, Step, batch_story, diff_of, edit_distance, marked_lines, marks, places,
  regions_of, spans, story, typed,
}
import ./plain { patched }

// Makes an edit alone or as a batch of one, and writes its stretch and its events.
fn told(edit diff: Diff<u8>, change: Edit<u8>, is_batch: Bool) -> Text {
  if is_batch { return batch_story(diff.apply_all([change])) }
  report = diff.apply(change)
  "{spans(report.stretch)} {story(report)}"
}

test "typing after a passage leaves its duplicate's block alone" {
  is_batch = each(false, true)
  var diff = diff_of("apqrb", "apqrb")
  expect told(edit diff, typed(1, 1, "pqr"), is_batch) == "1..1/1..4 appeared 0"
  duplicate = diff.blocks[0]
  expect told(edit diff, typed(7, 8, "B"), is_batch) == "4..5/7..8 appeared 1"
  expect diff.blocks[0] == duplicate
  expect told(edit diff, typed(7, 8, "b"), is_batch) == "4..5/7..8 vanished 1"
  expect diff.blocks == [duplicate]
}

test "two blank lines that are added apart stay apart" {
  is_batch = each(false, true)
  var diff = diff_of("a___b", "a___b")
  _ = told(edit diff, typed(1, 1, "_"), is_batch)
  expect told(edit diff, typed(4, 4, "_"), is_batch) == "3..3/4..5 appeared 1"
  expect regions_of(diff).map(region => spans(region)) == ["1..1/1..2", "3..3/4..5"]
  expect diff.blocks[0].id.number == 0
}

test "a blank line that's removed and another that's added still cancel out" {
  is_batch = each(false, true)
  var diff = diff_of("a___bc", "a___bC")
  blocks = copy diff.blocks
  _ = told(edit diff, typed(1, 2, ""), is_batch)
  expect told(edit diff, typed(3, 3, "_"), is_batch) == "1..4/1..4 vanished 1"
  expect diff.blocks == blocks
}

test "removing one of several equal lines and adding another leaves no mark" {
  var diff = diff_of("a___b", "a___b")
  (removed_at, added_at) = each((1, 3), (3, 1))
  diff.apply(typed(removed_at, removed_at + 1, ""))
  expect story(diff.apply(typed(added_at, added_at, "_"))) == "vanished 0"
}

test "typing on a blank line uses up the one that was marked as added" {
  var diff = diff_of("a___b", "a____b")
  expect marks(diff) == "4:>_"
  diff.apply(typed(1, 2, "X"))
  expect marks(diff) == "1:>X"
}

test "a run of repeats that's over the budget stays an anchor" {
  var diff = diff_of("______ab", "______aZ", 4)
  diff.apply(typed(0, 1, ""))
  diff.apply(typed(5, 5, "_"))
  expect marks(diff) == "0:_> 6:>_ 7:b>Z"
  diff.recompare_all()
  expect marks(diff) == "7:b>Z"
}

test "refining a block takes in a neighbor that cancels out part of it" {
  var diff = diff_of("a___bcd", "a___bcd", 0)
  diff.apply(typed(1, 2, ""))
  diff.apply(typed(3, 6, "_BcD"))
  expect places(diff) == "0 at 1..2/1..1, 1 at 4..7/3..7?"

  diff.budget = 2000
  report = try diff.refine(diff.blocks[1].id)
  expect spans(report.stretch) == "1..7/1..7"
  expect story(report) == "vanished 0, shrank 1, split 2 from 1"
  expect places(diff) == "1 at 4..5/4..5, 2 at 6..7/6..7"
}

test "removing a blank line from the saved copy cancels out one removed from the current" {
  is_batch = each(false, true)
  var diff = diff_of("a___bc", "a___bC")
  _ = told(edit diff, typed(1, 2, ""), is_batch)
  expect told(edit diff, typed(3, 4, "", :saved), is_batch) == "1..3/1..3 vanished 1"
  expect places(diff) == "0 at 4..5/4..5"
}

// Makes some edits with no budget, so that each has a block of its own.
fn with_blocks(saved: Str, edits: List<Edit<u8>>) -> Diff<u8> {
  var diff = diff_of(saved, saved, 0)
  diff.apply_all(edits)
  diff.budget = livediff.default_budget
  diff
}

test "a neighbor that gains nothing is left, while the other one is taken in" {
  var diff = with_blocks("a______bc", [typed(1, 1, "_"), typed(6, 7, ""), typed(9, 9, "d")])
  expect told(edit diff, typed(4, 4, "_"), each(false, true)) == "3..7/4..8 vanished 1"
  expect marks(diff) == "1:>_ 9:>d" and diff.blocks[0].id.number == 0
}

test "a neighbor that was left is taken in after all, if it cancels out what the other leaves" {
  var diff = with_blocks("a______bc", [typed(1, 1, "_"), typed(5, 7, ""), typed(9, 9, "d")])
  expect told(edit diff, typed(4, 4, "_"), each(false, true)) == "1..7/1..7 vanished 0, vanished 1"
}

test "a neighbor is taken in if the stretch only meets it when compared along with the other" {
  var diff = with_blocks("cbaacabb", [typed(4, 6, ""), typed(7, 7, "ca"), typed(8, 8, "b")])
  expect marks(diff) == "4:ca> 7:>ca 8:>b"
  _ = told(edit diff, typed(7, 7, "c"), each(false, true))
  expect marked_lines(diff) < 6
}

test "a batch's stretches that cancel out become one, and have no event" {
  var diff = diff_of("a___bc", "a___bC")
  blocks = copy diff.blocks
  expect batch_story(diff.apply_all([typed(1, 2, ""), typed(4, 4, "_")])) == "1..4/1..4"
  expect diff.blocks == blocks
}

test "a batch's stretch takes in an old block on either side" {
  var diff = diff_of("a___b___c", "a___b___C")
  diff.apply(typed(1, 2, ""))
  diff.apply(typed(7, 7, "_"))
  expect marks(diff) == "1:_> 8:c>_C"
  report = diff.apply_all([typed(3, 3, "_"), typed(4, 5, "")])
  expect batch_story(report) == "1..4/1..4 vanished 1; 5..9/5..9 shrank 0"
  expect marks(diff) == "8:c>C"
}

test "a stretch with no change doesn't keep two others from canceling out" {
  var diff = diff_of("a______bc", "a______bC")
  report = diff.apply_all([typed(1, 2, ""), typed(4, 5, "_"), typed(7, 7, "_")])
  expect batch_story(report) == "1..7/1..7"
}

test "a batch's stretches stay apart if neither's budget has room for the other" {
  (budget, expected) = each((6, "1..4/1..4"), (5, "1..2/1..1 appeared 1; 4..4/3..4 appeared 2"))
  var diff = diff_of("a___bc", "a___bC", budget)
  expect batch_story(diff.apply_all([typed(1, 2, ""), typed(4, 4, "_")])) == expected
}

test "changes still cancel out all through a long batch, after its first ones have cost a lot" {
  set_time_limit(120s)
  var saved = List<Int>(), edits = List<Edit<Int>>()
  for record in 1..=5000 {
    edits.push(Edit { start: saved.size, end: saved.size + 4, items: [0, record, -1, record] })
    saved += [record, record, record, 0, 0]
  }

  saved.push(-2)
  costly_end = saved.size
  for pair in 1..=5000 {
    edits.push(Edit { start: saved.size, end: saved.size + 1, items: [] })
    edits.push(Edit { start: saved.size + 20, end: saved.size + 20, items: [0] })
    saved += List.filled(20, 0) + [pair]
  }

  var diff = Diff.new(saved, saved)
  diff.apply_all(edits)
  expect diff.blocks.last() is some(last) and last.saved.end < costly_end
}

// The indexes of a copy's items that have no mark.
fn unmarked(diff: Diff<Letter>, side: Side) -> List<Int> {
  all = List.filled_by(diff.items(side).size, at => at)
  all.filter(at => not diff.blocks.any(block => block.on(side).start <= at < block.on(side).end))
}

// What some edits would leave if no neighbor were taken in: how many lines are marked, and the
// blocks that no edit touches. The lines that are in no block and no edit divide the copies up.
fn left_alone(diff: Diff<Letter>, side: Side, edits: [Edit<Letter>]) -> (Int, List<Block>) {
  (edited, other) = (diff.items(side).list(), diff.items(side.other()).list())
  other_ends = unmarked(diff, side.other()) + [other.size]
  var marked = 0, untouched = List<Block>(), start = 0, other_start = 0, shift = 0
  for i, end in unmarked(diff, side) + [edited.size] {
    if edits.any(change => change.start <= end < change.end) { continue }

    own = edits
      .filter(change => start <= change.start <= end)
      .map(change => Edit { ..change, start: change.start - start, end: change.end - start })
    items = patched(edited[start..end], own)
    if not own.is_empty() {
      marked += edit_distance(other[other_start..other_ends[i]], items)
    } else if diff.blocks.first_where(block => block.on(side).start == start) is some(block) {
      var moved = block
      moved.on(side).shift(shift)
      untouched.push(moved)
      marked += block.region().size()
    }

    shift += items.size - (end - start)
    (start, other_start) = (end + 1, other_ends[i] + 1)
  }

  (marked, untouched)
}

test "a block that no edit touches keeps its place and its id, unless fewer lines are marked" (
  saved: List<Letter>,
  current: List<Letter>,
  batches: List<Batch>,
) {
  var diff = Diff.new(saved, current, Budget.ample.size)
  for batch in batches {
    edits = batch.within(diff)
    (marked, untouched) = left_alone(diff, batch.side, edits)
    if edits is [only] { diff.apply(only) } else { diff.apply_all(edits) }
    expect marked_lines(diff) <= marked
    expect marked_lines(diff) < marked or untouched.all(block => diff.blocks.has(block))
  }
}

test "a batch's stretches only take in each other if fewer lines are marked" (
  saved: List<Letter>,
  batch: Batch,
) {
  var diff = Diff.new(saved, saved, Budget.ample.size)
  edits = batch.within(diff)
  (marked, _) = left_alone(diff, batch.side, edits)
  stretches = diff.apply_all(edits).stretches

  // With no budget, no stretch takes in another, unless the copies are left equal.
  var apart = Diff.new(saved, saved, 0)
  expect marked_lines(diff) < marked or stretches.size == apart.apply_all(edits).stretches.size
}

test "blank lines that are added and removed anywhere in one run always cancel out" (
  steps: List<Step>,
) {
  saved = List.filled(20, Letter.a)
  var diff = Diff.new(saved, saved, Budget.ample.size)
  for step in steps {
    diff.apply(Edit { ..step.within(diff), items: List.filled(step.items.size, Letter.a) })
    expect marked_lines(diff) == (diff.current.size - diff.saved.size).abs()
  }
}
