// An edit that leaves the copies equal leaves no block, whatever the budget.

import livediff { Diff, Edit, Event, Region, Side }
import random
import ../helpers { Budget, Letter, Step, diff_of, marks, story, typed, undo_of }

fn numbered_file() -> List<Text> {
  List.filled_by(3000, line => if line % 10 == 0 { "" } else { "{line}" })
}

fn cut_twice_and_undo(edit diff: Diff<Text>) {
  first = diff.current.range(1100, 2600)
  diff.apply(Edit { start: 1100, end: 2600, items: [] })
  second = diff.current.range(500, 1500)
  diff.apply(Edit { start: 500, end: 1500, items: [] })
  diff.apply(Edit { start: 500, end: 500, items: second })
  diff.apply(Edit { start: 1100, end: 1100, items: first })
}

test "undoing two long cuts leaves no block" {
  var diff = Diff.new(numbered_file(), numbered_file())
  cut_twice_and_undo(edit diff)
  expect diff.current.list() == numbered_file() and diff.blocks.is_empty()
}

test "reverting the last real change clears the blocks that cancel out too" {
  var diff = Diff.new(numbered_file(), numbered_file())
  diff.apply(Edit { start: 1, end: 2, items: ["x"] })
  cut_twice_and_undo(edit diff)
  vanished = diff.blocks.map(block => Event.vanished(block.id))
  expect vanished.size == 3

  report = diff.apply(try diff.revert_edit(diff.blocks[0].id))
  expect diff.blocks.is_empty() and report.events == vanished
  expect report.stretch == Region.of(1, 2601, 1, 2601)
}

test "removing a blank line and adding another leaves no block, even with no budget" {
  var diff = diff_of("a__b", "a__b", 0)
  side = each(Side.all)
  expect story(diff.apply(typed(1, 2, "", side))) == "appeared 0"
  expect story(diff.apply(typed(2, 2, "_", side))) == "vanished 0"
  expect marks(diff) == ""
}

test "there are marks exactly when the copies differ, as long pastes are made and undone" (
  seed: u32,
) {
  var rng = random.new(seed), undo = List<Edit<Int>>()
  kinds = 1 + rng.below(20)
  saved = List.filled_by(600, _ => rng.below(kinds))
  var diff = Diff.new(saved, saved, budget: rng.below(200))
  for step in 0..40 {
    if step < 30 and rng.chance(0.5) {
      side: Side = if rng.chance(0.2) { :saved } else { :current }
      size = diff.items(side).size
      start = rng.below(size + 1)
      end = min(start + rng.below(2) * rng.below(300), size)
      items = List.filled_by(rng.below(2) * rng.below(300), _ => rng.below(kinds))
      change = Edit { side, start, end, items }
      undo.push(undo_of(change, diff))
      diff.apply(change)
    } else if undo.pop() is some(change) {
      diff.apply(change)
    }

    expect diff.blocks.is_empty() == (diff.saved.list() == diff.current.list())
  }
}

test "undoing every edit leaves no mark" (saved: List<Letter>, steps: List<Step>, budget: Budget) {
  var diff = Diff.new(saved, saved, budget.size), undo = List<Edit<Letter>>()
  for step in steps {
    change = step.within(diff)
    undo.push(undo_of(change, diff))
    diff.apply(change)
  }

  for change in reverse undo { diff.apply(change) }
  expect diff.current.list() == saved and diff.blocks.is_empty()
}

// Tries every way to add or remove one item, `depth` times over.
fn explore(diff: Diff<u8>, depth: Int) {
  expect diff.blocks.is_empty() == (diff.saved.list() == diff.current.list())
  if depth == 0 { return }
  for at in 0..=diff.current.size {
    var changes: List<Edit<u8>> = [typed(at, at, "a"), typed(at, at, "b")]
    if at < diff.current.size { changes.push(typed(at, at + 1, "")) }
    for change in changes {
      var next = copy diff
      next.apply(change)
      explore(next, depth - 1)
    }
  }
}

test "there are marks exactly when the copies differ, after any four small edits" {
  set_time_limit(120s)
  saved = each("aaa", "aaba", "abab", "abba")
  explore(diff_of(saved, saved, each(0, livediff.default_budget)), 4)
}
