// Every comparison marks the fewest lines if at most 2,000 differ, even if none occurs just once.

import livediff { Diff, Edit, Side }
import random
import ../helpers {
  column, cut, diff_of, edit_distance, expect_nothing_hidden, marked_lines, ranges, typed,
}

// A diff with an `x` in place of line 5, and of every `step`th line after it.
fn with_marks(lines: List<Text>, step: Int) -> Diff<Text> {
  var diff = Diff.new(lines, lines)
  for line in 5..lines.size by step {
    diff.apply(Edit { start: line, end: line + 1, items: ["x"] })
  }

  expect diff.blocks.size == 100
  diff
}

fn has_coarse_block(diff: Diff<Text>) -> Bool { diff.blocks.any(block => block.is_coarse) }

test "reloading a file that's the same twice over keeps the ids outside a long cut" {
  var diff = with_marks(List.filled_by(3000, line => "{line % 1500}"), 30)
  outside = diff.blocks.filter(block => not 310 <= block.current.start < 910)
  replacement = diff.replace_copy(:current, cut(diff.current.list(), 310, 910))

  expect ranges(replacement) == ["0..1 to 0..1", "310..910 to 310..310", "2999..3000 to 2399..2400"]
  expect diff.blocks.size == 83 and marked_lines(diff) == 764 and not has_coarse_block(diff)
  expect outside.size == 80 and outside.all(was => diff.block(was.id)?.saved == was.saved)
}

test "reloading either copy of a column of numbers keeps every id" {
  set_time_limit(120s)
  side = each(Side.all)
  var diff = with_marks(column(100_000, 5000), 1000)
  ids = diff.blocks.map(block => block.id)
  diff.replace_copy(side, cut(diff.items(side).list(), 10_010, 10_610))

  expect diff.blocks.size == 103 and marked_lines(diff) == 804
  expect ids.all(id => diff.block(id) is not none)
}

test "a reload in which just 2,000 lines differ finds only those" {
  set_time_limit(120s)
  var diff = with_marks(column(100_000, 5000), 1000)
  replacement = diff.replace_copy(:current, cut(diff.current.list(), 10_010, 12_006))
  expect replacement.differences.sum(it => it.before.size() + it.after.size()) == 2000
  expect marked_lines(diff) == 2196
}

test "a paste that fits the budget marks no unchanged line, and nor does a new diff" {
  saved = column(1300, 200)
  pasted = cut(saved, 300, 900)
  var diff = Diff.new(saved, saved)
  diff.apply(Edit { start: 0, end: 1300, items: pasted })
  expect marked_lines(diff) == 604 and not has_coarse_block(diff)
  expect marked_lines(Diff.new(saved, pasted)) == 604
}

test "a batch that only adds blank lines marks only those" {
  saved: List<Text> = List.filled_by(666, line => if line % 2 == 0 { "x" } else { "" })
  var diff = Diff.new(saved, saved)
  diff.apply_all(List.filled_by(333, i => Edit<Text> {
    start: 2 * i,
    end: 2 * i + 1,
    items: ["", "x", ""],
  }))

  expect marked_lines(diff) == 666 and diff.blocks.all(block => block.saved.is_empty())
}

test "a short copy against one that's over 500 lines longer has just the added lines marked" {
  var diff = diff_of("cac", "aaaaaaaca", 8)
  diff.apply(typed(6, 6, "aacc"))
  for _ in 0..161 { diff.apply(typed(7, 8, "accc")) }
  diff.apply(typed(7, 8, "aaaa"))
  diff.apply(typed(0, 0, "aaaaaa"))
  diff.recompare_all()
  expect diff.current.size - diff.saved.size > 500
  expect marked_lines(diff) == diff.current.size - diff.saved.size
  expect_nothing_hidden(diff)
}

// The lines that each kind of comparison marks, if it's given the whole of two copies.
fn marked_by_each_call(saved: List<Int>, current: List<Int>) -> List<Int> {
  paste = Edit { start: 0, end: saved.size, items: current }
  var pasted = Diff.new(saved, saved, budget: saved.size + current.size)
  var batched = copy pasted, reloaded = copy pasted
  pasted.apply(paste)
  batched.apply_all([paste])
  differences = reloaded.replace_copy(:current, current).differences

  var refined = Diff.new(saved, saved, budget: 0)
  refined.apply(paste)
  var recompared = copy refined
  refined.refine(refined.blocks[0].id)
  recompared.recompare_all()

  [Diff.new(saved, current), pasted, batched, refined, recompared].map(diff => marked_lines(diff))
    + [differences.sum(it => it.before.size() + it.after.size())]
}

test "every call marks the fewest lines after any cuts, pastes and moves of up to 2,000 lines" {
  set_time_limit(120s)
  kinds = each(2, 5, 40, 300, 100_000)
  longest = each(2, 30, 500)
  var rng = random.new(kinds * longest + each(0..3))
  saved = List.filled_by(1000 + rng.below(1200), _ => rng.below(kinds))
  var current = copy saved, left = 1000 + rng.below(1000)
  while left > 0 {
    start = rng.below(current.size + 1)
    end = min(start + rng.below(min(longest, left) + 1), current.size)
    removed = copy current[start..end]
    current.remove_range(start, end)
    left -= removed.size

    // What's added is either the lines that were cut, or new ones, of which some may be unique.
    fresh = List.filled_by(rng.below(longest + 1), _ => rng.below(kinds + 1 + kinds / 4))
    added = copy (if rng.chance(0.5) { removed } else { fresh }).first_items(left)
    at = rng.below(current.size + 1)
    current.replace_range(at, at, added)
    left -= added.size
  }

  expect marked_by_each_call(saved, current) == List.filled(6, edit_distance(saved, current))
}

test "every call marks just 2,000 lines that differ, however many of them were removed" {
  set_time_limit(120s)
  removed = each(2, 3, 999, 1000, 1001, 1998)

  // Each odd line is only removed or only added, though both copies have others like it.
  var rng = random.new(removed)
  kept = List.filled_by(3000, _ => 2 * rng.below(200)) + [1, 3]
  saved = List.filled(removed - 1, 1) + kept + [5]
  current = [7] + kept + List.filled(1999 - removed, 3)
  expect edit_distance(saved, current) == 2000
  expect marked_by_each_call(saved, current) == List.filled(6, 2000)
}
