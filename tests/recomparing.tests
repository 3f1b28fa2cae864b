// `recompare_all` only replaces blocks where that gains something.

import livediff { Diff, Edit, Region }
import ../helpers {
  Budget, Letter, Step, column, diff_of, expect_nothing_hidden, long_cuts, marked_lines, marks,
  regions_of, story, typed,
}

test "three good blocks in a long column of numbers stay as they are" {
  set_time_limit(120s)
  saved = column(100_000, 5000)
  cut_end = each(50_600, 52_600)
  var diff = Diff.new(saved, saved)
  diff.apply(Edit { start: 0, end: 1, items: ["first"] })
  diff.apply(Edit { start: 99_999, end: 100_000, items: ["last"] })
  diff.apply(Edit { start: 50_000, end: cut_end, items: [] })
  before = copy diff.blocks
  expect before.map(block => (block.saved.start, block.saved.end))
    == [(0, 1), (50_000, cut_end), (99_999, 100_000)]

  diff.recompare_all()
  expect diff.blocks.size == 3 and diff.blocks == before
}

test "a coarse block among good ones is compared by itself if a full comparison would mark more" {
  set_time_limit(120s)
  var saved = column(100_000, 5000)
  saved.replace_range(75_000, 75_004, ["1", "2", "3", "4"])
  var diff = Diff.new(saved, saved, budget: 0)
  diff.apply(Edit { start: 99_999, end: 100_000, items: ["last"] })
  diff.apply(Edit { start: 75_000, end: 75_003, items: ["5", "2", "3", "4", "6", "7"] })
  diff.apply(Edit { start: 50_000, end: 52_600, items: [] })
  diff.apply(Edit { start: 0, end: 1, items: ["first"] })
  ids = diff.blocks.map(block => block.id)
  expect marked_lines(Diff.new(saved, diff.current.list())) > 10 * marked_lines(diff)

  diff.recompare_all()
  expect diff.blocks.map(block => (block.saved.start, block.saved.end))
    == [(0, 1), (50_000, 52_600), (75_000, 75_001), (75_004, 75_004), (99_999, 100_000)]
  expect marked_lines(diff) == 2609 and not diff.blocks.any(block => block.is_coarse)
  expect ids.all(id => diff.block(id) is not none)
}

test "a blank line stays marked where it was typed" {
  var diff = diff_of("a_b", "a_b")
  diff.apply(typed(1, 1, "_"))
  expect regions_of(diff) == [Region.of(1, 1, 1, 2)]
  expect story(diff.recompare_all()) == "updated 0"
  expect regions_of(diff) == [Region.of(1, 1, 1, 2)]
  expect regions_of(diff_of("a_b", "a__b")) == [Region.of(2, 2, 2, 3)]
}

test "a full recomparison finds a shorter answer than the edits did, and keeps the other ids" {
  var diff = diff_of("abcd-ef", "abcd-eZ")
  diff.apply(typed(0, 3, ""))
  diff.apply(typed(1, 1, "abc"))
  expect marks(diff) == "0:abc> 4:>abc 6:f>Z"
  diff.recompare_all()
  expect marks(diff) == "0:>d 3:d> 6:f>Z" and diff.blocks[2].id.number == 0
}

test "one part keeps its block while another gets shorter ones" {
  var diff = diff_of("a_bcdefg", "a_bcdefg")
  diff.apply(typed(1, 1, "_"))
  diff.apply(typed(4, 7, ""))
  diff.apply(typed(5, 5, "cde"))
  expect marks(diff) == "1:>_ 3:cde> 7:>cde"

  diff.recompare_all()
  expect regions_of(diff) == [Region.of(1, 1, 1, 2), Region.of(3, 3, 4, 5), Region.of(6, 7, 8, 8)]
  expect diff.blocks[0].id.number == 0
}

test "a coarse block is replaced, and its first piece has its id" {
  var diff = diff_of("abcde", "abcde", 2)
  diff.apply(typed(0, 5, "xbcdy"))
  expect marks(diff) == "0:abcde>xbcdy?"
  expect story(diff.recompare_all()) == "shrank 0, split 1 from 0"
  expect marks(diff) == "0:a>x 4:e>y"
}

fn expect_no_worse_after_recomparing<T: Key + Owned + Copy>(edit diff: Diff<T>) {
  before = copy diff
  diff.recompare_all()
  expect marked_lines(diff) <= marked_lines(before)
  expect marked_lines(diff) <= marked_lines(Diff.new(diff.saved.list(), diff.current.list()))
  expect not diff.blocks.any(block => block.is_coarse)
  expect_nothing_hidden(diff)
  if marked_lines(diff) == marked_lines(before)
      and not before.blocks.any(block => block.is_coarse) {
    expect diff.blocks == before.blocks
  }
}

test "recomparing after any short session leaves the marks no worse" (
  saved: List<Letter>,
  steps: List<Step>,
  budget: Budget,
) {
  var diff = Diff.new(saved, saved, budget.size)
  for step in steps { diff.apply(step.within(diff)) }
  expect_no_worse_after_recomparing(edit diff)
}

test "recomparing after long cuts among few values leaves the marks no worse" {
  set_time_limit(120s)
  (saved, edits) = long_cuts(variety: 200, count: 20)
  var diff = Diff.new(saved, saved, budget: each(4, livediff.default_budget))
  for change in edits { diff.apply(change) }
  expect_no_worse_after_recomparing(edit diff)
}
