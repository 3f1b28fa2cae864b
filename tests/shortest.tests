// Every comparison marks the fewest lines if at most 2,000 differ, even if none occurs just once.

import livediff { Diff, Edit, Side }
import ./sessions { column, marked_lines, ranges }

// A diff with an `x` in place of line 5, and of every `step`th line after it.
fn with_marks(lines: List<Text>, step: Int) -> Diff<Text> {
  var diff = Diff.new(lines, lines)
  for line in 5..lines.size by step {
    diff.apply(Edit { start: line, end: line + 1, items: ["x"] })
  }

  expect diff.blocks.size == 100
  diff
}

// Changes both ends, so that a comparison can't just drop them, and removes a range.
fn cut(take lines: List<Text>, start: Size, end: Size) -> List<Text> {
  lines[0] = "first"
  lines[lines.size - 1] = "last"
  lines.remove_range(start, end)
  lines
}

fn has_coarse_block(diff: Diff<Text>) -> Bool { diff.blocks.any(block => block.is_coarse) }

test "reloading a file that's the same twice over keeps the ids outside a long cut" {
  var diff = with_marks(List.filled_by(3000, line => "{line % 1500}"), 30)
  outside = diff.blocks.filter(block => not 310 <= block.current.start < 910)
  replacement = diff.replace_copy(:current, cut(diff.current.list(), 310, 910))

  expect ranges(replacement) == ["0..1 to 0..1", "310..910 to 310..310", "2999..3000 to 2399..2400"]
  expect diff.blocks.size == 83 and marked_lines(diff) == 764 and not has_coarse_block(diff)
  expect outside.size == 80 and outside.all(was => diff.block(was.id)?.saved == was.saved)
}

test "reloading either copy of a column of numbers keeps every id" {
  set_time_limit(120s)
  side = each(Side.all)
  var diff = with_marks(column(100_000, 5000), 1000)
  ids = diff.blocks.map(block => block.id)
  diff.replace_copy(side, cut(diff.items(side).list(), 10_010, 10_610))

  expect diff.blocks.size == 103 and marked_lines(diff) == 804
  expect ids.all(id => diff.block(id) is not none)
}

test "a reload in which just 2,000 lines differ finds only those" {
  set_time_limit(120s)
  var diff = with_marks(column(100_000, 5000), 1000)
  replacement = diff.replace_copy(:current, cut(diff.current.list(), 10_010, 12_006))
  expect replacement.differences.sum(it => it.before.size() + it.after.size()) == 2000
  expect marked_lines(diff) == 2196
}

test "a paste that fits the budget marks no unchanged line, and nor does a new diff" {
  saved = column(1300, 200)
  pasted = cut(saved, 300, 900)
  var diff = Diff.new(saved, saved)
  diff.apply(Edit { start: 0, end: 1300, items: pasted })
  expect marked_lines(diff) == 604 and not has_coarse_block(diff)
  expect marked_lines(Diff.new(saved, pasted)) == 604
}

test "a batch that only adds blank lines marks only those" {
  saved: List<Text> = List.filled_by(666, line => if line % 2 == 0 { "x" } else { "" })
  var diff = Diff.new(saved, saved)
  diff.apply_all(List.filled_by(333, i => Edit<Text> {
    start: 2 * i,
    end: 2 * i + 1,
    items: ["", "x", ""],
  }))

  expect marked_lines(diff) == 666 and diff.blocks.all(block => block.saved.is_empty())
}
