// Giving a copy all its new lines.

import livediff { Diff, Edit, Replacement, Side }
import ../helpers {
  Batch, Budget, Letter, batch_story, diff_of, marks, places, ranges, regions_of, typed,
}

test "reading either copy again keeps the ids" {
  numbers: List<Text> = List.filled_by(3000, line => "{line}")
  var diff = Diff.new(numbers, numbers)
  for line in 50..3000 by 100 {
    diff.apply(Edit { start: line, end: line + 1, items: ["x"] })
  }

  blocks = copy diff.blocks
  expect blocks.size == 30

  same = diff.replace_copy(:saved, numbers)
  expect same.differences.is_empty() and same.report.stretches.is_empty() and diff.blocks == blocks

  var lines = diff.current.list()
  lines[2950] = "y"
  lines.insert(0, "top")
  edited = diff.replace_copy(:current, lines)
  expect ranges(edited) == ["0..0 to 0..1", "2950..2951 to 2951..2952"]
  expect edited.report.events() == [:appeared(diff.blocks[0]), :updated(diff.blocks[30])]
  expect diff.current.list() == lines and diff.blocks.all(block => not block.is_coarse)
  expect diff.blocks[1..].map(block => block.id) == blocks.map(block => block.id)

  var reloaded = copy numbers
  reloaded[50] = "x"
  saved = diff.replace_copy(:saved, reloaded)
  expect ranges(saved) == ["50..51 to 50..51"]
  expect saved.report.events() == [:vanished(blocks[0].id)] and diff.saved.list() == reloaded
}

test "the comparison has no budget, but each stretch has the usual one" {
  var diff = diff_of("abcdefgh", "abcdefgh", 2)
  replacement = diff.replace_copy(:current, copy "AbcDEfgH".bytes)
  expect ranges(replacement) == ["0..1 to 0..1", "3..5 to 3..5", "7..8 to 7..8"]
  expect marks(diff) == "0:a>A 3:de>DE? 7:h>H"
}

test "saving by replacing the saved copy clears every block, in one stretch" {
  var diff = diff_of("abcde", "XbcdYZ", 0)
  replacement = diff.replace_copy(:saved, diff.current.list())
  expect batch_story(replacement.report) == "0..6/0..6 vanished 0, vanished 1"
}

test "an empty copy can be replaced, and a copy can be replaced with no lines" {
  var diff = diff_of("", "")
  expect diff.replace_copy(:current, copy "ab".bytes).report.events() == [:appeared(diff.blocks[0])]
  expect places(diff) == "0 at 0..0/0..2" and diff.bookmark() == [1, 0, 2, 1, 1, 0, 0, 0, 0, 2, 0]

  expect diff.replace_copy(:saved, copy "b".bytes).report.events() == [:shrank(diff.blocks[0])]
  expect places(diff) == "0 at 0..0/0..1"

  emptied = diff.replace_copy(:current, [])
  expect ranges(emptied) == ["0..2 to 0..0"]
  expect emptied.report.events() == [:updated(diff.blocks[0])] and places(diff) == "0 at 0..1/0..0"
  expect diff.revert_edit(diff.blocks[0].id) == typed(0, 0, "b")
}

test "replacing a copy makes a new diff's differences, as one batch" (
  saved: List<Letter>,
  current: List<Letter>,
  rounds: List<(Batch, Side, List<Letter>)>,
  budget: Budget,
) {
  var replaced = Diff.new(saved, current, budget.size)
  for (batch, side, items) in rounds {
    replaced.apply_all(batch.within(replaced))
    var batched = copy replaced
    found = regions_of(Diff.new(batched.items(side).list(), items))
    edits = found.map(region => Edit {
      side,
      start: region.saved.start,
      end: region.saved.end,
      items: copy items[region.current.start..region.current.end],
    })

    Replacement { differences, report } = replaced.replace_copy(side, items)
    expect differences.map(it => (it.before, it.after)) == found.map(it => (it.saved, it.current))
    expect report.side == side and report.stretches == batched.apply_all(edits).stretches
    expect replaced.blocks == batched.blocks
    expect replaced.items(side).list() == items and batched.items(side).list() == items
  }
}
