import livediff { Diff, Edit }
import ../helpers {
  Budget, Letter, Step, column, cut, diff_of, edit_distance, expect_nothing_hidden, is_short_enough,
  marked_lines, marks, places, regions_of, story, typed,
}

test "a stretch is searched if it just fits the budget, and is coarse if it doesn't" {
  (budget, expected) = each((6, "1:b>X 3:d>Y"), (5, "1:bcd>XcY?"))
  var diff = diff_of("abcde", "abcde", budget)
  diff.apply(typed(0, 5, "aXcYe"))
  expect marks(diff) == expected
}

test "a coarse block stays so under a larger budget, until an edit's stretch fits that" {
  (budget, events, blocks) = each(
    (6, "shrank 0, split 1 from 0", "0 at 1..2/1..2, 1 at 3..4/3..4"),
    (5, "updated 0", "0 at 1..4/1..4?"),
  )
  var diff = diff_of("abcde", "abcde", 2)
  diff.apply(typed(1, 4, "BcD"))
  diff.budget = budget
  expect places(diff) == "0 at 1..4/1..4?"
  expect story(diff.apply(typed(1, 2, "X"))) == events
  expect places(diff) == blocks
}

test "refining a coarse block splits it, and leaves the other blocks alone" {
  var diff = diff_of("abcdefg", "abcdefZ", 2)
  expect story(diff.apply(typed(1, 4, "XcY"))) == "appeared 1"
  expect story(diff.apply(typed(1, 2, "W"))) == "updated 1"
  expect marks(diff) == "1:bcd>WcY? 6:g>Z"
  expect story(try diff.refine(diff.blocks[0].id)) == "shrank 1, split 2 from 1"
  expect marks(diff) == "1:b>W 3:d>Y 6:g>Z" and diff.blocks[2].id.number == 0
}

test "a coarse block may hold no difference, and then vanishes when it's refined" {
  var diff = diff_of("abcdefg-h", "abcdefg-Z", 0)
  diff.apply(typed(0, 7, "XbcdefY"))
  diff.apply(typed(0, 1, "a"))
  diff.apply(typed(6, 7, "g"))
  expect marks(diff) == "2:cdef>cdef? 8:h>Z"
  id = diff.blocks[0].id
  expect story(try diff.refine(id)) == "vanished 1"
  expect diff.refine(id) is none
}

test "adding, removing, reverting and saving need no budget" {
  var diff = diff_of("abcdefgh", "abcdefgh", 0)
  diff.apply(typed(1, 5, ""))
  diff.apply(typed(4, 4, "WXYZ"))
  expect marks(diff) == "1:bcde> 8:>WXYZ"
  diff.apply(try diff.revert_edit(diff.blocks[0].id))
  expect marks(diff) == "8:>WXYZ"
  diff.apply(typed(0, 8, "abcdefghWXYZ", :saved))
  expect marks(diff) == ""
}

test "only a stretch over the budget is coarse, and refining ends that" (
  saved: List<Letter>,
  current: List<Letter>,
  steps: List<Step>,
  budget: Budget,
) {
  var diff = Diff.new(saved, current, budget.size)
  for step in steps {
    report = diff.apply(step.within(diff))
    within = diff.blocks_touching(report.stretch.current.start, report.stretch.current.end)
    if within.any(block => block.is_coarse) {
      expect within.size == 1 and within[0].region().size() > budget.size
    }
  }

  for id in diff.blocks.filter(block => block.is_coarse).map(block => block.id) { diff.refine(id) }
  expect not diff.blocks.any(block => block.is_coarse)
  expect_nothing_hidden(diff)

  diff.recompare_all()
  expect_nothing_hidden(diff)
  expect is_short_enough(diff.saved.list(), diff.current.list(), regions_of(diff))
}

test "a difference too large for the shortest answer is still complete" {
  set_time_limit(120s)
  saved = column(5000, 200)
  var diff = Diff.new(saved, saved)
  diff.apply(Edit { start: 0, end: 5000, items: cut(saved, 1000, 3600) })
  if each(true, false) { diff.recompare_all() } else { diff.refine(diff.blocks[0].id) }

  fewest = edit_distance(saved, diff.current.list())
  expect 2000 < fewest < marked_lines(diff) and not diff.blocks.any(block => block.is_coarse)
  expect_nothing_hidden(diff)
}

test "the largest budget overflows nothing" {
  var diff = diff_of("abcde", "abcde", 0)
  diff.apply(typed(1, 4, "XcY"))
  diff.budget = Size.largest()
  diff.refine(diff.blocks[0].id)
  diff.apply(typed(5, 5, "Z"))
  expect marks(diff) == "1:b>X 3:d>Y 5:>Z"
}
