// A law says nothing of a call that panics, so each is run once too.

import ../helpers { lines }
import ../livediff { Edit }

test "the laws about reverting and refining run to their ends" {
  var diff = Diff.new(lines("a b c d e f g"), lines("W a b c d e f Z"), budget: 2)
  diff.apply(Edit { start: 2, end: 5, items: lines("X c Y") })
  expect revert_all(diff).current.list() == diff.saved.list()

  refine_all(edit diff)
  [first, second, third, fourth] = diff.blocks.map(block => block.id) else panic("four blocks")
  revert_in_order(edit diff, [third, first, third, fourth, second])
  expect diff.current.list() == lines("a b c d e f g")
}

test "the laws about resuming run to their ends" {
  diff = Diff.new(lines("a b c"), lines("a B c d"))
  expect restart(diff, 0).blocks == diff.blocks
  expect resume_from_part(diff, 9, diff.saved.list(), diff.current.list()) fails :cut_short
}
