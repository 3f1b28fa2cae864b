// Taking a bookmark, and resuming from it.

import livediff { Diff }
import ../helpers { Letter }
import ./sessions { diff_of, marks, typed }

// Editors have bookmarks like this one stored, so its numbers mustn't change.
const stored: List<Int> = [1, 7, 8, 3, 2, 2, 0, 1, 0, 0, 0, 0, 3, 6, 2, 7, 1]

test "a bookmark has the sizes, the next id and the blocks" {
  var diff = diff_of("abcdefg", "abcdefg", 2)
  diff.apply(typed(3, 6, "DeeeF"))
  diff.apply(typed(1, 2, "B"))
  diff.apply(typed(1, 2, "b"))
  diff.apply(typed(0, 1, ""))
  expect marks(diff) == "0:a> 3:def>DeeeF?"
  expect diff.bookmark() == stored
}

test "a bookmark's length goes by the blocks, and it says nothing of the lines or the budget" (
  saved: List<Letter>,
  current: List<Letter>,
) {
  diff = Diff.new(saved, current)
  expect diff.bookmark().size == 5 + 6 * diff.blocks.size

  renamed = Diff.new(saved.map(it => "line {it}"), current.map(it => "line {it}"), budget: 0)
  expect renamed.bookmark() == diff.bookmark()
}
