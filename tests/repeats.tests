// Among repeated items, such as blank lines, a change is marked as late as it can be.

import livediff { Region }
import ../helpers { diff_of, marks, story, typed }

test "a function that's added at the end has its own closing brace, whatever changed before it" {
  expect marks(diff_of("a(x)", "a(x)_(y)")) == "4:>_(y)"
  expect marks(diff_of("a(x)", "b(x)_(y)")) == "0:a>b 4:>_(y)"
  expect marks(diff_of("a(x)_(y)", "b(x)")) == "0:a>b 4:_(y)>"
}

test "a block among repeats keeps its place and its id when an earlier line has changed" {
  var diff = diff_of("ax__", "ax___")
  diff.apply(typed(0, 1, "b"))
  report = if each(true, false) { diff.recompare_all() } else { diff.apply(typed(0, 5, "cx___")) }
  expect story(report) == "updated 1, updated 0"
  expect diff.blocks[1].region() == Region.of(4, 4, 4, 5)
}
