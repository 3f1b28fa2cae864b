import livediff { Diff, OutOfRange }
import ../helpers { Budget, Letter, Step, diff_of, expect_nothing_hidden, marks, regions_of, typed }

test "a new diff has the blocks of a full comparison" {
  expect marks(diff_of("", "")) == ""
  expect marks(diff_of("abcdef", "Xabdeg")) == "0:>X 2:c> 5:f>g"
}

test "an edit is marked, and typing the saved text again clears the mark" {
  var diff = diff_of("abcde", "abcde")
  diff.apply(typed(2, 3, "XY"))
  expect marks(diff) == "2:c>XY"
  diff.apply(typed(2, 4, "c"))
  expect marks(diff) == ""
}

test "the blocks after an edit move with their items" {
  var diff = diff_of("abcde", "abcdX")
  diff.apply(typed(0, 1, ""))
  diff.apply(typed(1, 1, "YZ"))
  expect marks(diff) == "0:a> 2:>YZ 4:e>X"
}

test "an edit to the saved copy can make a block or clear one" {
  var diff = diff_of("abcde", "aXcde")
  diff.apply(typed(5, 5, "f", :saved))
  expect marks(diff) == "1:b>X 5:f>"
  diff.apply(typed(1, 2, "X", :saved))
  expect marks(diff) == "5:f>"
}

test "an edit outside its copy is refused, and changes nothing" {
  var diff = diff_of("abcd", "aXc")
  (start, end) = each((-1, 0), (2, 1), (3, 4), (4, 4), (Int.min_value(), Int.max_value()))
  refusal = OutOfRange { start, end, size: 3 }
  _ = diff.apply(typed(start, end, "Z")) catch e {
    expect e == refusal and "{e}" == "can't replace {start}..{end} in a copy of size 3"
  }

  expect diff.current.list() == "aXc".bytes and marks(diff) == "1:b>X 3:d>"
}

test "the blocks always account for every difference" (
  original: List<Letter>,
  opened: List<Letter>,
  steps: List<Step>,
  budget: Budget,
) {
  var diff = Diff.new(original, opened, budget.size), saved = original, current = opened
  for step in steps {
    change = step.within(diff)
    edit model = if change.side == :saved { saved } else { current }
    model = model[..change.start] + change.items + model[change.end..]
    diff.apply(change)

    expect diff.saved.list() == saved and diff.current.list() == current
    expect_nothing_hidden(diff)
    regions = regions_of(diff)
    for i, region in regions {
      expect region.size() > 0
      if i > 0 { expect regions[i - 1].current.end < region.current.start }
    }
  }
}
