import ../helpers { lines }

test "the marks follow an edit, a refinement and a full recomparison" {
  var diff = Diff.new(lines("a b c d e f g"), lines("a b c d e f Z"), budget: 2)
  var marks = marks_of(diff)
  apply(edit diff, Edit { start: 1, end: 4, items: lines("X X c Y") }, edit marks)
  expect marks.size == 2 and marks == marks_of(diff)
  refine(edit diff, diff.blocks[0].id, edit marks)
  expect marks.size == 3 and marks == marks_of(diff)
  recompare_all(edit diff, edit marks)
  expect marks.size == 3 and marks == marks_of(diff)
}

test "the marks follow a batch, and a copy that's replaced" {
  var diff = Diff.new(lines("a b c d e f g"), lines("a b C d e f Z"))
  var marks = marks_of(diff)
  edits: List<Edit<Text>> = [
    Edit { start: 0, end: 1, items: lines("X X") },
    Edit { start: 2, end: 3, items: lines("c") },
  ]
  apply_all(edit diff, edits, edit marks)
  expect marks.size == 2 and marks == marks_of(diff)
  replace_copy(edit diff, :saved, lines("a b c e f g"), edit marks)
  expect marks.size == 3 and marks == marks_of(diff)
}
