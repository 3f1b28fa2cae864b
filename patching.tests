import ./helpers { lines }

fn change(start: Int, end: Int, text: Str) -> Edit<Text> { Edit { start, end, items: lines(text) } }

fn patched(text: Str, edits: List<Edit<Text>>) -> Text {
  var items = Sequence.of(lines(text))
  _ = patch(edit items, edits, order_of(edits, items.size))
  items.list().join(" ")
}

test "every position is as it was before the batch" {
  edits: List<Edit<Text>> = [change(0, 1, "x y z"), change(1, 2, ""), change(3, 4, "D")]
  expect patched("a b c d e", each(edits, edits.reversed())) == "x y z c D e"
}

test "at one place, the empty ranges go first, in the order listed" {
  edits: List<Edit<Text>> = [
    change(1, 2, "B"),
    change(2, 2, "z"),
    change(1, 1, "x"),
    change(1, 1, "y"),
  ]
  expect patched("a b c", edits) == "a x y B z c"

  // Sorts often treat a long list in another way.
  many = List.filled_by(3000, i => change(2 - i % 3, 2 - i % 3, "{i}"))
  added = List.filled_by(3, at => List.filled_by(1000, i => "{3 * i + 2 - at}").join(" "))
  expect patched("a b", many) == "{added[0]} a {added[1]} b {added[2]}"
}

test "each difference says where an edit's items were, and where they are" {
  var items = Sequence.of(lines("a b c d"))
  expect patch(edit items, [change(2, 4, "C"), change(0, 0, "x y")], [1, 0]) == [
    Difference { before: Span { start: 0, end: 0 }, after: Span { start: 0, end: 2 } },
    Difference { before: Span { start: 2, end: 4 }, after: Span { start: 4, end: 5 } },
  ]
}

fn refusal_of(edits: List<Edit<Text>>) -> Text {
  _ = order_of(edits, 4) catch e { return "{e}" }
  "none"
}

test refusal_of {
  [change(0, 1, "x"), change(3, 5, "")]                  => "edit 1 can't replace 3..5 in a copy of size 4"
  [change(-1, 0, "")]                                    => "edit 0 can't replace -1..0 in a copy of size 4"
  [change(2, 1, "")]                                     => "edit 0 can't replace 2..1 in a copy of size 4"
  [change(1, 3, ""), change(4, 4, ""), change(0, 2, "")] => "edits 0 and 2 overlap"
  [change(1, 2, "x"), change(1, 2, "x")]                 => "edits 0 and 1 overlap"
  [change(1, 1, ""), change(0, 2, "")]                   => "edits 0 and 1 overlap"
  [change(0, 2, ""), change(0, 0, ""), change(2, 2, "")] => "none"
  [change(0, 1, ""), Edit { ..change(3, 4, ""), side: :saved }] => "edits 0 and 1 name different copies"
}
