fn numbers(start: Int, count: Int) -> List<Text> { List.filled_by(count, i => "{start + i}") }

test "a move in parts does what the List's own does, wherever the parts end" {
  (removed, added) = each((0, 1), (1, 0), (2, 5), (5, 2), (0, 2), (7, 6))
  runs = each(1, 2)
  for after in 0..320 {
    var list = numbers(0, 3 + removed + after), plain = copy list
    replace_in_parts(edit list, 3, 3 + removed, numbers(-10, added), runs)
    plain.replace_range(3, 3 + removed, numbers(-10, added))
    expect list == plain
  }
}

test "a long list is edited as a short one is" {
  set_time_limit(120s)
  (removed, added) = each((0, 1), (1, 0), (3, 3), (10, 50), (50, 4), (0, 47), (900, 0))
  after = each(min_shared_move - 1, min_shared_move, 50_001)
  var list = List.filled_by(5 + removed + after, i => i), plain = copy list
  items = List.filled_by(added, i => -1 - i)
  replace_range(edit list, 5, 5 + removed, items)
  plain.replace_range(5, 5 + removed, items)
  expect list == plain
}
