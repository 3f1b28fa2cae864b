import livediff { Diff, Side }
import ../helpers { Letter, diff_of, places }

test "the next and the previous change are found from any line" {
  diff = diff_of("abcdef", "XXabde")  // Blocks start at lines 0, 4 and 6.
  lines = [Int.min_value(), 0, 1, 4, 5, 6, Int.max_value()]
  expect lines.map(line => diff.next_change(line)?.current.start) == [0, 4, 4, 6, 6, none, none]
  expect lines.map(line => diff.previous_change(line)?.current.start) == [none, none, 0, 0, 4, 4, 6]
}

test "changes can be found by the saved copy's lines too" {
  diff = diff_of("abcdef", "XXabde")
  expect places(diff) == "0 at 0..0/0..2, 1 at 2..3/4..4, 2 at 5..6/6..6"
  expect [0, 2, 5].map(line => diff.next_change(line, :saved)?.id.number) == [1, 2, none]
  expect diff.previous_change(5, :saved) == diff.blocks[1]
  expect diff.blocks_touching(3, 5, :saved) == diff.blocks[1..3]
  expect diff.blocks_touching(3, 5, :current) == diff.blocks[1..2]
}

test "a removal at the very end is drawn with the last line" {
  diff = diff_of("Xabcd", "abc")
  expect diff.blocks_touching(1, 3) == diff.blocks[1..] and diff.blocks.size == 2
  expect diff.blocks_touching(1, 2).is_empty()
}

test "the searches agree with a look at every block" (
  saved: List<Letter>,
  current: List<Letter>,
  side: Side,
  height: u8,
) {
  diff = Diff.new(saved, current)
  all = diff.blocks
  for line in 0..diff.items(side).size + 2 {
    expect diff.next_change(line, side) == all.first_where(block => block.on(side).start > line)
    expect diff.previous_change(line, side) == all.last_where(block => block.on(side).start < line)

    end = line + height
    in_view = all.filter(block => block.on(side).end >= line and block.on(side).start <= end)
    expect diff.blocks_touching(line, end, side) == in_view
  }
}

test "a view finds all its blocks, whether they're few or many" {
  diff = diff_of("a-".repeat(20), "X-".repeat(20))
  count = each(1..=15)
  expect diff.blocks_touching(4, 4 + 2 * (count - 1)) == diff.blocks[2..2 + count]
}
