// `recompare_all` only replaces blocks where that gains something.

import livediff { Diff, Edit, Region }
import ./sessions { diff_of, marks, regions_of, story, typed }

// No number occurs just once, which is what a long comparison goes by.
fn column(lines: Size) -> List<Text> {
  var x = 1
  List.filled_by(lines, _ => {
    x = x * 48_271 % 2_147_483_647
    "{x % 5000}"
  })
}

test "three good blocks in a long column of numbers stay as they are" {
  set_time_limit(120s)
  saved = column(100_000)
  var diff = Diff.new(saved, saved)
  diff.apply(Edit { start: 0, end: 1, items: ["first"] })
  diff.apply(Edit { start: 99_999, end: 100_000, items: ["last"] })
  diff.apply(Edit { start: 50_000, end: 50_600, items: [] })
  before = copy diff.blocks
  expect before.map(block => (block.saved.start, block.saved.end))
    == [(0, 1), (50_000, 50_600), (99_999, 100_000)]

  diff.recompare_all()
  expect diff.blocks.size == 3 and diff.blocks == before
}

test "a blank line stays marked where it was typed" {
  var diff = diff_of("a_b", "a_b")
  diff.apply(typed(1, 1, "_"))
  expect regions_of(diff) == [Region.of(1, 1, 1, 2)]
  expect story(diff.recompare_all()) == "updated 0"
  expect regions_of(diff) == [Region.of(1, 1, 1, 2)]
  expect regions_of(diff_of("a_b", "a__b")) == [Region.of(2, 2, 2, 3)]
}

test "one part keeps its block while another gets shorter ones" {
  var diff = diff_of("a_bcdefg", "a_bcdefg")
  diff.apply(typed(1, 1, "_"))
  diff.apply(typed(4, 7, ""))
  diff.apply(typed(5, 5, "cde"))
  expect marks(diff) == "1:>_ 3:cde> 7:>cde"

  diff.recompare_all()
  expect regions_of(diff) == [Region.of(1, 1, 1, 2), Region.of(3, 3, 4, 5), Region.of(6, 7, 8, 8)]
  expect diff.blocks[0].id.number == 0
}

test "a coarse block is replaced, and its first piece has its id" {
  var diff = diff_of("abcde", "abcde", 2)
  diff.apply(typed(0, 5, "xbcdy"))
  expect marks(diff) == "0:abcde>xbcdy?"
  expect story(diff.recompare_all()) == "shrank 0, split 1 from 0"
  expect marks(diff) == "0:a>x 4:e>y"
}
