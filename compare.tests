import ./helpers { Letter, is_short_enough, restored }

fn all_differences<T: Key + Owned + Copy>(saved: [T], current: [T]) -> List<Region> {
  whole = Region.of(0, saved.size, 0, current.size)
  differences(Sequence.of(saved.list()), Sequence.of(current.list()), whole)
}

fn between(saved: Str, current: Str) -> List<Region> { all_differences(saved.bytes, current.bytes) }

test between {
  "", ""           => []
  "abc", "abc"     => []
  "", "ab"         => [Region.of(0, 0, 0, 2)]
  "abc", "ac"      => [Region.of(1, 2, 1, 1)]
  "abc", "aXc"     => [Region.of(1, 2, 1, 2)]
  "abcde", "XbcYe" => [Region.of(0, 1, 0, 1), Region.of(3, 4, 3, 4)]
  "aab", "aaab"    => [Region.of(2, 2, 2, 3)]
}

test "only the given region is compared" {
  saved = Sequence.of(copy "XabcY".bytes)
  current = Sequence.of(copy "ZZaQcW".bytes)
  expect differences(saved, current, Region.of(1, 4, 2, 5)) == [Region.of(2, 3, 3, 4)]
}

test "the differences are complete, apart and as few as can be" (
  saved: List<Letter>,
  current: List<Letter>,
) {
  found = all_differences(saved, current)
  expect restored(saved, current, found) == saved
  expect is_short_enough(saved, current, found)
  for i, region in found {
    expect region.size() > 0
    if i > 0 { expect found[i - 1].saved.end < region.saved.start }
  }
}
