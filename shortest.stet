// Pairs the equal items of two lists, so that as few as possible are left to be marked.

import diff

// The diff library only promises a shortest answer if at most this many items differ.
pub const library_limit = 500

// The search here finds one if at most this many do. Its time and memory go with this times the
// lists' sizes. README.md promises the fewest marks up to it, and `default_budget` mustn't exceed
// it.
pub const search_limit = 2000

// Returns the indexes of the items to leave unmarked, as pairs in order. They're the diff
// library's, unless there's a shorter answer within the `search_limit`.
internal fn pairs<T: Key + Copy>(before: [T], after: [T]) -> List<(Size, Size)> {
  proposed = library_pairs(before, after)
  marked = before.size + after.size - 2 * proposed.size
  if marked <= library_limit { return proposed }

  // The items that are removed outnumber those that are added by the difference in size.
  most_removed = (min(marked - 1, search_limit) + before.size - after.size).floor_div(2)
  (these, those) = candidates(before, after, most_removed) else return proposed
  left = most_removed - (before.size - these.numbers.size)
  found = latest_pairs(these.numbers, those.numbers, left) else return proposed
  found.map(((this, that)) => (these.indexes[this], those.indexes[that]))
}

fn library_pairs<T: Key>(before: [T], after: [T]) -> List<(Size, Size)> {
  diff.items(before, after)
    .filter_map(change => if change is :same(this, that) { (this, that) } else { none })
}

// Some of a list's items, as numbers that are equal just where the items are, and their indexes.
data Candidates { numbers: List<Size> = [], indexes: List<Size> = [] }
  where numbers.size == indexes.size

// Leaves out of each list the items that have no equal in the other, which is most of a paste. It
// returns none as soon as too many have to be removed, so as not to read all of two long lists.
fn candidates<T: Key + Copy>(
  before: [T],
  after: [T],
  most_removed: Int,
) -> (Candidates, Candidates)? {
  proved require -Size.largest() <= most_removed <= Size.largest()

  most_added = most_removed + after.size - before.size
  if most_removed < 0 or most_added < 0 { return none }

  var numbers = Map<T, Size>(), after_numbers = List<Size>(), is_shared = List<Bool>()
  var these = Candidates {}, those = Candidates {}
  for index, item in before {
    invariant are_numbered(numbers, after_numbers, is_shared.size)

    // An item can't be paired with one that's further on than this.
    while after_numbers.size < min(index + most_added + 1, after.size) {
      invariant are_numbered(numbers, after_numbers, is_shared.size)

      after_numbers.push(numbers.get_or_insert(after[after_numbers.size], numbers.size))
      is_shared.grow_to(numbers.size, false)
    }

    if numbers.get(item) is some(number) {
      these.push(number, index)
      is_shared[number] = true
    } else if index - these.numbers.size >= most_removed {
      return none
    }
  }

  for index, number in after_numbers {
    if is_shared[number] { those.push(number, index) }
  }

  (these, those)
}

// Whether `count` numbers have been given out, from 0 up.
spec fn are_numbered<T: Key>(numbers: Map<T, Size>, given: [Size], count: Int) -> Bool {
  numbers.size == count
    and (every _, number in numbers { number < count })
    and every number in given { number < count }
}

fn Candidates.push(edit self, number: Size, index: Size) {
  @numbers.push(number)
  @indexes.push(index)
}

// Returns the indexes of as many pairs of equal items as there can be, or none if that would leave
// over `most_removed` of the first list's unpaired. It sweeps the lists from their ends, a strip of
// 64 items at a time, and then picks the pairs on its way back.
fn latest_pairs(before: [Size], after: [Size], most_removed: Int) -> List<(Size, Size)>? {
  proved require most_removed <= Size.largest()
  claim if result is some(found) {
    every pair in found { pair.0 < before.size and pair.1 < after.size }
  }

  if most_removed < max(before.size - after.size, 0) { return none }
  most_added = most_removed + after.size - before.size
  (these, those) = (before.reversed(), after.reversed())
  var places = List.filled(max(these.max() else 0, those.max() else 0) + 1, u64(0))
  var strips = List<Strip>(), carries = List.filled(those.size, false), removed = these.size
  for start in 0..these.size by 64 {
    invariant every strip in strips { strip.end <= these.size and strip.high <= those.size }

    end = min(start + 64, these.size)
    (low, high) = (max(start - most_removed, 0), min(end + most_added, those.size))
    strips.push(Strip { start, end, low, high, carries: copy carries[low..high] })
    spare = sweep(these[start..end], those[low..high], edit carries[low..high], edit places)
    removed -= (~spare[high - low]).count_ones()
  }

  if removed > most_removed { return none }

  // Each item is passed over if it can be, so chance matches don't break up a long cut or paste.
  var found = List<(Size, Size)>(), that = those.size
  for strip in reverse strips {
    Strip { start, end, low, high, .. } = strip
    carries = copy strip.carries
    spare = sweep(these[start..end], those[low..high], edit carries, edit places)
    that = min(that, high)
    for this in reverse start..end {
      bit = u64(1) << (this - start)
      if that <= low or (spare[that - low] & bit) != 0 { continue }
      that -= 1
      while that > low and (spare[that - low] & bit) == 0 { that -= 1 }
      found.push((these.size - 1 - this, those.size - 1 - that))
    }
  }

  found
}

// The first list's items from `start` to `end` can only be paired with the second's from `low` to
// `high`. The strips before it left a carry for each of those.
data Strip { start: Size, end: Size, low: Size, high: Size, carries: List<Bool> }
  where start <= end <= start + 64 and carries.size == high - low

// The bit-parallel step for a longest common subsequence, as Hyyrö gives it. Returns a word for
// each count of `those`, from none to all. An item of the `strip` has its bit set if it's spare,
// which means that the items before it make as many pairs without it.
//
// `places` is room to work in. It has a word for each number, and starts and ends all zero.
fn sweep(strip: [Size], those: [Size], edit carries: [Bool], edit places: [u64]) -> List<u64> {
  proved require strip.size <= 64, carries.size == those.size
  proved require every number in strip { number < places.size }
  proved require every number in those { number < places.size }
  claim result.size == those.size + 1

  for at, number in strip { places[number] |= u64(1) << at }

  var word = u64.max_value(), spare = List.filled(those.size + 1, word)
  for at, number in those {
    equal = word & places[number]
    sum = word +% equal +% u64(carries[at])
    carries[at] = ((equal | (word & ~sum)) >> 63) == 1
    word = sum | (word & ~equal)
    spare[at + 1] = word
  }

  for number in strip { places[number] = 0 }
  spare
}
