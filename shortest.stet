// Finds the fewest items that have to be marked, where the diff library may not. That only promises
// a shortest answer if at most 500 items differ.

import diff { ItemChange }

const library_limit = 500

// The search's time and memory grow with the square of this, and not of the lists' sizes.
const search_limit = 2000

// Takes the library's answer for two lists. If a shorter one marks at most 2,000 items, this
// returns just the pairs of a shortest one instead.
internal fn shortened<T: Key + Copy>(
  before: [T],
  after: [T],
  take proposed: List<ItemChange>,
) -> List<ItemChange> {
  marked = proposed.count(change => change is not :same(_, _))
  if marked <= library_limit { return proposed }

  // The items that are removed outnumber those that are added by the difference in size.
  most_removed = (min(marked - 1, search_limit) + before.size - after.size).floor_div(2)
  (these, those) = candidates(before, after, most_removed) else return proposed
  left = most_removed - (before.size - these.numbers.size)
  pairs = latest_pairs(these.numbers, those.numbers, left) else return proposed
  pairs.map(((this, that)) => ItemChange.same(these.indexes[this], those.indexes[that]))
}

// Some of a list's items, as numbers that are equal just where the items are, and their indexes.
data Candidates { numbers: List<Size> = [], indexes: List<Size> = [] }
  where numbers.size == indexes.size

// Leaves out of each list the items that have no equal in the other, which is most of a paste. It
// returns none as soon as too many have to be removed, so as not to read all of two long lists.
fn candidates<T: Key + Copy>(
  before: [T],
  after: [T],
  most_removed: Int,
) -> (Candidates, Candidates)? {
  proved require -Size.largest() <= most_removed <= Size.largest()

  most_added = most_removed + after.size - before.size
  if most_removed < 0 or most_added < 0 { return none }

  var numbers = Map<T, Size>(), after_numbers = List<Size>(), is_shared = List<Bool>()
  var these = Candidates {}, those = Candidates {}
  for index, item in before {
    invariant are_numbered(numbers, after_numbers, is_shared.size)

    // An item can't be paired with one that's further on than this.
    while after_numbers.size < min(index + most_added + 1, after.size) {
      invariant are_numbered(numbers, after_numbers, is_shared.size)

      after_numbers.push(numbers.get_or_insert(after[after_numbers.size], numbers.size))
      is_shared.grow_to(numbers.size, false)
    }

    if numbers.get(item) is some(number) {
      these.push(number, index)
      is_shared[number] = true
    } else if index - these.numbers.size >= most_removed {
      return none
    }
  }

  for index, number in after_numbers {
    if is_shared[number] { those.push(number, index) }
  }

  (these, those)
}

// Whether `count` numbers have been given out, from 0 up.
spec fn are_numbered<T: Key>(numbers: Map<T, Size>, given: [Size], count: Int) -> Bool {
  numbers.size == count
    and (every _, number in numbers { number < count })
    and every number in given { number < count }
}

fn Candidates.push(edit self, number: Size, index: Size) {
  @numbers.push(number)
  @indexes.push(index)
}

// Returns the indexes of as many pairs of equal items as there can be, or none if that would leave
// over `most_removed` of the first list's unpaired. This is Myers's search, from the lists' ends.
fn latest_pairs(before: [Size], after: [Size], most_removed: Int) -> List<(Size, Size)>? {
  proved require most_removed <= Size.largest()
  claim if result is some(pairs) {
    every pair in pairs { pair.0 < before.size and pair.1 < after.size }
  }

  surplus = before.size - after.size
  if most_removed < max(surplus, 0) { return none }

  // `paired[removed][added]` is the most pairs that the lists' ends have, if that many items of
  // each are passed over.
  var paired = List<List<Size>>(), row: List<Size> = List.filled(most_removed - surplus + 1, 0)
  for removed in 0..=min(most_removed, before.size) {
    var count: Size = 0
    for added, edit most in row {
      count = max(count, most)
      (this_end, that_end) = (before.size - removed - count, after.size - added - count)
      if this_end > 0 and that_end > 0 and before[this_end - 1] == after[that_end - 1] {
        count += before[..this_end].common_suffix(after[..that_end]).size
      }

      most = count
    }

    paired.push(row)
    if row.get(removed - surplus) is some(most) and removed + most >= before.size {
      return pairs_from(paired, before.size, after.size)
    }
  }

  none
}

// Reads the pairs from a table that has just reached the lists' starts. It passes over every item
// that it can before it takes a pair, so chance matches don't break up a long cut or paste.
fn pairs_from(paired: [List<Size>], before_size: Size, after_size: Size) -> List<(Size, Size)> {
  proved require 0 < paired.size <= before_size + 1, before_size - paired.size < after_size
  proved require every row in paired { after_size - before_size + paired.size <= row.size }
  claim every pair in result { pair.0 < before_size and pair.1 < after_size }

  var removed = paired.size - 1, count = before_size - removed, added = after_size - count
  var pairs = List<(Size, Size)>()
  while count > 0 {
    decreases removed + added + count

    if removed > 0 and paired[removed - 1][added] >= count {
      removed -= 1
    } else if added > 0 and paired[removed][added - 1] >= count {
      added -= 1
    } else {
      pairs.push((before_size - removed - count, after_size - added - count))
      count -= 1
    }
  }

  pairs
}
