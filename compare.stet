// Finds the differences within one region of the two copies.

import diff
import ./regions { Region }
import ./sequence { Sequence }
import ./shortest
import ./proofs/bounds {
  are_late, are_tight, differs_at_start, drops_equal_ends, ends_at_change, is_one_sided,
  search_cost, starts_at_change, total_count,
}
import ./proofs/coverage { covers, is_before, is_inside, is_same, is_trimmed }

// Returns the parts of a region that differ, in order, with at least one equal item between them.
pub fn differences<T: Key + Owned>(
  saved: Sequence<T>,
  current: Sequence<T>,
  region: Region,
) -> List<Region> {
  require region.saved.end <= saved.size, region.current.end <= current.size
  claim covers(saved.items(), current.items(), region, result)
    and are_tight(saved.items(), current.items(), result)
  claim are_late(saved.items(), current.items(), region, result)
  claim if is_same(saved.items(), current.items(), region) { result.is_empty() }
  claim diff.items.calls.size <= 1
  claim before diff.items<read T>(removed, added) {
    removed.size + added.size <= search_cost(region)
  }

  changed = trimmed(saved, current, region, region.size())
  if changed.size() == 0 { return [] }

  // Typing within a line, or adding or removing lines, leaves nothing to search for.
  if changed.saved.is_empty() or changed.current.is_empty() or changed.size() == 2 {
    return [changed]
  }

  direct = if is_small(changed) { only_answer(saved, current, changed) } else { none }
  var found = direct else search(saved, current, changed)
  slide_last(saved, current, region, edit found)
  found
}

// How many items some regions have, in both copies together.
pub fn marked(regions: [Region]) -> i128 {
  claim result == total_count(regions) and 0 <= result <= regions.size * 2 * Size.largest()

  regions.sum(region => i128(region.size()))
}

// Moves the last part on past any items that repeat it. A comparison can't put it there, since the
// equal items at the end of the `whole` were dropped first.
internal fn slide_last<T: Equal + Owned>(
  saved: Sequence<T>,
  current: Sequence<T>,
  whole: Region,
  edit found: List<Region>,
) {
  proved require covers(saved.items(), current.items(), whole, found),
    are_tight(saved.items(), current.items(), found)
  claim covers(saved.items(), current.items(), whole, found)
    and are_tight(saved.items(), current.items(), found)
  claim are_late(saved.items(), current.items(), whole, found)
  claim total_count(found) == total_count(old found)

  edit last = found.last() else return
  room = whole.saved.end - last.saved.end
  distance = saved.equal_after(last.saved.start, current, last.current.start, room)
  last.saved.shift(distance)
  last.current.shift(distance)
}

// A search hashes each item, which takes roughly as long as comparing this many pairs. The number
// only affects speed, since both ways give the same answer.
const pairs_per_item = 12

// Whether it's quicker to compare every pair of a region's items than to search them. Within its
// limit the diff library gives a shortest answer, so where there's only one, `only_answer` agrees.
fn is_small(region: Region) -> Bool {
  region.size() <= shortest.library_limit
    and region.saved.size() * region.current.size() <= pairs_per_item * region.size()
}

// Compares every pair of items. If the equal pairs come in the same order in both copies, and no
// item is in two of them, the shortest answer keeps them all. Otherwise there's a choice to make,
// and this returns none. While a block is typed in, there's seldom more than one such pair.
fn only_answer<T: Equal + Owned>(
  saved: Sequence<T>,
  current: Sequence<T>,
  region: Region,
) -> List<Region>? {
  proved require region.saved.end <= saved.size, region.current.end <= current.size
  proved require not is_one_sided(region), ends_at_change(saved.items(), current.items(), region)
  claim if result is some(found) { covers(saved.items(), current.items(), region, found) }
  claim if result is some(found) { are_tight(saved.items(), current.items(), found) }

  before = saved.view(region.saved.start, region.saved.end)
  after = current.view(region.current.start, region.current.end)
  var found = List<Region>(), rest = region
  for saved_at in region.saved.start..region.saved.end {
    item = before[saved_at - region.saved.start]
    for current_at in region.current.start..region.current.end {
      invariant rest.saved.start <= saved_at + 1
        and rest.saved.end == region.saved.end
        and rest.current.end == region.current.end
      invariant rest.saved.start > saved_at
        or (rest.saved.start == saved_at and rest.current.start >= current_at)
        or starts_at_change(saved.items(), current.items(), rest)

      if after[current_at - region.current.start] != item { continue }
      if saved_at < rest.saved.start or current_at < rest.current.start { return none }

      skipped = Region.of(rest.saved.start, saved_at, rest.current.start, current_at)
      if skipped.size() > 0 { found.push(skipped) }
      rest = Region.of(saved_at + 1, region.saved.end, current_at + 1, region.current.end)
    }
  }

  if rest.size() > 0 { found.push(rest) }
  found
}

// Drops the items that are equal at the start of a region, and then those at its end. It drops no
// more than `limit` pairs at each.
pub fn trimmed<T: Equal + Owned>(
  saved: Sequence<T>,
  current: Sequence<T>,
  region: Region,
  limit: Int,
) -> Region {
  require region.saved.end <= saved.size, region.current.end <= current.size, limit >= 0
  claim is_trimmed(saved.items(), current.items(), region, result)
  claim drops_equal_ends(saved.items(), current.items(), region, result, limit)

  pairs = min(region.saved.size(), region.current.size())
  head = saved.equal_after(region.saved.start, current, region.current.start, min(pairs, limit))
  tail = saved.equal_before(region.saved.end, current, region.current.end, min(pairs - head, limit))
  Region.of(
    region.saved.start + head,
    region.saved.end - tail,
    region.current.start + head,
    region.current.end - tail,
  )
}

// The pairs from shortest.stet say where the copies meet again after each difference. From there,
// the equal run is followed as far as it goes. That never makes the answer longer, and it means
// that among repeated items a difference comes as late in the region as it can.
fn search<T: Key + Owned>(
  saved: Sequence<T>,
  current: Sequence<T>,
  region: Region,
) -> List<Region> {
  proved require region.saved.end <= saved.size, region.current.end <= current.size
  proved require starts_at_change(saved.items(), current.items(), region),
    ends_at_change(saved.items(), current.items(), region)
  proved require not is_one_sided(region)
  claim covers(saved.items(), current.items(), region, result)
    and are_tight(saved.items(), current.items(), result)

  before = saved.view(region.saved.start, region.saved.end)
  after = current.view(region.current.start, region.current.end)
  var found = List<Region>(), rest = region
  for (before_index, after_index) in shortest.pairs(before, after) {
    invariant is_inside(rest, region)
      and rest.saved.end == region.saved.end
      and rest.current.end == region.current.end
    invariant every part in found {
      is_before(part, rest) and differs_at_start(saved.items(), current.items(), part)
    }

    invariant starts_at_change(saved.items(), current.items(), rest) and rest.size() > 0
    invariant covers(
      saved.items(),
      current.items(),
      Region.of(region.saved.start, rest.saved.start, region.current.start, rest.current.start),
      found,
    )

    if before_index >= before.size or after_index >= after.size {
      panic("a search only pairs items that are there")
    }

    saved_at = region.saved.start + before_index
    current_at = region.current.start + after_index
    if saved_at < rest.saved.start or current_at < rest.current.start { continue }

    run = before[before_index..].common_prefix(after[after_index..]).size
    if run == 0 { panic("a search only pairs equal items") }
    skipped = Region.of(rest.saved.start, saved_at, rest.current.start, current_at)
    if skipped.size() > 0 { found.push(skipped) }
    rest = Region.of(saved_at + run, region.saved.end, current_at + run, region.current.end)
  }

  if rest.size() > 0 { found.push(rest) }
  found
}
