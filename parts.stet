// Chooses between the old blocks and the regions that a full comparison found. The items that both
// pair in the same way divide the copies into parts, and each part can have either.

import ./blocks { Block }
import ./compare
import ./regions { Region }
import ./sequence { Sequence }
import ./proofs/bounds {
  are_late, are_tight, is_late, is_late_or_kept, marked_count, start_at_changes, starts_at_change,
  total_count,
}
import ./proofs/coverage { covers, describes, is_before, regions_of }
import ./proofs/lemmas

// A region to mark, which is an old block's or a new one.
data Choice { region: Region, is_coarse: Bool }

// Returns the regions to mark in place of the blocks. None of them is coarse.
internal fn best_regions<T: Key + Owned>(
  saved: Sequence<T>,
  current: Sequence<T>,
  blocks: [Block],
  fresh: [Region],
) -> List<Region> {
  spec whole = Region.of(0, saved.size, 0, current.size)
  proved require describes(saved.items(), current.items(), blocks)
  proved require start_at_changes(saved.items(), current.items(), blocks)
  proved require covers(saved.items(), current.items(), whole, fresh)
  proved require are_tight(saved.items(), current.items(), fresh)
  proved require are_late(saved.items(), current.items(), whole, fresh)
  claim covers(saved.items(), current.items(), whole, result)
  claim every region in result { starts_at_change(saved.items(), current.items(), region) }
  claim every region in result {
    is_late_or_kept(saved.items(), current.items(), whole, blocks, result, region)
  }

  claim total_count(result) <= min(marked_count(blocks), total_count(fresh))
  claim total_count(result) < marked_count(blocks)
    or (any block in blocks { block.is_coarse })
    or result == regions_of(blocks)

  refined(saved, current, choose(saved, current, blocks, fresh))
}

// A part keeps its blocks unless the new regions mark fewer items. If one of its blocks is coarse,
// it only keeps them if the new regions mark more.
fn choose<T: Equal + Owned>(
  saved: Sequence<T>,
  current: Sequence<T>,
  blocks: [Block],
  fresh: [Region],
) -> List<Choice> {
  spec whole = Region.of(0, saved.size, 0, current.size)
  proved require describes(saved.items(), current.items(), blocks)
  proved require covers(saved.items(), current.items(), whole, fresh)
  claim covers(saved.items(), current.items(), whole, regions_in(result))
  claim are_drawn_from(result, blocks, fresh)
  claim is_no_worse(result, blocks, fresh)

  earlier = blocks.map(block => block.region())
  prove covers(saved.items(), current.items(), whole, earlier)
  var chosen = List<Choice>()
  var old_at: Size = 0, fresh_at: Size = 0
  while old_at < blocks.size or fresh_at < fresh.size {
    invariant old_at <= blocks.size and fresh_at <= fresh.size
    invariant is_between_parts(earlier, fresh, old_at, fresh_at)
    invariant if old_at == 0 and fresh_at == 0 { chosen.is_empty() }
    invariant covers(
      saved.items(),
      current.items(),
      parts_before(earlier, fresh, old_at, fresh_at),
      regions_in(chosen),
    )
    invariant are_drawn_from(chosen, blocks, fresh)
    invariant is_no_worse(chosen, blocks[..old_at], fresh[..fresh_at])
    decreases blocks.size + fresh.size - old_at - fresh_at

    (old_end, fresh_end) = end_of_part(earlier, fresh, old_at, fresh_at)
    was = blocks[old_at..old_end]
    now = fresh[fresh_at..fresh_end]
    gain = compare.marked(earlier[old_at..old_end]) - compare.marked(now)
    part = if gain > 0 or (gain == 0 and was.any(block => block.is_coarse)) {
      now.map(region => Choice { region, is_coarse: false })
    } else {
      was.map(block => Choice { region: block.region(), is_coarse: block.is_coarse })
    }

    proof one_more_part(
      saved.items(),
      current.items(),
      whole,
      earlier,
      fresh,
      old_at,
      fresh_at,
      old_end,
      fresh_end,
      regions_in(chosen),
      regions_in(part),
    )
    prove is_no_worse(part, was, now)
    prove regions_in(chosen + part) == regions_in(chosen) + regions_in(part)
    chosen.append(part)
    (old_at, fresh_at) = (old_end, fresh_end)
  }

  chosen
}

// Takes the indexes in two lists of the regions that a part starts with, and returns the next
// part's.
fn end_of_part(
  these: [Region],
  those: [Region],
  this_start: Size,
  that_start: Size,
) -> (Size, Size) {
  require this_start <= these.size, that_start <= those.size
  require this_start < these.size or that_start < those.size
  claim this_start <= result.0 <= these.size and that_start <= result.1 <= those.size
  claim result.0 + result.1 > this_start + that_start
  claim is_between_parts(these, those, result.0, result.1)

  var this = this_start, that = that_start
  loop {
    decreases these.size + those.size - this - that

    if that == those.size
        or (this < these.size and these[this].saved.start <= those[that].saved.start) {
      this += 1
    } else {
      that += 1
    }

    if this == these.size and that == those.size { return (this, that) }
    if share_a_pair(gap_before(these, this), gap_before(those, that)) { return (this, that) }
  }
}

// A run of unchanged items in the saved copy, and how much further on they are in the current one.
data Gap { start: Int, end: Int, lead: Int }

// The unchanged items just before the region at an index. Those after the last region have no end.
fn gap_before(regions: [Region], index: Size) -> Gap {
  require index <= regions.size

  end = if index < regions.size { regions[index].saved.start } else { Int.max_value() }
  previous = regions.get(index - 1) else return Gap { start: 0, end, lead: 0 }
  Gap { start: previous.saved.end, end, lead: previous.current.end - previous.saved.end }
}

// Whether two gaps pair some saved item with the same current one.
fn share_a_pair(one: Gap, other: Gap) -> Bool {
  one.lead == other.lead and max(one.start, other.start) < min(one.end, other.end)
}

// Compares each coarse choice by itself, which can only leave fewer of its items marked.
fn refined<T: Key + Owned>(
  saved: Sequence<T>,
  current: Sequence<T>,
  chosen: [Choice],
) -> List<Region> {
  spec whole = Region.of(0, saved.size, 0, current.size)
  proved require covers(saved.items(), current.items(), whole, regions_in(chosen))
  claim covers(saved.items(), current.items(), whole, result)
  claim total_count(result) <= total_count(regions_in(chosen))
  claim (any choice in chosen { choice.is_coarse }) or result == regions_in(chosen)
  claim every choice in chosen { choice.is_coarse or result.has(choice.region) }
  claim every region in result {
    comes_from(saved.items(), current.items(), whole, chosen, region)
  }

  var found = List<Region>()
  for at, choice in chosen {
    invariant covers(saved.items(), current.items(), up_to(chosen, at, whole), found)
    invariant at == chosen.size or every region in found { is_before(region, chosen[at].region) }
    invariant total_count(found) <= total_count(regions_in(chosen[..at]))
    invariant every region in found {
      comes_from(saved.items(), current.items(), whole, chosen, region)
    }

    // The last piece may move on among repeats, but mustn't touch the next region.
    var room =
      Region.of(choice.region.saved.start, saved.size, choice.region.current.start, current.size)
    if chosen.get(at + 1) is some(next) {
      room.saved.end = next.region.saved.start - 1
      room.current.end = next.region.current.start - 1
    }

    var pieces: List<Region> = [choice.region]
    if choice.is_coarse {
      pieces = compare.differences(saved, current, choice.region)
      proof lemmas.no_larger(saved.items(), current.items(), choice.region, pieces)
      compare.slide_last(saved, current, room, edit pieces)
    }

    prove covers(saved.items(), current.items(), room, pieces)
    proof lemmas.appended(
      saved.items(),
      current.items(),
      up_to(chosen, at, whole),
      found,
      room,
      pieces,
      up_to(chosen, at + 1, whole),
    )
    found.append(pieces)
  }

  found
}

spec fn regions_in(chosen: [Choice]) -> [Region] { chosen.map(choice => choice.region) }

spec fn are_drawn_from(chosen: [Choice], blocks: [Block], fresh: [Region]) -> Bool {
  every choice in chosen {
    (not choice.is_coarse and fresh.has(choice.region)) or any block in blocks {
      block.region() == choice.region and block.is_coarse == choice.is_coarse
    }
  }
}

spec fn is_no_worse(chosen: [Choice], blocks: [Block], fresh: [Region]) -> Bool {
  count = total_count(regions_in(chosen))
  count <= min(marked_count(blocks), total_count(fresh))
    and (count < marked_count(blocks)
      or (any block in blocks { block.is_coarse })
      or regions_in(chosen) == regions_of(blocks))
}

// Whether a region was chosen as it is, or is a piece of a coarse choice.
spec fn comes_from<T: Exact + Equal>(
  saved: [T],
  current: [T],
  whole: Region,
  chosen: [Choice],
  region: Region,
) -> Bool {
  (any choice in chosen { not choice.is_coarse and choice.region == region })
    or (starts_at_change(saved, current, region)
      and (any choice in chosen { choice.is_coarse })
      and (is_late(saved, current, whole, region)
        or any next in chosen { next.region.saved.start == region.saved.end + 1 }))
}

// All that comes before the choice at an index.
spec fn up_to(chosen: [Choice], index: Int, whole: Region) -> Region {
  next = chosen.get(index) else return whole
  Region.of(0, next.region.saved.start, 0, next.region.current.start)
}

// Where the first `count` regions end.
spec fn end_of_first(regions: [Region], count: Int) -> (Size, Size) {
  last = regions.get(count - 1) else return (0, 0)
  (last.saved.end, last.current.end)
}

// All that's in the parts before two indexes.
spec fn parts_before(these: [Region], those: [Region], this: Int, that: Int) -> Region {
  one = end_of_first(these, this)
  other = end_of_first(those, that)
  Region.of(0, max(one.0, other.0), 0, max(one.1, other.1))
}

// Whether the regions before two indexes, one in each list, make up whole parts.
spec fn is_between_parts(these: [Region], those: [Region], this: Int, that: Int) -> Bool {
  one = end_of_first(these, this)
  other = end_of_first(those, that)
  end = max(one.0, other.0)
  (this == 0 and that == 0)
    or (this == these.size and that == those.size)
    or (one.1 - one.0 == other.1 - other.0
      and (if these.get(this) is some(next) { end < next.saved.start })
      and if those.get(that) is some(next) { end < next.saved.start })
}

// Either list's regions in a part account for all its differences.
proof fn one_more_part<T: Exact + Equal>(
  saved: [T],
  current: [T],
  whole: Region,
  these: [Region],
  those: [Region],
  this: Int,
  that: Int,
  this_end: Int,
  that_end: Int,
  chosen: [Region],
  part: [Region],
) {
  spec before = parts_before(these, those, this, that)
  spec after = parts_before(these, those, this_end, that_end)

  require whole.saved.start == 0, whole.current.start == 0
  require covers(saved, current, whole, these), covers(saved, current, whole, those)
  require 0 <= this <= this_end <= these.size, 0 <= that <= that_end <= those.size
  require is_between_parts(these, those, this, that),
    is_between_parts(these, those, this_end, that_end)
  require covers(saved, current, before, chosen), if this == 0 and that == 0 { chosen.is_empty() }
  require part == these[this..this_end] or part == those[that..that_end]

  claim covers(saved, current, after, chosen + part)

  prove before.saved.end <= after.saved.end and before.current.end <= after.current.end
  spec between = Region.of(before.saved.end, after.saved.end, before.current.end, after.current.end)
  prove covers(saved, current, between, these[this..this_end])
  prove covers(saved, current, between, those[that..that_end])
  lemmas.appended(saved, current, before, chosen, between, part, after)
}
