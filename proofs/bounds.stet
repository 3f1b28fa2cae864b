// What it means for a block or a stretch to be no larger than it should be. The terms in
// coverage.stet would allow one that's the whole file. Like those, these are never compiled.

import ../blocks { Block }
import ../regions { Region, Side, Span }
import ./coverage { blocks_cover, is_unchanged, regions_of }

// The same as `Region.size`, which the claims don't share with the code that they judge.
pub spec fn item_count(region: Region) -> Int {
  region.saved.end - region.saved.start + region.current.end - region.current.start
}

// Whether a region's items were only added or only removed.
pub spec fn is_one_sided(region: Region) -> Bool {
  region.saved.start == region.saved.end or region.current.start == region.current.end
}

// How many items have to be searched to compare a region.
pub spec fn search_cost(region: Region) -> Int {
  if is_one_sided(region) { 0 } else { item_count(region) }
}

// Whether the copies have different items where a region starts. Where its span is empty, that's
// the item that follows it.
pub spec fn differs_at_start<T: Exact + Equal>(saved: [T], current: [T], region: Region) -> Bool {
  region.saved.start < saved.size
    and region.current.start < current.size
    and saved[region.saved.start] != current[region.current.start]
}

// Whether a region doesn't begin with the same item in both copies.
pub spec fn starts_at_change<T: Exact + Equal>(saved: [T], current: [T], region: Region) -> Bool {
  is_one_sided(region) or differs_at_start(saved, current, region)
}

// Whether it doesn't end with the same item in both.
pub spec fn ends_at_change<T: Exact + Equal>(saved: [T], current: [T], region: Region) -> Bool {
  is_one_sided(region)
    or (region.saved.end <= saved.size
      and region.current.end <= current.size
      and saved[region.saved.end - 1] != current[region.current.end - 1])
}

// Whether a part of `whole` starts as late as it can. Added or removed items could just as well be
// marked one further on, if the first of them were the same as the item that follows them.
pub spec fn is_late<T: Exact + Equal>(
  saved: [T],
  current: [T],
  whole: Region,
  part: Region,
) -> Bool {
  part.saved.start == whole.saved.end
    or part.current.start == whole.current.end
    or differs_at_start(saved, current, part)
}

pub spec fn are_late<T: Exact + Equal>(
  saved: [T],
  current: [T],
  whole: Region,
  parts: [Region],
) -> Bool {
  every part in parts { is_late(saved, current, whole, part) }
}

// Whether a part of `whole` is late, or is where a block was `before`. If one of those was coarse,
// a piece of it may also stop one item short of another block, which it would otherwise run into.
pub spec fn is_late_or_kept<T: Exact + Equal>(
  saved: [T],
  current: [T],
  whole: Region,
  before: [Block],
  after: [Region],
  part: Region,
) -> Bool {
  is_late(saved, current, whole, part)
    or (any was in before { not was.is_coarse and was.region() == part })
    or ((any was in before { was.is_coarse })
      and ((any next in after { next.saved.start == part.saved.end + 1 })
        or any next in before { next.saved.start == part.saved.end + 1 }))
}

// Whether `part` leaves out the equal items at each end of `whole`, up to `limit` pairs at each.
pub spec fn drops_equal_ends<T: Exact + Equal>(
  saved: [T],
  current: [T],
  whole: Region,
  part: Region,
  limit: Int,
) -> Bool {
  head = part.saved.start - whole.saved.start
  tail = whole.saved.end - part.saved.end
  (head == limit or (head < limit and starts_at_change(saved, current, part)))
    and (tail == limit or (tail < limit and ends_at_change(saved, current, part)))
}

// Whether each part starts at a change, none but the last could start later, and the last one ends
// at a change. Where the others end is up to the search.
pub spec fn are_tight<T: Exact + Equal>(saved: [T], current: [T], parts: [Region]) -> Bool {
  (every part in parts { starts_at_change(saved, current, part) })
    and (every i in 0..parts.size - 1 { differs_at_start(saved, current, parts[i]) })
    and (parts.size == 0 or ends_at_change(saved, current, parts[parts.size - 1]))
}

// Whether each block that isn't coarse starts at a change.
pub spec fn start_at_changes<T: Exact + Equal>(saved: [T], current: [T], blocks: [Block]) -> Bool {
  every block in blocks {
    block.is_coarse or starts_at_change(saved, current, block.region())
  }
}

// Whether some blocks are what comparing two copies in full should give.
pub spec fn is_full_comparison<T: Exact + Equal>(
  saved: [T],
  current: [T],
  blocks: [Block],
) -> Bool {
  whole = Region.of(0, saved.size, 0, current.size)
  (every block in blocks {
    not block.is_coarse and is_late(saved, current, whole, block.region())
  })
    and if blocks.size == 0 {
      saved == current
    } else {
      saved != current and ends_at_change(saved, current, blocks[blocks.size - 1].region())
    }
}

// Whether two spans overlap, or have no item between them.
pub spec fn touches(one: Span, other: Span) -> Bool {
  one.start <= other.end and other.start <= one.end
}

// The blocks that are in a stretch. The `steady` copy is one that wasn't edited, so its positions
// serve for the blocks before a call and for those after it.
pub spec fn blocks_in(blocks: [Block], stretch: Region, steady: Side) -> [Block] {
  blocks.filter(block => touches(block.on(steady), stretch.on(steady)))
}

// Whether a stretch holds the `edited` span, and only goes beyond it to the far end of a block.
// Unless the stretch fits the budget, that has to be a block that touches the span. The span and
// the blocks are as they were before an edit that added `growth` items.
pub spec fn stays_near(
  stretch: Region,
  blocks: [Block],
  side: Side,
  start: Int,
  end: Int,
  growth: Int,
  budget: Int,
) -> Bool {
  low = stretch.on(side).start
  high = stretch.on(side).end - growth
  may_widen = item_count(stretch) <= budget
  (low == start or any block in blocks {
    block.on(side).start == low and low < start and (may_widen or block.on(side).end >= start)
  })
    and (high == end or any block in blocks {
      block.on(side).end == high and high > end and (may_widen or block.on(side).start <= end)
    })
}

// Whether a stretch has all of each block in it, and no block has come or gone anywhere else.
pub spec fn is_confined<T: Exact + Equal>(
  saved: [T],
  current: [T],
  before: [Block],
  after: [Block],
  stretch: Region,
  steady: Side,
) -> Bool {
  now = blocks_in(after, stretch, steady)
  after.size - now.size == before.size - blocks_in(before, stretch, steady).size
    and blocks_cover(
      saved, current, now, stretch.saved.start, stretch.current.start, stretch.saved.end,
      stretch.current.end,
    )
}

// Whether searching from the start of one region to the end of another fits a budget, once any
// equal items at that end are dropped. The last region may have been moved on past those.
pub spec fn fits_budget<T: Exact + Equal>(
  saved: [T],
  current: [T],
  first: Region,
  last: Region,
  budget: Int,
) -> Bool {
  any dropped in 0..=last.saved.end { fits_without(saved, current, first, last, dropped, budget) }
}

pub spec fn fits_without<T: Exact + Equal>(
  saved: [T],
  current: [T],
  first: Region,
  last: Region,
  dropped: Int,
  budget: Int,
) -> Bool {
  saved_end = last.saved.end - dropped
  current_end = last.current.end - dropped
  saved_count = saved_end - first.saved.start
  current_count = current_end - first.current.start
  is_unchanged(saved, current, saved_end, current_end, last.saved.end, last.current.end)
    and (saved_count <= 0 or current_count <= 0 or saved_count + current_count <= budget)
}

// Whether a stretch has a single coarse block that's over the budget, or else blocks that fit it.
pub spec fn is_coarse_if_over<T: Exact + Equal>(
  saved: [T],
  current: [T],
  blocks: [Block],
  budget: Int,
) -> Bool {
  every block in blocks {
    if block.is_coarse {
      blocks.size == 1 and search_cost(block.region()) > budget
    } else {
      fits_budget(saved, current, blocks[0].region(), blocks[blocks.size - 1].region(), budget)
    }
  }
}

pub spec fn total_count(regions: [Region]) -> Int { regions.sum(region => item_count(region)) }

// How many items some blocks mark, in both copies together.
pub spec fn marked_count(blocks: [Block]) -> Int { total_count(regions_of(blocks)) }

pub spec fn coarse_count(blocks: [Block]) -> Int { blocks.count(block => block.is_coarse) }
