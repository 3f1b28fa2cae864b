// Recompares a stretch, without going over a budget.

import ./allowance { Allowance }
import ./blocks { Block, Stretch }
import ./compare
import ./neighbors { Row, Widened }
import ./regions { Region, Span }
import ./sequence { Sequence }
import ./proofs/bounds {
  are_late, are_tight, drops_equal_ends, fits_budget, fits_without, item_count, search_cost,
}
import ./proofs/coverage { covers, describes_outside, is_same, is_widening }

// The regions that differ in a stretch. If it's coarse there's just one, which wasn't searched.
pub data Outcome {
  stretch: Stretch,
  found: List<Region>,
  is_coarse: Bool = false,
  searched: ProofOnly<List<Region>> = proof_only([]),  // What was charged to the budget.
}

// Compares the whole of both copies, as one stretch that holds all `block_count` blocks.
pub fn in_full<T: Key + Owned>(
  saved: Sequence<T>,
  current: Sequence<T>,
  block_count: Size,
) -> Outcome {
  region = Region.of(0, saved.size, 0, current.size)
  stretch = Stretch { region, blocks: Span { start: 0, end: block_count } }
  Outcome { stretch, found: compare.differences(saved, current, region) }
}

// Searches a stretch if it has at most `budget` items once its equal ends are dropped. Dropping
// those is limited too, but the `inserted` items of the edit are free. Otherwise reverting a large
// block, or saving a large file, would leave a coarse block where nothing differs.
//
// Also returns what's left of the budget.
internal fn by_itself<T: Key + Owned>(
  saved: Sequence<T>,
  current: Sequence<T>,
  stretch: Stretch,
  budget: Int,
  inserted: Size,
) -> (Outcome, Int) {
  require budget >= 0
  proved require budget + inserted <= Int.max_value()
  proved require stretch.region.saved.end <= saved.size, stretch.region.current.end <= current.size
  claim result.0.stretch == stretch and 0 <= result.1 <= budget
  claim is_answer(saved.items(), current.items(), result.0, budget)
  claim if result.0.is_coarse {
    drops_equal_ends(
      saved.items(),
      current.items(),
      stretch.region,
      result.0.found[0],
      budget + inserted,
    )
  }

  claim if is_same(saved.items(), current.items(), stretch.region)
      and stretch.region.saved.size() <= budget + inserted {
    result.0.found.is_empty()
  }

  claim result.0.searched.sum(region => search_cost(region)) <= budget - result.1
  claim compare.differences.calls.size == result.0.searched.size
  claim every compare.differences(_, _, region) returned _ { result.0.searched.has(region) }

  changed = compare.trimmed(saved, current, stretch.region, budget + inserted)
  if cost(changed) > budget {
    return (Outcome { stretch, found: [changed], is_coarse: true }, 0)
  }

  var found = compare.differences(saved, current, changed)
  compare.slide_last(saved, current, stretch.region, edit found)
  prove if found.last() is some(last) {
    fits_without(
      saved.items(),
      current.items(),
      found[0],
      last,
      max(last.saved.end - changed.saved.end, 0),
      budget,
    )
  }

  (Outcome { stretch, found, searched: proof_only([changed]) }, budget - cost(changed))
}

// Compares a stretch by itself, and then takes in each neighbor with which fewer items are marked.
internal fn within_budget<T: Key + Owned>(
  saved: Sequence<T>,
  current: Sequence<T>,
  blocks: [Block],
  stretch: Stretch,
  budget: Int,
  inserted: Size,
) -> Outcome {
  require budget >= 0
  proved require budget <= 1 << 60
  proved require describes_outside(saved.items(), current.items(), blocks, stretch)
  claim describes_outside(saved.items(), current.items(), blocks, result.stretch)
  claim is_widening(blocks, stretch, result.stretch)
  claim result.stretch == stretch or item_count(result.stretch.region) <= budget
  claim is_answer(saved.items(), current.items(), result, budget)
  claim if result.is_coarse {
    drops_equal_ends(
      saved.items(),
      current.items(),
      result.stretch.region,
      result.found[0],
      budget + inserted,
    )
  }

  claim if is_same(saved.items(), current.items(), stretch.region)
      and stretch.region.saved.size() <= budget + inserted {
    result.stretch == stretch and result.found.is_empty()
  }

  // All the searches together fit the budget.
  claim result.searched.sum(region => search_cost(region)) <= budget
  claim compare.differences.calls.size == result.searched.size
  claim every compare.differences(_, _, region) returned _ { result.searched.has(region) }

  (alone, room) = by_itself(saved, current, stretch, budget, inserted)
  if alone.is_coarse { return alone }

  held = stretch.blocks
  row = Row { earlier: blocks[..held.start], own: stretch.region, later: blocks[held.end..] }
  var allowance = Allowance { budget }
  turn = neighbors.take_turn(saved, current, row, alone.found, room, edit allowance)
  searched: ProofOnly<List<Region>> = proof_only(alone.searched + turn.searched)
  Widened { reach, found } = take turn.widened else return Outcome { ..alone, searched }
  wider = Stretch {
    region: reach.region,
    blocks: Span { start: reach.first, end: held.end + reach.end },
  }

  Outcome { stretch: wider, found, searched }
}

// Items that were only added, or only removed, have nothing to be compared with.
fn cost(region: Region) -> Int {
  if region.saved.is_empty() or region.current.is_empty() { 0 } else { region.size() }
}

// Whether an outcome accounts for every difference in its stretch, and is coarse just when that's
// over the budget.
pub spec fn is_answer<T: Exact + Equal>(
  saved: [T],
  current: [T],
  outcome: Outcome,
  budget: Int,
) -> Bool {
  region = outcome.stretch.region
  found = outcome.found
  covers(saved, current, region, found)
    and if outcome.is_coarse {
      found.size == 1 and search_cost(found[0]) > budget and search_cost(region) > budget
    } else {
      are_tight(saved, current, found)
        and are_late(saved, current, region, found)
        and (found.is_empty()
          or fits_budget(saved, current, found[0], found[found.size - 1], budget))
    }
}
