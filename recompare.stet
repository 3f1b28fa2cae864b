// Recompares a stretch, without going over a budget.

import ./blocks { Stretch }
import ./compare
import ./regions { Region, Span }

// The regions that differ in a stretch. If it's coarse there's just one, which wasn't searched.
pub data Outcome { stretch: Stretch, found: List<Region>, is_coarse: Bool = false }

// Compares the whole of both copies, as one stretch that holds all `block_count` blocks.
pub fn in_full<T: Key>(saved: [T], current: [T], block_count: Size) -> Outcome {
  region = Region.of(0, saved.size, 0, current.size)
  stretch = Stretch { region, blocks: Span { start: 0, end: block_count } }
  Outcome { stretch, found: compare.differences(saved, current, region) }
}

// Searches a stretch if it has at most `budget` items once its equal ends are dropped. Dropping
// those is limited too, but the `inserted` items of the edit are free. Otherwise reverting a large
// block, or saving a large file, would leave a coarse block where nothing differs.
pub fn within_budget<T: Key>(
  saved: [T],
  current: [T],
  stretch: Stretch,
  budget: Int,
  inserted: Size,
) -> Outcome {
  require budget >= 0

  changed = compare.trimmed(saved, current, stretch.region, budget + inserted)
  if cost(changed) > budget {
    return Outcome { stretch, found: [changed], is_coarse: true }
  }

  Outcome { stretch, found: compare.differences(saved, current, changed) }
}

// Items that were only added, or only removed, have nothing to be compared with.
fn cost(region: Region) -> Int {
  if region.saved.is_empty() or region.current.is_empty() { 0 } else { region.size() }
}
