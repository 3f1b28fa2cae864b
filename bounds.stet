// What it means for a block to be no larger than it should be. The terms in coverage.stet would
// allow a single one that's the whole file. Like those, these are never compiled.

import ./blocks { Block }
import ./regions { Region }

// Whether a region's items were only added or only removed.
pub spec fn is_one_sided(region: Region) -> Bool {
  region.saved.start == region.saved.end or region.current.start == region.current.end
}

// Whether a region doesn't begin with the same item in both copies.
pub spec fn starts_at_change<T: Exact + Equal>(saved: [T], current: [T], region: Region) -> Bool {
  is_one_sided(region)
    or (region.saved.start < saved.size
      and region.current.start < current.size
      and saved[region.saved.start] != current[region.current.start])
}

// Whether it doesn't end with the same item in both.
pub spec fn ends_at_change<T: Exact + Equal>(saved: [T], current: [T], region: Region) -> Bool {
  is_one_sided(region)
    or (region.saved.end <= saved.size
      and region.current.end <= current.size
      and saved[region.saved.end - 1] != current[region.current.end - 1])
}

// Whether each part starts at a change, and the last one ends at one. Where the others end is up to
// the diff library.
pub spec fn are_tight<T: Exact + Equal>(saved: [T], current: [T], parts: [Region]) -> Bool {
  (every part in parts { starts_at_change(saved, current, part) })
    and (parts.size == 0 or ends_at_change(saved, current, parts[parts.size - 1]))
}

// Whether each block that isn't coarse starts at a change.
pub spec fn start_at_changes<T: Exact + Equal>(saved: [T], current: [T], blocks: [Block]) -> Bool {
  every block in blocks {
    block.is_coarse or starts_at_change(saved, current, block.region())
  }
}

// Whether some blocks are what comparing two copies in full should give.
pub spec fn is_full_comparison<T: Exact + Equal>(
  saved: [T],
  current: [T],
  blocks: [Block],
) -> Bool {
  (every block in blocks { not block.is_coarse })
    and if blocks.size == 0 {
      saved == current
    } else {
      saved != current and ends_at_change(saved, current, blocks[blocks.size - 1].region())
    }
}
