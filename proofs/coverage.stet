// What it means for some regions to account for every difference. The claims in the other modules
// are written in these terms, which are never compiled.

import ../blocks { Block, Stretch }
import ../recompare { Outcome }
import ../regions { Region }

// Whether both copies have the same items from one pair of positions up to another.
pub spec fn is_unchanged<T: Exact + Equal>(
  saved: [T],
  current: [T],
  saved_start: Int,
  current_start: Int,
  saved_end: Int,
  current_end: Int,
) -> Bool {
  0 <= saved_start <= saved_end <= saved.size
    and 0 <= current_start <= current_end <= current.size
    and saved_end - saved_start == current_end - current_start
    and saved[saved_start..saved_end] == current[current_start..current_end]
}

// Whether both copies have the same items in a region.
pub spec fn is_same<T: Exact + Equal>(saved: [T], current: [T], region: Region) -> Bool {
  is_unchanged(
    saved, current, region.saved.start, region.current.start, region.saved.end, region.current.end,
  )
}

pub spec fn is_inside(part: Region, whole: Region) -> Bool {
  whole.saved.start <= part.saved.start
    and part.saved.end <= whole.saved.end
    and whole.current.start <= part.current.start
    and part.current.end <= whole.current.end
}

// Whether one region comes before another in both copies, with at least one item between them.
pub spec fn is_before(earlier: Region, later: Region) -> Bool {
  earlier.saved.end < later.saved.start and earlier.current.end < later.current.start
}

pub spec fn are_in_order(parts: [Region]) -> Bool {
  every j in 0..parts.size {
    every i in 0..j { is_before(parts[i], parts[j]) }
  }
}

pub spec fn regions_of(blocks: [Block]) -> [Region] { blocks.map(block => block.region()) }

pub spec fn has_items(region: Region) -> Bool {
  region.saved.start < region.saved.end or region.current.start < region.current.end
}

// Whether all that's in `whole`, apart from the `parts`, is unchanged.
pub spec fn covers<T: Exact + Equal>(
  saved: [T],
  current: [T],
  whole: Region,
  parts: [Region],
) -> Bool {
  (every part in parts { is_inside(part, whole) and has_items(part) })
    and are_in_order(parts)
    and every i in 0..=parts.size {
      is_unchanged(
        saved,
        current,
        if i == 0 { whole.saved.start } else { parts[i - 1].saved.end },
        if i == 0 { whole.current.start } else { parts[i - 1].current.end },
        if i == parts.size { whole.saved.end } else { parts[i].saved.start },
        if i == parts.size { whole.current.end } else { parts[i].current.start },
      )
    }
}

// Whether `part` is what's left of `whole` without some unchanged items at each end.
pub spec fn is_trimmed<T: Exact + Equal>(
  saved: [T],
  current: [T],
  whole: Region,
  part: Region,
) -> Bool {
  is_unchanged(
    saved, current, whole.saved.start, whole.current.start, part.saved.start, part.current.start,
  )
    and is_unchanged(
      saved, current, part.saved.end, part.current.end, whole.saved.end, whole.current.end,
    )
}

// Whether all that's between two pairs of positions, apart from some blocks, is unchanged.
pub spec fn blocks_cover<T: Exact + Equal>(
  saved: [T],
  current: [T],
  blocks: [Block],
  saved_start: Int,
  current_start: Int,
  saved_end: Int,
  current_end: Int,
) -> Bool {
  (every block in blocks {
    saved_start <= block.saved.start
      and block.saved.end <= saved_end
      and current_start <= block.current.start
      and block.current.end <= current_end
  })
    and every i in 0..=blocks.size {
      is_unchanged(
        saved,
        current,
        if i == 0 { saved_start } else { blocks[i - 1].saved.end },
        if i == 0 { current_start } else { blocks[i - 1].current.end },
        if i == blocks.size { saved_end } else { blocks[i].saved.start },
        if i == blocks.size { current_end } else { blocks[i].current.start },
      )
    }
}

pub spec fn is_ordered(blocks: [Block]) -> Bool {
  (every block in blocks { has_items(block.region()) }) and every j in 0..blocks.size {
    every i in 0..j { is_before(blocks[i].region(), blocks[j].region()) }
  }
}

// Whether the blocks could be those of two lists, with as many items between them in each.
pub spec fn are_aligned(blocks: [Block]) -> Bool {
  every i, block in blocks {
    lead = if i == 0 { 0 } else { blocks[i - 1].current.end - blocks[i - 1].saved.end }
    block.current.start - block.saved.start == lead
      and max(block.saved.end, block.current.end) <= Size.max_items()
  }
}

// Whether the blocks are in order and apart, and the copies are the same everywhere else.
pub spec fn describes<T: Exact + Equal>(saved: [T], current: [T], blocks: [Block]) -> Bool {
  is_ordered(blocks) and blocks_cover(saved, current, blocks, 0, 0, saved.size, current.size)
}

// The same, but only of what's outside a stretch. This is what still holds after an edit.
pub spec fn describes_outside<T: Exact + Equal>(
  saved: [T],
  current: [T],
  blocks: [Block],
  stretch: Stretch,
) -> Bool {
  region = stretch.region
  if stretch.blocks.end > blocks.size { return false }
  earlier = blocks[..stretch.blocks.start]
  later = blocks[stretch.blocks.end..]
  region.saved.end <= saved.size
    and region.current.end <= current.size
    and is_ordered(earlier)
    and is_ordered(later)
    and (every block in earlier { is_before(block.region(), region) })
    and (every block in later { is_before(region, block.region()) })
    and blocks_cover(saved, current, earlier, 0, 0, region.saved.start, region.current.start)
    and blocks_cover(
      saved, current, later, region.saved.end, region.current.end, saved.size, current.size,
    )
}

// Whether `after` is `before` with blocks for the regions that were found in a stretch, in place of
// those that it held.
pub spec fn is_installed(before: [Block], outcome: Outcome, after: [Block]) -> Bool {
  held = outcome.stretch.blocks
  found = outcome.found
  held.end <= before.size
    and after.size == before.size - (held.end - held.start) + found.size
    and after[..held.start] == before[..held.start]
    and after[held.start + found.size..] == before[held.end..]
    and every i, region in found {
      block = after[held.start + i]
      block.region() == region and block.is_coarse == outcome.is_coarse
    }
}

// Whether a stretch has all of a narrower one, and reaches just far enough to have all of each
// block that it has gained.
pub spec fn is_widening(blocks: [Block], narrow: Stretch, wide: Stretch) -> Bool {
  is_inside(narrow.region, wide.region)
    and wide.blocks.start <= narrow.blocks.start
    and narrow.blocks.end <= wide.blocks.end
    and wide.blocks.end <= blocks.size
    and start_of(wide.region) == start_of(
      if wide.blocks.start == narrow.blocks.start {
        narrow.region
      } else {
        blocks[wide.blocks.start].region()
      }
    )
    and end_of(wide.region) == end_of(
      if wide.blocks.end == narrow.blocks.end {
        narrow.region
      } else {
        blocks[wide.blocks.end - 1].region()
      }
    )
    and every i, block in blocks {
      if wide.blocks.start <= i < narrow.blocks.start or narrow.blocks.end <= i < wide.blocks.end {
        is_inside(block.region(), wide.region)
      }
    }
}

spec fn start_of(region: Region) -> (Size, Size) { (region.saved.start, region.current.start) }

spec fn end_of(region: Region) -> (Size, Size) { (region.saved.end, region.current.end) }
