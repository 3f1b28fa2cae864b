// The three steps by which an edit keeps the blocks true: a stretch is opened, its items are
// edited, and it's closed again around new blocks. The later lemmas tie that to the report, and
// the last two are for `recompare_all`.

import ../blocks { Block, Stretch, are_moved, are_those_touching, stretch_around }
import ../identity { are_alike, are_apart, keeps_blocks_outside }
import ../recompare { Outcome }
import ../regions { Region, Side, Span }
import ./bounds {
  are_tight, blocks_in, coarse_count, item_count, start_at_changes, total_count, touches,
}
import ./coverage {
  blocks_cover, covers, describes, describes_outside, is_before, is_inside, is_installed,
  is_ordered, is_unchanged, is_widening,
}

pub proof fn opened<T: Exact + Equal>(
  saved: [T],
  current: [T],
  blocks: [Block],
  side: Side,
  span: Span,
) {
  spec stretch = stretch_around(blocks, side, span)

  require describes(saved, current, blocks), max(saved.size, current.size) <= Size.max_items()
  require span.end <= if side == :saved { saved.size } else { current.size }

  claim describes_outside(saved, current, blocks, stretch)
  claim stretch.region.on(side).start <= span.start and span.end <= stretch.region.on(side).end
  claim every i in stretch.blocks.start..stretch.blocks.end {
    is_inside(blocks[i].region(), stretch.region)
  }

  claim every i, block in blocks {
    if block.on(side) == span {
      stretch.region == block.region() and stretch.blocks.start == i and stretch.blocks.end == i + 1
    }
  }

  spec held = stretch.blocks
  spec region = stretch.region
  prove held.end <= blocks.size
  prove every block in blocks[..held.start] { is_before(block.region(), region) }
  prove every block in blocks[held.end..] { is_before(region, block.region()) }
  prove region.saved.end <= saved.size and region.current.end <= current.size
  prove blocks_cover(
    saved,
    current,
    blocks[..held.start],
    0,
    0,
    region.saved.start,
    region.current.start,
  )
  prove blocks_cover(
    saved,
    current,
    blocks[held.end..],
    region.saved.end,
    region.current.end,
    saved.size,
    current.size,
  )
}

// The copies after an edit have the same items before and after the stretch as they had.
pub proof fn edited<T: Exact + Equal>(
  saved: [T],
  current: [T],
  blocks: [Block],
  stretch: Stretch,
  new_saved: [T],
  new_current: [T],
  moved: [Block],
  new_stretch: Stretch,
) {
  spec was = stretch.region
  spec now = new_stretch.region
  spec held = stretch.blocks

  require describes_outside(saved, current, blocks, stretch)
  require start_at_changes(saved, current, blocks)
  require new_stretch.blocks == held, moved.size == blocks.size
  require now.saved.start == was.saved.start, now.current.start == was.current.start
  require now.saved.end <= new_saved.size, now.current.end <= new_current.size
  require new_saved[..now.saved.start] == saved[..was.saved.start]
  require new_current[..now.current.start] == current[..was.current.start]
  require new_saved[now.saved.end..] == saved[was.saved.end..]
  require new_current[now.current.end..] == current[was.current.end..]
  require moved[..held.start] == blocks[..held.start]
  require every i in held.end..blocks.size {
    moved[i].is_coarse == blocks[i].is_coarse
      and moved[i].saved.start - blocks[i].saved.start == now.saved.end - was.saved.end
      and moved[i].saved.end - blocks[i].saved.end == now.saved.end - was.saved.end
      and moved[i].current.start - blocks[i].current.start == now.current.end - was.current.end
      and moved[i].current.end - blocks[i].current.end == now.current.end - was.current.end
  }

  claim describes_outside(new_saved, new_current, moved, new_stretch)
  claim start_at_changes(new_saved, new_current, moved[..held.start])
  claim start_at_changes(new_saved, new_current, moved[held.end..])
}

pub proof fn closed<T: Exact + Equal>(
  saved: [T],
  current: [T],
  blocks: [Block],
  outcome: Outcome,
  installed: [Block],
  steady: Side,
) {
  spec held = outcome.stretch.blocks
  spec region = outcome.stretch.region
  spec now = installed[held.start..held.start + outcome.found.size]

  require describes_outside(saved, current, blocks, outcome.stretch)
  require start_at_changes(saved, current, blocks[..held.start])
  require start_at_changes(saved, current, blocks[held.end..])
  require covers(saved, current, outcome.stretch.region, outcome.found)
  require outcome.is_coarse or are_tight(saved, current, outcome.found)
  require is_installed(blocks, outcome, installed)

  claim describes(saved, current, installed)
  claim if installed.size == 0 { saved == current }
  claim start_at_changes(saved, current, installed)
  claim blocks_in(installed, region, steady) == now
  claim blocks_cover(
    saved, current, now, region.saved.start, region.current.start, region.saved.end,
    region.current.end,
  )

  prove is_ordered(installed)
  held_blocks(installed, held.start, held.start + outcome.found.size, region, steady)
}

// The blocks that a report's stretch touches are those that the code found by their indexes.
pub proof fn held_blocks(blocks: [Block], first: Int, end: Int, stretch: Region, steady: Side) {
  require 0 <= first <= end <= blocks.size
  require every i, block in blocks {
    touches(block.on(steady), stretch.on(steady)) == (first <= i < end)
  }

  claim blocks_in(blocks, stretch, steady) == blocks[first..end]

  prove blocks_in(blocks[..first], stretch, steady) == []
  prove blocks_in(blocks[end..], stretch, steady) == []
}

// Putting blocks that aren't coarse in place of one that was leaves fewer coarse ones.
pub proof fn fewer_coarse(blocks: [Block], outcome: Outcome, installed: [Block], index: Int) {
  spec held = outcome.stretch.blocks

  require is_installed(blocks, outcome, installed), not outcome.is_coarse
  require held.start <= index < held.end

  claim if blocks[index].is_coarse { coarse_count(installed) < coarse_count(blocks) }
}

// The stretch that was opened for an edit, and then maybe widened, still holds just the blocks that
// it touches in the copy that wasn't edited. Moving them has changed nothing that their ids rest
// on.
pub proof fn still_held<T: Exact + Equal>(
  saved: [T],
  current: [T],
  blocks: [Block],
  opened: Stretch,
  moved: [Block],
  narrow: Stretch,
  wide: Stretch,
  side: Side,
  growth: Int,
) {
  spec held = wide.blocks
  spec steady = side.other()

  require is_ordered(blocks), are_moved(blocks, moved, opened.blocks.end, side, growth)
  require every i in opened.blocks.start..opened.blocks.end {
    i < blocks.size and is_inside(blocks[i].region(), opened.region)
  }

  require narrow.blocks == opened.blocks, narrow.region.on(steady) == opened.region.on(steady)
  require is_widening(moved, narrow, wide), describes_outside(saved, current, moved, wide)

  claim are_those_touching(blocks, held, steady, wide.region.on(steady))
  claim blocks_in(blocks, wide.region, steady) == blocks[held.start..held.end]
  claim are_alike(blocks[held.start..held.end], moved[held.start..held.end], steady)
  claim are_apart(moved[held.start..held.end], steady)

  held_blocks(blocks, held.start, held.end, wide.region, steady)
}

// The blocks that a stretch doesn't touch are those that `make_room` and `install` only moved.
pub proof fn kept_outside(
  blocks: [Block],
  moved: [Block],
  first_moved: Int,
  outcome: Outcome,
  installed: [Block],
  side: Side,
  growth: Int,
) {
  spec held = outcome.stretch.blocks
  spec steady = side.other()

  require are_moved(blocks, moved, first_moved, side, growth), held.start <= first_moved <= held.end
  require is_installed(moved, outcome, installed)
  require every part in outcome.found { is_inside(part, outcome.stretch.region) }
  require are_those_touching(blocks, held, steady, outcome.stretch.region.on(steady))

  claim keeps_blocks_outside(blocks, installed, outcome.stretch.region, side, growth)
}

// The parts of a region have no more items than it has.
pub proof fn no_larger<T: Exact + Equal>(saved: [T], current: [T], whole: Region, parts: [Region]) {
  require covers(saved, current, whole, parts)

  claim total_count(parts) <= item_count(whole)

  prove every i in 0..parts.size {
    total_count(parts[..i + 1])
      <= parts[i].saved.end - whole.saved.start + parts[i].current.end - whole.current.start
  }
}

// The parts of one region, and those of the region just after it, account for the two together and
// for any unchanged items that follow them.
pub proof fn appended<T: Exact + Equal>(
  saved: [T],
  current: [T],
  first: Region,
  first_parts: [Region],
  second: Region,
  second_parts: [Region],
  both: Region,
) {
  require covers(saved, current, first, first_parts), covers(saved, current, second, second_parts)
  require first.saved.end == second.saved.start, first.current.end == second.current.start
  require both.saved.start == first.saved.start, both.current.start == first.current.start
  require is_unchanged(
    saved, current, second.saved.end, second.current.end, both.saved.end, both.current.end,
  )
  require every earlier in first_parts {
    every later in second_parts { is_before(earlier, later) }
  }

  claim covers(saved, current, both, first_parts + second_parts)
}
