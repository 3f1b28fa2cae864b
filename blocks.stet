// The list of changed blocks, and how an edit's position maps onto it. Nothing here reads an item.
//
// The blocks are in order, and there's at least one unchanged item between any two of them.

import ./regions { Region, Side, Span }
import ./proofs/coverage { are_aligned, is_before, is_ordered, is_widening }

// Names a block for as long as it lasts. A diff never uses an id for a second block.
pub data BlockId { number: Size }

// The items at `current` stand where the saved copy has those at `saved`. For added items `saved`
// is empty, and for removed ones `current` is.
//
// A coarse block was too large to compare, so it may include items that haven't changed.
pub data Block { id: BlockId, saved: Span, current: Span, is_coarse: Bool }

internal fn Block.of(id: BlockId, region: Region, is_coarse: Bool) -> Block {
  Block { id, saved: region.saved, current: region.current, is_coarse }
}

pub fn Block.region(self) -> Region { Region { saved: @saved, current: @current } }

pub fn Block.on(self, side: Side) -> edit Span {
  match side {
    :saved => @saved
    :current => @current
  }
}

// A region whose two ends are anchored in unchanged items, or are the ends of the copies. It holds
// the blocks whose indexes are in `blocks`, and touches no others.
pub data Stretch { region: Region, blocks: Span }

const few_blocks = 7

// Returns the indexes of the blocks that overlap a span, or have no item between them and it.
internal fn touching(blocks: [Block], side: Side, span: Span) -> Span {
  proved require is_ordered(blocks)
  claim are_those_touching(blocks, result, side, span)

  first = blocks.partition_point(block => block.on(side).end < span.start)

  // An edit or a screen seldom touches many blocks, which spares most of a second search.
  is_few = blocks.get(first + few_blocks) is some(block) and block.on(side).start > span.end
  candidates = if is_few { blocks[first..first + few_blocks] } else { blocks[first..] }
  count = candidates.partition_point(block => block.on(side).start <= span.end)
  Span { start: first, end: first + count }
}

// Returns the smallest stretch that holds a span of one copy.
internal fn stretch_around(blocks: [Block], side: Side, span: Span) -> Stretch {
  proved require is_ordered(blocks), are_aligned(blocks), span.end <= Size.max_items()
  claim are_those_touching(blocks, result.blocks, side, span)
  claim result.region.on(side).start
    == if result.blocks.is_empty() {
      span.start
    } else {
      min(span.start, blocks[result.blocks.start].on(side).start)
    }

  claim result.region.on(side).end
    == if result.blocks.is_empty() {
      span.end
    } else {
      max(span.end, blocks[result.blocks.end - 1].on(side).end)
    }

  touched = touching(blocks, side, span)
  var start = span.start, end = span.end
  if not touched.is_empty() {
    start = min(start, blocks[touched.start].on(side).start)
    end = max(end, blocks[touched.end - 1].on(side).end)
  }

  lead_before = lead_after(blocks, touched.start)
  lead = lead_after(blocks, touched.end)
  region = match side {
    :saved => Region.of(start, end, start + lead_before, end + lead)
    :current => Region.of(start - lead_before, end - lead, start, end)
  }

  Stretch { region, blocks: touched }
}

// Returns a stretch with all the blocks on either side of it taken in.
internal fn stretch_of_all(blocks: [Block], stretch: Stretch) -> Stretch {
  proved require stretch.blocks.end <= blocks.size
  proved require is_ordered(blocks[..stretch.blocks.start]),
    is_ordered(blocks[stretch.blocks.end..])
  proved require every i, block in blocks {
    (i >= stretch.blocks.start or is_before(block.region(), stretch.region))
      and (i < stretch.blocks.end or is_before(stretch.region, block.region()))
  }

  claim is_widening(blocks, stretch, result)
  claim result.blocks.start == 0 and result.blocks.end == blocks.size

  first = if stretch.blocks.start > 0 { blocks[0].region() } else { stretch.region }
  last = if stretch.blocks.end < blocks.size {
    blocks[blocks.size - 1].region()
  } else {
    stretch.region
  }

  Stretch { region: first.through(last), blocks: Span { start: 0, end: blocks.size } }
}

// How much further on an unchanged item is in the current copy than in the saved one, if `count`
// blocks come before it.
fn lead_after(blocks: [Block], count: Size) -> Int {
  proved require count <= blocks.size

  if count == 0 { 0 } else { blocks[count - 1].current.end - blocks[count - 1].saved.end }
}

// Makes room for an edit inside a stretch that added `growth` items to one copy.
internal fn make_room(edit blocks: List<Block>, edit stretch: Stretch, side: Side, growth: Int) {
  proved require stretch.blocks.end <= blocks.size
  proved require can_move(stretch.region.on(side).end, growth)
  proved require stretch.region.on(side).start <= stretch.region.on(side).end + growth
  proved require every block in blocks[stretch.blocks.end..] {
    can_move(block.on(side).start, growth) and can_move(block.on(side).end, growth)
  }

  claim stretch.blocks == old stretch.blocks
  claim stretch.region.on(side.other()) == (old stretch).region.on(side.other())
  claim stretch.region.on(side).start == (old stretch).region.on(side).start
  claim stretch.region.on(side).end == (old stretch).region.on(side).end + growth
  claim are_moved(old blocks, blocks, stretch.blocks.end, side, growth)

  if growth == 0 { return }
  stretch.region.on(side).end += growth
  match side {
    :saved => shift_all(edit blocks[stretch.blocks.end..], :saved, growth)
    :current => shift_all(edit blocks[stretch.blocks.end..], :current, growth)
  }
}

// With a loop for each direction, only one end of a span has to be tested.
inline fn shift_all(edit blocks: [Block], side: Side, distance: Int) {
  if distance > 0 {
    lines: Size = distance
    for edit block in blocks {
      block.on(side).end += lines
      block.on(side).start += lines
    }
  } else {
    lines: Size = -distance
    for edit block in blocks {
      block.on(side).start -= lines
      block.on(side).end -= lines
    }
  }
}

spec fn can_move(position: Int, distance: Int) -> Bool {
  0 <= position + distance <= Size.largest()
}

// Whether a block is the same as another, but for being `distance` further on in one copy.
pub spec fn is_moved(before: Block, after: Block, side: Side, distance: Int) -> Bool {
  after.id == before.id
    and after.is_coarse == before.is_coarse
    and after.on(side.other()) == before.on(side.other())
    and after.on(side).start == before.on(side).start + distance
    and after.on(side).end == before.on(side).end + distance
}

// Whether the blocks from `first` on have moved in that way, and the others are as they were.
pub spec fn are_moved(
  before: [Block],
  after: [Block],
  first: Int,
  side: Side,
  distance: Int,
) -> Bool {
  after.size == before.size and every i, block in after {
    is_moved(before[i], block, side, if i < first { 0 } else { distance })
  }
}

// Whether the blocks before those in `indexes` are just the ones that end before a span, and the
// blocks after them are just the ones that start after it.
pub spec fn are_those_touching(blocks: [Block], indexes: Span, side: Side, span: Span) -> Bool {
  indexes.end <= blocks.size and every i, block in blocks {
    (i < indexes.start) == (block.on(side).end < span.start)
      and (i >= indexes.end) == (block.on(side).start > span.end)
  }
}
