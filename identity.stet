// Decides which of a stretch's new blocks carry on its old ones, and says what became of each.

import ./blocks { Block, BlockId, is_moved }
import ./recompare { Outcome }
import ./regions { Region, Side }

// What happened to one block. A block's size is the number of its items in both copies together.
pub type Event =
  | appeared(Block)
  | vanished(BlockId)
  | grew(Block)
  | shrank(Block)
  | updated(Block)  // It has the same size, but its items, place or coarseness may have changed.
  | split(piece: Block, origin: BlockId)  // `piece` is new. The first piece is still `origin`.
  | merged(gone: BlockId, into: BlockId)

pub data Succession { blocks: List<Block> = [], events: List<Event> = [] }

// Gives an id to each region that was found in place of the `previous` blocks. A region takes the
// id of the first block that it touches, unless an earlier region has. They're matched by their
// spans on the `steady` side, which has to be one that wasn't edited in between.
pub fn succeed(
  previous: [Block],
  outcome: Outcome,
  steady: Side,
  edit next_id: BlockId,
) -> Succession {
  proved require has_own_ids(previous, next_id)
  claim has_own_ids(result.blocks, next_id)
  claim reuses_no_id(previous, old next_id, result.blocks, next_id)
  claim result.blocks.size == outcome.found.size
  claim every i, block in result.blocks { block.region() == outcome.found[i] }
  claim every block in result.blocks { block.is_coarse == outcome.is_coarse }

  var next = Succession {}
  var at: Size = 0           // The previous blocks before this one have had their events.
  var heir: BlockId? = none  // The latest id that was carried on.
  for region in outcome.found {
    invariant reuses_no_id(previous[..at], old next_id, next.blocks, next_id)

    span = region.on(steady)
    while at < previous.size and previous[at].on(steady).end < span.start {
      next.events.push(:vanished(previous[at].id))
      at += 1
    }

    if at < previous.size and previous[at].on(steady).start <= span.end {
      block = Block.of(previous[at].id, region, outcome.is_coarse)
      next.blocks.push(block)
      next.events.push(resized(previous[at], block))
      heir = block.id
      at += 1
      while at < previous.size and previous[at].on(steady).start <= span.end {
        next.events.push(:merged(previous[at].id, block.id))
        at += 1
      }
    } else {
      block = Block.of(next_id, region, outcome.is_coarse)
      next_id.number += 1
      next.blocks.push(block)
      if heir is some(origin) and previous[at - 1].on(steady).end >= span.start {
        next.events.push(:split(block, origin))
      } else {
        next.events.push(:appeared(block))
      }
    }
  }

  for block in previous[at..] { next.events.push(:vanished(block.id)) }
  next
}

fn resized(before: Block, after: Block) -> Event {
  growth = after.region().size() - before.region().size()
  if growth > 0 { :grew(after) } else if growth < 0 { :shrank(after) } else { :updated(after) }
}

pub spec fn has_own_ids(blocks: [Block], next_id: BlockId) -> Bool {
  (every block in blocks { block.id.number < next_id.number }) and every j in 0..blocks.size {
    every i in 0..j { blocks[i].id != blocks[j].id }
  }
}

// Whether each id after a change was either in use just before it, or had never been given out.
pub spec fn reuses_no_id(
  before: [Block],
  first_new: BlockId,
  after: [Block],
  next_id: BlockId,
) -> Bool {
  first_new.number <= next_id.number and every block in after {
    block.id.number >= first_new.number or any earlier in before { earlier.id == block.id }
  }
}

// Whether the blocks before a stretch are untouched, and those after it have only moved by the
// `growth` of the `edited` copy. The other copy's positions say where they are, since it's the same
// before and after.
pub spec fn keeps_blocks_outside(
  before: [Block],
  after: [Block],
  stretch: Region,
  edited: Side,
  growth: Int,
) -> Bool {
  steady = edited.other()
  added = after.size - before.size
  every i, block in before {
    (if block.on(steady).end < stretch.on(steady).start { i < after.size and after[i] == block })
      and if block.on(steady).start > stretch.on(steady).end {
        i + added >= 0 and is_moved(block, after[i + added], edited, growth)
      }
  }
}
