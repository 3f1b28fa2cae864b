// Decides which of a stretch's new blocks carry on its old ones, and says what became of each.

import ./blocks { Block, BlockId }
import ./recompare { Outcome }
import ./regions { Side }

// What happened to one block. A block's size is the number of its items in both copies together.
pub type Event =
  | appeared(Block)
  | vanished(BlockId)
  | grew(Block)
  | shrank(Block)
  | updated(Block)  // It has the same size, but its items, place or coarseness may have changed.
  | split(piece: Block, origin: BlockId)  // `piece` is new. The first piece is still `origin`.
  | merged(gone: BlockId, into: BlockId)

pub data Succession { blocks: List<Block> = [], events: List<Event> = [] }

// Gives an id to each region that was found in place of the `previous` blocks. A region takes the
// id of the first block that it touches, unless an earlier region has. They're matched by their
// spans on the `steady` side, which has to be one that wasn't edited in between.
pub fn succeed(
  previous: [Block],
  outcome: Outcome,
  steady: Side,
  edit next_id: BlockId,
) -> Succession {
  claim result.blocks.size == outcome.found.size
  claim every i, block in result.blocks { block.region() == outcome.found[i] }

  var next = Succession {}
  var at: Size = 0           // The previous blocks before this one have had their events.
  var heir: BlockId? = none  // The latest id that was carried on.
  for index, region in outcome.found {
    invariant next.blocks.size == index
    invariant every i, block in next.blocks { block.region() == outcome.found[i] }

    span = region.on(steady)
    while at < previous.size and previous[at].on(steady).end < span.start {
      next.events.push(:vanished(previous[at].id))
      at += 1
    }

    if at < previous.size and previous[at].on(steady).start <= span.end {
      block = Block.of(previous[at].id, region, outcome.is_coarse)
      next.blocks.push(block)
      next.events.push(resized(previous[at], block))
      heir = block.id
      at += 1
      while at < previous.size and previous[at].on(steady).start <= span.end {
        next.events.push(:merged(previous[at].id, block.id))
        at += 1
      }
    } else {
      block = Block.of(next_id, region, outcome.is_coarse)
      next_id.number += 1
      next.blocks.push(block)
      if heir is some(origin) and previous[at - 1].on(steady).end >= span.start {
        next.events.push(:split(block, origin))
      } else {
        next.events.push(:appeared(block))
      }
    }
  }

  for block in previous[at..] { next.events.push(:vanished(block.id)) }
  next
}

fn resized(before: Block, after: Block) -> Event {
  growth = after.region().size() - before.region().size()
  if growth > 0 { :grew(after) } else if growth < 0 { :shrank(after) } else { :updated(after) }
}
