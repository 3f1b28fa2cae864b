// Decides which of a stretch's new blocks carry on its old ones, and says what became of each.

import ./blocks { Block, BlockId, is_moved }
import ./recompare { Outcome }
import ./regions { Region, Side }
import ./proofs/bounds { blocks_in, item_count, touches }
import ./proofs/coverage { are_in_order }
import ./proofs/event_rules { are_complete, are_true, have_vanished, is_true, tell_so_far, told }

// What happened to one block. A block's size is the number of its items in both copies together.
pub type Event =
  | appeared(Block)
  | vanished(BlockId)
  | grew(Block)
  | shrank(Block)
  | updated(Block)  // It has the same size, but its items, place or coarseness may have changed.
  | split(piece: Block, origin: BlockId)  // `piece` is new. The first piece is still `origin`.
  | merged(gone: BlockId, into: BlockId)

pub data Succession { blocks: List<Block> = [], events: List<Event> = [] }

// Gives an id to each region that was found in place of the `previous` blocks. A region takes the
// id of the first block that it touches and no earlier region does. They're matched by their
// spans on the `steady` side, which has to be one that wasn't edited in between.
internal fn succeed(
  previous: [Block],
  outcome: Outcome,
  steady: Side,
  edit next_id: BlockId,
) -> Succession {
  proved require has_own_ids(previous, next_id)
  proved require are_apart(previous, steady), are_in_order(outcome.found)
  claim keeps_ids(previous, result.blocks, steady)
  claim are_complete(result.events, previous, result.blocks)
  claim are_true(result.events, previous, result.blocks, steady)
  claim if outcome.found.is_empty() { have_vanished(result.events, previous) }
  claim has_own_ids(result.blocks, next_id)
  claim reuses_no_id(previous, old next_id, result.blocks, next_id)
  claim result.blocks.size == outcome.found.size
  claim every i, block in result.blocks { block.region() == outcome.found[i] }
  claim every block in result.blocks { block.is_coarse == outcome.is_coarse }

  var next = Succession {}
  var at: Size = 0           // The previous blocks before this one have had their events.
  var heir: BlockId? = none  // The latest id that was carried on.
  spec found = outcome.found
  for done, region in outcome.found {
    invariant reuses_no_id(previous[..at], old next_id, next.blocks, next_id)
    invariant keeps_ids(previous, next.blocks, steady)
    invariant tell_so_far(next.events, previous, at, next.blocks, found, steady)
    invariant if at > 0
        and previous[at - 1].on(steady).end > end_of_first(next.blocks, done, steady) {
      any now in next.blocks { heir == now.id and meet(previous[at - 1], now, steady) }
    }

    invariant every i, block in previous {
      (i < at) == (block.on(steady).start <= end_of_first(next.blocks, done, steady))
    }

    span = region.on(steady)
    spec floor = end_of_first(next.blocks, done, steady)
    prove floor < span.start
    spec first = at
    while at < previous.size and previous[at].on(steady).end < span.start {
      invariant tell_so_far(next.events, previous, at, next.blocks, found, steady)
      invariant at == first or (at > first and previous[at - 1].on(steady).end < span.start)
      invariant every i, block in previous {
        if i < at {
          block.on(steady).start <= floor or block.on(steady).end < span.start
        } else {
          block.on(steady).start > floor
        }
      }

      proof told(next, :vanished(previous[at].id), previous, at, found, steady)
      next.events.push(:vanished(previous[at].id))
      at += 1
    }

    if at < previous.size and previous[at].on(steady).start <= span.end {
      block = Block.of(previous[at].id, region, outcome.is_coarse)
      prove has_right_id(previous, block, floor, steady)
      proof one_more_id(previous, next.blocks, block, steady)
      proof told(next, resized(previous[at], block), previous, at, found, steady)
      next.blocks.push(block)
      next.events.push(resized(previous[at], block))
      heir = block.id
      at += 1
      while at < previous.size and previous[at].on(steady).start <= span.end {
        invariant every i in 0..at { previous[i].on(steady).start <= span.end }
        invariant tell_so_far(next.events, previous, at, next.blocks, found, steady)
        invariant at > 0 and meet(previous[at - 1], block, steady)

        proof told(next, :merged(previous[at].id, block.id), previous, at, found, steady)
        next.events.push(:merged(previous[at].id, block.id))
        at += 1
      }
    } else {
      block = Block.of(next_id, region, outcome.is_coarse)
      prove has_right_id(previous, block, floor, steady)
      proof one_more_id(previous, next.blocks, block, steady)
      next_id.number += 1
      event: Event = if heir is some(origin) and previous[at - 1].on(steady).end >= span.start {
        :split(block, origin)
      } else {
        :appeared(block)
      }

      proof told(next, event, previous, at, found, steady)
      next.blocks.push(block)
      next.events.push(event)
    }

    prove end_of_first(next.blocks, done + 1, steady) == span.end
  }

  for i in at..previous.size {
    invariant tell_so_far(next.events, previous, i, next.blocks, found, steady)
    invariant if found.is_empty() { have_vanished(next.events, previous[..i]) }

    proof told(next, :vanished(previous[i].id), previous, i, found, steady)
    next.events.push(:vanished(previous[i].id))
  }

  next
}

fn resized(before: Block, after: Block) -> Event {
  growth = after.region().size() - before.region().size()
  if growth > 0 { :grew(after) } else if growth < 0 { :shrank(after) } else { :updated(after) }
}

pub spec fn has_own_ids(blocks: [Block], next_id: BlockId) -> Bool {
  (every block in blocks { block.id.number < next_id.number }) and every j in 0..blocks.size {
    every i in 0..j { blocks[i].id != blocks[j].id }
  }
}

// Whether each id after a change was either in use just before it, or had never been given out.
pub spec fn reuses_no_id(
  before: [Block],
  first_new: BlockId,
  after: [Block],
  next_id: BlockId,
) -> Bool {
  first_new.number <= next_id.number and every block in after {
    block.id.number >= first_new.number or any earlier in before { earlier.id == block.id }
  }
}

// Whether the blocks before a stretch are untouched, and those after it have only moved by the
// `growth` of the `edited` copy, and no others are outside it. The other copy's positions say where
// they are, since it's the same before and after.
pub spec fn keeps_blocks_outside(
  before: [Block],
  after: [Block],
  stretch: Region,
  edited: Side,
  growth: Int,
) -> Bool {
  steady = edited.other()
  added = after.size - before.size
  span = stretch.on(steady)
  (every i, block in before {
    (if block.on(steady).end < span.start { i < after.size and after[i] == block })
      and if block.on(steady).start > span.end {
        i + added >= 0 and is_moved(block, after[i + added], edited, growth)
      }
  })
    and every i, block in after {
      (if block.on(steady).end < span.start { i < before.size and before[i] == block })
        and if block.on(steady).start > span.end {
          i - added >= 0 and is_moved(before[i - added], block, edited, growth)
        }
    }
}

// Whether some blocks are in order in the `steady` copy, with an item between any two.
pub spec fn are_apart(blocks: [Block], steady: Side) -> Bool {
  every j in 0..blocks.size {
    every i in 0..j { blocks[i].on(steady).end < blocks[j].on(steady).start }
  }
}

// Whether two blocks overlap or touch in the `steady` copy.
pub spec fn meet(one: Block, other: Block, steady: Side) -> Bool {
  touches(one.on(steady), other.on(steady))
}

// Whether an old block passes into a new one, by meeting it and none before it. Those end at
// `floor`.
spec fn passes_into(was: Block, now: Block, floor: Int, steady: Side) -> Bool {
  meet(was, now, steady) and was.on(steady).start > floor
}

// Where the first `count` blocks end. If there are none, that's before any block's start.
spec fn end_of_first(blocks: [Block], count: Int, steady: Side) -> Int {
  if 0 < count <= blocks.size { blocks[count - 1].on(steady).end } else { -1 }
}

// Whether a block has the id of the first old one that passed into it, or else none of theirs.
spec fn has_right_id(before: [Block], now: Block, floor: Int, steady: Side) -> Bool {
  opaque
  every i, was in before {
    is_first = i == 0 or not passes_into(before[i - 1], now, floor, steady)
    (was.id == now.id) == (passes_into(was, now, floor, steady) and is_first)
  }
}

// Whether that's so of each of the new blocks.
pub spec fn keeps_ids(before: [Block], after: [Block], steady: Side) -> Bool {
  opaque

  every j, now in after {
    has_right_id(before, now, end_of_first(after, j, steady), steady)
  }
}

// The same, of just the blocks in a stretch.
pub spec fn keeps_ids_in(stretch: Region, before: [Block], after: [Block], steady: Side) -> Bool {
  keeps_ids(blocks_in(before, stretch, steady), blocks_in(after, stretch, steady), steady)
}

// Whether two lists have the same blocks, but for where they are in the copy that was edited.
pub spec fn are_alike(these: [Block], those: [Block], steady: Side) -> Bool {
  these.size == those.size and every i, block in these {
    block.id == those[i].id
      and block.on(steady) == those[i].on(steady)
      and item_count(block.region()) == item_count(those[i].region())
  }
}

// It makes no difference that `succeed` is given the old blocks after they've moved.
pub proof fn moving_is_ignored(
  before: [Block],
  moved: [Block],
  after: [Block],
  events: [Event],
  steady: Side,
) {
  require are_alike(before, moved, steady), keeps_ids(moved, after, steady)
  require are_complete(events, moved, after), are_true(events, moved, after, steady)

  claim keeps_ids(before, after, steady)
  claim are_complete(events, before, after) and are_true(events, before, after, steady)

  prove every event in events { is_true(event, before, after, steady) }
}

// A block that has the same span as an old one has its id.
pub proof fn staying_keeps_id(before: [Block], after: [Block]) {
  require are_apart(before, :saved), are_apart(after, :saved), keeps_ids(before, after, :saved)

  claim every was in before {
    every now in after {
      if now.saved == was.saved { now.id == was.id }
    }
  }
}

proof fn one_more_id(before: [Block], after: [Block], block: Block, steady: Side) {
  require keeps_ids(before, after, steady)
  require has_right_id(before, block, end_of_first(after, after.size, steady), steady)

  claim keeps_ids(before, after + [block], steady)
}
