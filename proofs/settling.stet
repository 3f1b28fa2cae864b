// The terms and the lemmas for the proofs in settling.stet.

part of settling

// Whether there's just one section, which is a stretch with no change.
spec fn is_cleared(sections: [Section]) -> Bool {
  sections is [:edited(outcome, _, _)] and outcome.found.is_empty()
}

// Whether some blocks account for every difference before a place.
spec fn reach<T: Exact + Equal>(saved: [T], current: [T], blocks: [Block], end: Place) -> Bool {
  is_ordered(blocks)
    and blocks_cover(saved, current, blocks, 0, 0, end.saved, end.current)
    and start_at_changes(saved, current, blocks)
}

// What `settle` knows of the stretches, when it has come to a place.
spec fn lie_before(stretches: [StretchReport], batch: Batch, end: Place) -> Bool {
  are_separate(stretches)
    and (every stretch in stretches {
      stretch.region.saved.end <= end.saved and stretch.region.current.end <= end.current
    })
    and shift_for(batch, end.edits) == if stretches.last() is some(last) { last.shift } else { 0 }
}

// Whether a section is the next after a place, up to which there are these blocks and stretches.
spec fn is_next<T: Exact + Equal>(
  saved: [T],
  current: [T],
  batch: Batch,
  from: Place,
  section: Section,
  blocks: [Block],
  stretches: [StretchReport],
) -> Bool {
  start = start_place(section)
  is_sound(saved, current, batch, section)
    and is_gap(saved, current, from, start)
    and (from.saved < start.saved or (blocks.size == 0 and stretches.size == 0))
    and from.blocks <= batch.blocks.size
    and from.edits <= batch.made.size
    and reach(saved, current, blocks, from)
    and lie_before(stretches, batch, from)
    and hold_edits(stretches, batch.side, batch.made[..from.edits])
    and keeps_blocks_between(batch.blocks[..from.blocks], blocks, stretches, batch.side)
    and are_recompared(saved, current, batch.blocks, blocks, stretches, batch.side, batch.budget)
}

proof fn one_more_kept<T: Exact + Equal>(
  saved: [T],
  current: [T],
  batch: Batch,
  from: Place,
  section: Section,
  blocks: [Block],
  stretches: [StretchReport],
  kept: Block,
) {
  spec to = end_place(section)

  require is_ordered(batch.blocks), is_next(saved, current, batch, from, section, blocks, stretches)
  require section is :moved(_, _, _), kept.region() == section.region()
  require batch.blocks.get(from.blocks) is some(was)
    and kept.id == was.id
    and kept.is_coarse == was.is_coarse

  claim reach(saved, current, blocks + [kept], to) and lie_before(stretches, batch, to)
  claim keeps_blocks_between(batch.blocks[..to.blocks], blocks + [kept], stretches, batch.side)
  claim are_recompared(
    saved,
    current,
    batch.blocks,
    blocks + [kept],
    stretches,
    batch.side,
    batch.budget,
  )

  prove to.blocks == from.blocks + 1 and to.blocks <= batch.blocks.size
  reached(saved, current, from, blocks, section.region(), [kept], to)
}

proof fn one_more_stretch<T: Exact + Equal>(
  saved: [T],
  current: [T],
  batch: Batch,
  from: Place,
  section: Section,
  outcome: Outcome,
  blocks: [Block],
  stretches: [StretchReport],
  now: [Block],
  stretch: StretchReport,
) {
  spec to = end_place(section)
  spec side = batch.side
  spec steady = side.other()
  spec region = stretch.region
  spec was = batch.blocks[section.held().start..section.held().end]

  require is_next(saved, current, batch, from, section, blocks, stretches),
    is_placed(batch, section)
  require section is :edited(own, _, _) and own == outcome, region == section.region()
  require stretch.shift == shift_for(batch, to.edits)
  require now.size == outcome.found.size
  require every i, block in now {
    block.region() == outcome.found[i] and block.is_coarse == outcome.is_coarse
  }

  require keeps_ids(was, now, steady),
    are_complete(stretch.events, was, now),
    are_true(stretch.events, was, now, steady)

  claim reach(saved, current, blocks + now, to) and lie_before(stretches + [stretch], batch, to)
  claim hold_edits(stretches + [stretch], side, batch.made[..to.edits])
  claim keeps_blocks_between(batch.blocks[..to.blocks], blocks + now, stretches + [stretch], side)
  claim are_recompared(
    saved,
    current,
    batch.blocks,
    blocks + now,
    stretches + [stretch],
    side,
    batch.budget,
  )
  claim if is_compact(batch, section)
      and are_compact(stretches, batch.blocks, side, batch.made, batch.budget) {
    are_compact(stretches + [stretch], batch.blocks, side, batch.made, batch.budget)
  }

  answered(saved, current, outcome, was, now, stretch, side, batch.budget)
  reached(saved, current, from, blocks, region, now, to)
  still_recompared(saved, current, batch, blocks, stretches, now)
  lemmas.held_blocks(batch.blocks, from.blocks, to.blocks, region, steady)
  lemmas.held_blocks(blocks + now, blocks.size, blocks.size + now.size, region, steady)
  still_kept(batch.blocks[..from.blocks], blocks, stretches, side, was, now, stretch)
}

// The blocks that are made from an answer follow the rules for a stretch.
proof fn answered<T: Exact + Equal>(
  saved: [T],
  current: [T],
  outcome: Outcome,
  was: [Block],
  now: [Block],
  stretch: StretchReport,
  side: Side,
  budget: Int,
) {
  spec steady = side.other()

  require is_answer(saved, current, outcome, budget), stretch.region == outcome.stretch.region
  require every block in was { holds(stretch.region.on(steady), block.on(steady)) }
  require now.size == outcome.found.size
  require every i, block in now {
    block.region() == outcome.found[i] and block.is_coarse == outcome.is_coarse
  }

  require keeps_ids(was, now, steady),
    are_complete(stretch.events, was, now),
    are_true(stretch.events, was, now, steady)

  claim is_recompared(saved, current, was, now, stretch, side, budget)
  claim fill(saved, current, now, stretch.region)
}

// Whether some blocks account for every difference in a region.
spec fn fill<T: Exact + Equal>(saved: [T], current: [T], blocks: [Block], region: Region) -> Bool {
  is_ordered(blocks)
    and blocks_cover(
      saved, current, blocks, region.saved.start, region.current.start, region.saved.end,
      region.current.end,
    )
    and start_at_changes(saved, current, blocks)
}

proof fn reached<T: Exact + Equal>(
  saved: [T],
  current: [T],
  from: Place,
  blocks: [Block],
  region: Region,
  more: [Block],
  to: Place,
) {
  require reach(saved, current, blocks, from), fill(saved, current, more, region)
  require is_unchanged(
    saved, current, from.saved, from.current, region.saved.start, region.current.start,
  )
  require from.saved < region.saved.start or blocks.size == 0
  require to.saved == region.saved.end, to.current == region.current.end

  claim reach(saved, current, blocks + more, to)
}

// Blocks that come after all the stretches so far change nothing in them.
proof fn still_recompared<T: Exact + Equal>(
  saved: [T],
  current: [T],
  batch: Batch,
  blocks: [Block],
  stretches: [StretchReport],
  more: [Block],
) {
  require are_recompared(saved, current, batch.blocks, blocks, stretches, batch.side, batch.budget)
  require every block in more { is_outside(block, stretches, batch.side) }

  claim are_recompared(
    saved,
    current,
    batch.blocks,
    blocks + more,
    stretches,
    batch.side,
    batch.budget,
  )
}

// A stretch that comes after all the blocks so far changes nothing about how they moved.
proof fn still_kept(
  before: [Block],
  after: [Block],
  stretches: [StretchReport],
  side: Side,
  was: [Block],
  now: [Block],
  stretch: StretchReport,
) {
  spec steady = side.other()
  spec span = stretch.region.on(steady)

  require keeps_blocks_between(before, after, stretches, side)
  require every block in before { block.on(steady).end < span.start }
  require every block in was { touches(block.on(steady), span) }
  require every block in now { touches(block.on(steady), span) }

  claim keeps_blocks_between(before + was, after + now, stretches + [stretch], side)
}

// The next blocks take their ids from the next old ones, or else have new ones.
proof fn more_ids(
  before: [Block],
  held: Span,
  first_id: BlockId,
  blocks: [Block],
  next_id: BlockId,
  more: [Block],
  last_id: BlockId,
) {
  require held.end <= before.size, has_own_ids(before, first_id)
  require has_own_ids(blocks, next_id),
    reuses_no_id(before[..held.start], first_id, blocks, next_id)
  require has_own_ids(more, last_id),
    reuses_no_id(before[held.start..held.end], next_id, more, last_id)

  claim has_own_ids(blocks + more, last_id)
  claim reuses_no_id(before[..held.end], first_id, blocks + more, last_id)
}

// A stretch's blocks only take ids from the old blocks that they meet.
proof fn stayed_put(
  before: [Block],
  held: Span,
  first_id: BlockId,
  next_id: BlockId,
  now: [Block],
  last_id: BlockId,
  side: Side,
) {
  require held.end <= before.size, has_own_ids(before, first_id), first_id.number <= next_id.number
  require reuses_no_id(before[held.start..held.end], next_id, now, last_id)
  require keeps_ids(before[held.start..held.end], now, side.other())

  claim ids_stay_put(before, now, side)
}
