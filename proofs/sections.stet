// The terms and the lemmas for the proofs in sections.stet.

part of sections

// Whether some blocks were those of the copies while the edited one's items were `was`, and some
// differences have been made to it since.
spec fn is_edited<T: Exact + Equal>(
  saved: [T],
  current: [T],
  was: [T],
  blocks: [Block],
  side: Side,
  made: [Difference],
) -> Bool {
  old_saved = if side == :saved { was } else { saved }
  old_current = if side == :saved { current } else { was }
  max(was.size, max(saved.size, current.size)) <= Size.max_items()
    and describes(old_saved, old_current, blocks)
    and start_at_changes(old_saved, old_current, blocks)
    and is_patch(was, if side == :saved { saved } else { current }, made)
}

// A place in both copies after the batch, and how many old blocks and edits come before it.
spec data Place { saved: Int, current: Int, blocks: Int, edits: Int }

spec fn start_place(section: Section) -> Place {
  region = section.region()
  Place {
    saved: region.saved.start,
    current: region.current.start,
    blocks: section.held().start,
    edits: section.edits().start,
  }
}

spec fn end_place(section: Section) -> Place {
  region = section.region()
  Place {
    saved: region.saved.end,
    current: region.current.end,
    blocks: section.held().end,
    edits: section.edits().end,
  }
}

// Where the first `count` sections end.
spec fn end_of(sections: [Section], count: Int) -> Place {
  if 0 < count <= sections.size {
    end_place(sections[count - 1])
  } else {
    Place { saved: 0, current: 0, blocks: 0, edits: 0 }
  }
}

// Whether there's no change, old block or edit from one place to another.
spec fn is_gap<T: Exact + Equal>(saved: [T], current: [T], from: Place, to: Place) -> Bool {
  is_unchanged(saved, current, from.saved, from.current, to.saved, to.current)
    and from.blocks == to.blocks
    and from.edits == to.edits
}

spec fn comes_before(earlier: Section, later: Section) -> Bool {
  is_before(earlier.region(), later.region())
    and earlier.held().end <= later.held().start
    and earlier.edits().end <= later.edits().start
}

// Whether some sections are in order from the start of the copies, with only gaps between them.
spec fn follow_on<T: Exact + Equal>(saved: [T], current: [T], sections: [Section]) -> Bool {
  every j, later in sections {
    is_gap(saved, current, end_of(sections, j), start_place(later))
      and every i in 0..j { comes_before(sections[i], later) }
  }
}

spec fn can_follow<T: Exact + Equal>(
  saved: [T],
  current: [T],
  sections: [Section],
  next: Section,
) -> Bool {
  is_gap(saved, current, end_of(sections, sections.size), start_place(next))
    and (sections.size == 0 or comes_before(sections[sections.size - 1], next))
}

// Whether they go on to the end of the copies.
spec fn divide<T: Exact + Equal>(
  saved: [T],
  current: [T],
  batch: Batch,
  sections: [Section],
) -> Bool {
  end = Place {
    saved: saved.size,
    current: current.size,
    blocks: batch.blocks.size,
    edits: batch.made.size,
  }

  follow_on(saved, current, sections)
    and is_gap(saved, current, end_of(sections, sections.size), end)
}

spec fn shift_for(batch: Batch, count: Int) -> Int {
  last = batch.made.get(count - 1) else return 0
  last.after.end - last.before.end
}

spec fn lead_for(batch: Batch, count: Int) -> Int {
  last = batch.blocks.get(count - 1) else return 0
  last.on(batch.side).end - last.on(batch.side.other()).end
}

// Whether a section has the old blocks and the edits that it says it has.
spec fn is_placed(batch: Batch, section: Section) -> Bool {
  region = section.region()
  steady = batch.side.other()
  are_those_touching(batch.blocks, section.held(), steady, region.on(steady))
    and (every i, block in batch.blocks {
      (i < section.held().start or region.on(steady).start <= block.on(steady).start)
        and (i >= section.held().end or block.on(steady).end <= region.on(steady).end)
    })
    and section.edits().end <= batch.made.size
    and every i, difference in batch.made {
      (i < section.edits().start or region.on(batch.side).start <= difference.after.start)
        and (i >= section.edits().end or difference.after.end <= region.on(batch.side).end)
    }
}

// Whether a section is one old block that has only moved, or else has been compared.
spec fn is_sound<T: Exact + Equal>(
  saved: [T],
  current: [T],
  batch: Batch,
  section: Section,
) -> Bool {
  opaque

  region = section.region()
  is_placed(batch, section)
    and region.saved.end <= saved.size
    and region.current.end <= current.size
    and match section {
      :moved(_, held, edits_before) => held.end == held.start + 1
        and is_moved_to(
          batch.blocks[held.start],
          region,
          batch.side,
          shift_for(batch, edits_before),
        )
        and (batch.blocks[held.start].is_coarse or starts_at_change(saved, current, region))
      :edited(_, _, _) => is_compared_stretch(saved, current, batch, section)
    }
}

spec fn is_compared_stretch<T: Exact + Equal>(
  saved: [T],
  current: [T],
  batch: Batch,
  section: Section,
) -> Bool {
  section is :edited(outcome, edits, room)
    and not edits.is_empty()
    and 0 <= room <= batch.budget
    and is_answer(saved, current, outcome, batch.budget)
}

spec fn is_moved_to(block: Block, region: Region, side: Side, shift: Int) -> Bool {
  region.on(side.other()) == block.on(side.other())
    and region.on(side).start == block.on(side).start + shift
    and region.on(side).end == block.on(side).end + shift
}

// Whether a section fits the budget, or else has nothing but edits and old blocks.
spec fn is_compact(batch: Batch, section: Section) -> Bool {
  opaque

  span = section.region().on(batch.side)
  start = span.start - shift_for(batch, section.edits().start)
  end = span.end - shift_for(batch, section.edits().end)
  item_count(section.region()) <= batch.budget
    or was_changed(start, end, batch.blocks, batch.side, batch.made)
}

// Whether the blocks and the edits are each in order, within a copy that had `size` items.
spec fn is_laid_out(batch: Batch, size: Int) -> Bool {
  size <= Size.max_items()
    and is_ordered(batch.blocks)
    and (every i, block in batch.blocks {
      block.on(batch.side).end <= size
        and block.on(batch.side.other()).end <= Size.max_items()
        and block.on(batch.side).start - block.on(batch.side.other()).start == lead_for(batch, i)
    })
    and every j, later in batch.made {
      later.before.end <= size
        and later.after.end <= Size.max_items()
        and later.after.start - later.before.start == shift_for(batch, j)
        and every i in 0..j {
          batch.made[i].before.end <= later.before.start
            and batch.made[i].after.end <= later.after.start
        }
    }
}

// Whether a place in the edited copy, as it was, comes after some edits and blocks and before the
// others.
spec fn is_between(batch: Batch, edits: Int, blocks: Int, at: Int) -> Bool {
  0 <= at
    and 0 <= edits <= batch.made.size
    and 0 <= blocks <= batch.blocks.size
    and (edits == 0 or batch.made[edits - 1].before.end <= at)
    and (blocks == 0 or batch.blocks[blocks - 1].on(batch.side).end <= at)
    and is_short_of(batch, edits, blocks, at - 1)
}

// Whether it comes before those others with an item to spare.
spec fn is_short_of(batch: Batch, edits: Int, blocks: Int, at: Int) -> Bool {
  (if batch.made.get(edits) is some(next) { at < next.before.start })
    and if batch.blocks.get(blocks) is some(next) { at < next.on(batch.side).start }
}

// Where such a place is after the batch.
spec fn place_of(batch: Batch, edits: Int, blocks: Int, at: Int) -> Place {
  edited = at + shift_for(batch, edits)
  steady = at - lead_for(batch, blocks)
  if batch.side == :saved {
    Place { saved: edited, current: steady, blocks, edits }
  } else {
    Place { saved: steady, current: edited, blocks, edits }
  }
}

// Whether a span that has some blocks but no edit is just the first block's, if it has one.
spec fn ends_with(
  batch: Batch,
  first_edit: Int,
  edit_end: Int,
  first_block: Int,
  block_end: Int,
  start: Int,
  end: Int,
) -> Bool {
  edit_end > first_edit
    or if block_end == first_block {
      end == start
    } else {
      batch.blocks.get(first_block) is some(block)
        and block.on(batch.side).start == start
        and block.on(batch.side).end == end
    }
}

// Whether a group starts with its first edit or block, has each of them whole and nothing else, and
// touches no later one.
spec fn is_group(batch: Batch, group: Group) -> Bool {
  start = group.span.start
  end = group.span.end
  group.edits.end <= batch.made.size
    and group.blocks.end <= batch.blocks.size
    and is_short_of(batch, group.edits.start, group.blocks.start, start - 1)
    and not is_short_of(batch, group.edits.start, group.blocks.start, start)
    and is_short_of(batch, group.edits.end, group.blocks.end, end)
    and (every i in group.edits.start..group.edits.end { holds(group.span, batch.made[i].before) })
    and (every i in group.blocks.start..group.blocks.end {
      holds(group.span, batch.blocks[i].on(batch.side))
    })
    and was_changed(start, end, batch.blocks, batch.side, batch.made)
    and (group.edits.end > group.edits.start
      or (group.blocks.end == group.blocks.start + 1
        and group.span == batch.blocks[group.blocks.start].on(batch.side)))
}

// Items that were in no edit and no block are the same in both copies.
proof fn untouched<T: Exact + Equal>(
  saved: [T],
  current: [T],
  was: [T],
  batch: Batch,
  edits: Int,
  blocks: Int,
  start: Int,
  end: Int,
) {
  spec to = place_of(batch, edits, blocks, end)

  require is_edited(saved, current, was, batch.blocks, batch.side, batch.made)
  require is_between(batch, edits, blocks, start), is_between(batch, edits, blocks, end)
  require start <= end <= was.size

  claim is_gap(saved, current, place_of(batch, edits, blocks, start), to)
  claim if edits == batch.made.size and blocks == batch.blocks.size and end == was.size {
    to.saved == saved.size and to.current == current.size
  }
}

// A group's section is sound once any edits in it have been compared.
proof fn grouped<T: Exact + Equal>(
  saved: [T],
  current: [T],
  was: [T],
  batch: Batch,
  group: Group,
  section: Section,
) {
  require is_edited(saved, current, was, batch.blocks, batch.side, batch.made)
  require is_laid_out(batch, was.size), is_group(batch, group)
  require is_between(batch, group.edits.start, group.blocks.start, group.span.start)
  require group.blocks.start == 0
    or batch.blocks[group.blocks.start - 1].on(batch.side).end < group.span.start
  require group.edits.start == 0 or batch.made[group.edits.start - 1].before.end < group.span.start
  require start_place(section)
    == place_of(batch, group.edits.start, group.blocks.start, group.span.start)
  require end_place(section) == place_of(batch, group.edits.end, group.blocks.end, group.span.end)
  require end_place(section).saved <= saved.size, end_place(section).current <= current.size
  require if group.edits.is_empty() {
    section is :moved(_, _, _)
  } else {
    is_compared_stretch(saved, current, batch, section)
  }

  claim is_sound(saved, current, batch, section) and is_compact(batch, section)

  prove is_placed(batch, section)
}

proof fn one_more<T: Exact + Equal>(saved: [T], current: [T], sections: [Section], next: Section) {
  require follow_on(saved, current, sections), can_follow(saved, current, sections, next)

  claim follow_on(saved, current, sections + [next])
}

// Joining two sections takes in the blocks and the edits that are between them.
proof fn spanned<T: Exact + Equal>(
  saved: [T],
  current: [T],
  batch: Batch,
  first: Section,
  last: Section,
) {
  require is_sound(saved, current, batch, first), is_sound(saved, current, batch, last)
  require first == last or comes_before(first, last)

  claim is_placed(batch, joined(first, last, []))
}

// If the copies are equal, one stretch with no change can take the place of all the sections.
proof fn cleared<T: Exact + Equal>(
  saved: [T],
  current: [T],
  batch: Batch,
  sections: [Section],
  whole: Section,
) {
  require saved == current, batch.made.size > 0, sections.size > 0
  require divide(saved, current, batch, sections)
  require every section in sections { is_sound(saved, current, batch, section) }
  require whole == joined(sections[0], sections[sections.size - 1], [])

  claim divide(saved, current, batch, [whole]) and is_sound(saved, current, batch, whole)
}

// Whether there's just one section, which is a stretch with no change.
spec fn is_cleared(sections: [Section]) -> Bool {
  sections is [:edited(outcome, _, _)] and outcome.found.is_empty()
}

// Whether some blocks account for every difference before a place.
spec fn reach<T: Exact + Equal>(saved: [T], current: [T], blocks: [Block], end: Place) -> Bool {
  is_ordered(blocks)
    and blocks_cover(saved, current, blocks, 0, 0, end.saved, end.current)
    and start_at_changes(saved, current, blocks)
}

// What `settle` knows of the stretches, when it has come to a place.
spec fn lie_before(stretches: [StretchReport], batch: Batch, end: Place) -> Bool {
  are_separate(stretches)
    and (every stretch in stretches {
      stretch.region.saved.end <= end.saved and stretch.region.current.end <= end.current
    })
    and shift_for(batch, end.edits) == if stretches.last() is some(last) { last.shift } else { 0 }
}

// Whether a section is the next after a place, up to which there are these blocks and stretches.
spec fn is_next<T: Exact + Equal>(
  saved: [T],
  current: [T],
  batch: Batch,
  from: Place,
  section: Section,
  blocks: [Block],
  stretches: [StretchReport],
) -> Bool {
  start = start_place(section)
  is_sound(saved, current, batch, section)
    and is_gap(saved, current, from, start)
    and (from.saved < start.saved or (blocks.size == 0 and stretches.size == 0))
    and from.blocks <= batch.blocks.size
    and from.edits <= batch.made.size
    and reach(saved, current, blocks, from)
    and lie_before(stretches, batch, from)
    and hold_edits(stretches, batch.side, batch.made[..from.edits])
    and keeps_blocks_between(batch.blocks[..from.blocks], blocks, stretches, batch.side)
    and are_recompared(saved, current, batch.blocks, blocks, stretches, batch.side, batch.budget)
}

proof fn one_more_kept<T: Exact + Equal>(
  saved: [T],
  current: [T],
  batch: Batch,
  from: Place,
  section: Section,
  blocks: [Block],
  stretches: [StretchReport],
  kept: Block,
) {
  spec to = end_place(section)

  require is_ordered(batch.blocks), is_next(saved, current, batch, from, section, blocks, stretches)
  require section is :moved(_, _, _), kept.region() == section.region()
  require batch.blocks.get(from.blocks) is some(was)
    and kept.id == was.id
    and kept.is_coarse == was.is_coarse

  claim reach(saved, current, blocks + [kept], to) and lie_before(stretches, batch, to)
  claim keeps_blocks_between(batch.blocks[..to.blocks], blocks + [kept], stretches, batch.side)
  claim are_recompared(
    saved,
    current,
    batch.blocks,
    blocks + [kept],
    stretches,
    batch.side,
    batch.budget,
  )

  prove to.blocks == from.blocks + 1 and to.blocks <= batch.blocks.size
  reached(saved, current, from, blocks, section.region(), [kept], to)
}

proof fn one_more_stretch<T: Exact + Equal>(
  saved: [T],
  current: [T],
  batch: Batch,
  from: Place,
  section: Section,
  outcome: Outcome,
  blocks: [Block],
  stretches: [StretchReport],
  now: [Block],
  stretch: StretchReport,
) {
  spec to = end_place(section)
  spec side = batch.side
  spec steady = side.other()
  spec region = stretch.region
  spec was = batch.blocks[section.held().start..section.held().end]

  require is_next(saved, current, batch, from, section, blocks, stretches),
    is_placed(batch, section)
  require section is :edited(own, _, _) and own == outcome, region == section.region()
  require stretch.shift == shift_for(batch, to.edits)
  require now.size == outcome.found.size
  require every i, block in now {
    block.region() == outcome.found[i] and block.is_coarse == outcome.is_coarse
  }

  require keeps_ids(was, now, steady),
    are_complete(stretch.events, was, now),
    are_true(stretch.events, was, now, steady)

  claim reach(saved, current, blocks + now, to) and lie_before(stretches + [stretch], batch, to)
  claim hold_edits(stretches + [stretch], side, batch.made[..to.edits])
  claim keeps_blocks_between(batch.blocks[..to.blocks], blocks + now, stretches + [stretch], side)
  claim are_recompared(
    saved,
    current,
    batch.blocks,
    blocks + now,
    stretches + [stretch],
    side,
    batch.budget,
  )
  claim if is_compact(batch, section)
      and are_compact(stretches, batch.blocks, side, batch.made, batch.budget) {
    are_compact(stretches + [stretch], batch.blocks, side, batch.made, batch.budget)
  }

  answered(saved, current, outcome, was, now, stretch, side, batch.budget)
  reached(saved, current, from, blocks, region, now, to)
  still_recompared(saved, current, batch, blocks, stretches, now)
  lemmas.held_blocks(batch.blocks, from.blocks, to.blocks, region, steady)
  lemmas.held_blocks(blocks + now, blocks.size, blocks.size + now.size, region, steady)
  still_kept(batch.blocks[..from.blocks], blocks, stretches, side, was, now, stretch)
}

// The blocks that are made from an answer follow the rules for a stretch.
proof fn answered<T: Exact + Equal>(
  saved: [T],
  current: [T],
  outcome: Outcome,
  was: [Block],
  now: [Block],
  stretch: StretchReport,
  side: Side,
  budget: Int,
) {
  spec steady = side.other()

  require is_answer(saved, current, outcome, budget), stretch.region == outcome.stretch.region
  require every block in was { holds(stretch.region.on(steady), block.on(steady)) }
  require now.size == outcome.found.size
  require every i, block in now {
    block.region() == outcome.found[i] and block.is_coarse == outcome.is_coarse
  }

  require keeps_ids(was, now, steady),
    are_complete(stretch.events, was, now),
    are_true(stretch.events, was, now, steady)

  claim is_recompared(saved, current, was, now, stretch, side, budget)
  claim fill(saved, current, now, stretch.region)
}

// Whether some blocks account for every difference in a region.
spec fn fill<T: Exact + Equal>(saved: [T], current: [T], blocks: [Block], region: Region) -> Bool {
  is_ordered(blocks)
    and blocks_cover(
      saved, current, blocks, region.saved.start, region.current.start, region.saved.end,
      region.current.end,
    )
    and start_at_changes(saved, current, blocks)
}

proof fn reached<T: Exact + Equal>(
  saved: [T],
  current: [T],
  from: Place,
  blocks: [Block],
  region: Region,
  more: [Block],
  to: Place,
) {
  require reach(saved, current, blocks, from), fill(saved, current, more, region)
  require is_unchanged(
    saved, current, from.saved, from.current, region.saved.start, region.current.start,
  )
  require from.saved < region.saved.start or blocks.size == 0
  require to.saved == region.saved.end, to.current == region.current.end

  claim reach(saved, current, blocks + more, to)
}

// Blocks that come after all the stretches so far change nothing in them.
proof fn still_recompared<T: Exact + Equal>(
  saved: [T],
  current: [T],
  batch: Batch,
  blocks: [Block],
  stretches: [StretchReport],
  more: [Block],
) {
  require are_recompared(saved, current, batch.blocks, blocks, stretches, batch.side, batch.budget)
  require every block in more { is_outside(block, stretches, batch.side) }

  claim are_recompared(
    saved,
    current,
    batch.blocks,
    blocks + more,
    stretches,
    batch.side,
    batch.budget,
  )
}

// A stretch that comes after all the blocks so far changes nothing about how they moved.
proof fn still_kept(
  before: [Block],
  after: [Block],
  stretches: [StretchReport],
  side: Side,
  was: [Block],
  now: [Block],
  stretch: StretchReport,
) {
  spec steady = side.other()
  spec span = stretch.region.on(steady)

  require keeps_blocks_between(before, after, stretches, side)
  require every block in before { block.on(steady).end < span.start }
  require every block in was { touches(block.on(steady), span) }
  require every block in now { touches(block.on(steady), span) }

  claim keeps_blocks_between(before + was, after + now, stretches + [stretch], side)
}

// The next blocks take their ids from the next old ones, or else have new ones.
proof fn more_ids(
  before: [Block],
  held: Span,
  first_id: BlockId,
  blocks: [Block],
  next_id: BlockId,
  more: [Block],
  last_id: BlockId,
) {
  require held.end <= before.size, has_own_ids(before, first_id)
  require has_own_ids(blocks, next_id),
    reuses_no_id(before[..held.start], first_id, blocks, next_id)
  require has_own_ids(more, last_id),
    reuses_no_id(before[held.start..held.end], next_id, more, last_id)

  claim has_own_ids(blocks + more, last_id)
  claim reuses_no_id(before[..held.end], first_id, blocks + more, last_id)
}

// A stretch's blocks only take ids from the old blocks that they meet.
proof fn stayed_put(
  before: [Block],
  held: Span,
  first_id: BlockId,
  next_id: BlockId,
  now: [Block],
  last_id: BlockId,
  side: Side,
) {
  require held.end <= before.size, has_own_ids(before, first_id), first_id.number <= next_id.number
  require reuses_no_id(before[held.start..held.end], next_id, now, last_id)
  require keeps_ids(before[held.start..held.end], now, side.other())

  claim ids_stay_put(before, now, side)
}
