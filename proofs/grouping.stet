// The terms and the lemmas for the proofs in grouping.stet.

part of grouping

spec fn lead_for(batch: Batch, count: Int) -> Int {
  last = batch.blocks.get(count - 1) else return 0
  last.on(batch.side).end - last.on(batch.side.other()).end
}

// Whether the blocks and the edits are each in order, within a copy that had `size` items.
spec fn is_laid_out(batch: Batch, size: Int) -> Bool {
  size <= Size.max_items()
    and is_ordered(batch.blocks)
    and (every i, block in batch.blocks {
      block.on(batch.side).end <= size
        and block.on(batch.side.other()).end <= Size.max_items()
        and block.on(batch.side).start - block.on(batch.side.other()).start == lead_for(batch, i)
    })
    and every j, later in batch.made {
      later.before.end <= size
        and later.after.end <= Size.max_items()
        and later.after.start - later.before.start == shift_for(batch, j)
        and every i in 0..j {
          batch.made[i].before.end <= later.before.start
            and batch.made[i].after.end <= later.after.start
        }
    }
}

// Whether a place in the edited copy, as it was, comes after some edits and blocks and before the
// others.
spec fn is_between(batch: Batch, edits: Int, blocks: Int, at: Int) -> Bool {
  0 <= at
    and 0 <= edits <= batch.made.size
    and 0 <= blocks <= batch.blocks.size
    and (edits == 0 or batch.made[edits - 1].before.end <= at)
    and (blocks == 0 or batch.blocks[blocks - 1].on(batch.side).end <= at)
    and is_short_of(batch, edits, blocks, at - 1)
}

// Whether it comes before those others with an item to spare.
spec fn is_short_of(batch: Batch, edits: Int, blocks: Int, at: Int) -> Bool {
  (if batch.made.get(edits) is some(next) { at < next.before.start })
    and if batch.blocks.get(blocks) is some(next) { at < next.on(batch.side).start }
}

// Where such a place is after the batch.
spec fn place_of(batch: Batch, edits: Int, blocks: Int, at: Int) -> Place {
  edited = at + shift_for(batch, edits)
  steady = at - lead_for(batch, blocks)
  if batch.side == :saved {
    Place { saved: edited, current: steady, blocks, edits }
  } else {
    Place { saved: steady, current: edited, blocks, edits }
  }
}

// Whether a span that has some blocks but no edit is just the first block's, if it has one.
spec fn ends_with(
  batch: Batch,
  first_edit: Int,
  edit_end: Int,
  first_block: Int,
  block_end: Int,
  start: Int,
  end: Int,
) -> Bool {
  edit_end > first_edit
    or if block_end == first_block {
      end == start
    } else {
      batch.blocks.get(first_block) is some(block)
        and block.on(batch.side).start == start
        and block.on(batch.side).end == end
    }
}

// Whether a group starts with its first edit or block, has each of them whole and nothing else, and
// touches no later one.
spec fn is_group(batch: Batch, group: Group) -> Bool {
  start = group.span.start
  end = group.span.end
  group.edits.end <= batch.made.size
    and group.blocks.end <= batch.blocks.size
    and is_short_of(batch, group.edits.start, group.blocks.start, start - 1)
    and not is_short_of(batch, group.edits.start, group.blocks.start, start)
    and is_short_of(batch, group.edits.end, group.blocks.end, end)
    and (every i in group.edits.start..group.edits.end { holds(group.span, batch.made[i].before) })
    and (every i in group.blocks.start..group.blocks.end {
      holds(group.span, batch.blocks[i].on(batch.side))
    })
    and was_changed(start, end, batch.blocks, batch.side, batch.made)
    and (group.edits.end > group.edits.start
      or (group.blocks.end == group.blocks.start + 1
        and group.span == batch.blocks[group.blocks.start].on(batch.side)))
}

// Items that were in no edit and no block are the same in both copies.
proof fn untouched<T: Exact + Equal>(
  saved: [T],
  current: [T],
  was: [T],
  batch: Batch,
  edits: Int,
  blocks: Int,
  start: Int,
  end: Int,
) {
  spec to = place_of(batch, edits, blocks, end)

  require is_edited(saved, current, was, batch.blocks, batch.side, batch.made)
  require is_between(batch, edits, blocks, start), is_between(batch, edits, blocks, end)
  require start <= end <= was.size

  claim is_gap(saved, current, place_of(batch, edits, blocks, start), to)
  claim if edits == batch.made.size and blocks == batch.blocks.size and end == was.size {
    to.saved == saved.size and to.current == current.size
  }
}

// A group's section is sound once any edits in it have been compared.
proof fn grouped<T: Exact + Equal>(
  saved: [T],
  current: [T],
  was: [T],
  batch: Batch,
  group: Group,
  section: Section,
) {
  require is_edited(saved, current, was, batch.blocks, batch.side, batch.made)
  require is_laid_out(batch, was.size), is_group(batch, group)
  require is_between(batch, group.edits.start, group.blocks.start, group.span.start)
  require group.blocks.start == 0
    or batch.blocks[group.blocks.start - 1].on(batch.side).end < group.span.start
  require group.edits.start == 0 or batch.made[group.edits.start - 1].before.end < group.span.start
  require start_place(section)
    == place_of(batch, group.edits.start, group.blocks.start, group.span.start)
  require end_place(section) == place_of(batch, group.edits.end, group.blocks.end, group.span.end)
  require end_place(section).saved <= saved.size, end_place(section).current <= current.size
  require if group.edits.is_empty() {
    section is :moved(_, _, _)
  } else {
    is_compared_stretch(saved, current, batch, section)
  }

  claim is_sound(saved, current, batch, section) and is_compact(batch, section)

  prove is_placed(batch, section)
}
