// The terms and the lemmas about sections, which the proofs of all a batch's steps share.

part of sections

// Whether some blocks were those of the copies while the edited one's items were `was`, and some
// differences have been made to it since.
pub spec fn is_edited<T: Exact + Equal>(
  saved: [T],
  current: [T],
  was: [T],
  blocks: [Block],
  side: Side,
  made: [Difference],
) -> Bool {
  old_saved = if side == :saved { was } else { saved }
  old_current = if side == :saved { current } else { was }
  max(was.size, max(saved.size, current.size)) <= Size.max_items()
    and describes(old_saved, old_current, blocks)
    and start_at_changes(old_saved, old_current, blocks)
    and is_patch(was, if side == :saved { saved } else { current }, made)
}

// A place in both copies after the batch, and how many old blocks and edits come before it.
pub spec data Place { saved: Int, current: Int, blocks: Int, edits: Int }

pub spec fn start_place(section: Section) -> Place {
  region = section.region()
  Place {
    saved: region.saved.start,
    current: region.current.start,
    blocks: section.held().start,
    edits: section.edits().start,
  }
}

pub spec fn end_place(section: Section) -> Place {
  region = section.region()
  Place {
    saved: region.saved.end,
    current: region.current.end,
    blocks: section.held().end,
    edits: section.edits().end,
  }
}

// Where the first `count` sections end.
pub spec fn end_of(sections: [Section], count: Int) -> Place {
  if 0 < count <= sections.size {
    end_place(sections[count - 1])
  } else {
    Place { saved: 0, current: 0, blocks: 0, edits: 0 }
  }
}

// Whether there's no change, old block or edit from one place to another.
pub spec fn is_gap<T: Exact + Equal>(saved: [T], current: [T], from: Place, to: Place) -> Bool {
  is_unchanged(saved, current, from.saved, from.current, to.saved, to.current)
    and from.blocks == to.blocks
    and from.edits == to.edits
}

pub spec fn comes_before(earlier: Section, later: Section) -> Bool {
  is_before(earlier.region(), later.region())
    and earlier.held().end <= later.held().start
    and earlier.edits().end <= later.edits().start
}

// Whether some sections are in order from the start of the copies, with only gaps between them.
pub spec fn follow_on<T: Exact + Equal>(saved: [T], current: [T], sections: [Section]) -> Bool {
  every j, later in sections {
    is_gap(saved, current, end_of(sections, j), start_place(later))
      and every i in 0..j { comes_before(sections[i], later) }
  }
}

pub spec fn can_follow<T: Exact + Equal>(
  saved: [T],
  current: [T],
  sections: [Section],
  next: Section,
) -> Bool {
  is_gap(saved, current, end_of(sections, sections.size), start_place(next))
    and (sections.size == 0 or comes_before(sections[sections.size - 1], next))
}

// Whether they go on to the end of the copies.
pub spec fn divide<T: Exact + Equal>(
  saved: [T],
  current: [T],
  batch: Batch,
  sections: [Section],
) -> Bool {
  end = Place {
    saved: saved.size,
    current: current.size,
    blocks: batch.blocks.size,
    edits: batch.made.size,
  }

  follow_on(saved, current, sections)
    and is_gap(saved, current, end_of(sections, sections.size), end)
}

pub spec fn shift_for(batch: Batch, count: Int) -> Int {
  last = batch.made.get(count - 1) else return 0
  last.after.end - last.before.end
}

// Whether a section has the old blocks and the edits that it says it has.
pub spec fn is_placed(batch: Batch, section: Section) -> Bool {
  region = section.region()
  steady = batch.side.other()
  are_those_touching(batch.blocks, section.held(), steady, region.on(steady))
    and (every i, block in batch.blocks {
      (i < section.held().start or region.on(steady).start <= block.on(steady).start)
        and (i >= section.held().end or block.on(steady).end <= region.on(steady).end)
    })
    and section.edits().end <= batch.made.size
    and every i, difference in batch.made {
      (i < section.edits().start or region.on(batch.side).start <= difference.after.start)
        and (i >= section.edits().end or difference.after.end <= region.on(batch.side).end)
    }
}

// Whether a section is one old block that has only moved, or else has been compared.
pub spec fn is_sound<T: Exact + Equal>(
  saved: [T],
  current: [T],
  batch: Batch,
  section: Section,
) -> Bool {
  opaque

  region = section.region()
  is_placed(batch, section)
    and region.saved.end <= saved.size
    and region.current.end <= current.size
    and match section {
      :moved(_, held, edits_before) => held.end == held.start + 1
        and is_moved_to(
          batch.blocks[held.start],
          region,
          batch.side,
          shift_for(batch, edits_before),
        )
        and (batch.blocks[held.start].is_coarse or starts_at_change(saved, current, region))
      :edited(_, _, _) => is_compared_stretch(saved, current, batch, section)
    }
}

// Whether a section is a stretch with an edit or more, whose outcome is right for the budget.
pub spec fn is_compared_stretch<T: Exact + Equal>(
  saved: [T],
  current: [T],
  batch: Batch,
  section: Section,
) -> Bool {
  section is :edited(outcome, edits, room)
    and not edits.is_empty()
    and 0 <= room <= batch.budget
    and is_answer(saved, current, outcome, batch.budget)
}

spec fn is_moved_to(block: Block, region: Region, side: Side, shift: Int) -> Bool {
  region.on(side.other()) == block.on(side.other())
    and region.on(side).start == block.on(side).start + shift
    and region.on(side).end == block.on(side).end + shift
}

// Whether a section fits the budget, or else has nothing but edits and old blocks.
pub spec fn is_compact(batch: Batch, section: Section) -> Bool {
  opaque

  span = section.region().on(batch.side)
  start = span.start - shift_for(batch, section.edits().start)
  end = span.end - shift_for(batch, section.edits().end)
  item_count(section.region()) <= batch.budget
    or was_changed(start, end, batch.blocks, batch.side, batch.made)
}

pub proof fn one_more<T: Exact + Equal>(
  saved: [T],
  current: [T],
  sections: [Section],
  next: Section,
) {
  require follow_on(saved, current, sections), can_follow(saved, current, sections, next)

  claim follow_on(saved, current, sections + [next])
}

// Joining two sections takes in the blocks and the edits that are between them.
pub proof fn spanned<T: Exact + Equal>(
  saved: [T],
  current: [T],
  batch: Batch,
  first: Section,
  last: Section,
) {
  require is_sound(saved, current, batch, first), is_sound(saved, current, batch, last)
  require first == last or comes_before(first, last)

  claim is_placed(batch, joined(first, last, []))
}

// If the copies are equal, one stretch with no change can take the place of all the sections.
pub proof fn cleared<T: Exact + Equal>(
  saved: [T],
  current: [T],
  batch: Batch,
  sections: [Section],
  whole: Section,
) {
  require saved == current, batch.made.size > 0, sections.size > 0
  require divide(saved, current, batch, sections)
  require every section in sections { is_sound(saved, current, batch, section) }
  require whole == joined(sections[0], sections[sections.size - 1], [])

  claim divide(saved, current, batch, [whole]) and is_sound(saved, current, batch, whole)
}
