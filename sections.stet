// Brings the blocks up to date after a batch of edits to one copy.
//
// The copies are divided into sections, in order, with unchanged items between them. A section is
// either a stretch that has edits in it, or an old block that only moves. Ids are given out last,
// so that the events compare before the batch with after it.

part proofs/sections

import ./allowance { Allowance }
import ./blocks { Block, BlockId, Stretch, are_those_touching }
import ./compare
import ./equality
import ./identity { Succession, has_own_ids, keeps_ids, reuses_no_id }
import ./livediff { BatchReport, StretchReport }
import ./neighbors { Neighbor, Row, Widened }
import ./patching { Difference, is_patch }
import ./recompare { Outcome, is_answer }
import ./regions { Region, Side, Span }
import ./sequence { Sequence }
import ./proofs/batch_rules {
  are_compact, are_recompared, are_separate, hold_edits, holds, ids_stay_put, is_in_edit_or_block,
  is_outside, is_recompared, keeps_blocks_between, tell_of_batch, was_changed,
}
import ./proofs/bounds {
  are_late, are_tight, item_count, start_at_changes, starts_at_change, touches,
}
import ./proofs/coverage { blocks_cover, covers, describes, is_before, is_ordered, is_unchanged }
import ./proofs/event_rules { are_complete, are_true, have_vanished }
import ./proofs/lemmas

// The blocks from before a batch, and the differences that it made to one copy.
data Batch { blocks: [Block], side: Side, made: [Difference], budget: Size }

// The regions are as they are after the batch, and the indexes are those of the old blocks and of
// the edits.
type Section =
  | moved(region: Region, held: Span, edits_before: Size)  // An old block that no edit touches.
  | edited(outcome: Outcome, edits: Span, room: Int)  // A stretch, and what's left of its budget.

fn Section.region(self) -> Region {
  match self {
    :moved(region, _, _) => region
    :edited(outcome, _, _) => outcome.stretch.region
  }
}

fn Section.held(self) -> Span {
  match self {
    :moved(_, held, _) => held
    :edited(outcome, _, _) => outcome.stretch.blocks
  }
}

fn Section.edits(self) -> Span {
  match self {
    :moved(_, _, edits_before) => Span { start: edits_before, end: edits_before }
    :edited(_, edits, _) => edits
  }
}

Section is Neighbor {
  fn extent(self) -> Region { @region() }

  fn first_change(self) -> Region? {
    match self {
      :moved(region, _, _) => region
      :edited(outcome, _, _) => outcome.found.first()
    }
  }

  fn last_change(self) -> Region? {
    match self {
      :moved(region, _, _) => region
      :edited(outcome, _, _) => outcome.found.last()
    }
  }

  fn marked(self) -> i128 {
    match self {
      :moved(region, _, _) => region.size()
      :edited(outcome, _, _) => compare.marked(outcome.found)
    }
  }
}

// Some edits and old blocks that touch, by their indexes. `span` is where they were in the edited
// copy, and `inserted` is how many new items the edits have.
data Group { span: Span, edits: Span, blocks: Span, inserted: Size }

data Settled { blocks: List<Block> = [], stretches: List<StretchReport> = [], next_id: BlockId }

// Takes the copies from after the differences were `made`, and the blocks from before, when the
// edited copy's items were `was`.
internal fn update<T: Key + Owned>(
  saved: Sequence<T>,
  current: Sequence<T>,
  edit blocks: List<Block>,
  edit next_id: BlockId,
  edit differs_at: Size,
  side: Side,
  made: [Difference],
  budget: Size,
  was: ProofOnly<List<T>>,
) -> BatchReport {
  proved require is_edited(saved.items(), current.items(), was, blocks, side, made)
  proved require has_own_ids(blocks, next_id)
  claim describes(saved.items(), current.items(), blocks)
  claim start_at_changes(saved.items(), current.items(), blocks)
  claim if made.is_empty() {
    blocks == old blocks and next_id == old next_id and differs_at == old differs_at
  } else {
    blocks.is_empty() == (saved.items() == current.items())
  }

  claim has_own_ids(blocks, next_id) and reuses_no_id(old blocks, old next_id, blocks, next_id)
  claim result.side == side and result.stretches.is_empty() == made.is_empty()
  claim tell_of_batch(
    result.stretches,
    saved.items(),
    current.items(),
    old blocks,
    blocks,
    side,
    made,
    budget,
  )

  if made.is_empty() { return BatchReport { side, stretches: [] } }

  batch = Batch { blocks, side, made, budget }
  sections = with_neighbors(saved, current, batch, sections_of(saved, current, batch, was))
  var settled = settle(saved, current, batch, sections, next_id)
  if equality.cancel_out(saved, current, settled.blocks, edit differs_at) {
    whole = joined(sections[0], sections[sections.size - 1], [])
    proof cleared(saved.items(), current.items(), batch, sections, whole)
    settled = settle(saved, current, batch, [whole], next_id)
  }

  blocks = take settled.blocks
  next_id = settled.next_id
  BatchReport { side, stretches: take settled.stretches }
}

// Divides the copies into sections, and compares each stretch by itself.
fn sections_of<T: Key + Owned>(
  saved: Sequence<T>,
  current: Sequence<T>,
  batch: Batch,
  was: ProofOnly<List<T>>,
) -> List<Section> {
  proved require is_edited(
    saved.items(),
    current.items(),
    was,
    batch.blocks,
    batch.side,
    batch.made,
  )
  claim divide(saved.items(), current.items(), batch, result)
  claim every section in result {
    is_sound(saved.items(), current.items(), batch, section) and is_compact(batch, section)
  }

  var sections = List<Section>()
  var edit_at: Size = 0, block_at: Size = 0
  spec var end = 0
  while edit_at < batch.made.size or block_at < batch.blocks.size {
    invariant is_between(batch, edit_at, block_at, end) and end <= was.size
    invariant if sections.is_empty() {
      end == 0 and edit_at == 0 and block_at == 0
    } else {
      is_short_of(batch, edit_at, block_at, end)
    }

    invariant end_of(sections, sections.size) == place_of(batch, edit_at, block_at, end)
    invariant follow_on(saved.items(), current.items(), sections)

    decreases batch.made.size + batch.blocks.size - edit_at - block_at

    group = batch.group_from(edit_at, block_at, proof_only(was.size))
    proof untouched(
      saved.items(),
      current.items(),
      was,
      batch,
      edit_at,
      block_at,
      end,
      group.span.start,
    )
    proof untouched(
      saved.items(),
      current.items(),
      was,
      batch,
      group.edits.end,
      group.blocks.end,
      group.span.end,
      group.span.end,
    )
    region = batch.region_of(group, proof_only(was.size))
    section: Section = if group.edits.is_empty() {
      :moved(region, group.blocks, group.edits.start)
    } else {
      stretch = Stretch { region, blocks: group.blocks }
      (outcome, room) = recompare.by_itself(saved, current, stretch, batch.budget, group.inserted)
      :edited(outcome, group.edits, room)
    }

    proof grouped(saved.items(), current.items(), was, batch, group, section)
    proof one_more(saved.items(), current.items(), sections, section)
    sections.push(section)
    (edit_at, block_at) = (group.edits.end, group.blocks.end)
    spec end = group.span.end
  }

  proof untouched(saved.items(), current.items(), was, batch, edit_at, block_at, end, was.size)
  sections
}

// Returns the group that starts with the earlier of an edit and a block.
fn Batch.group_from(self, first_edit: Size, first_block: Size, size: ProofOnly<Int>) -> Group {
  proved require is_laid_out(self, size)
  proved require first_edit <= @made.size, first_block <= @blocks.size
  proved require first_edit < @made.size or first_block < @blocks.size
  claim result.edits.start == first_edit and result.blocks.start == first_block
  claim is_group(self, result) and result.span.end <= size

  start = min(@edit_start(first_edit), @block_start(first_block))
  var end = start, edit_at = first_edit, block_at = first_block
  var inserted: Size = 0
  loop {
    invariant first_edit <= edit_at <= @made.size and first_block <= block_at <= @blocks.size
    invariant inserted <= if edit_at == 0 { 0 } else { @made[edit_at - 1].after.end }
    invariant ends_with(self, first_edit, edit_at, first_block, block_at, start, end)

    invariant every at in start..end { is_in_edit_or_block(at, @blocks, @side, @made) }
    decreases @made.size + @blocks.size - edit_at - block_at

    if edit_at < @made.size and @made[edit_at].before.start <= end {
      end = max(end, @made[edit_at].before.end)
      inserted += @made[edit_at].after.size()
      edit_at += 1
    } else if block_at < @blocks.size and @blocks[block_at].on(@side).start <= end {
      end = max(end, @blocks[block_at].on(@side).end)
      block_at += 1
    } else {
      return Group {
        span: Span { start, end },
        edits: Span { start: first_edit, end: edit_at },
        blocks: Span { start: first_block, end: block_at },
        inserted,
      }
    }
  }
}

fn Batch.edit_start(self, index: Size) -> Size {
  if index < @made.size { @made[index].before.start } else { Size.largest() }
}

fn Batch.block_start(self, index: Size) -> Size {
  if index < @blocks.size { @blocks[index].on(@side).start } else { Size.largest() }
}

// Where a group is in both copies, after the batch.
fn Batch.region_of(self, group: Group, size: ProofOnly<Int>) -> Region {
  proved require is_laid_out(self, size), is_group(self, group), group.span.end <= size
  proved require is_between(self, group.edits.start, group.blocks.start, group.span.start)
  proved require is_between(self, group.edits.end, group.blocks.end, group.span.end)

  edited = Span {
    start: group.span.start + @shift_after(group.edits.start),
    end: group.span.end + @shift_after(group.edits.end),
  }

  steady = Span {
    start: group.span.start - @lead_after(group.blocks.start),
    end: group.span.end - @lead_after(group.blocks.end),
  }

  match @side {
    :saved => Region { saved: edited, current: steady }
    :current => Region { saved: steady, current: edited }
  }
}

// How far the first `count` edits have moved the items after them.
fn Batch.shift_after(self, count: Size) -> Int {
  proved require count <= @made.size

  if count == 0 { 0 } else { @made[count - 1].after.end - @made[count - 1].before.end }
}

// How much further on the items after the first `count` blocks were in the edited copy than in the
// other.
fn Batch.lead_after(self, count: Size) -> Int {
  proved require count <= @blocks.size

  if count == 0 { return 0 }
  @blocks[count - 1].on(@side).end - @blocks[count - 1].on(@side.other()).end
}

// Lets each stretch in turn take in its neighbors among repeated items, as a single edit's does,
// for as long as the batch's allowance lasts.
fn with_neighbors<T: Key + Owned>(
  saved: Sequence<T>,
  current: Sequence<T>,
  batch: Batch,
  sections: [Section],
) -> List<Section> {
  proved require divide(saved.items(), current.items(), batch, sections)
  proved require every section in sections {
    is_sound(saved.items(), current.items(), batch, section) and is_compact(batch, section)
  }

  claim divide(saved.items(), current.items(), batch, result)
  claim every section in result {
    is_sound(saved.items(), current.items(), batch, section) and is_compact(batch, section)
  }

  var done = List<Section>(), next: Size = 0, allowance = Allowance { budget: batch.budget }
  while next < sections.size {
    invariant next <= sections.size and done.is_empty() == (next == 0)
    invariant follow_on(saved.items(), current.items(), done)
    invariant end_of(done, done.size) == end_of(sections, next)
    invariant every earlier in done {
      is_sound(saved.items(), current.items(), batch, earlier) and is_compact(batch, earlier)
    }

    decreases sections.size - next

    var section = sections[next]
    next += 1
    later = sections[next..]
    if widened(saved, current, done, section, later, edit allowance)
        is some(Widened { reach, found }) {
      section =
        joined(done.get(reach.first) else section, last_of(section, later, reach.end), found)
      done.truncate(reach.first)
      next += reach.end
    }

    proof one_more(saved.items(), current.items(), done, section)
    done.push(section)
  }

  done
}

// Gives one section its turn, if it's a stretch. Each of the batch's edits adds to the allowance as
// soon as a stretch has reached it.
fn widened<T: Key + Owned>(
  saved: Sequence<T>,
  current: Sequence<T>,
  earlier: [Section],
  own: Section,
  later: [Section],
  edit allowance: Allowance,
) -> Widened? {
  :edited(outcome, _, room) = own else return none
  row = Row { earlier, own: own.region(), later }
  neighbors.take_turn(saved, current, row, outcome.found, room, (taken, size, marked) => {
    allowance.spend(size, marked, last_of(own, later, taken).edits().end)
  }).widened
}

// The last section in a stretch, once it has taken in `count` of the later ones.
fn last_of(own: Section, later: [Section], count: Size) -> read Section {
  later.get(count - 1) else own
}

// Returns a stretch that has all from one section's start to the end of a later one, and has had
// its turn.
fn joined(first: Section, last: Section, take found: List<Region>) -> Section {
  proved require first == last or comes_before(first, last)

  held = Span { start: first.held().start, end: last.held().end }
  stretch = Stretch { region: first.region().through(last.region()), blocks: held }
  edits = Span { start: first.edits().start, end: last.edits().end }
  :edited(Outcome { stretch, found }, edits, 0)
}

// Returns the blocks that take the place of the old ones, and what became of those in each stretch.
fn settle<T: Equal + Owned>(
  saved: Sequence<T>,
  current: Sequence<T>,
  batch: Batch,
  sections: [Section],
  first_id: BlockId,
) -> Settled {
  proved require is_ordered(batch.blocks), has_own_ids(batch.blocks, first_id)
  proved require divide(saved.items(), current.items(), batch, sections)
  proved require every section in sections {
    is_sound(saved.items(), current.items(), batch, section)
  }

  claim describes(saved.items(), current.items(), result.blocks)
  claim start_at_changes(saved.items(), current.items(), result.blocks)
  claim has_own_ids(result.blocks, result.next_id)
  claim reuses_no_id(batch.blocks, first_id, result.blocks, result.next_id)
  claim ids_stay_put(batch.blocks, result.blocks, batch.side)
  claim are_separate(result.stretches) and hold_edits(result.stretches, batch.side, batch.made)
  claim keeps_blocks_between(batch.blocks, result.blocks, result.stretches, batch.side)
  claim are_recompared(
    saved.items(),
    current.items(),
    batch.blocks,
    result.blocks,
    result.stretches,
    batch.side,
    batch.budget,
  )
  claim if every section in sections { is_compact(batch, section) } {
    are_compact(result.stretches, batch.blocks, batch.side, batch.made, batch.budget)
  }

  claim if is_cleared(sections) {
    result.blocks.is_empty()
      and result.stretches.size == 1
      and have_vanished(result.stretches[0].events, batch.blocks)
  }

  spec side = batch.side
  var settled = Settled { next_id: first_id }
  for done, section in sections {
    invariant reach(saved.items(), current.items(), settled.blocks, end_of(sections, done))
    invariant lie_before(settled.stretches, batch, end_of(sections, done))

    // Each old block is in just one section, so no later section can give out the same id.
    invariant reuses_no_id(
      batch.blocks[..end_of(sections, done).blocks],
      first_id,
      settled.blocks,
      settled.next_id,
    )
    invariant ids_stay_put(batch.blocks, settled.blocks, side)
    invariant hold_edits(settled.stretches, side, batch.made[..end_of(sections, done).edits])
    invariant keeps_blocks_between(
      batch.blocks[..end_of(sections, done).blocks],
      settled.blocks,
      settled.stretches,
      side,
    )
    invariant are_recompared(
      saved.items(),
      current.items(),
      batch.blocks,
      settled.blocks,
      settled.stretches,
      side,
      batch.budget,
    )
    invariant if every other in sections { is_compact(batch, other) } {
      are_compact(settled.stretches, batch.blocks, side, batch.made, batch.budget)
    }

    invariant if is_cleared(sections) {
      settled.blocks.is_empty()
        and settled.stretches.size == done
        and (done == 0 or have_vanished(settled.stretches[0].events, batch.blocks))
    }

    spec before = settled
    spec from = end_of(sections, done)
    prove is_placed(batch, section)
    previous = batch.blocks[section.held().start..section.held().end]
    match section {
      :moved(region, _, _) => {
        kept = Block.of(previous[0].id, region, previous[0].is_coarse)
        proof one_more_kept(
          saved.items(),
          current.items(),
          batch,
          from,
          section,
          before.blocks,
          before.stretches,
          kept,
        )

        // A block that's kept has its old id, so it gives out none and moves none.
        proof more_ids(
          batch.blocks,
          section.held(),
          first_id,
          before.blocks,
          before.next_id,
          [kept],
          before.next_id,
        )
        prove ids_stay_put(batch.blocks, [kept], side)
        settled.blocks.push(kept)
      }
      :edited(outcome, edits, _) => {
        Succession { blocks: now, events } =
          identity.succeed(previous, outcome, batch.side.other(), edit settled.next_id)
        shift = batch.shift_after(edits.end)
        stretch = StretchReport { region: section.region(), shift, events }
        proof one_more_stretch(
          saved.items(),
          current.items(),
          batch,
          from,
          section,
          outcome,
          before.blocks,
          before.stretches,
          now,
          stretch,
        )
        proof more_ids(
          batch.blocks,
          section.held(),
          first_id,
          before.blocks,
          before.next_id,
          now,
          settled.next_id,
        )
        proof stayed_put(
          batch.blocks,
          section.held(),
          first_id,
          before.next_id,
          now,
          settled.next_id,
          side,
        )
        settled.blocks.extend(now)
        settled.stretches.push(stretch)
      }
    }
  }

  settled
}
