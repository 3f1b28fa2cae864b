// Groups a batch's edits with the old blocks that they touch, and makes a section of each group.

part proofs/grouping

import ./batches { Batch }
import ./blocks { Stretch }
import ./recompare
import ./regions { Region, Span }
import ./sections {
  Place, Section, divide, end_of, end_place, follow_on, is_compact, is_compared_stretch, is_edited,
  is_gap, is_placed, is_sound, shift_for, start_place,
}
import ./sequence { Sequence }
import ./proofs/batch_rules { holds, is_in_edit_or_block, was_changed }
import ./proofs/coverage { is_ordered }

// Some edits and old blocks that touch, by their indexes. `span` is where they were in the edited
// copy, and `inserted` is how many new items the edits have.
data Group { span: Span, edits: Span, blocks: Span, inserted: Size }

// Divides the copies into sections, and compares each stretch by itself.
internal fn sections_of<T: Key + Owned>(
  saved: Sequence<T>,
  current: Sequence<T>,
  batch: Batch,
  was: ProofOnly<List<T>>,
) -> List<Section> {
  proved require is_edited(
    saved.items(),
    current.items(),
    was,
    batch.blocks,
    batch.side,
    batch.made,
  )
  claim divide(saved.items(), current.items(), batch, result)
  claim every section in result {
    is_sound(saved.items(), current.items(), batch, section) and is_compact(batch, section)
  }

  var done = List<Section>()
  var edit_at: Size = 0, block_at: Size = 0
  spec var end = 0
  while edit_at < batch.made.size or block_at < batch.blocks.size {
    invariant is_between(batch, edit_at, block_at, end) and end <= was.size
    invariant if done.is_empty() {
      end == 0 and edit_at == 0 and block_at == 0
    } else {
      is_short_of(batch, edit_at, block_at, end)
    }

    invariant end_of(done, done.size) == place_of(batch, edit_at, block_at, end)
    invariant follow_on(saved.items(), current.items(), done)

    decreases batch.made.size + batch.blocks.size - edit_at - block_at

    group = group_from(batch, edit_at, block_at, proof_only(was.size))
    proof untouched(
      saved.items(),
      current.items(),
      was,
      batch,
      edit_at,
      block_at,
      end,
      group.span.start,
    )
    proof untouched(
      saved.items(),
      current.items(),
      was,
      batch,
      group.edits.end,
      group.blocks.end,
      group.span.end,
      group.span.end,
    )
    region = region_of(batch, group, proof_only(was.size))
    section: Section = if group.edits.is_empty() {
      :moved(region, group.blocks, group.edits.start)
    } else {
      stretch = Stretch { region, blocks: group.blocks }
      (outcome, room) = recompare.by_itself(saved, current, stretch, batch.budget, group.inserted)
      :edited(outcome, group.edits, room)
    }

    proof grouped(saved.items(), current.items(), was, batch, group, section)
    proof sections.one_more(saved.items(), current.items(), done, section)
    done.push(section)
    (edit_at, block_at) = (group.edits.end, group.blocks.end)
    spec end = group.span.end
  }

  proof untouched(saved.items(), current.items(), was, batch, edit_at, block_at, end, was.size)
  done
}

// Returns the group that starts with the earlier of an edit and a block.
fn group_from(batch: Batch, first_edit: Size, first_block: Size, size: ProofOnly<Int>) -> Group {
  proved require is_laid_out(batch, size)
  proved require first_edit <= batch.made.size, first_block <= batch.blocks.size
  proved require first_edit < batch.made.size or first_block < batch.blocks.size
  claim result.edits.start == first_edit and result.blocks.start == first_block
  claim is_group(batch, result) and result.span.end <= size

  start = min(edit_start(batch, first_edit), block_start(batch, first_block))
  var end = start, edit_at = first_edit, block_at = first_block
  var inserted: Size = 0
  loop {
    invariant first_edit <= edit_at <= batch.made.size
      and first_block <= block_at <= batch.blocks.size
    invariant inserted <= if edit_at == 0 { 0 } else { batch.made[edit_at - 1].after.end }
    invariant ends_with(batch, first_edit, edit_at, first_block, block_at, start, end)

    invariant every at in start..end {
      is_in_edit_or_block(at, batch.blocks, batch.side, batch.made)
    }

    decreases batch.made.size + batch.blocks.size - edit_at - block_at

    if edit_at < batch.made.size and batch.made[edit_at].before.start <= end {
      end = max(end, batch.made[edit_at].before.end)
      inserted += batch.made[edit_at].after.size()
      edit_at += 1
    } else if block_at < batch.blocks.size and batch.blocks[block_at].on(batch.side).start <= end {
      end = max(end, batch.blocks[block_at].on(batch.side).end)
      block_at += 1
    } else {
      return Group {
        span: Span { start, end },
        edits: Span { start: first_edit, end: edit_at },
        blocks: Span { start: first_block, end: block_at },
        inserted,
      }
    }
  }
}

fn edit_start(batch: Batch, index: Size) -> Size {
  if index < batch.made.size { batch.made[index].before.start } else { Size.largest() }
}

fn block_start(batch: Batch, index: Size) -> Size {
  if index < batch.blocks.size { batch.blocks[index].on(batch.side).start } else { Size.largest() }
}

// Where a group is in both copies, after the batch.
fn region_of(batch: Batch, group: Group, size: ProofOnly<Int>) -> Region {
  proved require is_laid_out(batch, size), is_group(batch, group), group.span.end <= size
  proved require is_between(batch, group.edits.start, group.blocks.start, group.span.start)
  proved require is_between(batch, group.edits.end, group.blocks.end, group.span.end)

  edited = Span {
    start: group.span.start + batch.shift_after(group.edits.start),
    end: group.span.end + batch.shift_after(group.edits.end),
  }

  steady = Span {
    start: group.span.start - lead_after(batch, group.blocks.start),
    end: group.span.end - lead_after(batch, group.blocks.end),
  }

  match batch.side {
    :saved => Region { saved: edited, current: steady }
    :current => Region { saved: steady, current: edited }
  }
}

// How much further on the items after the first `count` blocks were in the edited copy than in the
// other.
fn lead_after(batch: Batch, count: Size) -> Int {
  proved require count <= batch.blocks.size

  if count == 0 { return 0 }
  batch.blocks[count - 1].on(batch.side).end - batch.blocks[count - 1].on(batch.side.other()).end
}
