// Turns a batch's sections into blocks with ids, and reports on each stretch.

part proofs/settling

import ./batches { Batch }
import ./blocks { Block, BlockId }
import ./identity { Succession, has_own_ids, keeps_ids, reuses_no_id }
import ./livediff { StretchReport }
import ./recompare { Outcome, is_answer }
import ./regions { Region, Side, Span }
import ./sections {
  Place, Section, divide, end_of, end_place, is_compact, is_gap, is_placed, is_sound, shift_for,
  start_place,
}
import ./sequence { Sequence }
import ./proofs/batch_rules {
  are_compact, are_recompared, are_separate, hold_edits, holds, ids_stay_put, is_outside,
  is_recompared, keeps_blocks_between,
}
import ./proofs/bounds { start_at_changes, touches }
import ./proofs/coverage { blocks_cover, describes, is_ordered, is_unchanged }
import ./proofs/event_rules { are_complete, are_true, have_vanished }
import ./proofs/lemmas

pub data Settled { blocks: List<Block> = [], stretches: List<StretchReport> = [], next_id: BlockId }

// Returns the blocks that take the place of the old ones, and what became of those in each stretch.
internal fn settle<T: Equal + Owned>(
  saved: Sequence<T>,
  current: Sequence<T>,
  batch: Batch,
  sections: [Section],
  first_id: BlockId,
) -> Settled {
  proved require is_ordered(batch.blocks), has_own_ids(batch.blocks, first_id)
  proved require divide(saved.items(), current.items(), batch, sections)
  proved require every section in sections {
    is_sound(saved.items(), current.items(), batch, section)
  }

  claim describes(saved.items(), current.items(), result.blocks)
  claim start_at_changes(saved.items(), current.items(), result.blocks)
  claim has_own_ids(result.blocks, result.next_id)
  claim reuses_no_id(batch.blocks, first_id, result.blocks, result.next_id)
  claim ids_stay_put(batch.blocks, result.blocks, batch.side)
  claim are_separate(result.stretches) and hold_edits(result.stretches, batch.side, batch.made)
  claim keeps_blocks_between(batch.blocks, result.blocks, result.stretches, batch.side)
  claim are_recompared(
    saved.items(),
    current.items(),
    batch.blocks,
    result.blocks,
    result.stretches,
    batch.side,
    batch.budget,
  )
  claim if every section in sections { is_compact(batch, section) } {
    are_compact(result.stretches, batch.blocks, batch.side, batch.made, batch.budget)
  }

  claim if is_cleared(sections) {
    result.blocks.is_empty()
      and result.stretches.size == 1
      and have_vanished(result.stretches[0].events, batch.blocks)
  }

  spec side = batch.side
  var settled = Settled { next_id: first_id }
  for done, section in sections {
    invariant reach(saved.items(), current.items(), settled.blocks, end_of(sections, done))
    invariant lie_before(settled.stretches, batch, end_of(sections, done))

    // Each old block is in just one section, so no later section can give out the same id.
    invariant reuses_no_id(
      batch.blocks[..end_of(sections, done).blocks],
      first_id,
      settled.blocks,
      settled.next_id,
    )

    // What's claimed of the whole holds of the sections so far.
    invariant ids_stay_put(batch.blocks, settled.blocks, side)
    invariant hold_edits(settled.stretches, side, batch.made[..end_of(sections, done).edits])
    invariant keeps_blocks_between(
      batch.blocks[..end_of(sections, done).blocks],
      settled.blocks,
      settled.stretches,
      side,
    )
    invariant are_recompared(
      saved.items(),
      current.items(),
      batch.blocks,
      settled.blocks,
      settled.stretches,
      side,
      batch.budget,
    )

    // A stretch is reported with its section's region, so it's compact if that was.
    invariant if every other in sections { is_compact(batch, other) } {
      are_compact(settled.stretches, batch.blocks, side, batch.made, batch.budget)
    }

    invariant if is_cleared(sections) {
      settled.blocks.is_empty()
        and settled.stretches.size == done
        and (done == 0 or have_vanished(settled.stretches[0].events, batch.blocks))
    }

    spec before = settled
    spec from = end_of(sections, done)
    prove is_placed(batch, section)
    previous = batch.blocks[section.held().start..section.held().end]
    match section {
      :moved(region, _, _) => {
        kept = Block.of(previous[0].id, region, previous[0].is_coarse)
        proof one_more_kept(
          saved.items(),
          current.items(),
          batch,
          from,
          section,
          before.blocks,
          before.stretches,
          kept,
        )

        // A block that's kept has its old id, so it gives out none.
        proof more_ids(
          batch.blocks,
          section.held(),
          first_id,
          before.blocks,
          before.next_id,
          [kept],
          before.next_id,
        )

        // It has only moved along with its items, so it still meets the old block.
        prove ids_stay_put(batch.blocks, [kept], side)
        settled.blocks.push(kept)
      }
      :edited(outcome, edits, _) => {
        Succession { blocks: now, events } =
          identity.succeed(previous, outcome, batch.side.other(), edit settled.next_id)
        shift = batch.shift_after(edits.end)
        stretch = StretchReport { region: section.region(), shift, events }
        proof one_more_stretch(
          saved.items(),
          current.items(),
          batch,
          from,
          section,
          outcome,
          before.blocks,
          before.stretches,
          now,
          stretch,
        )
        proof more_ids(
          batch.blocks,
          section.held(),
          first_id,
          before.blocks,
          before.next_id,
          now,
          settled.next_id,
        )
        proof stayed_put(
          batch.blocks,
          section.held(),
          first_id,
          before.next_id,
          now,
          settled.next_id,
          side,
        )
        settled.blocks.extend(now)
        settled.stretches.push(stretch)
      }
    }
  }

  settled
}
