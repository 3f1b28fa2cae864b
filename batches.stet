// Brings the blocks up to date after a batch of edits to one copy, in three steps.
//
// The copies are divided into sections, and each stretch is compared by itself. Then the stretches
// take in their neighbors. Ids are given out last, so that the events compare before the batch with
// after it.

import ./blocks { Block, BlockId }
import ./equality
import ./grouping
import ./identity { has_own_ids, reuses_no_id }
import ./livediff { BatchReport }
import ./patching { Difference }
import ./regions { Side }
import ./sections { is_edited, joined }
import ./sequence { Sequence }
import ./settling
import ./turns
import ./proofs/batch_rules { tell_of_batch }
import ./proofs/bounds { start_at_changes }
import ./proofs/coverage { describes }

// The blocks from before a batch, and the differences that it made to one copy.
pub data Batch { blocks: [Block], side: Side, made: [Difference], budget: Size }

// How far the first `count` edits have moved the items after them.
internal fn Batch.shift_after(self, count: Size) -> Int {
  proved require count <= @made.size

  if count == 0 { 0 } else { @made[count - 1].after.end - @made[count - 1].before.end }
}

// Takes the copies from after the differences were `made`, and the blocks from before, when the
// edited copy's items were `was`.
internal fn update<T: Key + Owned>(
  saved: Sequence<T>,
  current: Sequence<T>,
  edit blocks: List<Block>,
  edit next_id: BlockId,
  edit differs_at: Size,
  side: Side,
  made: [Difference],
  budget: Size,
  was: ProofOnly<List<T>>,
) -> BatchReport {
  proved require is_edited(saved.items(), current.items(), was, blocks, side, made)
  proved require has_own_ids(blocks, next_id)
  claim describes(saved.items(), current.items(), blocks)
  claim start_at_changes(saved.items(), current.items(), blocks)
  claim if made.is_empty() {
    blocks == old blocks and next_id == old next_id and differs_at == old differs_at
  } else {
    blocks.is_empty() == (saved.items() == current.items())
  }

  claim has_own_ids(blocks, next_id) and reuses_no_id(old blocks, old next_id, blocks, next_id)
  claim result.side == side and result.stretches.is_empty() == made.is_empty()
  claim tell_of_batch(
    result.stretches,
    saved.items(),
    current.items(),
    old blocks,
    blocks,
    side,
    made,
    budget,
  )

  if made.is_empty() { return BatchReport { side, stretches: [] } }

  batch = Batch { blocks, side, made, budget }
  apart = grouping.sections_of(saved, current, batch, was)
  all = turns.with_neighbors(saved, current, batch, apart)
  var settled = settling.settle(saved, current, batch, all, next_id)
  if equality.cancel_out(saved, current, settled.blocks, edit differs_at) {
    whole = joined(all[0], all[all.size - 1], [])
    proof sections.cleared(saved.items(), current.items(), batch, all, whole)
    settled = settling.settle(saved, current, batch, [whole], next_id)
  }

  blocks = take settled.blocks
  next_id = settled.next_id
  BatchReport { side, stretches: take settled.stretches }
}
