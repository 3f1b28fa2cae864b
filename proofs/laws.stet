// Laws about several calls. This file is only here for its proofs, and users can't import it.

import ../blocks { is_moved }
import ../livediff { BlockId, Diff }
import ./bounds { coarse_count }

// Reverting all the blocks gives exactly the saved copy. This goes from the last block to the
// first, so that no edit moves the items that a later one names.
pub fn revert_all(diff: Diff<Text>) -> Diff<Text> {
  claim succeeds
    and result.current.items() == diff.saved.items()
    and result.saved.items() == diff.saved.items()

  var reverted = copy diff
  for at, block in reverse diff.blocks {
    invariant reverted.current.items()
      == if at == 0 {
        diff.saved.items()
      } else {
        diff.current.items()[..diff.blocks[at - 1].current.end]
          + diff.saved.items()[diff.blocks[at - 1].saved.end..]
      }

    change = diff.revert_edit(block.id) else panic("each block has an edit")
    reverted.apply(change)
  }

  reverted
}

// Reverting a block removes it. Unless that leaves the copies equal, it only moves the others along
// with their items.
pub fn revert(edit diff: Diff<Text>, id: BlockId) {
  claim succeeds and diff.saved.items() == old diff.saved.items()
  claim every i, block in old diff.blocks {
    if block.id == id and diff.current.items() != diff.saved.items() {
      growth = block.saved.size() - block.current.size()
      diff.blocks.size == old diff.blocks.size - 1 and every j, other in diff.blocks {
        if j < i {
          other == (old diff.blocks)[j]
        } else {
          is_moved((old diff.blocks)[j + 1], other, :current, growth)
        }
      }
    }
  }

  claim every block in diff.blocks {
    block.id != id and any was in old diff.blocks { was.id == block.id }
  }

  change = diff.revert_edit(id) else return
  diff.apply(change)
}

// Reverting all the blocks in any order gives the saved copy too. An id may be there twice, or be
// that of no block.
pub fn revert_in_order(edit diff: Diff<Text>, ids: [BlockId]) {
  claim succeeds and diff.saved.items() == old diff.saved.items()
  claim if every block in old diff.blocks { ids.has(block.id) } {
    diff.current.items() == diff.saved.items() and diff.blocks.is_empty()
  }

  for done, id in ids {
    invariant every block in diff.blocks {
      not ids[..done].has(block.id) and any was in old diff.blocks { was.id == block.id }
    }

    revert(edit diff, id)
  }
}

// Refining each coarse block in turn, as README.md does, comes to an end and leaves none.
pub fn refine_all(edit diff: Diff<Text>) {
  claim every block in diff.blocks { not block.is_coarse }
  claim terminates

  while diff.blocks.first_where(block => block.is_coarse) is some(coarse) {
    decreases coarse_count(diff.blocks)

    diff.refine(coarse.id)
  }
}

// A restart isn't refused, and gives back the same blocks with the same ids.
pub fn restart(diff: Diff<Text>, budget: Size) -> Diff<Text> {
  claim if diff.has_ids_to_spare() { succeeds and result.blocks == diff.blocks }

  Diff.resume(diff.saved.list(), diff.current.list(), diff.bookmark(), budget)
}

// A bookmark that has lost its end is refused, whatever the copies are.
pub fn resume_from_part(diff: Diff<Text>, count: Size, saved: List<Text>, current: List<Text>) {
  claim if count < 5 + 6 * diff.blocks.size { fails :cut_short }

  _ = Diff.resume(saved, current, diff.bookmark().first_items(count))
}
