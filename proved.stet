// Laws about several calls. This file is only here for its proofs, and users can't import it.

import ./bounds { coarse_count }
import ./follower
import ./livediff { Diff }

// Reverting all the blocks gives exactly the saved copy. This goes from the last block to the
// first, so that no edit moves the items that a later one names.
pub fn revert_all(diff: Diff<Text>) -> Diff<Text> {
  claim succeeds and result.current == diff.saved and result.saved == diff.saved

  var reverted = copy diff
  for at, block in reverse diff.blocks {
    invariant reverted.current
      == if at == 0 {
        diff.saved
      } else {
        diff.current[..diff.blocks[at - 1].current.end]
          + diff.saved[diff.blocks[at - 1].saved.end..]
      }

    change = diff.revert_edit(block.id) else panic("each block has an edit")
    reverted.apply(change)
  }

  reverted
}

// If there are no blocks, the copies are equal.
pub proof fn unmarked_copies_are_equal(diff: Diff<Text>) {
  claim if diff.blocks.is_empty() { diff.current == diff.saved }
}

// Refining each coarse block in turn, as README.md does, comes to an end and leaves none.
pub fn refine_all(edit diff: Diff<Text>) {
  claim every block in diff.blocks { not block.is_coarse }
  claim terminates

  while diff.blocks.first_where(block => block.is_coarse) is some(coarse) {
    decreases coarse_count(diff.blocks)

    diff.refine(coarse.id)
  }
}
