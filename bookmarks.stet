// What a diff has to remember between two runs of an editor, as a list of numbers.
//
// The list starts with the format, the two copies' sizes, the next id and the count of blocks. Then
// each block has its id, the start and end of its saved span and of its current one, and 1 if it's
// coarse or else 0. Editors have these stored, so any other layout needs a new format.

import ./blocks { Block, BlockId }

const format = 1

// Without the next id, a resumed diff could give a new block the id of one that has gone.
pub data Bookmark { saved_size: Size, current_size: Size, next_id: BlockId, blocks: List<Block> }

pub fn Bookmark.numbers(self) -> List<Int> {
  var numbers: List<Int> = [format, @saved_size, @current_size, @next_id.number, @blocks.size]
  for Block { id, saved, current, is_coarse } in @blocks {
    numbers.extend([id.number, saved.start, saved.end, current.start, current.end, Int(is_coarse)])
  }

  numbers
}
