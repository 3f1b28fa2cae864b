// What a diff has to remember between two runs of an editor, as a list of numbers.
//
// The list starts with the format, the two copies' sizes, the next id and the count of blocks. Then
// each block has its id, the start and end of its saved span and of its current one, and 1 if it's
// coarse or else 0. Editors have these stored, so any other layout needs a new format.

import ./blocks { Block, BlockId }
import ./identity { has_own_ids }
import ./regions { Side, Span }
import ./proofs/bounds { start_at_changes }
import ./proofs/coverage { blocks_cover, describes, is_ordered }

const format = 1
const header_size = 5
const block_size = 6

// Half of all the ids. No real diff gets this far, and one that's resumed has the rest to give out.
const max_next_id = 1 << 55

// Why a diff couldn't be resumed.
pub type ResumeRefusal =
  | cut_short         // The list is empty, or ends before its last block does.
  | damaged           // No diff gives such a list.
  | other_size(Side)  // That copy isn't the size that it was.
  | other_items       // The blocks would hide a difference, or mark one that isn't there.

ResumeRefusal is Shown {
  fn text(self) -> Text {
    match self {
      :cut_short => "the bookmark is empty or has been cut short"
      :damaged => "the list isn't a bookmark, or has been damaged"
      :other_size(side) => "the {side.name} copy isn't the size that the bookmark says"
      :other_items => "the bookmark's blocks don't fit the copies' items"
    }
  }
}

// Without the next id, a resumed diff could give a new block the id of one that has gone.
pub data Bookmark { saved_size: Size, current_size: Size, next_id: BlockId, blocks: List<Block> }

pub fn Bookmark.numbers(self) -> List<Int> {
  claim is_bookmark_of(result, @saved_size, @current_size, @next_id, @blocks)

  var numbers: List<Int> = [format, @saved_size, @current_size, @next_id.number, @blocks.size]
  for Block { id, saved, current, is_coarse } in @blocks {
    numbers.extend([id.number, saved.start, saved.end, current.start, current.end, Int(is_coarse)])
  }

  numbers
}

// Reads a list that may hold any numbers at all.
pub fn Bookmark.parse(numbers: [Int]) -> Bookmark fails ResumeRefusal {
  claim if succeeds {
    is_bookmark_of(numbers, result.saved_size, result.current_size, result.next_id, result.blocks)
      and is_possible(result)
  }

  claim every taken: Bookmark {
    if is_bookmark_of(numbers, taken.saved_size, taken.current_size, taken.next_id, taken.blocks)
        and is_possible(taken) {
      succeeds and result == taken
    }
  }

  if numbers.first() is some(first) and first != format { fail :damaged }
  if numbers.size < header_size { fail :cut_short }
  saved_size = Size.of(numbers[1]) else fail :damaged
  current_size = Size.of(numbers[2]) else fail :damaged
  next_id = BlockId { number: Size.of(numbers[3]) else fail :damaged }
  count = Size.of(numbers[4]) else fail :damaged
  if numbers.size < header_size + block_size * count { fail :cut_short }
  if numbers.size > header_size + block_size * count { fail :damaged }

  var blocks = List<Block>()
  for i in 0..count {
    blocks.push(block_at(numbers, header_size + block_size * i) else fail :damaged)
  }

  if next_id.number > max_next_id { fail :damaged }
  if not are_changes_in_order(blocks) or not are_ids_unique(blocks, next_id) { fail :damaged }
  if not are_gaps_equal(blocks, saved_size, current_size) { fail :damaged }
  Bookmark { saved_size, current_size, next_id, blocks }
}

fn block_at(numbers: [Int], at: Size) -> Block? {
  require at + block_size <= numbers.size

  id = BlockId { number: try Size.of(numbers[at]) }
  saved = try span_of(numbers[at + 1], numbers[at + 2])
  current = try span_of(numbers[at + 3], numbers[at + 4])
  if not 0 <= numbers[at + 5] <= 1 { return none }
  Block { id, saved, current, is_coarse: numbers[at + 5] == 1 }
}

fn span_of(start: Int, end: Int) -> Span? {
  if 0 <= start <= end <= Size.largest() { Span { start, end } } else { none }
}

// Whether each block has items, and there's an item between it and the one before.
fn are_changes_in_order(blocks: [Block]) -> Bool {
  claim result == is_ordered(blocks)

  for i, block in blocks {
    if block.region().size() == 0 { return false }
    earlier = blocks.get(i - 1) else continue
    if earlier.saved.end >= block.saved.start or earlier.current.end >= block.current.start {
      return false
    }
  }

  true
}

// Whether the items with no mark, before each block and after the last, are as many in both copies.
fn are_gaps_equal(blocks: [Block], saved_size: Size, current_size: Size) -> Bool {
  claim result == add_up(blocks, saved_size, current_size)

  var lead = 0
  for block in blocks {
    if block.saved.end > saved_size or block.current.end > current_size { return false }
    if block.current.start - block.saved.start != lead { return false }
    lead = block.current.end - block.saved.end
  }

  current_size - saved_size == lead
}

// Whether no two blocks share an id, and none has one that's still to be given out.
fn are_ids_unique(blocks: [Block], next_id: BlockId) -> Bool {
  claim result == has_own_ids(blocks, next_id)

  var seen = Set<BlockId>()
  for done, block in blocks {
    invariant every id in seen {
      any earlier in blocks[..done] { earlier.id == id }
    }

    if block.id.number >= next_id.number or seen.has(block.id) { return false }
    seen.add(block.id)
  }

  true
}

// Whether a diff of these copies could have the blocks. Either copy may have changed since the
// bookmark was taken, so this reads all the items that have no mark.
internal fn fit<T: Equal + Owned>(blocks: [Block], saved: [T], current: [T]) -> Bool {
  proved require is_ordered(blocks), add_up(blocks, saved.size, current.size)
  claim result
    == (describes(saved, current, blocks)
      and blocks.is_empty() == (saved == current)
      and start_at_changes(saved, current, blocks))

  var saved_at: Size = 0, current_at: Size = 0
  for done, block in blocks {
    invariant blocks_cover(saved, current, blocks[..done], 0, 0, saved_at, current_at)

    if saved[saved_at..block.saved.start] != current[current_at..block.current.start] {
      return false
    }

    is_replacement = not block.saved.is_empty() and not block.current.is_empty()
    if is_replacement
        and not block.is_coarse
        and saved[block.saved.start] == current[block.current.start] {
      return false
    }

    saved_at = block.saved.end
    current_at = block.current.end
  }

  saved[saved_at..] == current[current_at..] and (blocks.is_empty() or saved != current)
}

// Whether a list says just these things. It spells the layout out, so that the code can't drift.
pub spec fn is_bookmark_of(
  numbers: [Int],
  saved_size: Int,
  current_size: Int,
  next_id: BlockId,
  blocks: [Block],
) -> Bool {
  numbers.size == 5 + 6 * blocks.size
    and numbers[0] == 1
    and numbers[1] == saved_size
    and numbers[2] == current_size
    and numbers[3] == next_id.number
    and numbers[4] == blocks.size
    and every i, block in blocks { is_block_at(numbers, 5 + 6 * i, block) }
}

spec fn is_block_at(numbers: [Int], at: Int, block: Block) -> Bool {
  0 <= at <= numbers.size - 6
    and numbers[at] == block.id.number
    and numbers[at + 1] == block.saved.start
    and numbers[at + 2] == block.saved.end
    and numbers[at + 3] == block.current.start
    and numbers[at + 4] == block.current.end
    and numbers[at + 5] == if block.is_coarse { 1 } else { 0 }
}

// Whether no block runs past the copies' sizes, and both copies have as many items with no mark
// before, between and after the blocks.
pub spec fn add_up(blocks: [Block], saved_size: Int, current_size: Int) -> Bool {
  (every block in blocks {
    block.saved.end <= saved_size and block.current.end <= current_size
  })
    and every i in 0..=blocks.size {
      saved_start = if i == 0 { 0 } else { blocks[i - 1].saved.end }
      current_start = if i == 0 { 0 } else { blocks[i - 1].current.end }
      saved_end = if i == blocks.size { saved_size } else { blocks[i].saved.start }
      current_end = if i == blocks.size { current_size } else { blocks[i].current.start }
      saved_end - saved_start == current_end - current_start
    }
}

// Whether some diff could have this bookmark, and still have half of the ids to give out.
spec fn is_possible(taken: Bookmark) -> Bool {
  is_ordered(taken.blocks)
    and add_up(taken.blocks, taken.saved_size, taken.current_size)
    and has_own_ids(taken.blocks, taken.next_id)
    and taken.next_id.number <= 1 << 55
}
