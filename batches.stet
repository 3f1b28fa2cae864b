// Checks a list of edits to one copy and makes them all, or finds those that would give a copy its
// new items. Nothing here reads a block.

import ./compare
import ./livediff { Edit, OutOfRange }
import ./regions { Region, Span }
import ./sequence { Sequence }

// Why a batch was refused. Each number is an edit's position in the list, counting from 0.
pub type BatchRefusal =
  | out_of_range(position: Size, range: OutOfRange)
  | different_copies(first: Size, second: Size)
  | overlap(first: Size, second: Size)  // They share an item, or one is strictly inside the other.

BatchRefusal is Shown {
  fn text(self) -> Text {
    match self {
      :out_of_range(position, range) => "edit {position} {range}"
      :different_copies(first, second) => "edits {first} and {second} name different copies"
      :overlap(first, second) => "edits {first} and {second} overlap"
    }
  }
}

// The items at `before` in one copy were replaced by those that are now at `after` in it.
pub data Difference { before: Span, after: Span }

// Returns the edits' positions in the list, in the order of their places in the copy. `size` is the
// size of the copy that the first one names.
internal fn order_of<T: Owned>(edits: [Edit<T>], size: Size) -> List<Size> fails BatchRefusal {
  for position, change in edits {
    if change.side != edits[0].side { fail :different_copies(0, position) }
    if not 0 <= change.start <= change.end <= size {
      fail :out_of_range(position, OutOfRange { start: change.start, end: change.end, size })
    }
  }

  var order: List<Size> = List.filled_by(edits.size, position => position)
  order.sort_by(position => (edits[position].start, edits[position].end))
  for i in 1..order.size {
    (earlier, later) = (order[i - 1], order[i])
    if edits[earlier].end > edits[later].start {
      fail :overlap(min(earlier, later), max(earlier, later))
    }
  }

  order
}

// Makes the edits in the order that `order_of` gave, and says where each one's items were and are.
internal fn patch<T: Owned>(
  edit items: Sequence<T>,
  take edits: List<Edit<T>>,
  order: [Size],
) -> List<Difference> {
  var made = List<Difference>(), shift = 0
  for position in order {
    edit change = edits[position]
    before = Span { start: change.start, end: change.end }
    after = Span { start: before.start + shift, end: before.start + shift + change.items.size }
    items.replace_range(after.start, before.end + shift, change.items.take())
    made.push(Difference { before, after })
    shift = after.end - before.end
  }

  made
}

// Compares a copy's old items with its new ones, as a new diff compares its two copies.
internal fn differences<T: Key + Owned>(
  before: Sequence<T>,
  after: Sequence<T>,
) -> List<Difference> {
  found = compare.differences(before, after, Region.of(0, before.size, 0, after.size))
  found.map(region => Difference { before: region.saved, after: region.current })
}
