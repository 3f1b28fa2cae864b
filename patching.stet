// Checks a list of edits to one copy and makes them all, or finds those that would give a copy its
// new items. Nothing here reads a block.

import ./compare
import ./livediff { Edit, OutOfRange }
import ./regions { Region, Span }
import ./sequence { Sequence }
import ./proofs/coverage { is_unchanged }

// Why a batch was refused. Each number is an edit's position in the list, counting from 0.
pub type BatchRefusal =
  | out_of_range(position: Size, range: OutOfRange)
  | different_copies(first: Size, second: Size)
  | overlap(first: Size, second: Size)  // They share an item, or one is strictly inside the other.

BatchRefusal is Shown {
  fn text(self) -> Text {
    match self {
      :out_of_range(position, range) => "edit {position} {range}"
      :different_copies(first, second) => "edits {first} and {second} name different copies"
      :overlap(first, second) => "edits {first} and {second} overlap"
    }
  }
}

// The items at `before` in one copy were replaced by those that are now at `after` in it.
pub data Difference { before: Span, after: Span }

// Returns the edits' positions in the list, in the order of their places in the copy. `size` is the
// size of the copy that the first one names.
internal fn order_of<T: Owned>(edits: [Edit<T>], size: Size) -> List<Size> fails BatchRefusal {
  claim fails == not is_batch(edits, size)
  claim if fails refusal { is_at_fault(refusal, edits, size) }
  claim if succeeds { is_order_of(result, edits) }

  for position, change in edits {
    if change.side != edits[0].side { fail :different_copies(0, position) }
    if not 0 <= change.start <= change.end <= size {
      fail :out_of_range(position, OutOfRange { start: change.start, end: change.end, size })
    }
  }

  order = by_place(edits)
  for i in 1..order.size {
    // No two edits so far overlap, so it's enough to try each against the one before it.
    invariant every j in 0..min(i, order.size) {
      every k in 0..j { edits[order[k]].end <= edits[order[j]].start }
    }

    (earlier, later) = (order[i - 1], order[i])
    if edits[earlier].end > edits[later].start {
      fail :overlap(min(earlier, later), max(earlier, later))
    }
  }

  order
}

fn by_place<T: Owned>(edits: [Edit<T>]) -> List<Size> {
  claim is_order_of(result, edits)

  var keys = List.filled_by(edits.size, at => (edits[at].start, edits[at].end, at))
  keys.sort()
  keys.map(key => Size(key.2))
}

// Makes the edits in the order that `order_of` gave, and says where each one's items were and are.
internal fn patch<T: Equal + Owned>(
  edit items: Sequence<T>,
  take edits: List<Edit<T>>,
  order: [Size],
) -> List<Difference> {
  spec asked = old edits
  proved require is_batch(edits, items.size), is_order_of(order, edits)
  claim is_patch(old items.items(), items.items(), result)
  claim are_made(items.items(), result, asked, order)

  prove every j in 0..order.size {
    every i in 0..j {
      order[i] != order[j] and asked[order[i]].end <= asked[order[j]].start
    }
  }

  var made = List<Difference>(), shift = 0
  for done, position in order {
    invariant every i in done..order.size { identical(edits[order[i]], asked[order[i]]) }
    invariant is_patch(old items.items(), items.items(), made)
    invariant shift == items.size - old items.size

    edit change = edits[position]
    before = Span { start: change.start, end: change.end }
    after = Span { start: before.start + shift, end: before.start + shift + change.items.size }
    items.replace_range(after.start, before.end + shift, change.items.take())
    made.push(Difference { before, after })
    shift = after.end - before.end
  }

  made
}

// Compares a copy's old items with its new ones, as a new diff compares its two copies.
internal fn differences<T: Key + Owned>(
  before: Sequence<T>,
  after: Sequence<T>,
) -> List<Difference> {
  claim is_patch(before.items(), after.items(), result)
  claim result.is_empty() == (before.items() == after.items())
  claim every i in 1..result.size { result[i - 1].before.end < result[i].before.start }

  found = compare.differences(before, after, Region.of(0, before.size, 0, after.size))
  found.map(region => Difference { before: region.saved, after: region.current })
}

// Whether two ranges share an item, or an empty one lies strictly inside the other.
spec fn overlap<T: Owned>(one: Edit<T>, other: Edit<T>) -> Bool {
  one.start < other.end and other.start < one.end
}

// Whether some edits can be made together, to a copy with `size` items.
pub spec fn is_batch<T: Owned>(edits: [Edit<T>], size: Int) -> Bool {
  every j, change in edits {
    0 <= change.start <= change.end <= size and every i in 0..j {
      edits[i].side == change.side and not overlap(edits[i], change)
    }
  }
}

// Whether the edits that a refusal names have the fault that it says.
pub spec fn is_at_fault<T: Owned>(refusal: BatchRefusal, edits: [Edit<T>], size: Int) -> Bool {
  match refusal {
    :out_of_range(position, range) => position < edits.size
      and range.start == edits[position].start
      and range.end == edits[position].end
      and range.size == size
      and edits[position].side == edits[0].side
      and not 0 <= range.start <= range.end <= size
    :different_copies(first, second) =>
      first < second < edits.size and edits[first].side != edits[second].side
    :overlap(first, second) => first < second < edits.size and overlap(edits[first], edits[second])
  }
}

// Whether `order` has each edit's position in the list once. They go by where they start, then with
// the empty ranges first, and then as they're listed.
pub spec fn is_order_of<T: Owned>(order: [Size], edits: [Edit<T>]) -> Bool {
  order.size == edits.size
    and (every position in order { position < edits.size })
    and (every position in 0..edits.size { order.has(position) })
    and every j in 0..order.size {
      every i in 0..j {
        one = edits[order[i]]
        other = edits[order[j]]
        one.start < other.start
          or (one.start == other.start
            and (one.end < other.end or (one.end == other.end and order[i] < order[j])))
      }
    }
}

// Whether some differences are in order, and a copy is as it was everywhere else.
pub spec fn is_patch<T: Exact + Equal>(before: [T], after: [T], made: [Difference]) -> Bool {
  (every j, later in made {
    later.before.end <= before.size and later.after.end <= after.size and every i in 0..j {
      made[i].before.end <= later.before.start and made[i].after.end <= later.after.start
    }
  })
    and every i in 0..=made.size {
      is_unchanged(
        before,
        after,
        if i == 0 { 0 } else { made[i - 1].before.end },
        if i == 0 { 0 } else { made[i - 1].after.end },
        if i == made.size { before.size } else { made[i].before.start },
        if i == made.size { after.size } else { made[i].after.start },
      )
    }
}

// Whether each difference is that the next edit's range was replaced by its items.
pub spec fn are_made<T: Equal + Owned>(
  after: [T],
  made: [Difference],
  edits: [Edit<T>],
  order: [Size],
) -> Bool {
  made.size == order.size and every i, difference in made {
    edits.get(order[i]) is some(change)
      and difference.before.start == change.start
      and difference.before.end == change.end
      and difference.after.end <= after.size
      and after[difference.after.start..difference.after.end] == change.items
  }
}
