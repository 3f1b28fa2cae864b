// Replaces some items of a long list. Callers read each copy as a plain List, so adding or removing
// an item has to move all the later ones, and that's most of the time that a session takes. One
// core can only move them as fast as its cache is filled, so a long move is shared among the cores.
//
// The later items are cut into parts. Each part is rotated by itself, and then the few items that
// wrapped around are handed on to the next part. Nothing is copied, since an item may not be Copy.

// A shorter move fits in one core's cache, where the List's own is as fast.
const min_shared_move = 24_000

// With many more parts than cores, a core that's late or busy holds up little.
const part_count = 32

// A carried item stays in registers for this many swaps.
const run = 16

// How many items further on to ask memory for.
const lookahead = 96

// Does what `List.replace_range` does.
pub fn replace_range<T>(edit list: List<T>, start: Size, end: Size, take items: List<T>) {
  require start <= end <= list.size
  claim identical(list, (old list)[..start] + old items + (old list)[end..])
  claim never panics
  claim terminates

  moved = list.size - end
  distance = (items.size - (end - start)).abs()
  if start == 0 and moved == 0 {
    list = items
  } else if distance > 0 and moved >= max(min_shared_move, part_count * run * distance) {
    replace_in_parts(edit list, start, end, items, moved / (part_count * run * distance))
  } else {
    list.replace_range(start, end, items)
  }
}

// Each part has room for `runs` runs, and for the items that it carries. The items after the last
// whole part are left to the List.
fn replace_in_parts<T>(
  edit list: List<T>,
  start: Size,
  end: Size,
  take items: List<T>,
  runs: Size,
) {
  require start <= end <= list.size, items.size != end - start
  proved require (items.size - (end - start)).abs() * run * runs <= list.size
  claim identical(list, (old list)[..start] + old items + (old list)[end..])

  kept = min(items.size, end - start)
  distance = max(items.size, end - start) - kept
  var added = items.split_off(kept)
  list.replace_range(start, start + kept, items)

  part_size = distance * (run * runs + 1)
  to = list.size - (list.size - end) % part_size
  if added.is_empty() {
    move_down(edit list[end - distance..to], part_size, distance)
    list.remove_range(to - distance, to)
  } else {
    move_up(edit list[end..to], part_size, edit added)
    list.replace_range(to, to, added)
  }
}

// Puts the `carried` items in front of the others, and leaves as many from the end in their place.
fn move_up<T>(edit items: [T], part_size: Size, edit carried: [T]) {
  require 0 < carried.size <= part_size, items.size % part_size == 0
  proved require has_whole_runs(part_size, carried.size)
  claim identical(items + carried, old carried + old items)

  distance = carried.size
  rotate_parts_right(edit items, part_size, distance)
  spec rotated = items
  var first: Size = 0
  while first < items.size {
    invariant first % part_size == 0 and first <= items.size
    invariant identical(items[..first] + carried, old carried + (old items)[..first])
    invariant identical(items[first..], rotated[first..])

    trade(edit items[first..first + distance], edit carried)
    first += part_size
  }
}

// Moves the items down over the first `distance` of them, which are left at the end.
fn move_down<T>(edit items: [T], part_size: Size, distance: Size) {
  require 0 < distance <= min(part_size, items.size), (items.size - distance) % part_size == 0
  proved require has_whole_runs(part_size, distance)
  claim identical(items[..items.size - distance], (old items)[distance..])

  rotate_parts_left(edit items[distance..], part_size, distance)
  spec rotated = items[distance..]
  var first: Size = 0
  while first < items.size - distance {
    invariant first % part_size == 0 and first <= items.size - distance
    invariant identical(items[..first], (old items)[distance..][..first])
    invariant identical(items[first + distance..], rotated[first..])

    proof next_multiple(first, items.size - distance, part_size)
    next = first + part_size
    trade(edit items[..next][first..first + distance], edit items[next..][..distance])
    first = next
  }
}

inline fn trade<T>(edit these: [T], edit those: [T]) {
  require these.size == those.size
  claim identical(these, old those) and identical(those, old these)

  for i in 0..these.size { swap(edit these[i], edit those[i]) }
}

// One line is by far the commonest distance, and its loop is faster for knowing that.
fn rotate_parts_right<T>(edit items: [T], part_size: Size, distance: Size) {
  require 0 < distance <= part_size, items.size % part_size == 0
  proved require has_whole_runs(part_size, distance)
  claim are_rotated(old items, items, items.size, part_size, part_size - distance)

  items.parallel_chunks(part_size, (first, edit part) => {
    // The parts before this one are rotated, and the rest are untouched.
    invariant are_rotated(old items, items, first, part_size, part_size - distance)
    invariant identical(items[first..], (old items)[first..])

    if distance == 1 { rotate_right(edit part, 1) } else { rotate_right(edit part, distance) }
  })
}

fn rotate_parts_left<T>(edit items: [T], part_size: Size, distance: Size) {
  require 0 < distance <= part_size, items.size % part_size == 0
  proved require has_whole_runs(part_size, distance)
  claim are_rotated(old items, items, items.size, part_size, distance)

  items.parallel_chunks(part_size, (first, edit part) => {
    // The parts before this one are rotated.
    invariant are_rotated(old items, items, first, part_size, distance)

    // No pass touches another's part.
    invariant identical(items[first..], (old items)[first..])

    if distance == 1 { rotate_left(edit part, 1) } else { rotate_left(edit part, distance) }
  })
}

// This is twice as fast as a slice's own `rotate_right`. The last items are carried through the
// rest, and each trades places with every item that it meets.
inline fn rotate_right<T>(edit part: [T], distance: Size) {
  require 0 < distance <= part.size
  proved require has_whole_runs(part.size, distance)
  claim identical(part, (old part)[part.size - distance..] + (old part)[..part.size - distance])

  rest = part.size - distance
  var start: Size = 0
  while start < rest {
    invariant start % (run * distance) == 0
    invariant start <= rest and identical(part[start..rest], (old part)[start..rest])
    invariant identical(part[..start] + part[rest..], (old part)[rest..] + (old part)[..start])

    carry_up(edit part[..rest][start..start + run * distance], edit part[rest..][..distance])
    start += run * distance
  }
}

inline fn rotate_left<T>(edit part: [T], distance: Size) {
  require 0 < distance <= part.size
  proved require has_whole_runs(part.size, distance)
  claim identical(part, (old part)[distance..] + (old part)[..distance])

  var end: Size = part.size - distance
  while end > 0 {
    invariant end % (run * distance) == 0
    invariant identical(part[distance..distance + end], (old part)[distance..distance + end])
    invariant identical(
      part[..distance] + part[distance + end..],
      (old part)[distance + end..] + (old part)[..distance],
    )

    carry_down(edit part[distance..][end - run * distance..end], edit part[..distance])
    end -= run * distance
  }
}

// The items are `run` rows, with a column for each carried item. Every row moves up by one.
inline fn carry_up<T>(edit items: [T], edit carried: [T]) {
  require carried.size > 0, items.size == run * carried.size
  claim identical(items + carried, old carried + old items)

  width = carried.size
  for column in 0..width {
    invariant every i in 0..items.size {
      identical(
        items[i],
        if i % width < column { (old carried + old items)[i] } else { (old items)[i] },
      )
    }

    invariant every i in 0..width {
      identical(
        carried[i],
        if i < column { (old items)[(run - 1) * width + i] } else { (old carried)[i] },
      )
    }

    for step in 0..run by 3 { items.prefetch(run * (width + column) + step + lookahead) }
    carry_column_up(edit items, width, column, edit carried[column])
  }
}

// The same, but every row moves down.
inline fn carry_down<T>(edit items: [T], edit carried: [T]) {
  require carried.size > 0, items.size == run * carried.size
  claim identical(carried + items, old items + old carried)

  width = carried.size
  for column in 0..width {
    invariant every i in 0..items.size {
      identical(
        items[i],
        if i % width < column { (old items + old carried)[i + width] } else { (old items)[i] },
      )
    }

    invariant every i in 0..width {
      identical(carried[i], if i < column { (old items)[i] } else { (old carried)[i] })
    }

    for step in 0..run by 3 { items.prefetch(-run * column - step - lookahead) }
    carry_column_down(edit items, width, column, edit carried[column])
  }
}

// Moves one column up by a row. The carried item goes in at the start, and the last one comes out.
inline fn carry_column_up<T>(edit items: [T], width: Size, column: Size, edit carried: T) {
  require column < width, items.size == run * width
  claim identical(carried, (old items)[(run - 1) * width + column])
  claim every i in 0..items.size {
    identical(
      items[i],
      if i % width != column {
        (old items)[i]
      } else if i < width {
        old carried
      } else {
        (old items)[i - width]
      },
    )
  }

  for row in 0..run {
    invariant identical(
      carried,
      if row == 0 { old carried } else { (old items)[(row - 1) * width + column] },
    )

    swap(edit items[row * width + column], edit carried)
  }
}

inline fn carry_column_down<T>(edit items: [T], width: Size, column: Size, edit carried: T) {
  require column < width, items.size == run * width
  claim identical(carried, (old items)[column])
  claim every i in 0..items.size {
    identical(
      items[i],
      if i % width != column {
        (old items)[i]
      } else if i + width >= items.size {
        old carried
      } else {
        (old items)[i + width]
      },
    )
  }

  for row in reverse 0..run {
    invariant identical(
      carried,
      if row == run { old carried } else { (old items)[row * width + column] },
    )

    swap(edit items[row * width + column], edit carried)
  }
}

// Whether a part is whole runs, apart from the `distance` items that it carries.
spec fn has_whole_runs(part_size: Int, distance: Int) -> Bool {
  distance > 0 and (part_size - distance) % (run * distance) == 0
}

// Whether the `size` items from `first` on have had their first `count` moved to their end.
spec fn is_rotated<T: Exact>(before: [T], after: [T], first: Int, size: Int, count: Int) -> Bool {
  0 <= first
    and 0 <= count <= size
    and first + size <= before.size
    and before.size == after.size
    and identical(
      after[first..first + size],
      before[first + count..first + size] + before[first..first + count],
    )
}

// Whether that's so of each part that starts before `end`.
spec fn are_rotated<T: Exact>(before: [T], after: [T], end: Int, size: Int, count: Int) -> Bool {
  size > 0 and every first in 0..end {
    if first % size == 0 {
      first + size <= end and is_rotated(before, after, first, size, count)
    }
  }
}

proof fn next_multiple(first: Int, end: Int, size: Int) {
  require 0 <= first < end, size > 0, first % size == 0, end % size == 0
  claim first + size <= end and (first + size) % size == 0
  claim every i in first + 1..first + size { i % size != 0 }
}
