// Replaces some items of a long list. Callers read each copy as a plain List, so adding or removing
// an item has to move all the later ones, and that's most of the time that a session takes. One
// core can only move them as fast as its cache is filled, so a long move is shared among the cores.
//
// The later items are cut into parts. Each part is rotated by itself, and then the few items that
// wrapped around are handed on to the next part. Nothing is copied, since an item may not be Copy.

// A shorter move fits in one core's cache, where the List's own is as fast.
const min_shared_move = 24_000

// With many more parts than cores, a core that's late or busy holds up little.
const part_count = 32

// A carried item stays in registers for this many swaps.
const run = 16

// How many items further on to ask memory for.
const lookahead = 96

// Does what `List.replace_range` does.
pub fn replace_range<T>(edit list: List<T>, start: Size, end: Size, take items: List<T>) {
  require start <= end <= list.size
  tested claim identical(list, (old list)[..start] + old items + (old list)[end..])

  moved = list.size - end
  distance = (items.size - (end - start)).abs()
  if start == 0 and moved == 0 {
    list = items
  } else if distance > 0 and moved >= max(min_shared_move, part_count * run * distance) {
    replace_in_parts(edit list, start, end, items, moved / (part_count * run * distance))
  } else {
    list.replace_range(start, end, items)
  }
}

// Each part has room for `runs` runs, and for the items that it carries. The items after the last
// whole part are left to the List.
fn replace_in_parts<T>(
  edit list: List<T>,
  start: Size,
  end: Size,
  take items: List<T>,
  runs: Size,
) {
  require start <= end <= list.size, items.size != end - start

  kept = min(items.size, end - start)
  distance = max(items.size, end - start) - kept
  var added = items.split_off(kept)
  list.replace_range(start, start + kept, items)

  part_size = distance * (run * runs + 1)
  to = list.size - (list.size - end) % part_size
  if added.is_empty() {
    rotate_parts_left(edit list[end..to], part_size, distance)
    for first in end..to by part_size {
      for i in first - distance..first { list.swap(i, i + part_size) }
    }

    list.remove_range(to - distance, to)
  } else {
    rotate_parts_right(edit list[end..to], part_size, distance)
    for first in end..to by part_size {
      for i in 0..distance { swap(edit list[first + i], edit added[i]) }
    }

    list.replace_range(to, to, added)
  }
}

// One line is by far the commonest distance, and its loop is faster for knowing that.
fn rotate_parts_right<T>(edit items: [T], part_size: Size, distance: Size) {
  items.parallel_chunks(part_size, (_, edit part) => {
    if distance == 1 { rotate_right(edit part, 1) } else { rotate_right(edit part, distance) }
  })
}

fn rotate_parts_left<T>(edit items: [T], part_size: Size, distance: Size) {
  items.parallel_chunks(part_size, (_, edit part) => {
    if distance == 1 { rotate_left(edit part, 1) } else { rotate_left(edit part, distance) }
  })
}

// This is twice as fast as a slice's own `rotate_right`. The last items are carried through the
// rest, and each trades places with every item that it meets.
inline fn rotate_right<T>(edit part: [T], distance: Size) {
  require distance > 0, part.size % (run * distance) == distance

  rest = part.size - distance
  for start in 0..rest by run * distance {
    for i in 0..distance {
      for step in 0..run by 3 {
        part.prefetch(start + run * (distance + i) + step + lookahead)
      }

      carry_up(edit part[..rest][start + i..], distance, edit part[rest..][i])
    }
  }
}

inline fn rotate_left<T>(edit part: [T], distance: Size) {
  require distance > 0, part.size % (run * distance) == distance

  var start = part.size - distance
  while start > 0 {
    start -= run * distance
    for i in 0..distance {
      for step in 0..run by 3 { part.prefetch(start - run * i - step - lookahead) }
      carry_down(edit part[distance..][start + i..], distance, edit part[..distance][i])
    }
  }
}

inline fn carry_up<T>(edit items: [T], stride: Size, edit carried: T) {
  require (run - 1) * stride < items.size

  for step in 0..run { swap(edit items[step * stride], edit carried) }
}

inline fn carry_down<T>(edit items: [T], stride: Size, edit carried: T) {
  require (run - 1) * stride < items.size

  for step in reverse 0..run { swap(edit items[step * stride], edit carried) }
}
