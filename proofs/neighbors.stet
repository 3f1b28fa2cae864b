// The terms for the proofs in neighbors.stet.

part of neighbors

// How much further on a region starts in the current copy than in the saved one.
spec fn start_lead(region: Region) -> Int { region.current.start - region.saved.start }

spec fn end_lead(region: Region) -> Int { region.current.end - region.saved.end }

// Whether one region comes before another, with as many items between them in both copies.
pub spec fn lines_up(earlier: Region, later: Region) -> Bool {
  is_before(earlier, later) and end_lead(earlier) == start_lead(later)
}

// What a stretch starts with once it has taken in `earlier[first..]`.
pub spec fn start_at<N: Neighbor>(row: Row<N>, first: Int) -> Region {
  if 0 <= first < row.earlier.size { row.earlier[first].extent() } else { row.own }
}

// What it ends with once it has taken in `later[..end]`.
pub spec fn end_at<N: Neighbor>(row: Row<N>, end: Int) -> Region {
  if 0 < end <= row.later.size { row.later[end - 1].extent() } else { row.own }
}

// Whether a neighbor's changes are inside it, and the items around them are as many in both copies.
pub spec fn holds_its_changes<N: Neighbor>(neighbor: N) -> Bool {
  extent = neighbor.extent()
  0 <= neighbor.marked() <= 1 << 120
    and (if neighbor.first_change() is some(first) {
      is_inside(first, extent) and start_lead(first) == start_lead(extent)
    } else {
      start_lead(extent) == end_lead(extent)
    })
    and if neighbor.last_change() is some(last) {
      is_inside(last, extent) and end_lead(last) == end_lead(extent)
    } else {
      start_lead(extent) == end_lead(extent)
    }
}

// Whether a row is in order within copies of these sizes, and each of it lines up with the next.
pub spec fn is_in_line<N: Neighbor>(row: Row<N>, saved_size: Int, current_size: Int) -> Bool {
  whole = end_at(row, row.later.size)
  whole.saved.end <= saved_size
    and whole.current.end <= current_size
    and (every j, neighbor in row.earlier {
      holds_its_changes(neighbor)
        and lines_up(neighbor.extent(), start_at(row, j + 1))
        and is_before(neighbor.extent(), row.own)
        and every i in 0..j { is_before(row.earlier[i].extent(), neighbor.extent()) }
    })
    and every j, neighbor in row.later {
      holds_its_changes(neighbor)
        and lines_up(end_at(row, j), neighbor.extent())
        and is_before(row.own, neighbor.extent())
        and every i in 0..j { is_before(row.later[i].extent(), neighbor.extent()) }
    }
}

// Whether a reach's region goes from the first of what it has taken in to the last.
pub spec fn is_reach<N: Neighbor>(row: Row<N>, reach: Reach) -> Bool {
  (first, last) = (start_at(row, reach.first), end_at(row, reach.end))
  reach.first <= row.earlier.size
    and reach.end <= row.later.size
    and reach.region.saved.start == first.saved.start
    and reach.region.current.start == first.current.start
    and reach.region.saved.end == last.saved.end
    and reach.region.current.end == last.current.end
}

spec fn can_try<N: Neighbor>(row: Row<N>, attempt: Attempt, room: Int) -> Bool {
  is_reach(row, attempt.reach)
    and 0 < item_count(attempt.reach.region) <= room
    and 0 <= attempt.marked <= 1 << 120
}

// Whether a stretch that has taken in neighbors fits its room, and has been compared as a whole.
pub spec fn is_compared<T: Exact + Equal, N: Neighbor>(
  saved: [T],
  current: [T],
  row: Row<N>,
  wider: Widened,
  room: Int,
) -> Bool {
  region = wider.reach.region
  is_reach(row, wider.reach)
    and item_count(region) <= room
    and covers(saved, current, region, wider.found)
    and are_tight(saved, current, wider.found)
    and are_late(saved, current, region, wider.found)
}
