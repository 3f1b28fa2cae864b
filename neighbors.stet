// Which of its neighbors a stretch takes in, whether it's an edit's, a refinement's or a batch's.
//
// Repeated items are no real anchor: removing one blank line and adding another would leave two
// marks that cancel out. So a stretch is compared along with one neighbor at a time, and takes that
// in just if fewer items are then marked. Otherwise it leaves it, and may still take in the other.

part proofs/neighbors

import ./allowance { Allowance }
import ./blocks { Block }
import ./compare
import ./regions { Region }
import ./sequence { Sequence }
import ./proofs/bounds { are_late, are_tight, item_count, search_cost }
import ./proofs/coverage { covers, is_before, is_inside }

// What can lie beside a stretch. That's a block, or in a batch it may be another stretch, which can
// have several changes or none.
pub trait Neighbor {
  extent(self) -> Region
  first_change(self) -> Region?
  last_change(self) -> Region?
  marked(self) -> i128              // How many items its changes have.
  edits_so_far(self) -> Size { 0 }  // How many of a batch's edits are in it or before it.
}

pub Block is Neighbor {
  fn extent(self) -> Region { @region() }
  fn first_change(self) -> Region? { @region() }
  fn last_change(self) -> Region? { @region() }
  fn marked(self) -> i128 { @region().size() }
}

// A stretch's own region, and all that lies on each side of it, in order.
pub data Row<N: Neighbor> { earlier: [N], own: Region, later: [N] }

// How far a stretch reaches in its row, once it has taken in `earlier[first..]` and `later[..end]`.
pub data Reach { region: Region, first: Size, end: Size }

// A stretch that has taken in a neighbor or more, and the regions that differ in it.
pub data Widened { reach: Reach, found: List<Region> }

// What came of a stretch's turn. `searched` is what was charged to its room.
pub data Turn { widened: Widened? = none, searched: ProofOnly<List<Region>> = proof_only([]) }

// A reach with one more neighbor that has a change. The last two fields are that neighbor's.
data Attempt { reach: Reach, is_earlier: Bool, marked: i128, edits_so_far: Size }

fn Attempt.of<N: Neighbor>(neighbor: N, reach: Reach, is_earlier: Bool) -> Attempt {
  Attempt { reach, is_earlier, marked: neighbor.marked(), edits_so_far: neighbor.edits_so_far() }
}

// What a stretch remembers of the neighbors that it has left.
data Tries {
  // A neighbor that was left isn't tried again until the stretch has grown.
  has_left_earlier: Bool = false,
  has_left_later: Bool = false,

  // Once the earlier one has been left, it mustn't use up the room before each later one.
  is_later_first: Bool = false,

  // Whether the changes that were found along with a neighbor that was left could meet yet another.
  // Then the stretch's own could be marked in other ways, and one of those may meet its other
  // neighbor. So that one is tried whatever lies between them.
  is_loose: Bool = false,
}

// Lets a stretch try its neighbors, given the regions that were `found` in it alone. Its searches
// add up to at most `room` items. It also stops at the first that the allowance can't pay for.
internal fn take_turn<T: Key + Owned, N: Neighbor>(
  saved: Sequence<T>,
  current: Sequence<T>,
  row: Row<N>,
  found: [Region],
  room: Int,
  edit allowance: Allowance,
) -> Turn {
  proved require room >= 0, is_in_line(row, saved.size, current.size)
  proved require covers(saved.items(), current.items(), row.own, found)
  claim if result.widened is some(wider) {
    not found.is_empty() and is_compared(saved.items(), current.items(), row, wider, room)
  }

  claim before compare.differences(_, _, region) { search_cost(region) <= room }
  claim result.searched.sum(region => search_cost(region)) <= room
  claim compare.differences.calls.size == result.searched.size
  claim every compare.differences(_, _, region) returned _ { result.searched.has(region) }

  var turn = Turn {}, left = room, tries = Tries {}
  alone = Reach { region: row.own, first: row.earlier.size, end: 0 }
  loop {
    // Each pass leaves a complete answer, so it's safe to stop whenever the room runs out.
    invariant if turn.widened is some(wider) {
      not found.is_empty() and is_compared(saved.items(), current.items(), row, wider, room)
    }

    invariant 0 <= left <= room and turn.searched.sum(region => search_cost(region)) <= room - left
    decreases left

    (reach, changes) = if turn.widened is some(wider) {
      (wider.reach, wider.found[..])
    } else {
      (alone, found)
    }

    attempt = next_attempt(saved, current, row, reach, changes, left, tries) else break
    region = attempt.reach.region
    marked_apart = compare.marked(changes) + attempt.marked
    if not allowance.spend(region.size(), marked_apart) { break }

    left -= region.size()
    turn.searched = proof_only(turn.searched + [region])
    together = compare.differences(saved, current, region)
    if compare.marked(together) < marked_apart {
      turn.widened = Widened { reach: attempt.reach, found: together }
      allowance.reach(attempt.edits_so_far)
      tries.take_in()
    } else {
      beyond = next_attempt(saved, current, row, attempt.reach, together, left, Tries {})
      tries.leave(attempt.is_earlier, beyond is not none)
    }
  }

  turn
}

fn Tries.take_in(edit self) { self = Tries { is_later_first: @is_later_first } }

fn Tries.leave(edit self, is_earlier: Bool, is_loose: Bool) {
  @is_loose = is_loose
  if is_earlier {
    @has_left_earlier = true
    @is_later_first = true
  } else {
    @has_left_later = true
  }
}

// Chooses the neighbor to try next, if a stretch with these changes has one that fits its room.
inline fn next_attempt<T: Equal + Owned, N: Neighbor>(
  saved: Sequence<T>,
  current: Sequence<T>,
  row: Row<N>,
  reach: Reach,
  changes: [Region],
  room: Int,
  tries: Tries,
) -> Attempt? {
  proved require is_in_line(row, saved.size, current.size), is_reach(row, reach)
  proved require covers(saved.items(), current.items(), reach.region, changes)
  claim if result is some(attempt) { not changes.is_empty() and can_try(row, attempt, room) }

  first = try changes.first()
  last = try changes.last()
  var earlier: Attempt? = none
  if not tries.has_left_earlier
      and row.look_back(reach, room) is some((attempt, change))
      and (tries.is_loose or can_meet(saved, current, change, first)) {
    if not tries.is_later_first { return attempt }
    earlier = attempt
  }

  if not tries.has_left_later
      and row.look_on(reach, room) is some((attempt, change))
      and (tries.is_loose or can_meet(saved, current, last, change)) {
    return attempt
  }

  earlier
}

// Reaches back to the nearest neighbor that has a change, and also returns its last one. Stopping
// where the room runs out keeps each stretch from looking through all those that have none.
fn Row.look_back(self, reach: Reach, room: Int) -> (Attempt, Region)? {
  proved require is_in_line(self, Size.largest(), Size.largest()), is_reach(self, reach)
  claim if result is some((attempt, change)) {
    can_try(self, attempt, room) and lines_up(change, reach.region)
  }

  for first in reverse 0..reach.first {
    invariant start_lead(start_at(self, first)) == start_lead(reach.region)

    neighbor = @earlier[first]
    region = neighbor.extent().through(reach.region)
    if region.size() > room { break }
    change = neighbor.last_change() else continue
    return (Attempt.of(neighbor, Reach { ..reach, region, first }, is_earlier: true), change)
  }

  none
}

// The same, going on to a later neighbor and its first change.
fn Row.look_on(self, reach: Reach, room: Int) -> (Attempt, Region)? {
  proved require is_in_line(self, Size.largest(), Size.largest()), is_reach(self, reach)
  claim if result is some((attempt, change)) {
    can_try(self, attempt, room)
      and lines_up(reach.region, change)
      and is_inside(change, attempt.reach.region)
  }

  for last in reach.end..@later.size {
    invariant end_lead(end_at(self, last)) == end_lead(reach.region)

    neighbor = @later[last]
    region = reach.region.through(neighbor.extent())
    if region.size() > room { break }
    change = neighbor.first_change() else continue
    wider = Reach { ..reach, region, end: last + 1 }
    return (Attempt.of(neighbor, wider, is_earlier: false), change)
  }

  none
}

// Whether either of two changes could just as well be on the far side of the items between them.
fn can_meet<T: Equal + Owned>(
  saved: Sequence<T>,
  current: Sequence<T>,
  earlier: Region,
  later: Region,
) -> Bool {
  proved require later.saved.end <= saved.size, later.current.end <= current.size
  proved require lines_up(earlier, later)

  gap = later.saved.start - earlier.saved.end
  saved.equal_after(earlier.saved.start, current, earlier.current.start, gap) == gap
    or saved.equal_before(later.saved.end, current, later.current.end, gap) == gap
}
