// One copy's items, kept in pieces so that an edit only moves the items of the piece that it's in.
//
// An edit also updates where each later piece ends. A piece's size goes with the square root of the
// whole, so neither job grows in proportion to it.

pub type Sequence<T: Owned> { pub readonly size: Size, pieces: List<List<T>>, ends: List<Size> }
  claim @size == @items().size and @size <= Size.max_items()
  claim are_pieces_of(@items(), @pieces, @ends)

// All the items in one list, for claims.
pub spec fn Sequence.items(self) -> [T] { flattened(@pieces) }

internal fn Sequence.of(take items: List<T>) -> Sequence<T> {
  claim identical(result.items(), old items)

  spec all = items
  size = items.size
  (pieces, ends) = cut(items, usual_piece_size(size))
  proof flattens_to(all, pieces, ends)
  Sequence { size, pieces, ends }
}

// Returns the item at an index, or none if there's no such item.
pub fn Sequence.get(self, index: Int) -> read T? {
  claim (result is none) == not 0 <= index < @size
  claim if result is some(item) { identical(item, @items()[index]) }

  if 0 <= index < @size { @run_from(index)[0] } else { none }
}

// Borrows the items from `start` up to but not including `end`.
pub fn Sequence.view(self, start: Size, end: Size) -> List<read T> {
  require start <= end <= @size
  claim result.size == end - start
  claim every i in 0..end - start { identical(result[i], @items()[start + i]) }
  claim terminates

  var found = List<read T>()
  found.reserve(end - start)
  while start + found.size < end {
    at = start + found.size
    for item in @run_from(at).first_items(end - at) { found.push(item) }
  }

  found
}

// Copies the items from `start` up to but not including `end`.
pub fn Sequence.range<T: Owned + Copy>(self, start: Size, end: Size) -> List<T> {
  require start <= end <= @size
  claim identical(result, @items()[start..end])
  claim terminates

  var found = List<T>()
  found.reserve(end - start)
  while start + found.size < end {
    at = start + found.size
    found.extend(@run_from(at).first_items(end - at))
  }

  found
}

// Copies all the items.
pub fn Sequence.list<T: Owned + Copy>(self) -> List<T> {
  claim identical(result, @items())

  @range(0, @size)
}

// Counts the items from `start` on that equal the other's from `other_start` on, up to `limit`.
internal fn Sequence.equal_after<T: Owned + Equal>(
  self,
  start: Size,
  other: Sequence<T>,
  other_start: Size,
  limit: Size,
) -> Size {
  require limit <= @size - start, limit <= other.size - other_start
  claim result <= limit
  claim @items()[start..start + result] == other.items()[other_start..other_start + result]
  claim result == limit or @items()[start + result] != other.items()[other_start + result]

  var count: Size = 0
  while count < limit {
    these = @run_from(start + count).first_items(limit - count)
    those = other.run_from(other_start + count)
    equal = these.common_prefix(those).size
    count += equal
    if equal < min(these.size, those.size) { break }
  }

  count
}

// The same, going backward from the items just before `end` and `other_end`.
internal fn Sequence.equal_before<T: Owned + Equal>(
  self,
  end: Size,
  other: Sequence<T>,
  other_end: Size,
  limit: Size,
) -> Size {
  require limit <= end <= @size, limit <= other_end <= other.size
  claim result <= limit
  claim @items()[end - result..end] == other.items()[other_end - result..other_end]
  claim result == limit or @items()[end - result - 1] != other.items()[other_end - result - 1]

  var count: Size = 0
  while count < limit {
    these = @run_to(end - count).last_items(limit - count)
    those = other.run_to(other_end - count)
    equal = these.common_suffix(those).size
    count += equal
    if equal < min(these.size, those.size) { break }
  }

  count
}

// Does what `List.replace_range` does.
internal fn Sequence.replace_range(edit self, start: Size, end: Size, take items: List<T>) {
  require start <= end <= @size
  claim identical(@items(), (old @items())[..start] + old items + (old @items())[end..])
  claim terminates

  spec all = @items()
  spec edited = all[..start] + items + all[end..]
  growth = items.size - (end - start)
  if @size + growth > Size.max_items() { panic("a copy is never longer than a List can be") }
  usual = usual_piece_size(@size + growth)
  last = @ends.partition_point(piece_end => piece_end < end)
  offset = @ends[last] - @pieces[last].size
  size = @pieces[last].size + growth
  if start >= offset and size <= 2 * usual and (size >= usual / 4 or last + 1 == @pieces.size) {
    @pieces[last].replace_range(start - offset, end - offset, items)
    shift_all(edit @ends[last..], growth)
  } else {
    // The edited pieces are cut anew, along with the next one in case little is left of them.
    first = @ends.partition_point(piece_end => piece_end < start)
    after = min(last + 2, @pieces.size)
    base = @ends[first] - @pieces[first].size
    var joined = List<T>()
    for done, edit piece in @pieces[first..after] {
      invariant identical(joined, all[base..start_of(@ends, first + done)])

      joined.append(piece.take())
    }

    joined.replace_range(start - base, end - base, items)
    (pieces, ends) = cut(joined, usual)
    shift_all(edit @ends[after..], growth)
    @pieces.replace_range(first, after, pieces)
    @ends.replace_range(first, after, ends.map(piece_end => base + piece_end))
  }

  @size += growth
  proof flattens_to(edited, @pieces, @ends)
}

// The items from `start` to the end of its piece.
fn Sequence.run_from(self, start: Size) -> [T] {
  require start < @size
  claim 0 < result.size <= @size - start and identical(result, @items()[start..start + result.size])

  index = @ends.partition_point(end => end <= start)
  @pieces[index].last_items(@ends[index] - start)
}

// The items before `end`, back to the start of their piece.
fn Sequence.run_to(self, end: Size) -> [T] {
  require 0 < end <= @size
  claim 0 < result.size <= end and identical(result, @items()[end - result.size..end])

  index = @ends.partition_point(piece_end => piece_end < end)
  @pieces[index][..@pieces[index].size - (@ends[index] - end)]
}

// Returns about half the square root of the total, at which an edit's two jobs cost about the same.
fn usual_piece_size(total: Size) -> Size {
  claim result > 0

  var size: Size = 64
  while 4 * size * size < total { size *= 2 }
  size
}

// Cuts a list into pieces of at least the usual size, or else a single one, and says where each
// ends.
fn cut<T: Owned>(take items: List<T>, usual: Size) -> (List<List<T>>, List<Size>) {
  require usual > 0
  claim are_pieces_of(old items, result.0, result.1)

  total = items.size
  count = max(total / usual, 1)
  ends: List<Size> = List.filled_by(count, i => total - (count - 1 - i) * (total / count))
  var pieces = List.filled_by(count, _ => List<T>())
  for i in reverse 0..count {
    invariant identical(items, (old items)[..start_of(ends, i)])

    pieces[i] = items.split_off(if i == 0 { 0 } else { ends[i - 1] })
  }

  (pieces, ends)
}

fn shift_all(edit ends: [Size], distance: Int) {
  proved require every end in ends { 0 <= end + distance <= Size.largest() }
  claim every i, end in ends { end == (old ends)[i] + distance }

  if distance == 0 { return }
  for edit end in ends { end += distance }
}

spec fn start_of(ends: [Size], index: Int) -> Int {
  if 0 < index <= ends.size { ends[index - 1] } else { 0 }
}

// Whether there's at least one piece, and each has the items from the previous one's end to its
// own.
spec fn are_pieces_of<T: Exact>(items: [T], pieces: [List<T>], ends: [Size]) -> Bool {
  0 < pieces.size == ends.size
    and ends[ends.size - 1] == items.size
    and (every j in 0..ends.size {
      every i in 0..j { ends[i] <= ends[j] }
    })
    and every i, piece in pieces { identical(piece, items[start_of(ends, i)..ends[i]]) }
}

spec fn flattened<T: Exact>(pieces: [List<T>]) -> [T] {
  opaque

  if pieces.size == 0 {
    []
  } else {
    flattened(pieces[..pieces.size - 1]) + pieces[pieces.size - 1]
  }
}

proof fn flattens_to<T: Exact>(items: [T], pieces: [List<T>], ends: [Size]) {
  require are_pieces_of(items, pieces, ends)
  claim identical(flattened(pieces), items)

  prove every n in 0..=pieces.size {
    identical(flattened(pieces[..n]), items[..start_of(ends, n)])
  }
}
