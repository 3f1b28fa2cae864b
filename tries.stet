// Which neighbor a stretch tries next. It compares itself along with one, and takes that in only if
// fewer items are then marked. Otherwise it leaves it, and may still take in the other.

pub data Tries {
  // A neighbor that was left isn't tried again until the stretch has grown.
  has_left_earlier: Bool = false,
  has_left_later: Bool = false,

  // Once the earlier one has been left, it mustn't use up the budget before each later one.
  is_later_first: Bool = false,

  // Whether the changes that were found along with a neighbor that was left could meet yet another.
  // Then the stretch's own could be marked in other ways, and one of those may meet its other
  // neighbor. So that one is tried whatever lies between them.
  is_loose: Bool = false,
}

pub fn Tries.take_in(edit self) { self = Tries { is_later_first: @is_later_first } }

pub fn Tries.leave(edit self, is_earlier: Bool, is_loose: Bool) {
  @is_loose = is_loose
  if is_earlier {
    @has_left_earlier = true
    @is_later_first = true
  } else {
    @has_left_later = true
  }
}
