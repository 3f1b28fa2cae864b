import random

fn numbers(start: Int, count: Int) -> List<Text> { List.filled_by(count, i => "{start + i}") }

// The claims allow pieces of any size, but an edit is only quick if they're few and short.
fn expect_even_pieces<T: Owned>(sequence: Sequence<T>) {
  usual = usual_piece_size(sequence.size)
  expect sequence.pieces.all(piece => piece.size <= 4 * usual)
  expect sequence.pieces.size <= 1 + 8 * sequence.size / usual
}

test "a sequence is read as a list is, wherever its pieces end" {
  list = numbers(0, each(0, 1, 127, 128, 200))
  sequence = Sequence.of(list)
  expect sequence.size == list.size and sequence.list() == list
  expect sequence.get(Int.min_value()) is none and sequence.get(Int.max_value()) is none
  for at in -1..=list.size { expect sequence.get(at) == list.get(at) }
  for at in 0..=list.size {
    end = min(at + 70, list.size)
    expect sequence.range(at, end) == list[at..end]
    expect sequence.view(at, end).map(line => "{line}") == list[at..end]
  }
}

test "a sequence is edited as a list is" (seed: u32, size: u8) {
  var rng = random.new(seed), list = numbers(0, 3 * Int(size))
  var sequence = Sequence.of(list)
  for step in 1..=40 {
    most = rng.choice([2, 40, 400]) else panic("there are three")
    start = rng.below(list.size + 1)
    end = min(start + rng.below(most), list.size)
    items = numbers(1000 * step, rng.below(most))
    sequence.replace_range(start, end, items)
    list.replace_range(start, end, items)
    expect sequence.list() == list
    expect_even_pieces(sequence)
  }
}

test "the pieces stay even as a sequence grows and shrinks an item at a time" {
  set_time_limit(120s)
  tenths = each(0, 5, 10)
  var sequence = Sequence<Int>.of([])
  for item in 0..30_000 {
    at = sequence.size * tenths / 10
    sequence.replace_range(at, at, [item])
  }

  expect_even_pieces(sequence)
  var rng = random.new(1)
  while sequence.size > 0 {
    at = rng.below(sequence.size)
    sequence.replace_range(at, at + 1, [])
    if sequence.size % 1000 == 0 { expect_even_pieces(sequence) }
  }
}

test "equal items are counted across the ends of pieces" {
  list = numbers(0, 300)
  changed = each(0, 74, 75, 76, 150, 299)
  these = Sequence.of(list)
  those = Sequence.of(numbers(-7, 7) + list[..changed] + numbers(-1, 1) + list[changed + 1..])
  expect these.equal_after(0, those, 7, 300) == changed
  expect these.equal_after(0, those, 7, 100) == min(changed, 100)
  expect these.equal_before(300, those, 307, 300) == 299 - changed
  expect these.equal_before(300, those, 307, 100) == min(299 - changed, 100)
}
