// Shows how an edit's time grows with the file. For each kind of edit, it prints the name and the
// nanoseconds that a round takes in 10,000 lines and in 1,000,000. test/scaling.sh checks those.
import livediff { Diff, Edit }
import random
import ./harness { apply, apply_all, numbered, time }

fn replace_lines(edit diff: Diff<Text>, start: Int, end: Int, take items: List<Text>) {
  apply(edit diff, Edit { start, end, items })
}

// Takes the best of five batches, since other programs may be running too.
fn nanoseconds_each(rounds: Int, round: fn()) -> Int {
  var best = 1h
  for _ in 0..5 {
    taken = time(() => {
      for _ in 0..rounds / 5 { round() }
    })

    best = min(best, taken)
  }

  1000 * best.micros() / (rounds / 5)
}

// Adds a line and removes another, and then undoes both.
fn add_and_remove(lines: Size) -> Int {
  var diff = Diff.new(numbered(lines), numbered(lines)), rng = random.new(1)
  nanoseconds_each(50_000, () => {
    added_at = rng.below(lines + 1)
    removed_at = rng.below(lines + 1)
    replace_lines(edit diff, added_at, added_at, ["new"])
    removed = diff.current.range(removed_at, removed_at + 1)
    replace_lines(edit diff, removed_at, removed_at + 1, [])
    replace_lines(edit diff, removed_at, removed_at, removed)
    replace_lines(edit diff, added_at, added_at + 1, [])
    if not diff.blocks.is_empty() { panic("the edits were undone") }
  })
}

// Adds a line at each of two cursors that are far apart, and then undoes that, in two batches.
fn two_cursors(lines: Size) -> Int {
  var diff = Diff.new(numbered(lines), numbered(lines)), rng = random.new(1)
  nanoseconds_each(25_000, () => {
    (high, low) = (rng.below(lines / 4), lines - rng.below(lines / 4))
    added: List<Edit<Text>> = [
      Edit { start: high, end: high, items: ["new"] },
      Edit { start: low, end: low, items: ["new"] },
    ]
    removed: List<Edit<Text>> = [
      Edit { start: high, end: high + 1, items: [] },
      Edit { start: low + 1, end: low + 2, items: [] },
    ]
    for edits in [added, removed] { apply_all(edit diff, edits) }
    if not diff.blocks.is_empty() { panic("the edits were undone") }
  })
}

// Cuts a long passage with the blank line below it, and pastes it back with the blank line above
// it. That leaves two long blocks that cancel out. Only the last line really differs.
fn with_blocks_that_cancel_out(lines: Size) -> Diff<Text> {
  var saved = numbered(lines)
  saved[0] = ""
  saved[lines - 10] = ""
  var diff = Diff.new(saved, saved)
  replace_lines(edit diff, lines - 1, lines, ["changed"])
  replace_lines(edit diff, 1, lines - 9, [])
  replace_lines(edit diff, 0, 0, copy saved[..lines - 10])
  if diff.blocks.size != 3 { panic("the cut and the paste are each a block") }
  diff
}

// Changes a line and changes it back. The only other difference is deep inside a long block, so
// neither edit can tell from the blocks whether the copies are equal.
fn type_and_undo(lines: Size) -> Int {
  var diff = with_blocks_that_cancel_out(lines), rng = random.new(1)
  replace_lines(edit diff, lines - 20, lines - 19, ["hidden"])
  replace_lines(edit diff, lines - 1, lines, ["line {lines - 1}"])
  nanoseconds_each(5000, () => {
    at = lines - 8 + rng.below(8)
    replace_lines(edit diff, at, at + 1, ["typed"])
    replace_lines(edit diff, at, at + 1, ["line {at}"])
  })
}

// Changes a line and then undoes the change before, so that no difference lasts.
fn type_and_move_on(lines: Size) -> Int {
  var diff = with_blocks_that_cancel_out(lines), last = lines - 1
  nanoseconds_each(5000, () => {
    at = if last == lines - 1 { lines - 5 } else { lines - 1 }
    replace_lines(edit diff, at, at + 1, ["typed"])
    replace_lines(edit diff, last, last + 1, ["line {last}"])
    last = at
  })
}

fn main() {
  Console.print("add_and_remove {add_and_remove(10_000)} {add_and_remove(1_000_000)}")
  Console.print("two_cursors {two_cursors(10_000)} {two_cursors(1_000_000)}")
  Console.print("type_and_undo {type_and_undo(10_000)} {type_and_undo(1_000_000)}")
  Console.print("type_and_move_on {type_and_move_on(10_000)} {type_and_move_on(1_000_000)}")
}
