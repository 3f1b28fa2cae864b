// Shows how an edit's time grows with the file. For each kind of edit, it prints the name and the
// nanoseconds that a round takes in 10,000 lines and in 1,000,000. test/scaling.sh checks those.
import livediff { Diff, Edit }
import random

fn opened(lines: Size) -> Diff<Text> {
  saved = List.filled_by(lines, line => "line {line}")
  Diff.new(saved, saved)
}

fn replace_lines(edit diff: Diff<Text>, start: Int, end: Int, take items: List<Text>) {
  _ = diff.apply(Edit { start, end, items }) catch _ { panic("it's in range") }
}

// Takes the best of five batches, since other programs may be running too.
fn time(rounds: Int, round: fn()) -> Int {
  var best = 1h
  for _ in 0..5 {
    start = Clock.monotonic()
    for _ in 0..rounds / 5 { round() }
    best = min(best, Clock.monotonic() - start)
  }

  1000 * best.micros() / (rounds / 5)
}

// Adds a line and removes another, and then undoes both.
fn add_and_remove(lines: Size) -> Int {
  var diff = opened(lines), rng = random.new(1)
  time(50_000, () => {
    added_at = rng.below(lines + 1)
    removed_at = rng.below(lines + 1)
    replace_lines(edit diff, added_at, added_at, ["new"])
    removed = diff.current.range(removed_at, removed_at + 1)
    replace_lines(edit diff, removed_at, removed_at + 1, [])
    replace_lines(edit diff, removed_at, removed_at, removed)
    replace_lines(edit diff, added_at, added_at + 1, [])
    if not diff.blocks.is_empty() { panic("the edits were undone") }
  })
}

fn main() {
  Console.print("add_and_remove {add_and_remove(10_000)} {add_and_remove(1_000_000)}")
}
