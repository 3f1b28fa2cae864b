// Times batches of small edits among repeated lines, with the default budget. For each, it prints a
// name and the microseconds that 100,000 of its edits took. test/replace_all.sh checks those.
import livediff { Diff, Edit }
import random
import ./harness { apply_all, print_time, time }

const edit_count = 100_000

fn run_batch(name: Str, edit diff: Diff<Text>, take edits: List<Edit<Text>>) {
  count = max(edits.size, edit_count)
  taken = time(() => apply_all(edit diff, edits.take()))
  print_time(name, taken * edit_count / count)
}

// In a double-spaced file, puts a line `above` each one that isn't blank, and a blank one below.
fn double_spaced(name: Str, count: Size, above: Str, line: fn(Int) -> Text) {
  saved: List<Text> = List.filled_by(2 * count, i => if i % 2 == 0 { line(i / 2) } else { "" })
  var diff = Diff.new(saved, saved)
  edits = List.filled_by(count, i => Edit<Text> {
    start: 2 * i,
    end: 2 * i + 1,
    items: [above, line(i), ""],
  })

  run_batch(name, edit diff, edits)
  if diff.blocks.any(block => block.is_coarse) { panic("no stretch is over the budget") }
  if diff.blocks.sum(block => block.region().size()) != 2 * count {
    panic("just the added lines are marked")
  }
}

fn drawn_lines(edit rng: random.Rng, count: Int, kinds: Int) -> List<Text> {
  List.filled_by(count, _ => "line {rng.below(kinds)}")
}

fn blanks(count: Int) -> List<Text> { List.filled(count, "") }

// A file of short records with blank lines between them. Each edit may change its record, and adds
// or removes blank lines on either side, so its changes can meet its neighbors' or cancel them out.
// Then a second batch adds and removes lines among the first one's blocks.
fn records(seed: Int) {
  var rng = random.new(seed)
  (kinds, size, gap) = (1 + rng.below(20), 1 + rng.below(4), 3 + rng.below(5))
  cycle = List.filled_by(1 + rng.below(2), _ => (2 * rng.below(2), 2 * rng.below(2)))
  is_changed = rng.chance(0.5)
  var saved = blanks(gap), edits = List<Edit<Text>>()
  for i in 0..edit_count {
    record = drawn_lines(edit rng, size, kinds)
    var lines = copy record
    if is_changed { lines.insert(size / 2, "line {rng.below(kinds)}") }
    (above, below) = cycle[i % cycle.size]
    items = blanks(above) + lines + blanks(below)
    edits.push(Edit { start: saved.size - 1, end: saved.size + size + 1, items })
    saved += record + blanks(gap)
  }

  var diff = Diff.new(saved, saved)
  run_batch("records_{seed}", edit diff, edits)

  step = diff.current.size / edit_count
  edits = List.filled_by(edit_count, i => Edit {
    start: step * i,
    end: step * i + rng.below(2),
    items: blanks(rng.below(2)),
  })

  run_batch("records_{seed}_again", edit diff, edits)
}

// A file of a few kinds of line, in which runs of touching edits have one line between them.
fn runs(kinds: Int, run_size: Int) {
  var rng = random.new(kinds * run_size)
  saved = drawn_lines(edit rng, 4 * edit_count, kinds)
  var diff = Diff.new(saved, saved)
  edits = List.filled_by(edit_count, i => {
    start = 2 * i + i / run_size
    Edit { start, end: start + 2, items: drawn_lines(edit rng, 1 + rng.below(3), kinds) }
  })

  run_batch("runs_{kinds}_{run_size}", edit diff, edits)
}

// A file that's nearly all blocks, of a few kinds of line. Each edit changes the line between two
// of them, and so joins them into stretches that just fit the budget.
fn joining_blocks() {
  var rng = random.new(1), saved = List<Text>()
  var changes = List<Edit<Text>>(), edits = List<Edit<Text>>()
  for i in 0..edit_count {
    // A block has no line in both copies, but shares them all with its neighbors.
    items = List.filled_by(9, _ => "line {2 * rng.below(100) + i % 2}")
    changes.push(Edit { start: saved.size, end: saved.size + 9, items })
    saved += List.filled_by(9, _ => "line {2 * rng.below(100) + 1 - i % 2}")
    if i % 100 != 0 {
      edits.push(Edit { start: saved.size, end: saved.size + 1, items: ["x"] })
    }

    saved.push("")
  }

  var diff = Diff.new(saved, saved)
  run_batch("making_blocks", edit diff, changes)
  run_batch("joining_blocks", edit diff, edits)
}

fn main() {
  double_spaced("blank_lines", edit_count, "", i => "line {i}")
  double_spaced("rules", edit_count, "---", i => "line {i}")
  double_spaced("equal_lines", edit_count, "", _ => "x")
  double_spaced("five_times_as_many", 5 * edit_count, "", i => "line {i}")
  joining_blocks()
  for seed in 0..12 { records(seed) }
  for kinds in [2, 10, 100] {
    for run_size in [1, 20, 150, 450] { runs(kinds, run_size) }
  }
}
