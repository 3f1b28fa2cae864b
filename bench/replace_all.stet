// Times batches of small edits among repeated lines, with the default budget. For each, it prints a
// name and the microseconds that 100,000 of its edits took. test/replace_all.sh checks those.
import livediff { Diff, Edit }

const edit_count = 100_000

fn time(name: Str, edit diff: Diff<Text>, take edits: List<Edit<Text>>) {
  count = max(edits.size, edit_count)
  start = Clock.monotonic()
  _ = diff.apply_all(edits) catch _ { panic("they're in range, and apart") }
  Console.print("{name} {(Clock.monotonic() - start).micros() * edit_count / count}")
}

// In a double-spaced file, puts a line `above` each one that isn't blank, and a blank one below.
fn double_spaced(name: Str, count: Size, above: Str, line: fn(Int) -> Text) {
  saved: List<Text> = List.filled_by(2 * count, i => if i % 2 == 0 { line(i / 2) } else { "" })
  var diff = Diff.new(saved, saved)
  edits = List.filled_by(count, i => Edit<Text> {
    start: 2 * i,
    end: 2 * i + 1,
    items: [above, line(i), ""],
  })

  time(name, edit diff, edits)
  if diff.blocks.any(block => block.is_coarse) { panic("no stretch is over the budget") }
  if diff.blocks.sum(block => block.region().size()) != 2 * count {
    panic("just the added lines are marked")
  }
}

fn main() {
  double_spaced("blank_lines", edit_count, "", i => "line {i}")
  double_spaced("rules", edit_count, "---", i => "line {i}")
  double_spaced("equal_lines", edit_count, "", _ => "x")
  double_spaced("five_times_as_many", 5 * edit_count, "", i => "line {i}")
}
