// What the benchmarks share: a timer, files to edit, and edits that are known to be in range.
import livediff { Diff, Edit, Report }
import random

pub fn time(action: fn()) -> Duration {
  start = Clock.monotonic()
  action()
  Clock.monotonic() - start
}

// Prints a name and a number of microseconds, which is the line that the scripts in test/ read.
pub fn print_time(name: Str, taken: Duration) { Console.print("{name} {taken.micros()}") }

pub fn numbered(lines: Size) -> List<Text> { List.filled_by(lines, line => "line {line}") }

// As in source code, a quarter of the lines are blank or a closing brace. The rest have about 30
// characters before their `ending`.
pub fn source_line(edit rng: random.Rng, ending: Str = "") -> Text {
  match rng.below(8) {
    0 => ""
    1 => "}"
    else => "    total += weights[{rng.below(1_000_000_000)}]{ending}"
  }
}

pub fn apply(edit diff: Diff<Text>, take change: Edit<Text>) -> ignorable Report {
  diff.apply(change) catch _ { panic("it's in range") }
}

pub fn apply_all(edit diff: Diff<Text>, take edits: List<Edit<Text>>) {
  _ = diff.apply_all(edits) catch _ { panic("they're in range, and apart") }
}
