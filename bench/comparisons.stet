// Times new diffs of a million lines that are hard to compare. For each, it prints a name and the
// microseconds that it took. test/comparisons.sh checks those.
import livediff { Diff }
import random
import ./harness { print_time, time }

const lines = 1_000_000

fn compare(name: Str, take saved: List<Text>, take current: List<Text>) {
  var diff = Diff<Text>.new([], [])
  print_time(name, time(() => { diff = Diff.new(saved.take(), current.take()) }))
  if diff.blocks.is_empty() { panic("the copies differ") }
}

fn column() -> List<Text> {
  var x = 1
  List.filled_by(lines, _ => {
    x = x * 48_271 % 2_147_483_647
    "{x % 5000}"
  })
}

// Nearly every line is the same, so a search finds long equal runs however it lines the copies up.
fn mostly_equal(seed: Int, other_count: Int) -> List<Text> {
  var rng = random.new(seed), items: List<Text> = List.filled(lines, "the usual line")
  for _ in 0..other_count { items[rng.below(lines)] = "another line" }
  items
}

fn main() {
  compare("reversed", column(), column().reversed())
  compare("sorted", column(), column().sorted())
  compare("many_among_repeats", mostly_equal(1, 1500), mostly_equal(2, 1500))
  compare("few_among_repeats", mostly_equal(1, 500), mostly_equal(2, 500))
}
