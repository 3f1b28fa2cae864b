// Times batches and a restart in a file of a million lines. For each, it prints a name and the
// microseconds that it took. test/batches.sh checks those.
import livediff { Diff, Edit }
import random

const lines = 1_000_000

fn numbered() -> List<Text> { List.filled_by(lines, line => "line {line}") }

fn time(name: Str, action: fn()) {
  start = Clock.monotonic()
  action()
  Console.print("{name} {(Clock.monotonic() - start).micros()}")
}

fn apply_all(edit diff: Diff<Text>, take edits: List<Edit<Text>>) {
  _ = diff.apply_all(edits) catch _ { panic("they're in range, and apart") }
}

fn doubled(line: Int) -> Edit<Text> {
  Edit { start: line, end: line + 1, items: ["first {line}", "second {line}"] }
}

// Replaces every fifth line with two, in two batches, and then reverts and reloads.
fn distinct_lines() {
  var diff = Diff.new(numbered(), numbered())
  var edits = List.filled_by(lines / 10, i => doubled(10 * i)).reversed()
  time("bottom_up", () => apply_all(edit diff, edits.take()))
  ids = diff.blocks.map(block => block.id)

  // The line that began as 10 * i + 5 has moved on by i + 1.
  edits = List.filled_by(lines / 10, i => doubled(11 * i + 6))
  var rng = random.new(1)
  rng.shuffle(edit edits)
  time("drawn_order", () => apply_all(edit diff, edits.take()))
  if diff.blocks.size != 200_000 { panic("each edit has a block") }
  for i, block in diff.blocks {
    if block.is_coarse or block.saved.start != 5 * i { panic("each block is at its edit") }
    if i % 2 == 0 and block.id != ids[i / 2] { panic("the first blocks keep their ids") }
  }

  time("two_edits", () => apply_all(edit diff, [doubled(3), doubled(600_003)]))
  var reloaded = numbered()
  time("same_lines", () => { diff.replace_copy(:saved, reloaded.take()) })
  reloaded = numbered()
  time("reload", () => { diff.replace_copy(:current, reloaded.take()) })
  if not diff.blocks.is_empty() { panic("the copies are equal again") }
}

// Among blank lines, each stretch can take in its neighbors. With a `period` of 2 the edits remove
// a line and add one in turn, so that each pair cancels out. With 1 they all remove one.
fn blank_lines(name: Str, period: Int) {
  saved: List<Text> = List.filled(lines, "")
  var diff = Diff.new(saved, saved + ["last"])
  var edits = List.filled_by(lines / 10, i => {
    if i % period == 0 {
      Edit<Text> { start: 10 * i, end: 10 * i + 1, items: [] }
    } else {
      Edit<Text> { start: 10 * i, end: 10 * i, items: [""] }
    }
  })

  time(name, () => apply_all(edit diff, edits.take()))
}

// Replaces every tenth line with two, and then takes a bookmark and resumes from it. The time
// includes copying both lists out of the old diff.
fn restart() {
  var diff = Diff.new(numbered(), numbered())
  apply_all(edit diff, List.filled_by(lines / 10, i => doubled(10 * i)))
  var resumed = Diff<Text>.new([], [])
  time("restart", () => {
    resumed = Diff.resume(diff.saved.list(), diff.current.list(), diff.bookmark()) catch _ {
      panic("they're the bookmark's copies")
    }
  })

  if resumed.blocks.size != 100_000 or resumed.blocks != diff.blocks {
    panic("each block is back, with its id")
  }
}

fn main() {
  distinct_lines()
  blank_lines("canceling", 2)
  blank_lines("removing", 1)
  restart()
}
