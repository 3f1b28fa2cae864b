// Times batches and a restart in a file of a million lines. For each, it prints a name and the
// microseconds that it took. test/batches.sh checks those.
import livediff { Diff, Edit }
import random
import ./harness { apply_all, numbered, print_time, time }

const lines = 1_000_000

fn doubled(line: Int) -> Edit<Text> {
  Edit { start: line, end: line + 1, items: ["first {line}", "second {line}"] }
}

// Replaces every fifth line with two, in two batches, and then reverts and reloads.
fn distinct_lines() {
  var diff = Diff.new(numbered(lines), numbered(lines))
  var edits = List.filled_by(lines / 10, i => doubled(10 * i)).reversed()
  print_time("bottom_up", time(() => apply_all(edit diff, edits.take())))
  ids = diff.blocks.map(block => block.id)

  // The line that began as 10 * i + 5 has moved on by i + 1.
  edits = List.filled_by(lines / 10, i => doubled(11 * i + 6))
  var rng = random.new(1)
  rng.shuffle(edit edits)
  print_time("drawn_order", time(() => apply_all(edit diff, edits.take())))
  if diff.blocks.size != 200_000 { panic("each edit has a block") }
  for i, block in diff.blocks {
    if block.is_coarse or block.saved.start != 5 * i { panic("each block is at its edit") }
    if i % 2 == 0 and block.id != ids[i / 2] { panic("the first blocks keep their ids") }
  }

  print_time("two_edits", time(() => apply_all(edit diff, [doubled(3), doubled(600_003)])))
  var reloaded = numbered(lines)
  print_time("same_lines", time(() => { diff.replace_copy(:saved, reloaded.take()) }))
  reloaded = numbered(lines)
  print_time("reload", time(() => { diff.replace_copy(:current, reloaded.take()) }))
  if not diff.blocks.is_empty() { panic("the copies are equal again") }
}

// Among blank lines, each stretch can take in its neighbors. With a `period` of 2 the edits remove
// a line and add one in turn, so that each pair cancels out. With 1 they all remove one.
fn blank_lines(name: Str, period: Int) {
  saved: List<Text> = List.filled(lines, "")
  var diff = Diff.new(saved, saved + ["last"])
  var edits = List.filled_by(lines / 10, i => {
    if i % period == 0 {
      Edit<Text> { start: 10 * i, end: 10 * i + 1, items: [] }
    } else {
      Edit<Text> { start: 10 * i, end: 10 * i, items: [""] }
    }
  })

  print_time(name, time(() => apply_all(edit diff, edits.take())))
}

// Replaces every tenth line with two, and then takes a bookmark and resumes from it. The time
// includes copying both lists out of the old diff.
fn restart() {
  var diff = Diff.new(numbered(lines), numbered(lines))
  apply_all(edit diff, List.filled_by(lines / 10, i => doubled(10 * i)))
  var resumed = Diff<Text>.new([], [])
  taken = time(() => {
    resumed = Diff.resume(diff.saved.list(), diff.current.list(), diff.bookmark()) catch _ {
      panic("they're the bookmark's copies")
    }
  })

  print_time("restart", taken)
  if resumed.blocks.size != 100_000 or resumed.blocks != diff.blocks {
    panic("each block is back, with its id")
  }
}

fn main() {
  distinct_lines()
  blank_lines("canceling", 2)
  blank_lines("removing", 1)
  restart()
}
