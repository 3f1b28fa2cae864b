// Times the package on a large file. Its argument is the number of lines, a million by default.
import livediff { Diff, Edit }
import random
import ./harness { apply, apply_all, source_line, time }

data Usage {}

Usage is Shown {
  fn text(self) -> Text { "the argument is a number of lines, which is at least 1000" }
}

fn print_mean(name: Str, count: Int, action: fn()) {
  var total = 0ms, worst = 0ms
  for _ in 0..count {
    taken = time(action)
    total += taken
    worst = max(worst, taken)
  }

  mean = F64(total.micros()) / F64(count)
  Console.print("{name.pad_end(34)} {mean.to_fixed(1).pad_start(10)} us, at worst {worst}")
}

fn replace_lines(edit diff: Diff<Text>, edit rng: random.Rng, removed: Int, added: Int) {
  start = rng.below(diff.current.size - removed + 1)
  items = List.filled_by(added, _ => source_line(edit rng))
  apply(edit diff, Edit { start, end: start + removed, items })
}

fn main() {
  lines = if Env.args().first() is some(text) {
    text.to_int() else fail Usage {}
  } else {
    1_000_000
  }

  if lines < 1000 { fail Usage {} }

  var rng = random.new(1)
  saved = List.filled_by(lines, _ => source_line(edit rng))
  var diff = Diff.new(saved, saved)

  print_mean("change a line", lines / 100, () => replace_lines(edit diff, edit rng, 1, 1))
  print_mean("add a line", 500, () => replace_lines(edit diff, edit rng, 0, 1))
  print_mean("remove a line", 500, () => replace_lines(edit diff, edit rng, 1, 0))
  print_mean("compare in full", 3, () => { diff.recompare_all() })
  Console.print("{lines} lines, {diff.blocks.size} blocks")
  print_mean("change two lines in a batch", 100, () => {
    edits = [diff.current.size / 3, diff.current.size / 2].map(start => Edit {
      start,
      end: start + 1,
      items: [source_line(edit rng)],
    })

    apply_all(edit diff, edits)
  })

  print_mean("paste over 900 lines", 20, () => replace_lines(edit diff, edit rng, 900, 900))
  print_mean("revert a block", min(diff.blocks.size, 500), () => {
    if rng.choice(diff.blocks) is some(block) and diff.revert_edit(block.id) is some(change) {
      apply(edit diff, change)
    }
  })

  replace_lines(edit diff, edit rng, diff.current.size, lines)
  print_mean(
    "type in a file-sized coarse block",
    1000,
    () => replace_lines(edit diff, edit rng, 1, 1),
  )
  print_mean("refine that block", 1, () => { diff.refine(diff.blocks[0].id) })

  // Going backward, no revert moves a block that's still to come.
  print_mean("revert 100 of its pieces", 1, () => {
    for block in diff.blocks.last_items(100).reversed() {
      change = diff.revert_edit(block.id) else panic("reverting one block keeps the others")
      apply(edit diff, change)
    }
  })
}
