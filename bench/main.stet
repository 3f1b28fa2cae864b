// Times the package on a large file. Its argument is the number of lines, a million by default.
import livediff { Diff, Edit }
import random

data Usage {}

Usage is Shown {
  fn text(self) -> Text { "the argument is a number of lines, which is at least 1000" }
}

// Like source code, it has many blank lines and closing braces.
fn source_line(edit rng: random.Rng) -> Text {
  match rng.below(8) {
    0 => ""
    1 => "}"
    else => "    total += weights[{rng.below(1_000_000_000)}]"
  }
}

fn time(name: Str, count: Int, action: fn()) {
  var total = 0ms, worst = 0ms
  for _ in 0..count {
    start = Clock.monotonic()
    action()
    taken = Clock.monotonic() - start
    total += taken
    worst = max(worst, taken)
  }

  mean = F64(total.micros()) / F64(count)
  Console.print("{name.pad_end(34)} {mean.to_fixed(1).pad_start(10)} us, at worst {worst}")
}

fn replace_lines(edit diff: Diff<Text>, edit rng: random.Rng, removed: Int, added: Int) {
  start = rng.below(diff.current.size - removed + 1)
  items = List.filled_by(added, _ => source_line(edit rng))
  _ = diff.apply(Edit { start, end: start + removed, items }) catch _ { panic("it's in range") }
}

fn main() {
  lines = if Env.args().first() is some(text) {
    text.to_int() else fail Usage {}
  } else {
    1_000_000
  }

  if lines < 1000 { fail Usage {} }

  var rng = random.new(1)
  saved = List.filled_by(lines, _ => source_line(edit rng))
  var diff = Diff.new(saved, saved)

  time("change a line", lines / 100, () => replace_lines(edit diff, edit rng, 1, 1))
  time("add a line", 500, () => replace_lines(edit diff, edit rng, 0, 1))
  time("remove a line", 500, () => replace_lines(edit diff, edit rng, 1, 0))
  time("compare in full", 3, () => { diff.recompare_all() })
  Console.print("{lines} lines, {diff.blocks.size} blocks")
  time("change two lines in a batch", 100, () => {
    edits = [diff.current.size / 3, diff.current.size / 2].map(start => Edit {
      start,
      end: start + 1,
      items: [source_line(edit rng)],
    })

    _ = diff.apply_all(edits) catch _ { panic("they're in range, and apart") }
  })

  time("paste over 900 lines", 20, () => replace_lines(edit diff, edit rng, 900, 900))
  time("revert a block", min(diff.blocks.size, 500), () => {
    if rng.choice(diff.blocks) is some(block) and diff.revert_edit(block.id) is some(change) {
      _ = diff.apply(change) catch _ { panic("it's in range") }
    }
  })

  replace_lines(edit diff, edit rng, diff.current.size, lines)
  time("type in a file-sized coarse block", 1000, () => replace_lines(edit diff, edit rng, 1, 1))
  time("refine that block", 1, () => { diff.refine(diff.blocks[0].id) })

  // Going backward, no revert moves a block that's still to come.
  time("revert 100 of its pieces", 1, () => {
    for block in diff.blocks.last_items(100).reversed() {
      change = diff.revert_edit(block.id) else panic("reverting one block keeps the others")
      _ = diff.apply(change) catch _ { panic("it's in range") }
    }
  })
}
