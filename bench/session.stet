// Plays a long editing session in a large source file, which opens with one line in 100 changed. It
// prints a digest of every answer, so that two builds can be compared, and logs the time.
//
// The cursor drifts by a line, and jumps every 50 edits. Most edits retype, add or remove one line,
// and the rest paste, or revert or save the next change. After each, the editor asks for the blocks
// on screen. Now and then a formatter rewrites a long passage, or the file is saved.
//
// Its arguments are the numbers of lines and of edits, which are 200,000 and a million by default.
import livediff { Block, Diff, Edit, Region, Report }
import random
import ./harness { time }

data Usage {}

Usage is Shown {
  fn text(self) -> Text { "the arguments are a number of lines and a number of edits" }
}

const screen_height = 60
const formatted_lines = 5000

// A line that isn't blank or a brace has about 40 characters.
fn long_line(edit rng: random.Rng) -> Text { harness.source_line(edit rng, " * scale;") }

type Editor { diff: Diff<Text>, rng: random.Rng, cursor: Int = 0, digest: u64 = 0 }

fn Editor.open(lines: Size) -> Editor {
  var rng = random.new(1)
  saved = List.filled_by(lines, _ => long_line(edit rng))
  var current = copy saved
  for _ in 0..lines / 100 { current[rng.below(lines)] = long_line(edit rng) }
  Editor { diff: Diff.new(saved, current), rng }
}

fn Editor.note(edit self, number: Int) { @digest = @digest *% 1_000_003 +% u64.wrap(number) }

fn Editor.note_region(edit self, region: Region) {
  for span in [region.saved, region.current] {
    @note(span.start)
    @note(span.end)
  }
}

fn Editor.note_block(edit self, block: Block) {
  @note(2 * block.id.number + Int(block.is_coarse))
  @note_region(block.region())
}

fn Editor.note_report(edit self, report: Report) {
  @note_region(report.stretch)
  for event in report.events {
    match event {
      :appeared(block) | :grew(block) | :shrank(block) | :updated(block) | :split(block, _) => {
        @note_block(block)
      }
      :vanished(id) | :merged(id, _) => @note(id.number)
    }
  }
}

fn Editor.apply(edit self, take change: Edit<Text>) {
  @note_report(harness.apply(edit @diff, change))
}

fn Editor.type_over(edit self, removed: Int, added: Int) {
  items = List.filled_by(added, _ => long_line(edit @rng))
  @apply(Edit { start: @cursor, end: min(@cursor + removed, @diff.current.size), items })
}

fn Editor.revert_next(edit self) {
  block = @diff.next_change(@cursor) else return
  @apply(@diff.revert_edit(block.id) else panic("the block was just found"))
}

fn Editor.save_next(edit self) {
  block = @diff.next_change(@cursor) else return
  items = @diff.current.range(block.current.start, block.current.end)
  @apply(Edit { side: :saved, start: block.saved.start, end: block.saved.end, items })
}

fn Editor.run_formatter(edit self) {
  count = min(formatted_lines, @diff.current.size)
  start = @rng.below(@diff.current.size - count + 1)
  var items = @diff.current.range(start, start + count)
  for edit line in items {
    if @rng.below(20) == 0 { line = "  {line}" }
  }

  @apply(Edit { start, end: start + count, items })
  while @diff.blocks.first_where(block => block.is_coarse) is some(coarse) {
    @note_report(@diff.refine(coarse.id) else panic("the block was just found"))
  }
}

fn Editor.save(edit self) {
  @apply(Edit { side: :saved, start: 0, end: @diff.saved.size, items: @diff.current.list() })
}

fn Editor.draw(edit self) {
  top = max(@cursor - screen_height / 2, 0)
  var marked = 0
  for block in @diff.blocks_touching(top, top + screen_height) {
    marked += block.id.number + block.current.start + block.current.end
  }

  @note(marked)
}

fn Editor.play(edit self, step: Int) {
  size = @diff.current.size
  @cursor = if step % 50 == 1 { @rng.below(size + 1) } else { @cursor + 2 * @rng.below(2) - 1 }
  @cursor = @cursor.clamp(0, size)
  match @rng.below(100) {
    0..=79 => @type_over(1, 1)
    80..=87 => @type_over(0, 1)
    88..=95 => @type_over(1, 0)
    96..=97 => @type_over(1 + @rng.below(50), 1 + @rng.below(50))
    98 => @revert_next()
    else => @save_next()
  }

  @draw()
  if step % 10_000 == 0 { @run_formatter() }
  if step % 100_000 == 0 { @save() }
}

fn argument(index: Int, default: Size) -> Size {
  text = Env.args().get(index) else return default
  Size.of(text.to_int() else fail Usage {}) else fail Usage {}
}

fn main() {
  lines = argument(0, 200_000)
  edits = argument(1, 1_000_000)

  var editor = Editor.open(0)
  opening = time(() => { editor = Editor.open(lines) })
  editing = time(() => {
    for step in 1..=edits { editor.play(step) }
  })

  Log.line("opened in {opening}, and edited in {editing}")
  Console.print("{editor.diff.current.size} lines, digest {editor.digest.hex(16)}")
}
