// A short editing session on a shopping list, with the margin that an editor would draw.
import livediff { Block, Diff, Edit, Event, Report }

fn mark_for(block: Block) -> Str {
  if block.is_coarse { "?" } else if block.saved.is_empty() { "+" } else { "~" }
}

fn draw(diff: Diff<Text>) {
  for line in 0..=diff.current.size {
    var margin: Text = ""
    for block in diff.blocks_touching(line, line) {
      if block.current.is_empty() {
        Console.print("  - #{block.id.number} ({block.saved.size()} removed)")
      } else if line < block.current.end {
        margin = "{mark_for(block)} #{block.id.number}"
      }
    }

    if diff.current.get(line) is some(text) { Console.print("  {margin.pad_end(4)} {text}") }
  }
}

fn describe(event: Event) -> Text {
  match event {
    :appeared(block) => "#{block.id.number} appeared"
    :vanished(id) => "#{id.number} vanished"
    :grew(block) => "#{block.id.number} grew"
    :shrank(block) => "#{block.id.number} shrank"
    :updated(block) => "#{block.id.number} was updated"
    :split(piece, origin) => "#{piece.id.number} split from #{origin.number}"
    :merged(gone, into) => "#{gone.number} merged into #{into.number}"
  }
}

fn show(action: Str, report: Report, diff: Diff<Text>) {
  Console.print("{action}: {report.events.map(describe).join(", ")}")
  draw(diff)
}

fn main() {
  saved: List<Text> = ["bread", "milk", "eggs", "rice", "tea"]

  // The budget is tiny here, so that a short list can go over it.
  var diff = Diff.new(saved, saved, budget: 4)

  var report = diff.apply(Edit { start: 4, end: 5, items: ["coffee"] })
  show("Change the last line", report, diff)

  report = diff.apply(Edit { start: 5, end: 5, items: ["sugar"] })
  show("Add a line after it", report, diff)

  report = diff.apply(Edit { start: 0, end: 3, items: ["jam", "bread", "milk"] })
  show("Paste over the first three", report, diff)

  // An editor would do this when it's idle.
  while diff.blocks.first_where(block => block.is_coarse) is some(coarse) {
    report = diff.refine(coarse.id) else panic("the block was just found")
    show("Refine", report, diff)
  }

  if diff.next_change(0) is some(block) and diff.revert_edit(block.id) is some(change) {
    report = diff.apply(change)
    show("Revert the next change after the first line", report, diff)
  }

  report =
    diff.apply(Edit { side: :saved, start: 0, end: diff.saved.size, items: diff.current.list() })
  show("Save", report, diff)
}
