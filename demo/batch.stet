// Changes two places in one step, and keeps a list of marks up to date from the report.
import livediff { Diff, Edit }

fn main() {
  var diff = Diff<Text>.new(["bread", "milk", "eggs", "tea"], ["bread", "milk", "Eggs", "tea"])
  var marks = Map.of(diff.blocks, block => (block.id, block))

  // Every position is as it was before the batch, so the edits can be in any order.
  report = diff.apply_all([
    Edit { start: 4, end: 4, items: ["jam"] },
    Edit { start: 0, end: 1, items: ["rolls", "rice"] },
  ])

  // To keep marks of your own, move them, and then follow the events.
  for _, edit mark in marks { mark.on(report.side).shift(report.shift_of(mark)) }
  for event in report.events() {
    match event {
      :appeared(block) | :grew(block) | :shrank(block) | :updated(block) | :split(block, _) => {
        marks[block.id] = block
      }
      :vanished(gone) | :merged(gone, _) => _ = marks.swap_remove(gone)
    }
  }

  starts = marks.map((_, mark) => mark.current.start)
  Console.print("marks at {starts.sorted()}")  // marks at [0, 3, 5]
}
