// Gives a copy all its new lines, and makes the same changes to an editor's buffer.
import livediff { Diff }

fn main() {
  var buffer: List<Text> = ["bread", "Milk", "eggs", "tea"]
  var diff = Diff<Text>.new(["bread", "milk", "eggs", "tea"], buffer)
  id = diff.blocks[0].id

  // Each difference has its range in the old lines, `before`, and in the new ones, `after`.
  replaced = diff.replace_copy(:current, ["# list", "bread", "Milk", "eggs"])
  for difference in reverse replaced.differences {
    items = diff.current.range(difference.after.start, difference.after.end)
    buffer.replace_range(difference.before.start, difference.before.end, items)
  }

  Console.print(buffer.join(", "))  // # list, bread, Milk, eggs
  if diff.block(id) is some(block) { Console.print("still marked at {block.current.start}") }  // 2
}
