// Keeps the blocks and their ids from one run of an editor to the next.
import livediff { Diff, Edit }

fn open(saved: List<Text>, current: List<Text>, bookmark: [Int]) -> Diff<Text> {
  Diff.resume(saved, current, bookmark) catch refusal {
    // A new diff's ids have nothing to do with the old ones, so drop what was pinned to those.
    Console.print("starting afresh: {refusal}")
    Diff.new(saved, current)
  }
}

fn main() {
  saved: List<Text> = ["bread", "milk", "eggs", "tea"]
  var diff = Diff.new(saved, saved)
  diff.apply(Edit { start: 3, end: 4, items: ["coffee"] })
  commented = diff.blocks[0].id
  diff.apply(Edit { start: 0, end: 1, items: ["rolls"] })

  // When the editor closes, store these two together.
  backup = diff.current.list()
  bookmark = diff.bookmark()

  // In its next run, the comment is still on the same block.
  resumed = open(saved, backup, bookmark)
  if resumed.block(commented) is some(block) {
    Console.print("comment at {block.current.start}")  // comment at 3
  }

  _ = open(saved, backup, [])  // starting afresh: the bookmark is empty or has been cut short
}
