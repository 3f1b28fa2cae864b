// Generated copies are short, so these tests use long ones, with the default budget.

import livediff { Diff, Edit }
import random
import ../helpers { expect_nothing_hidden }

test "a keystroke in a long file recompares one line, however many blocks there are" {
  saved = List.filled_by(100_000, line => line)
  var diff = Diff.new(saved, saved.map(line => if line % 10 == 0 { -1 } else { line }))
  before = copy diff.blocks
  expect before.size == 10_000

  report = diff.apply(Edit { start: 50_005, end: 50_006, items: [-2] })
  expect report.stretch.size() == 2 and report.events == [:appeared(diff.blocks[5001])]
  expect diff.blocks[..5001] + diff.blocks[5002..] == before
}

test "a long session of large and small edits can be reverted" {
  set_time_limit(120s)
  kinds = each(2, 50, 1_000_000)
  var rng = random.new(kinds), coarse_count = 0
  saved = List.filled_by(10_000, _ => rng.below(kinds))
  var diff = Diff.new(saved, saved)
  for step in 0..400 {
    most = if step % 20 == 0 { 3000 } else { 4 }
    side = if rng.chance(0.2) { livediff.Side.saved } else { :current }
    size = diff.items(side).size
    start = rng.below(size + 1)
    items = List.filled_by(rng.below(most), _ => rng.below(kinds))
    diff.apply(Edit { side, start, end: min(start + rng.below(most), size), items })

    if step % 50 == 0 and diff.blocks.first_where(block => block.is_coarse) is some(coarse) {
      coarse_count += 1
      diff.refine(coarse.id)
      expect_nothing_hidden(diff)
    }
  }

  expect coarse_count > 0
  for id in diff.blocks.map(block => block.id) { diff.apply(try diff.revert_edit(id)) }
  expect diff.current.list() == diff.saved.list() and diff.blocks.is_empty()
}
