// Several edits to one copy, made in one step.

import livediff { BatchRefusal, Diff, Edit, Event, OutOfRange, Region, Side }
import sim
import ../helpers {
  Batch, Budget, Letter, Step, batch_story, diff_of, marks, overlap, places, regions_of, spans,
  typed, undo_of,
}

test "distant edits each have a stretch, and the block between them only moves" {
  side = each(Side.all)
  var diff = diff_of("abcdefgh", "abcdefgh")
  diff.apply(typed(3, 4, "D", side))
  between = diff.blocks[0]
  edits: List<Edit<u8>> = [typed(6, 7, "G", side), typed(1, 1, "xy", side)]
  report = diff.apply_all(each(edits, edits.reversed()))

  expect diff.items(side).list() == "axybcDefGh".bytes
  expect batch_story(report) == match side {
    :saved => "1..3/1..1 appeared 1; 8..9/6..7 appeared 2"
    :current => "1..1/1..3 appeared 1; 6..7/8..9 appeared 2"
  }

  expect report.events() == [:appeared(diff.blocks[0]), :appeared(diff.blocks[2])]
  expect report.side == side and report.shift_of(between) == 2
  moved = try diff.block(between.id)
  expect spans(moved.region()) == if side == :saved { "5..6/3..4" } else { "3..4/5..6" }
}

test "edits that touch share a stretch" {
  var diff = diff_of("abc", "abc")
  report = diff.apply_all([typed(1, 2, "B"), typed(2, 2, "z"), typed(1, 1, "x"), typed(1, 1, "y")])
  expect diff.current.list() == "axyBzc".bytes and marks(diff) == "1:b>xyBz"
  expect batch_story(report) == "1..2/1..5 appeared 0"
}

test "a batch merges the blocks that its edits join, and another splits them again" {
  var diff = diff_of("abcde", "AbCdE")
  expect batch_story(diff.apply_all([typed(1, 2, "B"), typed(3, 4, "D")]))
    == "0..5/0..5 grew 0, merged 1 into 0, merged 2 into 0"
  expect batch_story(diff.apply_all([typed(1, 2, "b"), typed(3, 4, "d")]))
    == "0..5/0..5 shrank 0, split 3 from 0, split 4 from 0"
  expect places(diff) == "0 at 0..1/0..1, 3 at 2..3/2..3, 4 at 4..5/4..5"
}

test "a batch that's refused changes nothing" {
  cases: List<(List<Edit<u8>>, BatchRefusal)> = [
    (
      [typed(0, 1, "x"), typed(3, 5, "")],
      :out_of_range(1, OutOfRange { start: 3, end: 5, size: 4 }),
    ),
    ([typed(0, 2, ""), typed(4, 4, "x"), typed(1, 3, "")], :overlap(0, 2)),
    ([typed(0, 2, ""), typed(1, 1, "x")], :overlap(0, 1)),
    ([typed(0, 1, ""), typed(3, 4, "", :saved)], :different_copies(0, 1)),
  ]

  (edits, refusal) = each(cases)
  current = each("abcd", "aBcd")
  var diff = diff_of("abcd", current)
  blocks = copy diff.blocks
  expect diff.apply_all(edits) fails e and e == refusal
  expect diff.saved.list() == "abcd".bytes and diff.current.list() == current.bytes
  expect diff.blocks == blocks
}

test "each stretch has a whole budget, and edits to one block share a stretch" {
  var diff = diff_of("abcdefghij", "abcdefghij", 4)
  diff.apply_all([typed(0, 2, "AB"), typed(3, 5, "DE"), typed(6, 9, "GhI")])
  expect marks(diff) == "0:ab>AB 3:de>DE 6:ghi>GhI?"
  expect batch_story(diff.apply_all([typed(6, 7, "g"), typed(8, 9, "i")])) == "6..9/6..9 vanished 2"
  expect marks(diff) == "0:ab>AB 3:de>DE"
}

fn reverts(diff: Diff<u8>, indexes: [Int]) -> List<Edit<u8>> {
  indexes.filter_map(index => diff.revert_edit(diff.blocks[index].id))
}

test "reverting some blocks removes just those, with no budget" {
  var diff = diff_of("abcde", "AAbCd", 0)
  expect regions_of(diff).map(region => spans(region)) == ["0..1/0..2", "2..3/3..4", "4..5/5..5"]
  report = diff.apply_all(reverts(diff, [0, 2]))
  expect diff.current.list() == "abCde".bytes
  expect batch_story(report) == "0..1/0..1 vanished 0; 4..5/4..5 vanished 2"
  expect regions_of(diff) == [Region.of(2, 3, 2, 3)] and diff.blocks[0].id.number == 1
}

test "reverting all the blocks has one stretch" {
  var diff = diff_of("abcde", "AAbCd", 0)
  report = diff.apply_all(reverts(diff, [0, 1, 2]))
  expect batch_story(report) == "0..5/0..5 vanished 0, vanished 1, vanished 2"
  expect diff.blocks.is_empty()
}

test "a batch that leaves the copies equal takes in the blocks that it doesn't touch" {
  var diff = diff_of("a_____bcd", "a____bcD", 0)
  report = diff.apply_all([typed(7, 8, "d"), typed(1, 1, "_")])
  expect batch_story(report) == "1..9/1..9 vanished 0, vanished 1"

  // No id was spent on the blank line.
  expect batch_story(diff.apply_all([typed(0, 1, "A")])) == "0..1/0..1 appeared 2"
}

test "an empty batch changes nothing, and has no stretch" {
  var diff = diff_of("abc", each("abc", "aBc"))
  blocks = copy diff.blocks
  expect diff.apply_all([]).stretches.is_empty() and diff.blocks == blocks
}

test "a batch is refused just when two of its edits overlap, and names two that do" (
  saved: List<Letter>,
  batch: Batch,
) {
  var diff = Diff.new(saved, saved)
  edits = batch.proposed(diff)
  _ = diff.apply_all(edits) catch e {
    expect e is :overlap(first, second) and first < second and overlap(edits[first], edits[second])
    expect diff.items(batch.side).list() == saved and diff.blocks.is_empty()
    return
  }

  expect edits == batch.within(Diff.new(saved, saved))
}

test "a batch of one edit does what that edit does alone" (
  saved: List<Letter>,
  current: List<Letter>,
  steps: List<Step>,
  budget: Budget,
) {
  var alone = Diff.new(saved, current, budget.size), batched = Diff.new(saved, current, budget.size)
  var undo = List<Edit<Letter>>()
  for at in 0..2 * steps.size {
    change = if at < steps.size { steps[at].within(alone) } else { try undo.pop() }
    if at < steps.size { undo.push(undo_of(change, alone)) }

    report = alone.apply(change)
    expect batched.apply_all([change]).stretches is [only]
      and only.region == report.stretch
      and only.events == report.events
    expect batched.blocks == alone.blocks
  }
}

test "reverting any blocks in one batch removes just those, unless the copies are then equal" (
  saved: List<Letter>,
  current: List<Letter>,
  batches: List<Batch>,
  budget: Budget,
) {
  var diff = Diff.new(saved, current, budget.size)
  for batch in batches { diff.apply_all(batch.within(diff)) }

  ids = diff.blocks.map(block => block.id)
  chosen = ids.filter(_ => Sim.below(2) == 0)
  report = diff.apply_all(chosen.reversed().filter_map(id => diff.revert_edit(id)))
  gone = if diff.current.list() == diff.saved.list() { ids } else { chosen }
  expect report.events() == gone.map(id => Event.vanished(id))
  expect diff.blocks.map(block => block.id) == ids.filter(id => not gone.has(id))
}
