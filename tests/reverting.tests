import livediff { Diff, Event }
import sim
import ../helpers { Budget, Letter, Step, diff_of, marks, story, typed }

test "a block's revert edit puts back its saved items, and only those" {
  var diff = diff_of("abcdef", "XXabdeY")
  edits = diff.blocks.filter_map(block => diff.revert_edit(block.id))
  expect edits == [typed(0, 2, ""), typed(4, 4, "c"), typed(6, 7, "f")]
  expect story(diff.apply(edits[1])) == "vanished 1"
  expect marks(diff) == "0:>XX 5:f>Y"
}

test "an id finds its block after it has moved, and nothing once it has vanished" {
  var diff = diff_of("abc", "abX")
  id = diff.blocks[0].id
  diff.apply(typed(0, 0, "YY"))
  expect diff.block(id)?.current.start == 4
  diff.apply(try diff.revert_edit(id))
  expect diff.block(id) is none and diff.revert_edit(id) is none
}

test "reverting every block, in any order, gives the saved copy" (
  saved: List<Letter>,
  current: List<Letter>,
  steps: List<Step>,
  budget: Budget,
) {
  var diff = Diff.new(saved, current, budget.size)
  for step in steps { diff.apply(step.within(diff)) }

  wanted = diff.saved.list()
  var ids = diff.blocks.map(block => block.id)
  while not ids.is_empty() {
    id = ids[Sim.below(ids.size)]
    report = diff.apply(try diff.revert_edit(id))
    gone = if diff.current.list() == wanted { copy ids } else { [id] }
    expect report.events == gone.map(each_id => Event.vanished(each_id))
    ids.retain(each_id => not gone.has(each_id))
  }

  expect diff.current.list() == wanted and diff.saved.list() == wanted and diff.blocks.is_empty()
}
