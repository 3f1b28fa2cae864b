import livediff { Block, BlockId, Diff, Edit, Event, Region, Span }
import ../helpers { Batch, Budget, Letter, Step, diff_of, marks, story, typed }

test "a block keeps its id from when it appears until it vanishes" {
  var diff = diff_of("abcde", "abcde")
  expect story(diff.apply(typed(1, 2, "X"))) == "appeared 0"
  expect story(diff.apply(typed(1, 2, "Y"))) == "updated 0"
  expect story(diff.apply(typed(2, 2, "Z"))) == "grew 0"
  expect story(diff.apply(typed(1, 2, ""))) == "shrank 0"
  expect story(diff.apply(typed(1, 2, "b"))) == "vanished 0"
  expect story(diff.apply(typed(1, 2, "X"))) == "appeared 1"
}

test "an edit that changes nothing reports nothing" {
  var diff = diff_of("abcde", "Xbcde")
  expect story(diff.apply(each(typed(3, 3, ""), typed(2, 4, "cd")))) == ""
}

test "restoring the middle of a block splits it, and changing that again merges the pieces" {
  var diff = diff_of("abcde", "VWXYZ")
  expect story(diff.apply(typed(1, 4, "bXd"))) == "shrank 0, split 1 from 0, split 2 from 0"
  expect marks(diff) == "0:a>V 2:c>X 4:e>Z"
  expect story(diff.apply(typed(3, 4, "Y"))) == "grew 1, merged 2 into 1"
  expect marks(diff) == "0:a>V 2:cde>XYZ"
}

test "a block that joins the tail of an earlier one keeps its own id" {
  var diff = diff_of("abcde", "XYZdW")
  expect story(diff.apply(typed(1, 4, "bZQ"))) == "shrank 0, grew 1"
  expect marks(diff) == "0:a>X 2:cde>ZQW"
}

test "replacing a whole copy keeps the ids of the blocks that are still there" {
  var diff = diff_of("abcdefg", "XbcdYfg")
  expect story(diff.apply(typed(0, 7, "abZZdYfg"))) == "vanished 0, appeared 2, updated 1"
}

test "saving clears every block" {
  var diff = diff_of("abcde", "XbcdY")
  expect story(diff.apply(typed(0, 5, "XbcdY", :saved))) == "vanished 0, vanished 1"
}

test "the stretch ends at the nearest unchanged items" {
  var diff = diff_of("abcdefgh", "XXbcYYYfgZ")
  expect diff.apply(typed(5, 6, "Q")).stretch == Region.of(3, 5, 4, 7)
  expect diff.apply(typed(2, 4, "")).stretch == Region.of(0, 5, 0, 5)
}

// The claims allow a wider stretch whenever it fits the budget, and here they all do.
test "where no item is repeated, the stretch has just the edit and the blocks that it touches" (
  size: u8,
  steps: List<Step>,
) {
  saved = List.filled_by(size % 40, i => i)
  var diff = Diff.new(saved, saved, Budget.ample.size), unused = saved.size
  for step in steps {
    Span { start, end } = step.span(diff.items(step.side).size)
    var low = start, high = end
    for block in diff.blocks {
      span = block.on(step.side)
      if span.end >= start and span.start <= end {
        (low, high) = (min(low, span.start), max(high, span.end))
      }
    }

    items = List.filled_by(step.items.size, i => unused + i)
    unused += items.size
    growth = items.size - (end - start)
    report = diff.apply(Edit { side: step.side, start, end, items })
    expect report.stretch.on(step.side) == Span { start: low, end: high + growth }
  }
}

fn size_of(block: Block) -> Int { block.saved.size() + block.current.size() }

// Follows a report as an editor would, with no look at the diff's own blocks.
fn follow(edit known: Map<BlockId, Block>, edit used: Set<BlockId>, events: [Event]) {
  for event in events {
    match event {
      :appeared(block) | :split(block, _) => {
        expect not used.has(block.id)
        if event is :split(_, origin) { expect known.has(origin) }
        used.add(block.id)
        known[block.id] = block
      }
      :vanished(gone) | :merged(gone, _) => {
        expect known.swap_remove(gone) is not none
        if event is :merged(_, into) { expect known.has(into) }
      }
      :grew(block) | :shrank(block) | :updated(block) => {
        before = known.get(block.id) else panic("an event for a block that isn't there")
        expect (event is :grew(_)) == (size_of(block) > size_of(before))
        expect (event is :shrank(_)) == (size_of(block) < size_of(before))
        known[block.id] = block
      }
    }
  }
}

test "a caller that only follows the reports has the same blocks" (
  saved: List<Letter>,
  current: List<Letter>,
  steps: List<Step>,
  budget: Budget,
) {
  var diff = Diff.new(saved, current, budget.size)
  var known = Map.of(diff.blocks, block => (block.id, block)), used = Set.of(known.keys())
  for step in steps {
    change = step.within(diff)
    growth = change.items.size - (change.end - change.start)
    report = diff.apply(change)

    old_end = report.stretch.on(step.side).end - growth
    for _, edit block in known {
      if block.on(step.side).start > old_end { block.on(step.side).shift(growth) }
    }

    follow(edit known, edit used, report.events)
    expect known.size == diff.blocks.size
    expect diff.blocks.all(block => known.get(block.id) == block)
  }

  if diff.blocks.first() is some(first) {
    follow(edit known, edit used, (try diff.refine(first.id)).events)
  }

  expect known == Map.of(diff.blocks, block => (block.id, block))
  follow(edit known, edit used, diff.recompare_all().events)
  expect known == Map.of(diff.blocks, block => (block.id, block))
}

test "a caller that only follows the batches' reports has the same blocks" (
  saved: List<Letter>,
  current: List<Letter>,
  batches: List<Batch>,
  budget: Budget,
) {
  var diff = Diff.new(saved, current, budget.size)
  var known = Map.of(diff.blocks, block => (block.id, block)), used = Set.of(known.keys())
  for batch in batches {
    report = diff.apply_all(batch.within(diff))
    for _, edit block in known { block.on(report.side).shift(report.shift_of(block)) }
    follow(edit known, edit used, report.events())
    expect known == Map.of(diff.blocks, block => (block.id, block))
  }
}
