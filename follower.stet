// A caller that keeps its own marks, and only ever looks at the reports. This file is only here for
// its proofs, and users can't import it.

import ./blocks { is_moved }
import ./bounds { blocks_in, touches }
import ./events { are_complete, are_true, given_by, is_true, settled_by, tell_of }
import ./identity { keeps_blocks_outside }
import ./livediff { Block, BlockId, Diff, Edit, Event, Region, Side }

pub type Marks = Map<BlockId, Block>

// Whether the marks are just the blocks, each under its id.
pub spec fn mirrors(marks: Marks, blocks: [Block]) -> Bool {
  (every block in blocks { marks.get(block.id) == block }) and every id: BlockId {
    if marks.get(id) is some(mark) { mark.id == id and blocks.has(mark) }
  }
}

pub fn marks_of(diff: Diff<Text>) -> Marks {
  claim mirrors(result, diff.blocks)

  var marks = Marks()
  for done, block in diff.blocks {
    invariant mirrors(marks, diff.blocks[..done])

    marks[block.id] = block
  }

  marks
}

pub fn apply(edit diff: Diff<Text>, take change: Edit<Text>, edit marks: Marks) {
  proved require mirrors(marks, diff.blocks)
  claim mirrors(marks, diff.blocks)

  side = change.side
  size = diff.items(side).size
  report = diff.apply(change)
  growth = diff.items(side).size - size
  move_marks(edit marks, report.stretch, side, growth)
  spec moved = marks
  follow(edit marks, report.events)
  proof caught_up(
    old marks,
    moved,
    marks,
    old diff.blocks,
    diff.blocks,
    report.events,
    report.stretch,
    side,
    growth,
  )
}

pub fn refine(edit diff: Diff<Text>, id: BlockId, edit marks: Marks) {
  proved require mirrors(marks, diff.blocks)
  claim mirrors(marks, diff.blocks)

  report = diff.refine(id) else return
  follow(edit marks, report.events)
  proof caught_up(
    old marks,
    old marks,
    marks,
    old diff.blocks,
    diff.blocks,
    report.events,
    report.stretch,
    :current,
    0,
  )
}

pub fn recompare_all(edit diff: Diff<Text>, edit marks: Marks) {
  proved require mirrors(marks, diff.blocks)
  claim mirrors(marks, diff.blocks)

  report = diff.recompare_all()
  follow(edit marks, report.events)
  proof every_block_is_told(report.events, old diff.blocks, diff.blocks, :saved)
}

// Moves the marks that are after a stretch along with their items.
fn move_marks(edit marks: Marks, stretch: Region, side: Side, growth: Int) {
  proved require every _, mark in marks {
    if mark.on(side.other()).start > stretch.on(side.other()).end {
      -mark.on(side).start <= growth <= Size.largest() - mark.on(side).end
    }
  }

  claim have_moved(old marks, marks, stretch, side, growth)

  steady = side.other()
  for _, edit mark in marks {
    if mark.on(steady).start > stretch.on(steady).end { mark.on(side).shift(growth) }
  }
}

fn follow(edit marks: Marks, events: [Event]) {
  claim have_followed(old marks, marks, events)

  for event in events {
    match event {
      :appeared(block) | :grew(block) | :shrank(block) | :updated(block) | :split(block, _) => {
        marks[block.id] = block
      }
      :vanished(gone) | :merged(gone, _) => _ = marks.swap_remove(gone)
    }
  }
}

spec fn have_moved(before: Marks, after: Marks, stretch: Region, side: Side, growth: Int) -> Bool {
  steady = side.other()
  every id: BlockId {
    if before.get(id) is some(was) {
      distance = if was.on(steady).start > stretch.on(steady).end { growth } else { 0 }
      after.get(id) is some(now) and is_moved(was, now, side, distance)
    } else {
      after.get(id) is none
    }
  }
}

// Whether each mark is what an event about it said, or else had no event and is as it was.
spec fn have_followed(before: Marks, after: Marks, events: [Event]) -> Bool {
  every id: BlockId {
    (after.get(id) == before.get(id) and every event in events { subject(event) != id })
      or any event in events {
        subject(event) == id and after.get(id) == given_by(event).first()
      }
  }
}

spec fn subject(event: Event) -> BlockId {
  if given_by(event).first() is some(block) { block.id } else { settled_by(event)[0] }
}

spec fn have_own_ids(blocks: [Block]) -> Bool {
  every j in 0..blocks.size {
    every i in 0..j { blocks[i].id != blocks[j].id }
  }
}

// Each old block and each new one has an event, and each event gives what its block is now.
proof fn every_block_is_told(events: [Event], before: [Block], after: [Block], steady: Side) {
  require are_complete(events, before, after), are_true(events, before, after, steady)

  claim every block in before {
    any event in events { subject(event) == block.id }
  }

  claim every block in after {
    any event in events { subject(event) == block.id }
  }

  claim every event in events {
    if given_by(event).first() is some(block) {
      after.has(block)
    } else {
      (any was in before { was.id == subject(event) })
        and every now in after { now.id != subject(event) }
    }
  }

  prove events.flat_map(event => settled_by(event)) == before.map(block => block.id)
}

// The blocks in the stretch are put right by their events, and the others by being moved.
proof fn caught_up(
  stale: Marks,
  moved: Marks,
  marks: Marks,
  before: [Block],
  after: [Block],
  events: [Event],
  stretch: Region,
  side: Side,
  growth: Int,
) {
  spec steady = side.other()

  require mirrors(stale, before), have_own_ids(before), have_own_ids(after)
  require have_moved(stale, moved, stretch, side, growth), have_followed(moved, marks, events)
  require keeps_blocks_outside(before, after, stretch, side, growth)
  require tell_of(events, stretch, before, after, steady)

  claim mirrors(marks, after)

  spec was = blocks_in(before, stretch, steady)
  spec now = blocks_in(after, stretch, steady)
  every_block_is_told(events, was, now, steady)
  prove every block in before {
    if touches(block.on(steady), stretch.on(steady)) { was.has(block) }
  }

  prove every block in after {
    if touches(block.on(steady), stretch.on(steady)) { now.has(block) }
  }

  prove every block in was {
    before.has(block) and touches(block.on(steady), stretch.on(steady))
  }

  prove every block in now {
    after.has(block) and touches(block.on(steady), stretch.on(steady))
  }

  prove every block in after {
    not touches(block.on(steady), stretch.on(steady)) or marks.get(block.id) == block
  }

  prove every block in after {
    touches(block.on(steady), stretch.on(steady)) or moved.get(block.id) == block
  }

  prove every block in after {
    touches(block.on(steady), stretch.on(steady)) or marks.get(block.id) == block
  }
}
