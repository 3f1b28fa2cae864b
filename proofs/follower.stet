// A caller that keeps its own marks, and only ever looks at the reports. This file is only here for
// its proofs, and users can't import it.

import ../blocks { is_moved }
import ../identity { keeps_blocks_outside }
import ../livediff { BatchReport, Block, BlockId, Diff, Edit, Event, Region, Side, StretchReport }
import ./batch_rules {
  are_recompared, are_separate, holds, ids_stay_put, is_outside, is_recompared,
  keeps_blocks_between,
}
import ./bounds { blocks_in, touches }
import ./event_rules { are_complete, are_true, given_by, settled_by, tell_of }

pub type Marks = Map<BlockId, Block>

// Whether the marks are just the blocks, each under its id.
pub spec fn mirrors(marks: Marks, blocks: [Block]) -> Bool {
  (every block in blocks { marks.get(block.id) == block }) and every id: BlockId {
    if marks.get(id) is some(mark) { mark.id == id and blocks.has(mark) }
  }
}

pub fn marks_of(diff: Diff<Text>) -> Marks {
  claim mirrors(result, diff.blocks)

  var marks = Marks()
  for done, block in diff.blocks {
    invariant mirrors(marks, diff.blocks[..done])

    marks[block.id] = block
  }

  marks
}

pub fn apply(edit diff: Diff<Text>, take change: Edit<Text>, edit marks: Marks) {
  proved require mirrors(marks, diff.blocks)
  claim mirrors(marks, diff.blocks)

  side = change.side
  size = diff.items(side).size
  report = diff.apply(change)
  growth = diff.items(side).size - size
  move_marks(edit marks, report.stretch, side, growth)
  spec moved = marks
  follow(edit marks, report.events)
  proof caught_up(
    old marks,
    moved,
    marks,
    old diff.blocks,
    diff.blocks,
    report.events,
    report.stretch,
    side,
    growth,
  )
}

pub fn apply_all(edit diff: Diff<Text>, take edits: List<Edit<Text>>, edit marks: Marks) {
  proved require mirrors(marks, diff.blocks)
  claim mirrors(marks, diff.blocks)

  report = diff.apply_all(edits)
  proof batch_is_told(
    diff.saved.items(),
    diff.current.items(),
    old diff.blocks,
    diff.blocks,
    report,
    diff.budget,
  )
  follow_batch(edit marks, report, proof_only(old diff.blocks), proof_only(diff.blocks))
}

pub fn replace_copy(edit diff: Diff<Text>, side: Side, take items: List<Text>, edit marks: Marks) {
  proved require mirrors(marks, diff.blocks)
  claim mirrors(marks, diff.blocks)

  report = diff.replace_copy(side, items).report
  proof batch_is_told(
    diff.saved.items(),
    diff.current.items(),
    old diff.blocks,
    diff.blocks,
    report,
    diff.budget,
  )
  follow_batch(edit marks, report, proof_only(old diff.blocks), proof_only(diff.blocks))
}

pub fn refine(edit diff: Diff<Text>, id: BlockId, edit marks: Marks) {
  proved require mirrors(marks, diff.blocks)
  claim mirrors(marks, diff.blocks)

  report = diff.refine(id) else return
  follow(edit marks, report.events)
  proof caught_up(
    old marks,
    old marks,
    marks,
    old diff.blocks,
    diff.blocks,
    report.events,
    report.stretch,
    :current,
    0,
  )
}

pub fn recompare_all(edit diff: Diff<Text>, edit marks: Marks) {
  proved require mirrors(marks, diff.blocks)
  claim mirrors(marks, diff.blocks)

  report = diff.recompare_all()
  follow(edit marks, report.events)
  proof every_block_is_told(report.events, old diff.blocks, diff.blocks, :saved)
}

// The blocks from `before` the batch and `after` it are only there for the proof.
fn follow_batch(
  edit marks: Marks,
  report: BatchReport,
  before: ProofOnly<List<Block>>,
  after: ProofOnly<List<Block>>,
) {
  proved require mirrors(marks, before), share_no_id(before), share_no_id(after)
  proved require are_separate(report.stretches),
    keeps_blocks_between(before, after, report.stretches, report.side)
  proved require is_batch_accounted_for(report, before, after)
  claim mirrors(marks, after)

  shift_marks(edit marks, report)
  follow(edit marks, report.events())
}

fn shift_marks(edit marks: Marks, report: BatchReport) {
  proved require every _, mark in marks {
    -mark.on(report.side).start
      <= report.shift_of(mark)
      <= Size.largest() - mark.on(report.side).end
  }

  claim every id: BlockId {
    if (old marks).get(id) is some(was) {
      marks.get(id) is some(now) and is_moved(was, now, report.side, report.shift_of(was))
    } else {
      marks.get(id) is none
    }
  }

  for _, edit mark in marks { mark.on(report.side).shift(report.shift_of(mark)) }
}

// Moves the marks that are after a stretch along with their items.
fn move_marks(edit marks: Marks, stretch: Region, side: Side, growth: Int) {
  proved require every _, mark in marks {
    if mark.on(side.other()).start > stretch.on(side.other()).end {
      -mark.on(side).start <= growth <= Size.largest() - mark.on(side).end
    }
  }

  claim have_moved(old marks, marks, stretch, side, growth)

  steady = side.other()
  for _, edit mark in marks {
    if mark.on(steady).start > stretch.on(steady).end { mark.on(side).shift(growth) }
  }
}

fn follow(edit marks: Marks, events: [Event]) {
  claim have_followed(old marks, marks, events)

  for event in events {
    match event {
      :appeared(block) | :grew(block) | :shrank(block) | :updated(block) | :split(block, _) => {
        marks[block.id] = block
      }
      :vanished(gone) | :merged(gone, _) => _ = marks.swap_remove(gone)
    }
  }
}

spec fn have_moved(before: Marks, after: Marks, stretch: Region, side: Side, growth: Int) -> Bool {
  steady = side.other()
  every id: BlockId {
    if before.get(id) is some(was) {
      distance = if was.on(steady).start > stretch.on(steady).end { growth } else { 0 }
      after.get(id) is some(now) and is_moved(was, now, side, distance)
    } else {
      after.get(id) is none
    }
  }
}

// Whether each mark is what an event about it said, or else had no event and is as it was.
spec fn have_followed(before: Marks, after: Marks, events: [Event]) -> Bool {
  every id: BlockId {
    (after.get(id) == before.get(id) and every event in events { subject(event) != id })
      or any event in events {
        subject(event) == id and after.get(id) == given_by(event).first()
      }
  }
}

spec fn subject(event: Event) -> BlockId {
  if given_by(event).first() is some(block) { block.id } else { settled_by(event)[0] }
}

spec fn share_no_id(blocks: [Block]) -> Bool {
  every j in 0..blocks.size {
    every i in 0..j { blocks[i].id != blocks[j].id }
  }
}

// Each old block and each new one has an event, and each event gives what its block is now.
proof fn every_block_is_told(events: [Event], before: [Block], after: [Block], steady: Side) {
  require are_complete(events, before, after), are_true(events, before, after, steady)

  claim every block in before {
    any event in events { subject(event) == block.id }
  }

  claim every block in after {
    any event in events { subject(event) == block.id }
  }

  claim every event in events {
    if given_by(event).first() is some(block) {
      after.has(block)
    } else {
      (any was in before { was.id == subject(event) })
        and every now in after { now.id != subject(event) }
    }
  }

  prove events.flat_map(event => settled_by(event)) == before.map(block => block.id)
}

// The blocks in the stretch are put right by their events, and the others by being moved.
proof fn caught_up(
  stale: Marks,
  moved: Marks,
  marks: Marks,
  before: [Block],
  after: [Block],
  events: [Event],
  stretch: Region,
  side: Side,
  growth: Int,
) {
  spec steady = side.other()

  require mirrors(stale, before), share_no_id(before), share_no_id(after)
  require have_moved(stale, moved, stretch, side, growth), have_followed(moved, marks, events)
  require keeps_blocks_outside(before, after, stretch, side, growth)
  require tell_of(events, stretch, before, after, steady)

  claim mirrors(marks, after)

  spec was = blocks_in(before, stretch, steady)
  spec now = blocks_in(after, stretch, steady)
  every_block_is_told(events, was, now, steady)
  prove every block in before {
    if touches(block.on(steady), stretch.on(steady)) { was.has(block) }
  }

  prove every block in after {
    if touches(block.on(steady), stretch.on(steady)) { now.has(block) }
  }

  prove every block in was {
    before.has(block) and touches(block.on(steady), stretch.on(steady))
  }

  prove every block in now {
    after.has(block) and touches(block.on(steady), stretch.on(steady))
  }

  prove every block in after {
    not touches(block.on(steady), stretch.on(steady)) or marks.get(block.id) == block
  }

  prove every block in after {
    touches(block.on(steady), stretch.on(steady)) or moved.get(block.id) == block
  }

  prove every block in after {
    touches(block.on(steady), stretch.on(steady)) or marks.get(block.id) == block
  }
}

spec fn events_of(report: BatchReport) -> [Event] {
  report.stretches.flat_map(stretch => stretch.events)
}

// Whether each block that was or is in a stretch has an event, and each event either gives a block
// that's in a stretch now, or says that one is gone.
spec fn is_batch_accounted_for(report: BatchReport, before: [Block], after: [Block]) -> Bool {
  events = events_of(report)
  (every block in before + after {
    is_outside(block, report.stretches, report.side)
      or any event in events { subject(event) == block.id }
  }) and every event in events { is_borne_out(event, after) }
}

proof fn batch_is_told(
  saved: [Text],
  current: [Text],
  before: [Block],
  after: [Block],
  report: BatchReport,
  budget: Int,
) {
  spec steady = report.side.other()

  require are_recompared(saved, current, before, after, report.stretches, report.side, budget)
  require ids_stay_put(before, after, report.side)

  claim is_batch_accounted_for(report, before, after)

  prove every stretch in report.stretches {
    is_stretch_accounted_for(stretch, before, after, steady)
  } by {
    stretch_is_told(saved, current, before, after, stretch, report.side, budget)
  }
}

spec fn is_borne_out(event: Event, after: [Block]) -> Bool {
  if given_by(event).first() is some(block) {
    after.has(block)
  } else {
    every now in after { now.id != subject(event) }
  }
}

// What `is_batch_accounted_for` says, of just one stretch.
spec fn is_stretch_accounted_for(
  stretch: StretchReport,
  before: [Block],
  after: [Block],
  steady: Side,
) -> Bool {
  (every block in before + after {
    not touches(block.on(steady), stretch.region.on(steady))
      or any event in stretch.events { subject(event) == block.id }
  }) and every event in stretch.events { is_borne_out(event, after) }
}

proof fn stretch_is_told(
  saved: [Text],
  current: [Text],
  before: [Block],
  after: [Block],
  stretch: StretchReport,
  side: Side,
  budget: Int,
) {
  spec steady = side.other()
  spec span = stretch.region.on(steady)
  spec was = blocks_in(before, stretch.region, steady)
  spec now = blocks_in(after, stretch.region, steady)

  require is_recompared(saved, current, was, now, stretch, side, budget),
    ids_stay_put(before, after, side)

  claim is_stretch_accounted_for(stretch, before, after, steady)

  every_block_is_told(stretch.events, was, now, steady)

  prove every block in was { before.has(block) and holds(span, block.on(steady)) }
}
