// After a batch, the copies are divided into sections, in order, with unchanged items between them.
// A section is either a stretch that has edits in it, or an old block that only moves.

part proofs/sections

import ./batches { Batch }
import ./blocks { Block, Stretch, are_those_touching }
import ./compare
import ./neighbors { Neighbor }
import ./patching { Difference, is_patch }
import ./recompare { Outcome, is_answer }
import ./regions { Region, Side, Span }
import ./proofs/batch_rules { was_changed }
import ./proofs/bounds { item_count, start_at_changes, starts_at_change }
import ./proofs/coverage { describes, is_before, is_unchanged }

// The regions are as they are after the batch, and the indexes are those of the old blocks and of
// the edits.
pub type Section =
  | moved(region: Region, held: Span, edits_before: Size)  // An old block that no edit touches.
  | edited(outcome: Outcome, edits: Span, room: Int)  // A stretch, and what's left of its budget.

pub fn Section.region(self) -> Region {
  match self {
    :moved(region, _, _) => region
    :edited(outcome, _, _) => outcome.stretch.region
  }
}

pub fn Section.held(self) -> Span {
  match self {
    :moved(_, held, _) => held
    :edited(outcome, _, _) => outcome.stretch.blocks
  }
}

pub fn Section.edits(self) -> Span {
  match self {
    :moved(_, _, edits_before) => Span { start: edits_before, end: edits_before }
    :edited(_, edits, _) => edits
  }
}

pub Section is Neighbor {
  fn extent(self) -> Region { @region() }

  fn first_change(self) -> Region? {
    match self {
      :moved(region, _, _) => region
      :edited(outcome, _, _) => outcome.found.first()
    }
  }

  fn last_change(self) -> Region? {
    match self {
      :moved(region, _, _) => region
      :edited(outcome, _, _) => outcome.found.last()
    }
  }

  fn marked(self) -> i128 {
    match self {
      :moved(region, _, _) => region.size()
      :edited(outcome, _, _) => compare.marked(outcome.found)
    }
  }

  fn edits_so_far(self) -> Size { @edits().end }
}

// Returns a stretch that has all from one section's start to the end of a later one, and has had
// its turn.
internal fn joined(first: Section, last: Section, take found: List<Region>) -> Section {
  proved require first == last or comes_before(first, last)

  held = Span { start: first.held().start, end: last.held().end }
  stretch = Stretch { region: first.region().through(last.region()), blocks: held }
  edits = Span { start: first.edits().start, end: last.edits().end }
  :edited(Outcome { stretch, found }, edits, 0)
}
