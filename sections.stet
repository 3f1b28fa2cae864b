// Brings the blocks up to date after a batch of edits to one copy.
//
// The copies are divided into sections, in order, with unchanged items between them. A section is
// either a stretch that has edits in it, or an old block that only moves. Ids are given out last,
// so that the events compare before the batch with after it.

import ./batches { Difference }
import ./blocks { Block, BlockId, Stretch }
import ./compare
import ./equality
import ./identity
import ./livediff { BatchReport, StretchReport }
import ./recompare { Outcome }
import ./regions { Region, Side, Span }
import ./sequence { Sequence }

// The region is as it is after the batch, and the indexes are those of the old blocks. `room` is
// what's left of a stretch's budget.
pub data Section { outcome: Outcome, is_kept: Bool = false, room: Int = 0 }

fn Section.region(self) -> Region { @outcome.stretch.region }

fn Section.first_change(self) -> Region? {
  if @is_kept { @region() } else { @outcome.found.first() }
}

fn Section.last_change(self) -> Region? {
  if @is_kept { @region() } else { @outcome.found.last() }
}

// Some edits and old blocks that touch, by their indexes. `span` is where they were in the edited
// copy, and `inserted` is how many new items the edits have.
data Group { span: Span, edits: Span, blocks: Span, inserted: Size }

data Settled { blocks: List<Block> = [], stretches: List<StretchReport> = [], next_id: BlockId }

// Takes the copies from after the differences were `made`, and the blocks from before.
internal fn update<T: Key + Owned>(
  saved: Sequence<T>,
  current: Sequence<T>,
  edit blocks: List<Block>,
  edit next_id: BlockId,
  edit differs_at: Size,
  side: Side,
  made: [Difference],
  budget: Size,
) -> BatchReport {
  if made.is_empty() { return BatchReport { side, stretches: [] } }

  sections = widened(saved, current, sections_of(saved, current, blocks, side, made, budget))
  var settled = settle(blocks, next_id, side, sections)
  if equality.cancel_out(saved, current, settled.blocks, edit differs_at) {
    stretch = joined(sections[0], sections[sections.size - 1])
    settled = settle(blocks, next_id, side, [Section { outcome: Outcome { stretch, found: [] } }])
  }

  blocks = take settled.blocks
  next_id = settled.next_id
  BatchReport { side, stretches: take settled.stretches }
}

// Divides the copies into sections, and compares each stretch by itself.
fn sections_of<T: Key + Owned>(
  saved: Sequence<T>,
  current: Sequence<T>,
  blocks: [Block],
  side: Side,
  made: [Difference],
  budget: Size,
) -> List<Section> {
  var sections = List<Section>()
  var edit_at: Size = 0, block_at: Size = 0
  while edit_at < made.size or block_at < blocks.size {
    group = group_from(blocks, side, made, edit_at, block_at)
    stretch = Stretch { region: region_of(group, blocks, side, made), blocks: group.blocks }
    if group.edits.is_empty() {
      sections.push(Section { outcome: Outcome { stretch, found: [] }, is_kept: true })
    } else {
      (outcome, room) = recompare.by_itself(saved, current, stretch, budget, group.inserted)
      sections.push(Section { outcome, room })
    }

    (edit_at, block_at) = (group.edits.end, group.blocks.end)
  }

  sections
}

// Returns the group that starts with the earlier of an edit and a block.
fn group_from(
  blocks: [Block],
  side: Side,
  made: [Difference],
  first_edit: Size,
  first_block: Size,
) -> Group {
  start = min(edit_start(made, first_edit), block_start(blocks, side, first_block))
  var end = start, edit_at = first_edit, block_at = first_block
  var inserted: Size = 0
  loop {
    if edit_at < made.size and made[edit_at].before.start <= end {
      end = max(end, made[edit_at].before.end)
      inserted += made[edit_at].after.size()
      edit_at += 1
    } else if block_at < blocks.size and blocks[block_at].on(side).start <= end {
      end = max(end, blocks[block_at].on(side).end)
      block_at += 1
    } else {
      return Group {
        span: Span { start, end },
        edits: Span { start: first_edit, end: edit_at },
        blocks: Span { start: first_block, end: block_at },
        inserted,
      }
    }
  }
}

fn edit_start(made: [Difference], index: Size) -> Size {
  if index < made.size { made[index].before.start } else { Size.largest() }
}

fn block_start(blocks: [Block], side: Side, index: Size) -> Size {
  if index < blocks.size { blocks[index].on(side).start } else { Size.largest() }
}

// Where a group is in both copies, after the batch.
fn region_of(group: Group, blocks: [Block], side: Side, made: [Difference]) -> Region {
  edited = Span {
    start: group.span.start + shift_after(made, group.edits.start),
    end: group.span.end + shift_after(made, group.edits.end),
  }

  steady = Span {
    start: group.span.start - lead_after(blocks, side, group.blocks.start),
    end: group.span.end - lead_after(blocks, side, group.blocks.end),
  }

  match side {
    :saved => Region { saved: edited, current: steady }
    :current => Region { saved: steady, current: edited }
  }
}

// How far the first `count` edits have moved the items after them.
fn shift_after(made: [Difference], count: Size) -> Int {
  if count == 0 { 0 } else { made[count - 1].after.end - made[count - 1].before.end }
}

// How much further on the items after the first `count` blocks were in the edited copy than in the
// other.
fn lead_after(blocks: [Block], side: Side, count: Size) -> Int {
  if count == 0 { 0 } else { lead_at_end(blocks[count - 1].region(), side) }
}

fn lead_at_end(region: Region, side: Side) -> Int {
  region.on(side).end - region.on(side.other()).end
}

// Lets each stretch in turn take in its neighbors among repeated items, as a single edit's does.
fn widened<T: Key + Owned>(
  saved: Sequence<T>,
  current: Sequence<T>,
  sections: [Section],
) -> List<Section> {
  var done = List<Section>(), next: Size = 0
  done.reserve(sections.size)
  while next < sections.size {
    var section = sections[next]
    next += 1
    loop {
      var stretch = section.outcome.stretch
      if reach_back(saved, current, done, section) is some(first) {
        stretch = joined(done[first], section)
        done.truncate(first)
      } else if reach_on(saved, current, section, sections[next..]) is some(last) {
        stretch = joined(section, sections[next + last])
        next += last + 1
      } else {
        break
      }

      outcome = Outcome { stretch, found: compare.differences(saved, current, stretch.region) }
      section = Section { outcome, room: section.room - stretch.region.size() }
    }

    done.push(section)
  }

  done
}

// Returns the index of the last of the `earlier` sections that has a change, if a section should
// take in all of them from there on. Stopping where the room runs out keeps each stretch from
// looking through all those that have no change.
fn reach_back<T: Equal + Owned>(
  saved: Sequence<T>,
  current: Sequence<T>,
  earlier: [Section],
  section: Section,
) -> Size? {
  own = try section.outcome.found.first()
  for index, neighbor in reverse earlier {
    if joined(neighbor, section).region.size() > section.room { break }
    change = neighbor.last_change() else continue
    return if recompare.can_meet(saved, current, change, own) { index } else { none }
  }

  none
}

// The same, for the first of the `later` sections that has a change.
fn reach_on<T: Equal + Owned>(
  saved: Sequence<T>,
  current: Sequence<T>,
  section: Section,
  later: [Section],
) -> Size? {
  own = try section.outcome.found.last()
  for index, neighbor in later {
    if joined(section, neighbor).region.size() > section.room { break }
    change = neighbor.first_change() else continue
    return if recompare.can_meet(saved, current, own, change) { index } else { none }
  }

  none
}

// The stretch from one section's start to the end of a later one.
fn joined(first: Section, last: Section) -> Stretch {
  Stretch {
    region: first.region().through(last.region()),
    blocks: Span {
      start: first.outcome.stretch.blocks.start,
      end: last.outcome.stretch.blocks.end,
    },
  }
}

// Returns the blocks that take the place of the old ones, and what became of those in each stretch.
fn settle(blocks: [Block], first_id: BlockId, side: Side, sections: [Section]) -> Settled {
  var settled = Settled { next_id: first_id }
  for section in sections {
    Stretch { region, blocks: held } = section.outcome.stretch
    if section.is_kept {
      settled.blocks.push(Block.of(blocks[held.start].id, region, blocks[held.start].is_coarse))
      continue
    }

    previous = blocks[held.start..held.end]
    next = identity.succeed(previous, section.outcome, side.other(), edit settled.next_id)
    shift = lead_at_end(region, side) - lead_after(blocks, side, held.end)
    settled.blocks.extend(next.blocks)
    settled.stretches.push(StretchReport { region, shift, events: take next.events })
  }

  settled
}
