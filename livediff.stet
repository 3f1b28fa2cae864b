// Keeps the changed blocks between a saved sequence and one that's being edited. Each edit
// recompares only the stretch between the nearest unchanged items.

pub module

import diff
import ./batches
import ./blocks { Stretch }
import ./bookmarks { Bookmark, add_up, is_bookmark_of }
import ./compare
import ./equality
import ./identity {
  are_apart, has_own_ids, keeps_blocks_outside, keeps_ids, keeps_ids_in, reuses_no_id,
}
import ./parts
import ./patching { are_made, is_at_fault, is_batch, is_order_of, is_patch }
import ./recompare { Outcome }
import ./regions
import ./sequence
import ./shortest
import ./proofs/batch_rules { are_separate, is_outside, shift_at, tell_of_batch }
import ./proofs/bounds {
  blocks_in, coarse_count, drops_equal_ends, is_coarse_if_over, is_confined, is_full_comparison,
  is_late, is_late_or_kept, is_one_sided, item_count, marked_count, search_cost, start_at_changes,
  stays_near, total_count,
}
import ./proofs/coverage { are_in_order, describes, is_installed, regions_of }
import ./proofs/event_rules { are_complete, are_true, have_vanished, tell_of }
import ./proofs/lemmas

pub type Side = regions.Side
pub type Span = regions.Span
pub type Region = regions.Region
pub type Block = blocks.Block
pub type BlockId = blocks.BlockId
pub type Event = identity.Event
pub type BatchRefusal = patching.BatchRefusal
pub type ResumeRefusal = bookmarks.ResumeRefusal
pub type Difference = patching.Difference
pub type Sequence<T: Owned> = sequence.Sequence<T>

// Searching this many lines of source code takes about 2 ms at worst.
pub const default_budget = 2000

// An edit searches no more items than its budget, so with this one it can't miss the fewest marks.
claim default_budget <= shortest.search_limit

// Replaces the items of one copy from `start` up to but not including `end` with `items`.
pub data Edit<T: Owned> { side: Side = :current, start: Int, end: Int, items: List<T> }

// What a recomparison did. There's one event for each block that was or is in the stretch. Every
// other block is as it was, except that those after the stretch have moved along with their items.
pub data Report { stretch: Region, events: List<Event> }

// What a batch of edits to one copy did. The stretches are in order, with an unchanged item between
// any two. A block that's in none of them has only moved along with its items.
pub data BatchReport { side: Side, stretches: List<StretchReport> }

// One of a batch's stretches, as it is after the batch, and an event for each block that was or is
// in it. The edited copy's items from here to the next stretch are `shift` further on than they
// were.
pub data StretchReport { region: Region, shift: Int, events: List<Event> }

// The events of all the stretches, in order.
pub fn BatchReport.events(self) -> List<Event> { @stretches.flat_map(stretch => stretch.events) }

// How far a block from before the batch has moved in the edited copy. It's 0 for one in a stretch,
// whose event says what became of it.
pub fn BatchReport.shift_of(self, block: Block) -> Int {
  claim if are_separate(@stretches) {
    result
      == if is_outside(block, @stretches, @side) {
        shift_at(@stretches, @side, block.on(@side.other()).start)
      } else {
        0
      }
  }

  steady = @side.other()
  span = block.on(steady)
  count = @stretches.partition_point(stretch => stretch.region.on(steady).end < span.start)
  if @stretches.get(count) is some(next) and next.region.on(steady).start <= span.end { return 0 }
  if count == 0 { 0 } else { @stretches[count - 1].shift }
}

// What replacing a copy did. The differences are in order, with an unchanged item between any two.
pub data Replacement { differences: List<Difference>, report: BatchReport }

// An edit named items that its copy doesn't have. `size` is that copy's size.
pub data OutOfRange { start: Int, end: Int, size: Size }

OutOfRange is Shown {
  fn text(self) -> Text { "can't replace {@start}..{@end} in a copy of size {@size}" }
}

// Both copies, and the blocks in which they differ.
pub type Diff<T: Key + Owned> {
  pub readonly saved: Sequence<T>,
  pub readonly current: Sequence<T>,
  pub readonly blocks: List<Block>,  // These are in order, and never touch.
  pub budget: Size,  // The most items that an edit may search, in both copies together.
  next_id: BlockId,
  differs_at: Size = 0,  // An index at which the copies were last seen to differ.
}
  // No difference is ever hidden.
  claim describes(@saved.items(), @current.items(), @blocks)

  // There are no blocks exactly when the copies are equal.
  claim @blocks.is_empty() == (@saved.items() == @current.items())

  // Only a coarse block can start with an item that hasn't changed.
  claim start_at_changes(@saved.items(), @current.items(), @blocks)

  // No two blocks share an id, and the next id is one that none has had.
  claim has_own_ids(@blocks, @next_id)

// Compares the two copies in full. The budget only applies to the edits that follow.
pub fn Diff.new(
  take saved: List<T>,
  take current: List<T>,
  budget: Size = default_budget,
) -> Diff<T> {
  claim result.saved.items() == old saved and result.current.items() == old current
  claim result.budget == budget
  claim is_full_comparison(result.saved.items(), result.current.items(), result.blocks)
  claim terminates

  before = Sequence.of(saved)
  after = Sequence.of(current)
  var all = List<Block>(), next_id = BlockId { number: 0 }
  _ = install(edit all, edit next_id, recompare.in_full(before, after, 0), :saved)
  Diff { saved: before, current: after, blocks: all, budget, next_id }
}

// Returns the blocks and their ids as numbers, to store until a later run. They hold no items.
pub fn Diff.bookmark(self) -> List<Int> {
  claim @has_bookmark(result) and result.size == 5 + 6 * @blocks.size
  claim terminates

  Bookmark {
    saved_size: @saved.size,
    current_size: @current.size,
    next_id: @next_id,
    blocks: @blocks,
  }.numbers()
}

// Returns a diff with the blocks and ids that another had when its bookmark was taken. It's refused
// if the list isn't a whole bookmark, or its blocks couldn't be those of these copies.
pub fn Diff.resume(
  take saved: List<T>,
  take current: List<T>,
  bookmark: [Int],
  budget: Size = default_budget,
) -> Diff<T> fails ResumeRefusal {
  claim terminates
  claim if succeeds {
    result.saved.items() == old saved
      and result.current.items() == old current
      and result.budget == budget
      and result.has_bookmark(bookmark)
  }

  // The ids won't run out, whatever the list says.
  claim if succeeds { result.has_ids_to_spare() }

  // Any diff's own bookmark and copies give back its blocks, and new ids go on from its last.
  claim every was: Diff<T> {
    if was.has_bookmark(bookmark)
        and was.saved.items() == old saved
        and was.current.items() == old current
        and was.has_ids_to_spare() {
      succeeds and result.blocks == was.blocks and result.next_id == was.next_id
    }
  }

  // A whole list whose blocks don't add up to its own sizes is damaged, whatever the copies are.
  claim every taken: Bookmark {
    if is_bookmark_of(bookmark, taken.saved_size, taken.current_size, taken.next_id, taken.blocks)
        and not add_up(taken.blocks, taken.saved_size, taken.current_size) {
      fails :damaged
    }
  }

  Bookmark { saved_size, current_size, next_id, blocks: all } = Bookmark.parse(bookmark)
  if saved.size != saved_size { fail :other_size(:saved) }
  if current.size != current_size { fail :other_size(:current) }
  if not bookmarks.fit(all, saved, current) { fail :other_items }
  Diff { saved: Sequence.of(saved), current: Sequence.of(current), blocks: all, budget, next_id }
}

pub fn Diff.items(self, side: Side) -> read Sequence<T> {
  match side {
    :saved => @saved
    :current => @current
  }
}

spec fn Diff.has_equal_copies(self) -> Bool { @saved.items() == @current.items() }

spec fn Diff.has_bookmark(self, numbers: [Int]) -> Bool {
  is_bookmark_of(numbers, @saved.size, @current.size, @next_id, @blocks)
}

internal spec fn Diff.has_ids_to_spare(self) -> Bool { @next_id.number <= 1 << 55 }

// Makes an edit to either copy, and recompares the stretch around it. If the edit leaves the copies
// equal, the stretch takes in all the blocks.
pub fn Diff.apply(edit self, take change: Edit<T>) -> ignorable Report fails OutOfRange {
  spec asked = old change
  spec before = (old self).items(asked.side).items()
  spec steady = asked.side.other()
  spec other = (old self).items(steady).items()
  spec growth = asked.items.size - (asked.end - asked.start)
  spec end_limit = old @budget + asked.items.size
  claim terminates

  // It changes just the items that it names, or else nothing.
  claim fails == not 0 <= asked.start <= asked.end <= before.size
  claim if fails { identical(self, old self) }
  claim if succeeds {
    @items(asked.side).items() == before[..asked.start] + asked.items + before[asked.end..]
  }

  claim @items(steady).items() == other and @budget == old @budget

  // If that leaves the copies equal, every block vanishes.
  claim if succeeds and @has_equal_copies() { have_vanished(result.events, old @blocks) }

  // Otherwise the stretch is near the edit. The blocks outside it only move.
  claim if succeeds {
    reach = if @has_equal_copies() { item_count(result.stretch) } else { @budget }
    stays_near(result.stretch, old @blocks, asked.side, asked.start, asked.end, growth, reach)
      and keeps_blocks_outside(old @blocks, @blocks, result.stretch, asked.side, growth)
      and is_confined(
        @saved.items(),
        @current.items(),
        old @blocks,
        @blocks,
        result.stretch,
        steady,
      )
  }

  // Those inside it keep the right ids, and the events say what became of each.
  claim reuses_no_id(old @blocks, old @next_id, @blocks, @next_id)
  claim if succeeds {
    keeps_ids_in(result.stretch, old @blocks, @blocks, steady)
      and tell_of(result.events, result.stretch, old @blocks, @blocks, steady)
  }

  // Giving a block the other copy's items removes it, whatever the budget.
  claim every block in old @blocks {
    span = block.on(steady)
    if asked.start == block.on(asked.side).start
        and asked.end == block.on(asked.side).end
        and asked.items == other[span.start..span.end] {
      succeeds
        and (@has_equal_copies()
          or (result.stretch.on(steady) == span and @blocks.size == old @blocks.size - 1))
    }
  }

  // The budget limits each search, their total, and what's dropped at each end.
  claim recompare.within_budget.calls.size <= 1
  claim before recompare.within_budget(_, _, _, _, limit, _) { limit == old @budget }
  claim before compare.differences(_, _, region) { search_cost(region) <= old @budget }
  claim before diff.items<read T>(removed, added) { removed.size + added.size <= old @budget }
  claim before compare.trimmed(_, _, region, limit) { is_one_sided(region) or limit <= end_limit }
  claim if succeeds {
    last recompare.within_budget returned outcome
      and compare.differences.calls.size == outcome.searched.size
      and outcome.searched.sum(region => search_cost(region)) <= @budget
  }

  // A stretch is coarse just when it's over the budget without its equal ends.
  claim if succeeds {
    found = blocks_in(@blocks, result.stretch, steady)
    is_coarse_if_over(@saved.items(), @current.items(), found, @budget) and every block in found {
      if block.is_coarse {
        drops_equal_ends(
          @saved.items(),
          @current.items(),
          result.stretch,
          block.region(),
          end_limit,
        )
      }
    }
  }

  // Among repeated items, its other blocks are marked as late as they can be.
  claim if succeeds {
    every block in blocks_in(@blocks, result.stretch, steady) {
      block.is_coarse or is_late(@saved.items(), @current.items(), result.stretch, block.region())
    }
  }

  Edit { side, start, end, items } = take change
  size = @items(side).size
  if not 0 <= start <= end <= size { fail OutOfRange { start, end, size } }

  inserted = items.size
  var stretch = blocks.stretch_around(@blocks, side, Span { start, end })
  spec opened = stretch
  proof lemmas.opened(@saved.items(), @current.items(), @blocks, side, Span { start, end })
  blocks.make_room(edit @blocks, edit stretch, side, inserted - (end - start))
  match side {
    :saved => @saved.replace_range(start, end, items)
    :current => @current.replace_range(start, end, items)
  }

  proof lemmas.edited(
    old @saved.items(),
    old @current.items(),
    old @blocks,
    opened,
    @saved.items(),
    @current.items(),
    @blocks,
    stretch,
  )
  var outcome = recompare.within_budget(@saved, @current, @blocks, stretch, @budget, inserted)
  if equality.are_equal(@saved, @current, @blocks, outcome, edit @differs_at) {
    outcome = Outcome { stretch: blocks.stretch_of_all(@blocks, outcome.stretch), found: [] }
  }

  spec moved = @blocks
  proof lemmas.still_held(
    @saved.items(),
    @current.items(),
    old @blocks,
    opened,
    moved,
    stretch,
    outcome.stretch,
    side,
    growth,
  )
  report = install(edit @blocks, edit @next_id, outcome, side.other())
  proof lemmas.closed(@saved.items(), @current.items(), moved, outcome, @blocks, steady)
  spec held = outcome.stretch.blocks
  proof lemmas.kept_outside(old @blocks, moved, opened.blocks.end, outcome, @blocks, side, growth)
  proof identity.moving_is_ignored(
    (old @blocks)[held.start..held.end],
    moved[held.start..held.end],
    @blocks[held.start..held.start + outcome.found.size],
    report.events,
    steady,
  )
  report
}

// Makes several edits to one copy in one step, or else none of them. Every position is as it was
// before the batch. Where several edits start at one place, those with an empty range go first, in
// the order listed. Edits share a stretch if they touch each other or the same block.
pub fn Diff.apply_all(edit self, take edits: List<Edit<T>>) -> ignorable BatchReport
    fails BatchRefusal {
  spec asked = old edits
  spec edited = if asked.is_empty() { Side.current } else { asked[0].side }
  spec before = (old self).items(edited).items()
  claim terminates

  // It's refused just when it has a fault, and then nothing changes.
  claim fails == not is_batch(asked, before.size)
  claim if fails refusal {
    is_at_fault(refusal, asked, before.size) and identical(self, old self)
  }

  // Otherwise it changes just the items that its edits name, and its report is true.
  claim @items(edited.other()).items() == (old self).items(edited.other()).items()
  claim @budget == old @budget
  claim if succeeds {
    last patching.order_of returned order
      and last patching.patch returned made
      and is_order_of(order, asked)
      and are_made(@items(edited).items(), made, asked, order)
      and is_patch(before, @items(edited).items(), made)
      and result.side == edited
      and tell_of_batch(
        result.stretches,
        @saved.items(),
        @current.items(),
        old @blocks,
        @blocks,
        edited,
        made,
        @budget,
      )
  }

  claim reuses_no_id(old @blocks, old @next_id, @blocks, @next_id)
  claim if asked.is_empty() {
    succeeds and @blocks == old @blocks and result.stretches.is_empty()
  }

  // The budget limits each search.
  claim before compare.differences(_, _, region) { search_cost(region) <= old @budget }

  side: Side = if edits.is_empty() { :current } else { edits[0].side }
  order = patching.order_of(edits, @items(side).size)
  was: ProofOnly<List<T>> = proof_only(@items(side).items())
  made = match side {
    :saved => patching.patch(edit @saved, edits, order)
    :current => patching.patch(edit @current, edits, order)
  }

  batches.update(
    @saved,
    @current,
    edit @blocks,
    edit @next_id,
    edit @differs_at,
    side,
    made,
    @budget,
    was,
  )
}

// Gives one copy all its new items. They're compared in full with its old ones, and the differences
// are made as one batch, so the blocks keep their ids.
pub fn Diff.replace_copy(edit self, side: Side, take items: List<T>) -> ignorable Replacement {
  spec before = (old self).items(side).items()
  claim @items(side).items() == old items
  claim @items(side.other()).items() == (old self).items(side.other()).items()
  claim @budget == old @budget
  claim terminates

  // The differences turn the old items into the new ones, and the report on them is true.
  claim is_patch(before, old items, result.differences)
  claim result.report.side == side
    and tell_of_batch(
      result.report.stretches,
      @saved.items(),
      @current.items(),
      old @blocks,
      @blocks,
      side,
      result.differences,
      @budget,
    )
  claim reuses_no_id(old @blocks, old @next_id, @blocks, @next_id)

  // The same items again change nothing.
  claim if before == old items {
    result.differences.is_empty() and result.report.stretches.is_empty() and @blocks == old @blocks
  }

  was: ProofOnly<List<T>> = proof_only(@items(side).items())
  fresh = Sequence.of(items)
  differences = patching.differences(@items(side), fresh)
  match side {
    :saved => @saved = fresh
    :current => @current = fresh
  }

  report = batches.update(
    @saved,
    @current,
    edit @blocks,
    edit @next_id,
    edit @differs_at,
    side,
    differences,
    @budget,
    was,
  )
  Replacement { differences, report }
}

// Compares one block in full, whatever its size, so that it's no longer coarse. Returns none if
// there's no such block.
pub fn Diff.refine(edit self, id: BlockId) -> ignorable Report? {
  claim @saved.items() == old @saved.items() and @current.items() == old @current.items()
  claim @budget == old @budget
  claim (result is none) == (old @blocks).all(block => block.id != id)
  claim if result is none { identical(self, old self) }
  claim terminates

  // The stretch is near the block, and the blocks outside it are as they were.
  claim every block in old @blocks {
    if block.id == id and result is some(report) {
      limit = 2 * item_count(block.region()) + @budget
      stays_near(report.stretch, old @blocks, :saved, block.saved.start, block.saved.end, 0, limit)
    }
  }

  claim if result is some(report) {
    keeps_blocks_outside(old @blocks, @blocks, report.stretch, :current, 0)
      and is_confined(
        @saved.items(),
        @current.items(),
        old @blocks,
        @blocks,
        report.stretch,
        :saved,
      )
  }

  // Those inside it keep the right ids, and the events say what became of each.
  claim reuses_no_id(old @blocks, old @next_id, @blocks, @next_id)
  claim if result is some(report) {
    keeps_ids_in(report.stretch, old @blocks, @blocks, :saved)
      and tell_of(report.events, report.stretch, old @blocks, @blocks, :saved)
  }

  // None of them is coarse, and each is marked as late as it can be.
  claim if result is some(report) {
    every block in blocks_in(@blocks, report.stretch, :saved) {
      not block.is_coarse
        and is_late(@saved.items(), @current.items(), report.stretch, block.region())
    }
  }

  claim if any block in old @blocks { block.id == id and block.is_coarse } {
    coarse_count(@blocks) < coarse_count(old @blocks)
  }

  index = try @blocks.find_where(block => block.id == id)
  region = @blocks[index].region()
  stretch = Stretch { region, blocks: Span { start: index, end: index + 1 } }

  // This is enough to compare the block, and then to compare it again along with a neighbor.
  budget = 2 * region.size() + @budget
  outcome = recompare.within_budget(@saved, @current, @blocks, stretch, budget, 0)
  report = install(edit @blocks, edit @next_id, outcome, :saved)
  proof lemmas.closed(@saved.items(), @current.items(), old @blocks, outcome, @blocks, :saved)
  spec held = outcome.stretch.blocks
  proof lemmas.held_blocks(old @blocks, held.start, held.end, report.stretch, :saved)
  proof lemmas.fewer_coarse(old @blocks, outcome, @blocks, index)
  report
}

// Compares the two copies in full again, and replaces the blocks wherever that marks fewer items or
// one is coarse. Blocks that stay in place keep their ids.
pub fn Diff.recompare_all(edit self) -> ignorable Report {
  claim @saved.items() == old @saved.items() and @current.items() == old @current.items()
  claim @budget == old @budget
  claim result.stretch == Region.of(0, @saved.size, 0, @current.size)

  // It never marks more items, and changes nothing unless it marks fewer or a block was coarse.
  claim marked_count(@blocks) <= marked_count(old @blocks)
  claim marked_count(@blocks) < marked_count(old @blocks)
    or (any was in old @blocks { was.is_coarse })
    or @blocks == old @blocks

  // Nor does it mark more than the full comparison did.
  claim last recompare.in_full returned fresh and marked_count(@blocks) <= total_count(fresh.found)

  // No block is coarse, and those that are new are marked as late as they can be.
  claim every block in @blocks {
    not block.is_coarse
      and is_late_or_kept(
        @saved.items(),
        @current.items(),
        result.stretch,
        old @blocks,
        regions_of(@blocks),
        block.region(),
      )
  }

  // They keep the right ids, and the events say what became of each.
  claim are_complete(result.events, old @blocks, @blocks)
  claim are_true(result.events, old @blocks, @blocks, :saved)
  claim keeps_ids(old @blocks, @blocks, :saved)
  claim every was in old @blocks {
    every now in @blocks {
      if now.saved == was.saved { now.id == was.id }
    }
  }

  claim reuses_no_id(old @blocks, old @next_id, @blocks, @next_id)
  claim terminates

  fresh = recompare.in_full(@saved, @current, @blocks.size)
  found = parts.best_regions(@saved, @current, @blocks, fresh.found)
  outcome = Outcome { stretch: fresh.stretch, found }
  report = install(edit @blocks, edit @next_id, outcome, :saved)
  proof identity.staying_keeps_id(old @blocks, @blocks)
  prove regions_of(@blocks) == outcome.found
  prove if outcome.found == regions_of(old @blocks) {
    every i, block in @blocks {
      block.region() == (old @blocks)[i].region() and block.id == (old @blocks)[i].id
    }
  }

  report
}

// Returns the first block that starts after a line, which can be any number. A block that has no
// items on this side starts at the line that follows it.
pub fn Diff.next_change(self, line: Int, side: Side = :current) -> Block? {
  claim if result is some(found) { @blocks.has(found) and found.on(side).start > line }
  claim every block in @blocks {
    if block.on(side).start > line {
      result is some(found) and found.on(side).start <= block.on(side).start
    }
  }

  @blocks.get(@blocks.partition_point(block => block.on(side).start <= line))
}

// Returns the last block that starts before a line.
pub fn Diff.previous_change(self, line: Int, side: Side = :current) -> Block? {
  claim if result is some(found) { @blocks.has(found) and found.on(side).start < line }
  claim every block in @blocks {
    if block.on(side).start < line {
      result is some(found) and found.on(side).start >= block.on(side).start
    }
  }

  @blocks.get(@blocks.partition_point(block => block.on(side).start < line) - 1)
}

// Returns the blocks to draw beside the lines from `start` up to but not including `end`. They
// include any that only touch those lines, such as a removal just after the last one.
pub fn Diff.blocks_touching(self, start: Size, end: Size, side: Side = :current) -> [Block] {
  require start <= end
  claim every block in @blocks {
    result.has(block) == (block.on(side).end >= start and block.on(side).start <= end)
  }

  found = blocks.touching(@blocks, side, Span { start, end })
  @blocks[found.start..found.end]
}

// Returns the block that has an id, or none if it has vanished or merged into another.
pub fn Diff.block(self, id: BlockId) -> Block? {
  claim if result is some(found) { found.id == id and @blocks.has(found) }
  claim every block in @blocks {
    if block.id == id { result == block }
  }

  @blocks.first_where(block => block.id == id)
}

// Returns the edit that puts a block's saved items back, or none if there's no such block. Its
// positions are for the copies as they are now, so apply it before any edit that would move them.
pub fn Diff.revert_edit<T: Key + Owned + Copy>(self, id: BlockId) -> Edit<T>? {
  claim (result is none) == @blocks.all(block => block.id != id)
  claim every block in @blocks {
    if block.id == id {
      result is some(change)
        and change.side == :current
        and change.start == block.current.start
        and change.end == block.current.end
        and change.items == @saved.items()[block.saved.start..block.saved.end]
    }
  }

  block = try @block(id)
  items = @saved.range(block.saved.start, block.saved.end)
  Edit { side: :current, start: block.current.start, end: block.current.end, items }
}

// Puts the regions that were found in a stretch in place of its blocks.
fn install(edit all: List<Block>, edit next_id: BlockId, outcome: Outcome, steady: Side) -> Report {
  spec held = outcome.stretch.blocks
  spec was = (old all)[held.start..held.end]
  spec found_end = held.start + outcome.found.size
  proved require held.end <= all.size, has_own_ids(all, next_id)
  proved require are_apart(was, steady), are_in_order(outcome.found)
  claim is_installed(old all, outcome, all)
  claim has_own_ids(all, next_id) and reuses_no_id(old all, old next_id, all, next_id)
  claim result.stretch == outcome.stretch.region
  claim keeps_ids(was, all[held.start..found_end], steady)
  claim are_complete(result.events, was, all[held.start..found_end])
  claim are_true(result.events, was, all[held.start..found_end], steady)
  claim if outcome.found.is_empty() { have_vanished(result.events, was) }

  Span { start, end } = outcome.stretch.blocks
  next = identity.succeed(all[start..end], outcome, steady, edit next_id)
  all.replace_range(start, end, next.blocks)
  Report { stretch: outcome.stretch.region, events: next.events }
}
