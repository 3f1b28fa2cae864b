// Keeps the changed blocks between a saved sequence and one that's being edited. Each edit
// recompares only the stretch between the nearest unchanged items.

pub module

import ./blocks { Stretch }
import ./compare
import ./regions

pub type Side = regions.Side
pub type Span = regions.Span
pub type Region = regions.Region
pub type Block = blocks.Block

// Replaces the items of one copy from `start` up to but not including `end` with `items`.
pub data Edit<T: Owned> { side: Side = :current, start: Int, end: Int, items: List<T> }

// An edit named items that its copy doesn't have. `size` is that copy's size.
pub data OutOfRange { start: Int, end: Int, size: Size }

OutOfRange is Shown {
  fn text(self) -> Text { "can't replace {@start}..{@end} in a copy of size {@size}" }
}

// Both copies, and the blocks in which they differ.
pub type Diff<T: Key + Owned> {
  pub readonly saved: List<T>,
  pub readonly current: List<T>,
  pub readonly blocks: List<Block>,  // These are in order, and never touch.
}

// Compares the two copies in full.
pub fn Diff.new(take saved: List<T>, take current: List<T>) -> Diff<T> {
  found = compare.differences(saved, current, Region.of(0, saved.size, 0, current.size))
  Diff { saved, current, blocks: found.map(block_for) }
}

pub fn Diff.items(self, side: Side) -> [T] {
  match side {
    :saved => @saved
    :current => @current
  }
}

// Makes an edit to either copy, and recompares the stretch around it.
pub fn Diff.apply(edit self, take change: Edit<T>) fails OutOfRange {
  Edit { side, start, end, items } = take change
  size = @items(side).size
  if not 0 <= start <= end <= size { fail OutOfRange { start, end, size } }

  var stretch = blocks.stretch_around(@blocks, side, Span { start, end })
  blocks.make_room(edit @blocks, edit stretch, side, items.size - (end - start))
  match side {
    :saved => @saved.replace_range(start, end, items)
    :current => @current.replace_range(start, end, items)
  }

  found = compare.differences(@saved, @current, stretch.region)
  @blocks.replace_range(stretch.blocks.start, stretch.blocks.end, found.map(block_for))
}

fn block_for(region: Region) -> Block { Block { saved: region.saved, current: region.current } }
