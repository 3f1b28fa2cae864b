// Tells whether an edit has left the copies equal. The blocks alone can't, since a coarse one may
// hold no difference, and others may cancel out however far apart they are.

import ./blocks { Block, stretch_of_all }
import ./recompare { Outcome }
import ./regions { Region, Span }
import ./sequence { Sequence }
import ./proofs/coverage { covers, describes, describes_outside }

// Takes the blocks from before an edit's `outcome` is installed. Any index at which the copies
// differ settles the question, so this tries the likely ones before it reads them through.
//
// `differs_at` is the last one that it found. That's only a guess, but typing seldom spoils it, so
// each keystroke doesn't read through the same equal items again.
internal fn are_equal<T: Equal + Owned>(
  saved: Sequence<T>,
  current: Sequence<T>,
  blocks: [Block],
  outcome: Outcome,
  edit differs_at: Size,
) -> Bool {
  proved require describes_outside(saved.items(), current.items(), blocks, outcome.stretch)
  proved require covers(saved.items(), current.items(), outcome.stretch.region, outcome.found)
  claim result == (saved.items() == current.items())

  if outcome.found.is_empty() and outcome.stretch.blocks.size() == blocks.size { return true }
  if still_differ(saved, current, differs_at) { return false }
  for region in outcome.found {
    if note_difference(saved, current, region, edit differs_at) { return false }
  }

  span = stretch_of_all(blocks, outcome.stretch).region.saved
  agree_in(saved, current, blocks, span, edit differs_at)
}

// The same, of blocks that are up to date.
internal fn cancel_out<T: Equal + Owned>(
  saved: Sequence<T>,
  current: Sequence<T>,
  blocks: [Block],
  edit differs_at: Size,
) -> Bool {
  proved require describes(saved.items(), current.items(), blocks)
  claim result == (saved.items() == current.items())

  first = blocks.first() else return true
  if still_differ(saved, current, differs_at) { return false }
  span = Span { start: first.saved.start, end: blocks[blocks.size - 1].saved.end }
  agree_in(saved, current, blocks, span, edit differs_at)
}

// Whether the copies' sizes differ, or else their items do where they last did.
fn still_differ<T: Equal + Owned>(
  saved: Sequence<T>,
  current: Sequence<T>,
  differs_at: Size,
) -> Bool {
  claim if result { saved.items() != current.items() } else { saved.size == current.size }

  saved.size != current.size or differ(saved, current, differs_at)
}

// Whether copies of one size are equal, given a span that has all their changes. It tries the start
// of each block before it reads the span through.
fn agree_in<T: Equal + Owned>(
  saved: Sequence<T>,
  current: Sequence<T>,
  blocks: [Block],
  span: Span,
  edit differs_at: Size,
) -> Bool {
  proved require span.end <= saved.size == current.size
  proved require saved.items()[..span.start] == current.items()[..span.start]
  proved require saved.items()[span.end..] == current.items()[span.end..]
  claim result == (saved.items() == current.items())

  for block in blocks {
    if note_difference(saved, current, block.region(), edit differs_at) { return false }
  }

  differs_at = span.start + saved.equal_after(span.start, current, span.start, span.size())
  differs_at == span.end
}

// Whether the copies differ where either of a region's spans starts.
fn note_difference<T: Equal + Owned>(
  saved: Sequence<T>,
  current: Sequence<T>,
  region: Region,
  edit differs_at: Size,
) -> Bool {
  claim if result { saved.items() != current.items() }

  differs_at = region.current.start
  if differ(saved, current, differs_at) { return true }
  differs_at = region.saved.start
  differ(saved, current, differs_at)
}

fn differ<T: Equal + Owned>(saved: Sequence<T>, current: Sequence<T>, index: Size) -> Bool {
  claim if result { saved.items() != current.items() }

  index < min(saved.size, current.size) and saved.equal_after(index, current, index, 1) == 0
}
