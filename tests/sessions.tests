// Helpers for tests that use the package as a caller would.

import livediff { Diff, Edit, Region, Side }
import ../helpers { Letter }

// A diff whose items are the bytes of two strings.
pub fn diff_of(saved: Str, current: Str) -> Diff<u8> {
  Diff.new(copy saved.bytes, copy current.bytes)
}

pub fn typed(start: Int, end: Int, text: Str, side: Side = :current) -> Edit<u8> {
  Edit { side, start, end, items: copy text.bytes }
}

// Writes each block as its saved position, its saved text and its current text, as in "1:b>XY".
pub fn marks(diff: Diff<u8>) -> Text {
  parts = diff.blocks.map(block => {
    before = diff.saved[block.saved.start..block.saved.end].utf8_lossy()
    after = diff.current[block.current.start..block.current.end].utf8_lossy()
    "{block.saved.start}:{before}>{after}"
  })

  parts.join(" ")
}

pub type Few = List<Letter> where it.size <= 4

// A generated edit, which `within` fits to whatever size its copy has by then.
pub data Step { side: Side, place: u8, removed: Int where 0 <= it <= 4, items: Few }

pub fn Step.within(self, diff: Diff<Letter>) -> Edit<Letter> {
  size = diff.items(@side).size
  start = Int(@place) % (size + 1)
  Edit { side: @side, start, end: min(start + @removed, size), items: @items }
}

pub fn regions_of<T: Key + Owned>(diff: Diff<T>) -> List<Region> {
  diff.blocks.map(block => Region { saved: block.saved, current: block.current })
}
