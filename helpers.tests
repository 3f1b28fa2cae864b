// What the tests share: models, ways to make diffs and edits, and ways to write down the answers.

import random
import ./livediff { BatchReport, Diff, Edit, Event, Region, Replacement, Report, Side, Span }

// ---- Models. These are written from the spec, and call none of the package's functions.

// Builds the saved copy from the current one, by putting back what each region replaced.
pub fn restored<T: Copy + Owned>(saved: [T], current: [T], regions: [Region]) -> List<T> {
  var items = copy current
  for region in reverse regions {
    original = copy saved[region.saved.start..region.saved.end]
    items.replace_range(region.current.start, region.current.end, original)
  }

  items
}

// The fewest items that have to be removed and added to turn one list into the other.
pub fn edit_distance<T: Equal>(before: [T], after: [T]) -> Int {
  var row = List.filled_by(after.size + 1, j => j)
  for i, item in before {
    var next: List<Int> = [i + 1]
    for j, other in after {
      next.push(if item == other { row[j] } else { 1 + min(row[j + 1], next[j]) })
    }

    row = next
  }

  row[after.size]
}

// Whether some regions are as small as can be. That's only promised for up to 2,000 changed items,
// so beyond that they just can't be smaller than is possible.
pub fn is_short_enough<T: Equal>(saved: [T], current: [T], regions: [Region]) -> Bool {
  size =
    regions.sum(part => part.saved.end - part.saved.start + part.current.end - part.current.start)
  fewest = edit_distance(saved, current)
  if fewest <= 2000 { size == fewest } else { size >= fewest }
}

// Whether two ranges share an item, or an empty one lies strictly inside the other.
pub fn overlap<T: Owned>(one: Edit<T>, other: Edit<T>) -> Bool {
  max(one.start, other.start) < min(one.end, other.end)
    or (one.start == one.end and other.start < one.start < other.end)
    or (other.start == other.end and one.start < other.start < one.end)
}

// ---- Making copies, diffs and edits.

// With only three letters, generated copies are full of repeats and chance matches.
pub type Letter = a | b | c

// A copy with a line for each word.
pub fn lines(text: Str) -> List<Text> { text.words().map(word => "{word}") }

// A diff whose items are the bytes of two strings.
pub fn diff_of(saved: Str, current: Str, budget: Size = livediff.default_budget) -> Diff<u8> {
  Diff.new(copy saved.bytes, copy current.bytes, budget)
}

pub fn typed(start: Int, end: Int, text: Str, side: Side = :current) -> Edit<u8> {
  Edit { side, start, end, items: copy text.bytes }
}

// A column of numbers below a limit. In a long one, no number occurs just once.
pub fn column(lines: Size, limit: Int) -> List<Text> {
  var x = 1
  List.filled_by(lines, _ => {
    x = x * 48_271 % 2_147_483_647
    "{x % limit}"
  })
}

// Changes both ends, so that a comparison can't just drop them, and removes a range.
pub fn cut(take lines: List<Text>, start: Size, end: Size) -> List<Text> {
  lines[0] = "first"
  lines[lines.size - 1] = "last"
  lines.remove_range(start, end)
  lines
}

// Takes a bookmark, and resumes from it and the two copies.
pub fn restarted<T: Key + Owned + Copy>(diff: Diff<T>) -> Diff<T> {
  Diff.resume(diff.saved.list(), diff.current.list(), diff.bookmark())
}

// The edit that undoes another, which has yet to be made.
pub fn undo_of<T: Key + Owned + Copy>(change: Edit<T>, diff: Diff<T>) -> Edit<T> {
  Edit { side, start, end, .. } = change
  Edit { side, start, end: start + change.items.size, items: diff.items(side).range(start, end) }
}

// Draws a long copy with few values, and `count` edits to make to it in turn. Two of them are cuts,
// which are tried both under and over the most lines for which a comparison finds the fewest.
pub fn long_cuts(variety: Int, count: Int) -> (List<Int>, List<Edit<Int>>) {
  var rng = random.new(each(0..20))
  kinds = 2 + rng.below(variety)
  saved = List.filled_by(5000, _ => rng.below(kinds))
  cut_size = each(600, 2100)
  var edits = List<Edit<Int>>(), size = saved.size
  for step in 0..count {
    start = rng.below(size + 1)
    end = min(start + if step % (count / 2) == 0 { cut_size } else { rng.below(6) }, size)
    items = List.filled_by(rng.below(6), _ => rng.below(kinds))
    size += items.size - (end - start)
    edits.push(Edit { start, end, items })
  }

  (saved, edits)
}

// A generated budget. Small ones make many blocks coarse, and `ample` makes none.
pub table Budget | size: Size {
  zero           | 0
  tiny           | 3
  small          | 8
  ample          | 1_000_000
}

pub type Few = List<Letter> where it.size <= 4

// A generated edit, which `within` fits to whatever size its copy has by then.
pub data Step { side: Side, place: u8, removed: Int where 0 <= it <= 4, items: Few }

pub fn Step.span(self, size: Size) -> Span {
  start = Int(@place) % (size + 1)
  Span { start, end: min(start + @removed, size) }
}

pub fn Step.within(self, diff: Diff<Letter>) -> Edit<Letter> {
  Span { start, end } = @span(diff.items(@side).size)
  Edit { side: @side, start, end, items: @items }
}

// A generated batch, whose edits are all to one copy, whatever their steps say.
pub data Batch { side: Side, steps: List<Step> }

// Fits the edits to their copy. They may still overlap.
pub fn Batch.proposed(self, diff: Diff<Letter>) -> List<Edit<Letter>> {
  @steps.map(step => Step { ..step, side: @side }.within(diff))
}

pub fn Batch.within(self, diff: Diff<Letter>) -> List<Edit<Letter>> {
  without_overlaps(@proposed(diff))
}

pub fn without_overlaps<T: Owned>(take edits: List<Edit<T>>) -> List<Edit<T>> {
  var kept = List<Edit<T>>()
  for change in take edits {
    if not kept.any(other => overlap(change, other)) { kept.push(change) }
  }

  kept
}

// ---- Reading the answers.

pub fn regions_of<T: Key + Owned>(diff: Diff<T>) -> List<Region> {
  diff.blocks.map(block => Region { saved: block.saved, current: block.current })
}

// Putting back each block's saved items has to give the saved copy.
pub fn expect_nothing_hidden<T: Key + Owned + Copy>(diff: Diff<T>) {
  expect restored(diff.saved.list(), diff.current.list(), regions_of(diff)) == diff.saved.list()
}

pub fn marked_lines<T: Key + Owned>(diff: Diff<T>) -> Int {
  diff.blocks.sum(block => block.saved.size() + block.current.size())
}

// Writes each block as its saved position, its saved text and its current text, as in "1:b>XY".
// A coarse one ends with "?".
pub fn marks(diff: Diff<u8>) -> Text {
  parts = diff.blocks.map(block => {
    before = diff.saved.range(block.saved.start, block.saved.end).utf8_lossy()
    after = diff.current.range(block.current.start, block.current.end).utf8_lossy()
    "{block.saved.start}:{before}>{after}{if block.is_coarse { "?" } else { "" }}"
  })

  parts.join(" ")
}

// Writes each block's id and spans, as in "0 at 1..2/1..3". A coarse one ends with "?".
pub fn places(diff: Diff<u8>) -> Text {
  parts = diff.blocks.map(
    block => "{block.id.number} at {spans(block.region())}{if block.is_coarse { "?" } else { "" }}"
  )
  parts.join(", ")
}

// Writes a report's events with the numbers of their ids, as in "shrank 0, split 1 from 0".
pub fn story(report: Report) -> Text { story_of(report.events) }

// Writes each stretch's spans and events, as in "1..1/1..3 appeared 0; 6..7/8..9".
pub fn batch_story(report: BatchReport) -> Text {
  parts = report.stretches.map(stretch => "{spans(stretch.region)} {story_of(stretch.events)}")
  parts.map(part => "{part.trim()}").join("; ")
}

pub fn spans(region: Region) -> Text {
  "{region.saved.start}..{region.saved.end}/{region.current.start}..{region.current.end}"
}

// Writes each difference's old range and its new one, as in "0..0 to 0..1".
pub fn ranges(replacement: Replacement) -> List<Text> {
  replacement.differences.map(
    it => "{it.before.start}..{it.before.end} to {it.after.start}..{it.after.end}"
  )
}

fn story_of(events: [Event]) -> Text {
  parts = events.map(event => match event {
    :appeared(block) => "appeared {block.id.number}"
    :vanished(id) => "vanished {id.number}"
    :grew(block) => "grew {block.id.number}"
    :shrank(block) => "shrank {block.id.number}"
    :updated(block) => "updated {block.id.number}"
    :split(piece, origin) => "split {piece.id.number} from {origin.number}"
    :merged(gone, into) => "merged {gone.number} into {into.number}"
  })

  parts.join(", ")
}
