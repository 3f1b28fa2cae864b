// What the tests share. The models here are written from the spec, and call none of the package's
// functions.

import ./regions { Region }

// With only three letters, generated copies are full of repeats and chance matches.
pub type Letter = a | b | c

// A copy with a line for each word.
pub fn lines(text: Str) -> List<Text> { text.words().map(word => "{word}") }

// Builds the saved copy from the current one, by putting back what each region replaced.
pub fn restored<T: Copy + Owned>(saved: [T], current: [T], regions: [Region]) -> List<T> {
  var items = copy current
  for region in reverse regions {
    original = copy saved[region.saved.start..region.saved.end]
    items.replace_range(region.current.start, region.current.end, original)
  }

  items
}

// The fewest items that have to be removed and added to turn one list into the other.
pub fn edit_distance<T: Equal>(before: [T], after: [T]) -> Int {
  var row = List.filled_by(after.size + 1, j => j)
  for i, item in before {
    var next: List<Int> = [i + 1]
    for j, other in after {
      next.push(if item == other { row[j] } else { 1 + min(row[j + 1], next[j]) })
    }

    row = next
  }

  row[after.size]
}

// Whether some regions are as small as can be. That's only promised for up to 2,000 changed items,
// so beyond that they just can't be smaller than is possible.
pub fn is_short_enough<T: Equal>(saved: [T], current: [T], regions: [Region]) -> Bool {
  size =
    regions.sum(part => part.saved.end - part.saved.start + part.current.end - part.current.start)
  fewest = edit_distance(saved, current)
  if fewest <= 2000 { size == fewest } else { size >= fewest }
}
