// Taking a bookmark, and resuming from it.

import livediff { Diff, Edit, ResumeRefusal, Side }
import ../helpers {
  Budget, Letter, Step, diff_of, expect_nothing_hidden, marks, places, restarted, spans, story,
  typed,
}

// Editors have bookmarks like this one stored, so its numbers mustn't change.
const stored: List<Int> = [1, 7, 8, 3, 2, 2, 0, 1, 0, 0, 0, 0, 3, 6, 2, 7, 1]

test "a bookmark has the sizes, the next id and the blocks" {
  var diff = diff_of("abcdefg", "abcdefg", 2)
  diff.apply(typed(3, 6, "DeeeF"))
  diff.apply(typed(1, 2, "B"))
  diff.apply(typed(1, 2, "b"))
  diff.apply(typed(0, 1, ""))
  expect marks(diff) == "0:a> 3:def>DeeeF?"
  expect diff.bookmark() == stored
}

test "a bookmark's length goes by the blocks, and it says nothing of the lines or the budget" (
  saved: List<Letter>,
  current: List<Letter>,
) {
  diff = Diff.new(saved, current)
  expect diff.bookmark().size == 5 + 6 * diff.blocks.size

  renamed = Diff.new(saved.map(it => "line {it}"), current.map(it => "line {it}"), budget: 0)
  expect renamed.bookmark() == diff.bookmark()
}

fn resumed(saved: Str, current: Str, bookmark: [Int]) -> Diff<u8> {
  Diff.resume(copy saved.bytes, copy current.bytes, bookmark)
}

fn changed_d_then_b() -> Diff<u8> {
  var diff = diff_of("abcde", "abcde")
  diff.apply(typed(3, 4, "D"))
  diff.apply(typed(1, 2, "B"))
  diff
}

test "each block keeps its id through two restarts" {
  diff = changed_d_then_b()
  expect places(diff) == "1 at 1..2/1..2, 0 at 3..4/3..4"
  expect restarted(diff).blocks == diff.blocks
  expect restarted(restarted(diff)).blocks == diff.blocks
}

test "a resumed diff can be edited and reverted" {
  var diff = restarted(changed_d_then_b())
  report = diff.apply(typed(4, 4, "y"))
  expect spans(report.stretch) == "3..4/3..5" and story(report) == "grew 0"
  expect diff.revert_edit(diff.blocks[0].id) == typed(1, 2, "b")
}

test "a coarse block is still coarse, and the budget is given anew" {
  var before = diff_of("abcde", "abcde", 2)
  before.apply(typed(1, 4, "BcD"))
  expect Diff.resume(before.saved.list(), before.current.list(), before.bookmark(), 7).budget == 7

  var diff = restarted(before)
  expect places(diff) == "0 at 1..4/1..4?" and diff.budget == livediff.default_budget
  expect story(try diff.refine(before.blocks[0].id)) == "shrank 0, split 1 from 0"
  expect places(diff) == "0 at 1..2/1..2, 1 at 3..4/3..4"
}

test "a moved passage keeps its blocks, where a new diff would choose others" {
  var diff = diff_of("abcde", "abcde")
  diff.apply(typed(1, 4, ""))
  diff.apply(typed(2, 2, "bcd"))
  expect places(resumed("abcde", "aebcd", diff.bookmark())) == "0 at 1..4/1..1, 1 at 5..5/2..5"
  expect places(diff_of("abcde", "aebcd")) == "0 at 1..1/1..2, 1 at 4..5/5..5"
}

test "a block among repeats stays where it was" {
  var diff = diff_of("a__b", "a__b")
  diff.apply(typed(1, 1, "_"))
  expect places(restarted(diff)) == "0 at 1..1/1..2"
  expect places(diff_of("a__b", "a___b")) == "0 at 3..3/3..4"
}

test "equal copies are resumed with no block" {
  text = each("abc", "")
  expect restarted(diff_of(text, text)).blocks.is_empty()
}

test "an id that went before a restart doesn't come back, even if no block was left" {
  var diff = changed_d_then_b()
  diff.apply(each(typed(1, 2, "b"), typed(0, 5, "abcde")))
  diff = restarted(diff)
  expect story(diff.apply(typed(0, 0, "X"))) == "appeared 2"
}

test "a bookmark from an earlier run is resumed" {
  expect places(resumed("abcdefg", "bcDeeeFg", stored)) == "2 at 0..1/0..0, 0 at 3..6/2..7?"
}

test "a list that's empty or cut short anywhere is refused" {
  bookmark = changed_d_then_b().bookmark()
  expect resumed("abcde", "aBcDe", bookmark[..each(0..bookmark.size)]) fails :cut_short
}

test "a list that no diff gives is refused" {
  expect resumed("abcdefg", "bcDeeeFg", stored + [0]) fails :damaged

  (at, number) = each(
    (0, 2),        // Another format.
    (1, -1),       // A negative size.
    (3, 2),        // The next id is in use.
    (3, 1 << 56),  // The next new block would have no id to take.
    (4, 1),        // More blocks than it says.
    (5, 0),        // Two blocks share an id.
    (6, 2),        // A span ends before it starts.
    (7, 0),        // A block has no lines.
    (7, 3),        // Two blocks touch.
    (16, 2),       // A block is neither coarse nor not.
  )
  var bookmark = copy stored
  bookmark[at] = number
  expect resumed("abcdefg", "bcDeeeFg", bookmark) fails :damaged
}

test "a list whose blocks don't fit its own sizes is damaged, and the copies aren't blamed" {
  bookmark: List<Int> =
    each([1, 5, 5, 1, 1, 0, 1, 99, 1, 2, 0], [1, 5, 5, 1, 1, 0, 1, 2, 2, 3, 0], [1, 2, 3, 0, 0])
  (saved, current) = each(("abcde", "aBcde"), ("ab", "abc"))
  expect resumed(saved, current, bookmark) fails :damaged
}

test "a sound bookmark is only refused for the copies" {
  bookmark: List<Int> = [1, 5, 5, 1, 1, 0, 1, 2, 1, 2, 0]
  expect places(resumed("abcde", "aBcde", bookmark)) == "0 at 1..2/1..2"
  expect resumed("abcde", "aBcdE", bookmark) fails :other_items
  expect resumed("abcde", "aBcd", bookmark) fails :other_size(:current)
}

test "a copy of another size is refused" {
  bookmark = changed_d_then_b().bookmark()
  expect resumed("abcd", "aBcDe", bookmark) fails :other_size(:saved)
  expect resumed("abcde", "aBcDef", bookmark) fails :other_size(:current)
}

test "a difference before, between or after the blocks is refused, and never hidden" {
  bookmark = changed_d_then_b().bookmark()
  expect resumed(each("Xbcde", "abXde", "abcdX"), "aBcDe", bookmark) fails :other_items
  expect resumed("abc", "aXc", diff_of("abc", "abc").bookmark()) fails :other_items
}

test "a block whose change has been saved since is refused" {
  expect resumed("aBcde", "aBcDe", changed_d_then_b().bookmark()) fails :other_items

  var coarse = diff_of("abcde", "abcde", 2)
  coarse.apply(typed(1, 4, "BcD"))
  expect resumed("aBcDe", "aBcDe", coarse.bookmark()) fails :other_items
}

test "a line that has changed again within a block keeps the block's id" {
  diff = changed_d_then_b()
  expect resumed("abcde", "aXcDe", diff.bookmark()).blocks == diff.blocks
}

test "a refusal says why" {
  (refusal, words) = each(
    (ResumeRefusal.cut_short, "the bookmark is empty or has been cut short"),
    (ResumeRefusal.damaged, "the list isn't a bookmark, or has been damaged"),
    (ResumeRefusal.other_size(:saved), "the saved copy isn't the size that the bookmark says"),
    (ResumeRefusal.other_items, "the bookmark's blocks don't fit the copies' items"),
  )
  expect "{refusal}" == words
}

// A diff that's resumed from who knows what still has to be safe to use.
fn expect_refused_or_sound(saved: List<Letter>, current: List<Letter>, bookmark: [Int]) {
  var diff = Diff.resume(saved, current, bookmark) catch _ { return }
  expect diff.bookmark() == bookmark
  expect diff.saved.list() == saved and diff.current.list() == current
  expect_nothing_hidden(diff)
  expect diff.blocks.is_empty() == (saved == current)

  diff.apply(Edit { start: 0, end: 0, items: [:a] })
  ids = diff.blocks.map(block => block.id)
  expect Set.of(ids).size == ids.size
  for id in ids {
    if diff.revert_edit(id) is some(change) { diff.apply(change) }
  }

  expect diff.current.list() == saved and diff.blocks.is_empty()
}

fn edited(saved: List<Letter>, steps: [Step], budget: Budget) -> Diff<Letter> {
  var diff = Diff.new(saved, saved, budget.size)
  for step in steps { diff.apply(step.within(diff)) }
  diff
}

test "a bookmark with any number changed is refused, or else does no harm" (
  saved: List<Letter>,
  steps: List<Step>,
  budget: Budget,
  other: Int,
) {
  diff = edited(saved, steps, budget)
  bookmark = diff.bookmark()
  for at, was in bookmark {
    for number in [was - 1, was + 1, other, 1 << 55, 1 << 56, Int.min_value(), Int.max_value()] {
      var changed = copy bookmark
      changed[at] = number
      expect_refused_or_sound(saved, diff.current.list(), changed)
    }
  }
}

test "a copy that was edited after the bookmark is refused, or else does no harm" (
  saved: List<Letter>,
  steps: List<Step>,
  budget: Budget,
  later: List<(Side, u8, Letter)>,
) {
  var diff = edited(saved, steps, budget)
  bookmark = diff.bookmark()
  for (side, place, letter) in later {
    size = diff.items(side).size
    start = Int(place) % (size + 1)
    diff.apply(Edit { side, start, end: min(start + 1, size), items: [letter] })
    expect_refused_or_sound(diff.saved.list(), diff.current.list(), bookmark)
  }
}

// A copy of the size that a list gives, with one letter in its blocks and `a` everywhere else.
fn copy_for(bookmark: [Int], side: Side) -> List<Letter> {
  (size, offset, letter) = match side {
    :saved => (bookmark[1], 1, Letter.b)
    :current => (bookmark[2], 3, Letter.c)
  }

  blocks = bookmark[5..].chunks(6)
  List.filled_by(max(size, 0), at => {
    if blocks.any(block => block[offset] <= at < block[offset + 1]) { letter } else { :a }
  })
}

test "the copies are only blamed for a list that other copies would fit" (
  saved: List<Letter>,
  steps: List<Step>,
  budget: Budget,
  damage: List<(u8, i8)>,
) {
  diff = edited(saved, steps, budget)
  var bookmark = diff.bookmark()
  for (place, change) in damage {
    bookmark[Int(place) % bookmark.size] += change
    _ = Diff.resume(diff.saved.list(), diff.current.list(), bookmark) catch refusal {
      if refusal is :damaged | :cut_short { return }
      _ = Diff.resume(copy_for(bookmark, :saved), copy_for(bookmark, :current), bookmark)
    }
  }
}
