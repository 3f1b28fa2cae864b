// A stretch only takes in a neighbor if that marks fewer lines.

import livediff { Diff, Edit }
import ./sessions { batch_story, diff_of, regions_of, spans, story, typed }

// Makes an edit alone or as a batch of one, and writes its stretch and its events.
fn told(edit diff: Diff<u8>, change: Edit<u8>, is_batch: Bool) -> Text {
  if is_batch { return batch_story(diff.apply_all([change])) }
  report = diff.apply(change)
  "{spans(report.stretch)} {story(report)}"
}

test "typing after a passage leaves its duplicate's block alone" {
  is_batch = each(false, true)
  var diff = diff_of("apqrb", "apqrb")
  expect told(edit diff, typed(1, 1, "pqr"), is_batch) == "1..1/1..4 appeared 0"
  duplicate = diff.blocks[0]
  expect told(edit diff, typed(7, 8, "B"), is_batch) == "4..5/7..8 appeared 1"
  expect diff.blocks[0] == duplicate
  expect told(edit diff, typed(7, 8, "b"), is_batch) == "4..5/7..8 vanished 1"
  expect diff.blocks == [duplicate]
}

test "two blank lines that are added apart stay apart" {
  is_batch = each(false, true)
  var diff = diff_of("a___b", "a___b")
  _ = told(edit diff, typed(1, 1, "_"), is_batch)
  expect told(edit diff, typed(4, 4, "_"), is_batch) == "3..3/4..5 appeared 1"
  expect regions_of(diff).map(region => spans(region)) == ["1..1/1..2", "3..3/4..5"]
  expect diff.blocks[0].id.number == 0
}

test "a blank line that's removed and another that's added still cancel out" {
  is_batch = each(false, true)
  var diff = diff_of("a___bc", "a___bC")
  blocks = copy diff.blocks
  _ = told(edit diff, typed(1, 2, ""), is_batch)
  expect told(edit diff, typed(3, 3, "_"), is_batch) == "1..4/1..4 vanished 1"
  expect diff.blocks == blocks
}
