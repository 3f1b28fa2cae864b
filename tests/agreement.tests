// The tuned package gives exactly the plain one's reports and blocks.

import livediff { Diff, Edit, Side }
import random
import ../helpers { Batch, Budget, Letter, Step, long_cuts, without_overlaps }
import ./plain { PlainDiff }

type Pair<T: Key + Owned + Copy> { tuned: Diff<T>, plain: PlainDiff<T> }

fn Pair.new(saved: List<T>, current: List<T>, budget: Size) -> Pair<T> {
  pair = Pair {
    tuned: Diff.new(saved, current, budget),
    plain: PlainDiff.new(saved, current, budget),
  }

  expect pair.tuned.blocks == pair.plain.blocks
  pair
}

fn Pair.apply(edit self, change: Edit<T>) {
  expect @tuned.apply(change) == @plain.apply(change)
  expect @tuned.blocks == @plain.blocks
}

fn Pair.apply_all(edit self, edits: List<Edit<T>>) {
  expect @tuned.apply_all(edits) == @plain.apply_all(edits)
  expect @tuned.blocks == @plain.blocks
}

fn Pair.refine_all(edit self) {
  while @tuned.blocks.first_where(block => block.is_coarse) is some(coarse) {
    expect @tuned.refine(coarse.id) == @plain.refine(coarse.id)
    expect @tuned.blocks == @plain.blocks
  }
}

fn Pair.recompare_all(edit self) {
  expect @tuned.recompare_all() == @plain.recompare_all()
  expect @tuned.blocks == @plain.blocks
}

// The plain version is never closed, so all that a restart does to it is to set its budget.
fn Pair.restart(edit self, budget: Size) {
  @tuned = Diff.resume(@plain.saved, @plain.current, @tuned.bookmark(), budget)
  @plain.budget = budget
  expect @tuned.blocks == @plain.blocks
}

fn Pair.finish(edit self) {
  expect @tuned.saved.list() == @plain.saved and @tuned.current.list() == @plain.current
  var unrefined = copy self
  unrefined.recompare_all()
  @refine_all()
  @recompare_all()
}

test "any short session has the plain answers" (
  saved: List<Letter>,
  current: List<Letter>,
  steps: List<Step>,
  budget: Budget,
) {
  var pair = Pair.new(saved, current, budget.size)
  for step in steps { pair.apply(step.within(pair.tuned)) }
  pair.finish()
}

test "any short session of batches has the plain answers" (
  saved: List<Letter>,
  current: List<Letter>,
  batches: List<Batch>,
  budget: Budget,
) {
  var pair = Pair.new(saved, current, budget.size)
  for batch in batches { pair.apply_all(batch.within(pair.tuned)) }
  pair.finish()
}

type Call = edit_one(Step) | edit_many(Batch) | refine_all | recompare_all | restart(Budget)

test "any short session with restarts has the answers of one without" (
  saved: List<Letter>,
  current: List<Letter>,
  calls: List<Call>,
  budget: Budget,
) {
  var pair = Pair.new(saved, current, budget.size)
  for call in calls {
    match call {
      :edit_one(step) => pair.apply(step.within(pair.tuned))
      :edit_many(batch) => pair.apply_all(batch.within(pair.tuned))
      :refine_all => pair.refine_all()
      :recompare_all => pair.recompare_all()
      :restart(next) => pair.restart(next.size)
    }
  }

  pair.restart(budget.size)
  pair.finish()
}

test "batches among long runs of repeats have the plain answers" (seed: u32) {
  var rng = random.new(seed)
  kinds = 2 + rng.below(8)
  saved = List.filled_by(rng.below(150), _ => rng.below(kinds) / (kinds - 1))
  var pair = Pair.new(saved, saved, rng.below(60))
  for _ in 0..8 {
    side: Side = if rng.chance(0.3) { :saved } else { :current }
    size = pair.tuned.items(side).size
    edits = List.filled_by(rng.below(25), _ => {
      start = rng.below(size + 1)
      items = List.filled_by(rng.below(3), _ => rng.below(kinds) / (kinds - 1))
      Edit { side, start, end: min(start + rng.below(3), size), items }
    })

    pair.apply_all(without_overlaps(edits))
  }

  pair.finish()
}

// Draws records, and an edit that changes each, adds a blank line above it and removes one below.
// Trying their neighbors costs more than they add to a batch's allowance.
fn costly_records(edit rng: random.Rng, count: Int) -> (List<Int>, List<Edit<Int>>) {
  var saved: List<Int> = [0], edits = List<Edit<Int>>()
  for _ in 0..count {
    record = List.filled_by(4, _ => 1 + rng.below(30))
    items = [0, record[0], 1 + rng.below(30), record[3]]
    edits.push(Edit { start: saved.size, end: saved.size + 5, items })
    saved += record + List.filled(2 + rng.below(3), 0)
  }

  (saved, edits)
}

test "batches that use up their allowance for neighbors have the plain answers" {
  set_time_limit(120s)
  var rng = random.new(each(0..20))
  (saved, edits) = costly_records(edit rng, 120)
  var pair = Pair.new(saved, saved, 60 + rng.below(200))
  pair.apply_all(edits)
}

test "a stretch can spend what the edits that it takes in add to the allowance" {
  set_time_limit(120s)
  var rng = random.new(each(0..5))
  (records, costly) = costly_records(edit rng, 120)
  saved = records + [-1] + List.filled(70, 0) + [-2]
  start = records.size + 1
  var pair = Pair.new(saved, saved, 160)

  // The removal here takes in the lines that are added next to it, and then the far block.
  pair.apply(Edit { start: start + 65, end: start + 70, items: [] })
  added = List.filled(6, Edit<Int> { start: start + 3, end: start + 3, items: [0] })
  pair.apply_all(costly + [Edit { start, end: start + 1, items: [] }] + added)
  expect pair.tuned.blocks.all(block => block.saved.start < start)
}

// A quarter of the lines are blank or a brace, and the rest are one of `kinds` others.
fn source_lines(edit rng: random.Rng, count: Int, kinds: Int) -> List<Text> {
  List.filled_by(count, _ => match rng.below(8) {
    0 => ""
    1 => "}"
    else => "total += {rng.below(kinds)}"
  })
}

// Types, pastes, reverts and saves around a drifting cursor, with a formatter now and then.
fn play(seed: Int, lines: Int, edits: Int, kinds: Int, budget: Size) {
  var rng = random.new(seed), cursor = 0
  saved = source_lines(edit rng, lines, kinds)
  opened = saved.map(line => if rng.chance(0.02) { "// {line}" } else { line })
  var pair = Pair.new(saved, opened, budget)
  for step in 0..edits {
    size = pair.tuned.current.size
    cursor = if step % 50 == 0 { rng.below(size + 1) } else { cursor + rng.below(3) - 1 }
    cursor = cursor.clamp(0, size)
    kind = rng.below(100)
    if kind < 96 {
      (removed, added) = match kind {
        0..=69 => (1, 1)
        70..=79 => (0, 1)
        80..=89 => (1, 0)
        else => (rng.below(50), rng.below(50))
      }

      items = source_lines(edit rng, added, kinds)
      pair.apply(Edit { start: cursor, end: min(cursor + removed, size), items })
    } else if pair.tuned.next_change(cursor) is some(block) {
      side: Side = if kind < 98 { :saved } else { :current }
      source = block.on(side.other())
      items = pair.tuned.items(side.other()).range(source.start, source.end)
      pair.apply(Edit { side, start: block.on(side).start, end: block.on(side).end, items })
    }

    if step % 400 == 399 {
      count = pair.tuned.current.size / 2
      share = rng.float() / 4.0
      items = pair.tuned.current.range(0, count)
        .map(line => if rng.chance(share) { " {line}" } else { line })
      pair.apply(Edit { start: 0, end: count, items })
      pair.refine_all()
    }

    if step % 900 == 899 {
      end = pair.tuned.saved.size
      pair.apply(Edit { side: :saved, start: 0, end, items: pair.tuned.current.list() })
    }
  }

  pair.finish()
}

test "a long session in source code has the plain answers" {
  set_time_limit(120s)
  kinds = each(3, 300, 1_000_000)
  play(kinds, 5000, 2000, kinds, each(40, livediff.default_budget))
}

test "a generated session in source code has the plain answers" (seed: u32, lines: u8, kinds: u8) {
  play(seed, lines, 120, 1 + Int(kinds).pow(2), livediff.default_budget)
}

test "a session in a file of many pieces has the plain answers" {
  set_time_limit(120s)
  play(1, 40_000, 300, 1_000_000, livediff.default_budget)
}

test "long cuts among few values have the plain answers, where a full comparison is worse" {
  set_time_limit(120s)
  (saved, edits) = long_cuts(variety: 50, count: 60)
  var pair = Pair.new(saved, saved, 4)
  for change in edits { pair.apply(change) }
  pair.finish()
}

// Every list of `size` items that are each 0, 1 or 2.
fn all_lists(size: Int) -> List<List<Int>> {
  List.filled_by(3.pow(size), number => List.filled_by(size, i => number / 3.pow(i) % 3))
}

test "any two tiny copies have the plain blocks" {
  set_time_limit(120s)
  currents = all_lists(each(0..=5))
  for saved in all_lists(each(0..=5)) {
    for current in currents { _ = Pair.new(saved, current, 0) }
  }
}
