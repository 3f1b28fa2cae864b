// The package without its tuning. It has to give the same answers as the real one, so
// it shares only the types with it. Keep it plain.

import diff
import livediff {
  BatchReport, Block, BlockId, Edit, Event, Region, Report, Side, Span, StretchReport,
}

pub data PlainDiff<T: Key + Owned> {
  saved: List<T>,
  current: List<T>,
  blocks: List<Block> = [],
  budget: Size,
  next_id: Size = 0,
}

// The regions that differ in a stretch, which holds the blocks from `first` up to `end`.
data Outcome {
  stretch: Region,
  first: Int,
  end: Int,
  found: List<Region>,
  is_coarse: Bool = false,
  left: Int = 0,  // What's left of its budget.
}

pub fn PlainDiff.new(take saved: List<T>, take current: List<T>, budget: Size) -> PlainDiff<T> {
  var plain = PlainDiff { saved, current, budget }
  stretch = Region.of(0, plain.saved.size, 0, plain.current.size)
  found = plain_differences(plain.saved, plain.current, stretch)
  _ = plain.install(Outcome { stretch, first: 0, end: 0, found }, :saved)
  plain
}

pub fn PlainDiff.apply(edit self, take change: Edit<T>) -> Report {
  Edit { side, start, end, items } = take change
  first = @blocks.count(block => block.on(side).end < start)
  after = @blocks.count(block => block.on(side).start <= end)
  var low = start, high = end
  for block in @blocks[first..after] {
    low = min(low, block.on(side).start)
    high = max(high, block.on(side).end)
  }

  var stretch = match side {
    :saved => Region.of(low, high, low + @lead(first), high + @lead(after))
    :current => Region.of(low - @lead(first), high - @lead(after), low, high)
  }

  inserted = items.size
  growth = inserted - (end - start)
  stretch.on(side).end += growth
  for edit block in @blocks[after..] { block.on(side).shift(growth) }
  match side {
    :saved => @saved.replace_range(start, end, items)
    :current => @current.replace_range(start, end, items)
  }

  if @saved == @current {
    for block in @blocks[..first].reversed() { stretch = joined(block.region(), stretch) }
    for block in @blocks[after..] { stretch = joined(stretch, block.region()) }
    return @install(Outcome { stretch, first: 0, end: @blocks.size, found: [] }, side.other())
  }

  @install(@within_budget(stretch, first, after, @budget, inserted), side.other())
}

// The edits have to be ones that aren't refused.
pub fn PlainDiff.apply_all<T: Key + Owned + Copy>(edit self, edits: [Edit<T>]) -> BatchReport {
  side = (edits.first() else return BatchReport { side: :current, stretches: [] }).side
  steady = side.other()
  old_blocks = copy @blocks
  edit items = if side == :saved { @saved } else { @current }
  items = patched(items, edits)

  var outcomes = List<Outcome>()
  for Span { start: low, end: high } in reaches(@blocks, edits, side) {
    first = @blocks.count(block => block.on(side).end < low)
    after = @blocks.count(block => block.on(side).start <= high)
    var stretch = match side {
      :saved => Region.of(low, high, low + @lead(first), high + @lead(after))
      :current => Region.of(low - @lead(first), high - @lead(after), low, high)
    }

    stretch.on(side) = Span {
      start: low + growth_before(edits, low),
      end: high + growth_before(edits, high + 1),
    }

    inserted = edits.filter(change => low <= change.start <= high).sum(change => change.items.size)
    outcomes.push(@by_itself(stretch, first, after, @budget, inserted))
  }

  for i, edit block in @blocks {
    if outcomes.any(outcome => outcome.first <= i < outcome.end) { continue }
    block.on(side).shift(growth_before(edits, block.on(side).start))
  }

  if @saved == @current {
    var stretch = joined(outcomes[0].stretch, outcomes[outcomes.size - 1].stretch)
    for block in @blocks[..outcomes[0].first].reversed() {
      stretch = joined(block.region(), stretch)
    }

    for block in @blocks[outcomes[outcomes.size - 1].end..] {
      stretch = joined(stretch, block.region())
    }

    outcomes = [Outcome { stretch, first: 0, end: @blocks.size, found: [] }]
  }

  outcomes = @with_neighbors(outcomes, side, edit_ends(edits))
  var stretches = List<StretchReport>()
  for outcome in outcomes {
    added = @blocks.size - old_blocks.size
    report = @install(
      Outcome { ..outcome, first: outcome.first + added, end: outcome.end + added },
      steady,
    )
    was = old_blocks[..outcome.end].sum(block => block.on(side).size() - block.on(steady).size())
    shift = outcome.stretch.on(side).end - outcome.stretch.on(steady).end - was
    stretches.push(StretchReport { region: report.stretch, shift, events: report.events })
  }

  BatchReport { side, stretches }
}

// Goes through a copy a place at a time, and takes what the edits put there.
pub fn patched<T: Owned + Copy>(items: [T], edits: [Edit<T>]) -> List<T> {
  var made = List<T>()
  for at in 0..=items.size {
    for change in edits {
      if change.start == at and change.end == at { made.extend(change.items) }
    }

    for change in edits {
      if change.start == at and change.end > at { made.extend(change.items) }
    }

    if at < items.size and not edits.any(change => change.start <= at < change.end) {
      made.push(items[at])
    }
  }

  made
}

// The spans of the edited copy that the stretches start out with, as they are before the batch.
fn reaches<T: Owned>(blocks: [Block], edits: [Edit<T>], side: Side) -> List<Span> {
  var spans = List<Span>()
  for change in edits {
    var span = Span { start: change.start, end: change.end }
    for other in blocks.map(block => block.on(side)) + spans {
      if other.start <= span.end and span.start <= other.end {
        span = Span { start: min(span.start, other.start), end: max(span.end, other.end) }
      }
    }

    spans.retain(other => other.end < span.start or other.start > span.end)
    spans.push(span)
  }

  spans.sorted_by(span => span.start)
}

fn growth_before<T: Owned>(edits: [Edit<T>], place: Int) -> Int {
  edits.sum(change => if change.end < place {
    change.items.size - (change.end - change.start)
  } else {
    0
  })
}

// Where each edit's items end after the batch.
fn edit_ends<T: Owned>(edits: [Edit<T>]) -> List<Int> {
  var ends = List<Int>(), growth = 0
  for (start, end, size) in edits.map(it => (it.start, it.end, it.items.size)).sorted() {
    growth += size - (end - start)
    ends.push(end + growth)
  }

  ends
}

fn marked(regions: [Region]) -> Int { regions.sum(region => region.size()) }

fn is_within(part: Region, whole: Region) -> Bool {
  whole.saved.start <= part.saved.start and part.saved.end <= whole.saved.end
}

// Gives each stretch its turn to take in neighbors. A batch has the `ends` of its edits in one
// copy, which add to its allowance. A single edit or a refinement has none, and needs no allowance.
fn PlainDiff.with_neighbors(
  self,
  take outcomes: List<Outcome>,
  side: Side,
  ends: [Int],
) -> List<Outcome> {
  var at = 0, spent = 0
  while at < outcomes.size {
    var refused = List<Way>(), order: List<Way> = [:back, :on], is_loose = false
    loop {
      own = copy outcomes[at]
      ways = order.filter(way => not refused.has(way))
      way = ways.first_where(way => @widened(outcomes, own, way, is_loose) is not none) else break
      apart = @widened(outcomes, own, way, is_loose) else break

      work = apart.stretch.size() * marked(apart.found)
      allowed = @budget * @budget + 200 * ends.count(end => end <= own.stretch.on(side).end)
      if not ends.is_empty() and spent + work > allowed { break }
      spent += work

      found = plain_differences(@saved, @current, apart.stretch)
      together = Outcome { ..apart, found, left: own.left - apart.stretch.size() }
      if marked(together.found) < marked(apart.found) {
        outcomes.retain(outcome => not is_within(outcome.stretch, together.stretch))
        at = outcomes.count(outcome => outcome.stretch.saved.end < together.stretch.saved.start)
        outcomes.insert(at, together)
        refused.clear()
        is_loose = false
      } else {
        outcomes[at].left = together.left
        refused.push(way)
        if way == :back { order = [:on, :back] }
        is_loose = Way.all.any(next => @widened(outcomes, together, next, false) is not none)
      }
    }

    at += 1
  }

  outcomes
}

type Way = back | on

// Widens a stretch to the nearest block or other stretch that has a change, if it has room and the
// two can meet. It has the changes of both, until it's compared again.
fn PlainDiff.widened(
  self,
  outcomes: [Outcome],
  own: Outcome,
  way: Way,
  is_loose: Bool,
) -> Outcome? {
  if own.found.is_empty() { return none }
  var others = outcomes.filter(outcome => not outcome.found.is_empty())
  for i, block in @blocks {
    if outcomes.any(outcome => outcome.first <= i < outcome.end) { continue }
    others.push(Outcome { stretch: block.region(), first: i, end: i + 1, found: [block.region()] })
  }

  others.sort_by(other => other.stretch.saved.start)
  (earlier, later) = match way {
    :back => (try others.last_where(it => it.stretch.saved.end < own.stretch.saved.start), own)
    :on => (own, try others.first_where(it => it.stretch.saved.start > own.stretch.saved.end))
  }

  stretch = joined(earlier.stretch, later.stretch)
  if stretch.size() > own.left { return none }
  if not is_loose and not @can_meet(try earlier.found.last(), later.found[0]) { return none }
  Outcome { stretch, first: earlier.first, end: later.end, found: earlier.found + later.found }
}

pub fn PlainDiff.refine(edit self, id: BlockId) -> Report? {
  index = try @blocks.find_where(block => block.id == id)
  region = @blocks[index].region()
  @install(@within_budget(region, index, index + 1, 2 * region.size() + @budget, 0), :saved)
}

pub fn PlainDiff.recompare_all(edit self) -> Report {
  stretch = Region.of(0, @saved.size, 0, @current.size)
  fresh = plain_differences(@saved, @current, stretch)
  old_pairs = pairs(@blocks.map(block => block.region()), @saved.size)
  fresh_pairs = pairs(fresh, @saved.size)

  // A part ends at each saved item that both pair in the same way, and at the end of the copy.
  var chosen = List<(Region, Bool)>(), start = 0
  for end in 0..=@saved.size {
    if end < @saved.size and (old_pairs[end] is none or old_pairs[end] != fresh_pairs[end]) {
      continue
    }

    was = @blocks.filter(block => start <= block.saved.start <= end)
    now = fresh.filter(region => start <= region.saved.start <= end)
    before = was.sum(block => block.region().size())
    after = now.sum(region => region.size())
    is_kept = if was.any(block => block.is_coarse) { after > before } else { after >= before }
    if is_kept {
      for block in was { chosen.push((block.region(), block.is_coarse)) }
    } else {
      for region in now { chosen.push((region, false)) }
    }

    start = end + 1
  }

  var found = List<Region>()
  for at, (region, is_coarse) in chosen {
    var room = stretch
    if chosen.get(at + 1) is some((next, _)) {
      room = Region.of(0, next.saved.start - 1, 0, next.current.start - 1)
    }

    found += if is_coarse {
      slid_late(@saved, @current, room, plain_differences(@saved, @current, region))
    } else {
      [region]
    }
  }

  @install(Outcome { stretch, first: 0, end: @blocks.size, found }, :saved)
}

// For each saved item, the index of the current one that it's paired with, or none if it's marked.
fn pairs(regions: [Region], size: Size) -> List<Int?> {
  var found = List<Int?>(), lead = 0
  for region in regions {
    while found.size < region.saved.start { found.push(found.size + lead) }
    while found.size < region.saved.end { found.push(none) }
    lead = region.current.end - region.saved.end
  }

  while found.size < size { found.push(found.size + lead) }
  found
}

fn PlainDiff.lead(self, count: Int) -> Int {
  if count == 0 {
    0
  } else {
    @blocks[count - 1].current.end - @blocks[count - 1].saved.end
  }
}

fn PlainDiff.by_itself(
  self,
  stretch: Region,
  first: Int,
  end: Int,
  budget: Int,
  inserted: Int,
) -> Outcome {
  changed = trimmed(@saved, @current, stretch, budget + inserted)
  cost = if changed.saved.is_empty() or changed.current.is_empty() { 0 } else { changed.size() }
  if cost > budget {
    return Outcome { stretch, first, end, found: [changed], is_coarse: true }
  }

  found = slid_late(@saved, @current, stretch, plain_differences(@saved, @current, changed))
  Outcome { stretch, first, end, found, left: budget - cost }
}

fn PlainDiff.within_budget(
  self,
  stretch: Region,
  first: Int,
  end: Int,
  budget: Int,
  inserted: Int,
) -> Outcome {
  copy @with_neighbors([@by_itself(stretch, first, end, budget, inserted)], :saved, [])[0]
}

fn PlainDiff.can_meet(self, earlier: Region, later: Region) -> Bool {
  gap = later.saved.start - earlier.saved.end
  @saved[earlier.saved.start..][..gap] == @current[earlier.current.start..][..gap]
    or @saved[..later.saved.end].last_items(gap) == @current[..later.current.end].last_items(gap)
}

fn PlainDiff.install(edit self, outcome: Outcome, steady: Side) -> Report {
  previous = copy @blocks[outcome.first..outcome.end]
  var blocks = List<Block>(), events = List<Event>(), at = 0
  var heir: BlockId? = none
  for region in outcome.found {
    span = region.on(steady)
    while at < previous.size and previous[at].on(steady).end < span.start {
      events.push(:vanished(previous[at].id))
      at += 1
    }

    Region { saved, current } = region
    var block = Block {
      id: BlockId { number: @next_id },
      saved,
      current,
      is_coarse: outcome.is_coarse,
    }

    if at < previous.size and previous[at].on(steady).start <= span.end {
      block.id = previous[at].id
      heir = block.id
      events.push(match (region.size() - previous[at].region().size()).sign() {
        1 => :grew(block)
        -1 => :shrank(block)
        else => :updated(block)
      })

      at += 1
      while at < previous.size and previous[at].on(steady).start <= span.end {
        events.push(:merged(previous[at].id, block.id))
        at += 1
      }
    } else {
      @next_id += 1
      if heir is some(origin) and previous[at - 1].on(steady).end >= span.start {
        events.push(:split(block, origin))
      } else {
        events.push(:appeared(block))
      }
    }

    blocks.push(block)
  }

  for block in previous[at..] { events.push(:vanished(block.id)) }
  @blocks.replace_range(outcome.first, outcome.end, blocks)
  Report { stretch: outcome.stretch, events }
}

fn joined(earlier: Region, later: Region) -> Region {
  Region.of(earlier.saved.start, later.saved.end, earlier.current.start, later.current.end)
}

fn trimmed<T: Equal>(saved: [T], current: [T], region: Region, limit: Int) -> Region {
  before = saved[region.saved.start..region.saved.end]
  after = current[region.current.start..region.current.end]
  head = before.first_items(limit).common_prefix(after).size
  tail = before[head..].last_items(limit).common_suffix(after[head..]).size
  Region {
    saved: Span { start: region.saved.start + head, end: region.saved.end - tail },
    current: Span { start: region.current.start + head, end: region.current.end - tail },
  }
}

pub fn plain_differences<T: Key>(saved: [T], current: [T], whole: Region) -> List<Region> {
  region = trimmed(saved, current, whole, whole.size())
  before = saved[region.saved.start..region.saved.end]
  after = current[region.current.start..region.current.end]
  var found = List<Region>(), rest = region
  for (before_index, after_index) in best_pairs(before, after) {
    saved_at = region.saved.start + before_index
    current_at = region.current.start + after_index
    if saved_at < rest.saved.start or current_at < rest.current.start { continue }

    run = before[before_index..].common_prefix(after[after_index..]).size
    skipped = Region.of(rest.saved.start, saved_at, rest.current.start, current_at)
    if skipped.size() > 0 { found.push(skipped) }
    rest = Region.of(saved_at + run, region.saved.end, current_at + run, region.current.end)
  }

  if rest.size() > 0 { found.push(rest) }
  slid_late(saved, current, whole, found)
}

// The diff library's pairs, unless there's an answer that marks fewer items and at most 2,000.
fn best_pairs<T: Key>(before: [T], after: [T]) -> List<(Size, Size)> {
  var proposed = List<(Size, Size)>()
  for change in diff.items(before, after) {
    if change is :same(i, j) { proposed.push((i, j)) }
  }

  marked = before.size + after.size - 2 * proposed.size
  if marked <= 500 { return proposed }
  limit = min(marked - 1, 2000)
  fewest = Distances.of(before, after, limit)
  if fewest.from(0, 0) > limit { return proposed }

  // Each item is passed over if an answer that's as short is still to be had.
  var found = List<(Size, Size)>(), i = 0, j = 0
  while i < before.size and j < after.size {
    if fewest.from(i + 1, j) < fewest.from(i, j) {
      i += 1
    } else if fewest.from(i, j + 1) < fewest.from(i, j) {
      j += 1
    } else {
      found.push((i, j))
      (i, j) = (i + 1, j + 1)
    }
  }

  found
}

// The edit distance from each two indexes to the ends of two lists. It leaves out those that no
// answer within a limit can come to, so each row only has a band of them.
data Distances { rows: List<List<u16>>, band_start: Int }

const too_far = 10_000

fn Distances.of<T: Equal>(before: [T], after: [T], limit: Int) -> Distances {
  rows = List.filled(before.size + 1, List.filled(limit + 1, u16(too_far)))
  var all = Distances { rows, band_start: (after.size - before.size - limit).ceil_div(2) }
  for i in reverse 0..=before.size {
    first = i + all.band_start
    for j in reverse max(first, 0)..min(first + limit, after.size) + 1 {
      distance = if i == before.size or j == after.size {
        before.size - i + after.size - j
      } else if before[i] == after[j] {
        all.from(i + 1, j + 1)
      } else {
        1 + min(all.from(i + 1, j), all.from(i, j + 1))
      }

      all.rows[i][j - first] = u16(min(distance, too_far))
    }
  }

  all
}

fn Distances.from(self, i: Int, j: Int) -> Int { @rows[i].get(j - i - @band_start) else too_far }

// Moves each part on, an item at a time, for as long as it starts with the same item in both
// copies.
fn slid_late<T: Equal>(
  saved: [T],
  current: [T],
  whole: Region,
  take parts: List<Region>,
) -> List<Region> {
  for edit part in parts {
    while part.saved.end < whole.saved.end
        and part.current.end < whole.current.end
        and saved[part.saved.start] == current[part.current.start] {
      part.saved.shift(1)
      part.current.shift(1)
    }
  }

  parts
}
