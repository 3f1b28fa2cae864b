// The terms and the lemmas for the proofs in turns.stet.

part of turns

// Whether the `earlier` sections have taken the place of all those before an index.
spec fn is_up_next<T: Exact + Equal>(
  saved: [T],
  current: [T],
  batch: Batch,
  earlier: [Section],
  apart: [Section],
  at: Int,
) -> Bool {
  0 <= at < apart.size
    and follow_on(saved, current, apart)
    and follow_on(saved, current, earlier)
    and can_follow(saved, current, earlier, apart[at])
    and (every section in apart { is_sound(saved, current, batch, section) })
    and every section in earlier { is_sound(saved, current, batch, section) }
}

// Whether a section that has had its turn fits between the others.
spec fn fits_in<T: Exact + Equal>(
  saved: [T],
  current: [T],
  batch: Batch,
  earlier: [Section],
  apart: [Section],
  after: AfterTurn,
) -> Bool {
  after.kept <= earlier.size
    and after.last < apart.size
    and can_follow(saved, current, earlier[..after.kept], after.section)
    and end_place(after.section) == end_place(apart[after.last])
    and is_sound(saved, current, batch, after.section)
    and is_compact(batch, after.section)
}

// A sound section has all that a turn asks of a neighbor.
proof fn makes_a_neighbor<T: Exact + Equal>(
  saved: [T],
  current: [T],
  batch: Batch,
  section: Section,
) {
  require is_sound(saved, current, batch, section)

  claim holds_its_changes(section)
  claim section.region().saved.end <= saved.size and section.region().current.end <= current.size
}

// The sections around a stretch make a row of neighbors.
proof fn lined_up<T: Exact + Equal>(
  saved: [T],
  current: [T],
  batch: Batch,
  row: Row<Section>,
  apart: [Section],
  at: Int,
) {
  require is_up_next(saved, current, batch, row.earlier, apart, at)
  require row.own == apart[at].region(), row.later == apart[at + 1..]

  claim is_in_line(row, saved.size, current.size)

  prove every section in row.earlier { holds_its_changes(section) } by {
    makes_a_neighbor(saved, current, batch, section)
  }

  prove every section in apart { holds_its_changes(section) } by {
    makes_a_neighbor(saved, current, batch, section)
  }

  makes_a_neighbor(saved, current, batch, apart[apart.size - 1])
}

// A stretch that fits the budget is sound once it has been compared along with what it took in.
proof fn taken_in<T: Exact + Equal>(
  saved: [T],
  current: [T],
  batch: Batch,
  row: Row<Section>,
  apart: [Section],
  at: Int,
  reach: Reach,
  found: List<Region>,
) {
  spec first = row.earlier.get(reach.first) else apart[at]
  spec last = apart[at + reach.end]

  require is_up_next(saved, current, batch, row.earlier, apart, at), apart[at] is :edited(_, _, _)
  require row.own == apart[at].region(), row.later == apart[at + 1..]
  require is_reach(row, reach), item_count(reach.region) <= batch.budget
  require covers(saved, current, reach.region, found), are_tight(saved, current, found)
  require are_late(saved, current, reach.region, found)

  claim first == last or comes_before(first, last)
  claim is_sound(saved, current, batch, joined(first, last, found))
    and is_compact(batch, joined(first, last, found))
  claim can_follow(saved, current, row.earlier[..reach.first], joined(first, last, found))

  sections.spanned(saved, current, batch, first, last)
  prove joined(first, last, found).region() == reach.region
  prove not joined(first, last, found).edits().is_empty()
  prove is_placed(batch, joined(first, last, found))
}
