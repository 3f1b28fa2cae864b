// What it means for a batch's report to be true. The claims in the other modules are written in
// these terms, which are never compiled.

import ../blocks { Block, is_moved }
import ../identity { keeps_ids, meet }
import ../livediff { StretchReport }
import ../patching { Difference }
import ../regions { Side, Span }
import ./bounds { blocks_in, is_coarse_if_over, is_late, item_count, touches }
import ./coverage { blocks_cover, is_before }
import ./event_rules { are_complete, are_true, have_vanished }

// Whether there's an unchanged item between any two stretches.
pub spec fn are_separate(stretches: [StretchReport]) -> Bool {
  every j in 0..stretches.size {
    every i in 0..j { is_before(stretches[i].region, stretches[j].region) }
  }
}

// The shift of the last stretch that ends before a place in the copy that wasn't edited.
pub spec fn shift_at(stretches: [StretchReport], side: Side, place: Int) -> Int {
  last = stretches.last() else return 0
  if last.region.on(side.other()).end < place { return last.shift }
  shift_at(stretches[..stretches.size - 1], side, place)
}

pub spec fn is_outside(block: Block, stretches: [StretchReport], side: Side) -> Bool {
  every stretch in stretches {
    not touches(block.on(side.other()), stretch.region.on(side.other()))
  }
}

// Whether the blocks outside the stretches have only moved, and none has come or gone there.
pub spec fn keeps_blocks_between(
  before: [Block],
  after: [Block],
  stretches: [StretchReport],
  side: Side,
) -> Bool {
  (every was in before {
    if is_outside(was, stretches, side) {
      any now in after {
        is_moved(was, now, side, shift_at(stretches, side, was.on(side.other()).start))
      }
    }
  })
    and every now in after {
      if is_outside(now, stretches, side) {
        any was in before {
          is_moved(was, now, side, shift_at(stretches, side, was.on(side.other()).start))
        }
      }
    }
}

// Whether a stretch's blocks, ids and events follow the rules for a single edit's, given the blocks
// that it had and has.
pub spec fn is_recompared<T: Exact + Equal>(
  saved: [T],
  current: [T],
  was: [Block],
  now: [Block],
  stretch: StretchReport,
  side: Side,
  budget: Int,
) -> Bool {
  opaque

  region = stretch.region
  (every block in was { holds(region.on(side.other()), block.on(side.other())) })
    and keeps_ids(was, now, side.other())
    and are_complete(stretch.events, was, now)
    and are_true(stretch.events, was, now, side.other())
    and blocks_cover(
      saved, current, now, region.saved.start, region.current.start, region.saved.end,
      region.current.end,
    )
    and is_coarse_if_over(saved, current, now, budget)
    and every block in now {
      block.is_coarse or is_late(saved, current, region, block.region())
    }
}

pub spec fn are_recompared<T: Exact + Equal>(
  saved: [T],
  current: [T],
  before: [Block],
  after: [Block],
  stretches: [StretchReport],
  side: Side,
  budget: Int,
) -> Bool {
  every stretch in stretches {
    was = blocks_in(before, stretch.region, side.other())
    now = blocks_in(after, stretch.region, side.other())
    is_recompared(saved, current, was, now, stretch, side, budget)
  }
}

// Whether no id has passed to a block somewhere else, such as in another stretch.
pub spec fn ids_stay_put(before: [Block], after: [Block], side: Side) -> Bool {
  every was in before {
    every now in after {
      if now.id == was.id { meet(was, now, side.other()) }
    }
  }
}

pub spec fn holds(whole: Span, part: Span) -> Bool {
  whole.start <= part.start and part.end <= whole.end
}

// Whether each edit is in a stretch, and each stretch has an edit.
pub spec fn hold_edits(stretches: [StretchReport], side: Side, made: [Difference]) -> Bool {
  (every difference in made {
    any stretch in stretches { holds(stretch.region.on(side), difference.after) }
  })
    and every stretch in stretches {
      any difference in made { holds(stretch.region.on(side), difference.after) }
    }
}

// Whether each of some items of the edited copy was in an edit's range or in a block.
pub spec fn was_changed(
  start: Int,
  end: Int,
  blocks: [Block],
  side: Side,
  made: [Difference],
) -> Bool {
  opaque

  every at in start..end { is_in_edit_or_block(at, blocks, side, made) }
}

// An edit may have left the item as it was, so this doesn't say that it has a mark.
pub spec fn is_in_edit_or_block(at: Int, blocks: [Block], side: Side, made: [Difference]) -> Bool {
  (any difference in made { difference.before.start <= at < difference.before.end })
    or any block in blocks { block.on(side).start <= at < block.on(side).end }
}

// Whether each stretch fits the budget, or else has nothing but edits and the blocks from `before`.
pub spec fn are_compact(
  stretches: [StretchReport],
  before: [Block],
  side: Side,
  made: [Difference],
  budget: Int,
) -> Bool {
  every i, stretch in stretches {
    span = stretch.region.on(side)
    start = span.start - if i == 0 { 0 } else { stretches[i - 1].shift }
    item_count(stretch.region) <= budget
      or was_changed(start, span.end - stretch.shift, before, side, made)
  }
}

// Whether all of that is so of the stretches of a batch that `made` some differences.
pub spec fn tell_of_batch<T: Exact + Equal>(
  stretches: [StretchReport],
  saved: [T],
  current: [T],
  before: [Block],
  after: [Block],
  side: Side,
  made: [Difference],
  budget: Int,
) -> Bool {
  are_separate(stretches)
    and hold_edits(stretches, side, made)
    and keeps_blocks_between(before, after, stretches, side)
    and ids_stay_put(before, after, side)
    and are_recompared(saved, current, before, after, stretches, side, budget)
    and if made.size > 0 and saved == current {
      stretches.size == 1 and have_vanished(stretches[0].events, before)
    } else {
      are_compact(stretches, before, side, made, budget)
    }
}
