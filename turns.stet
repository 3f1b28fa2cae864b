// Gives each of a batch's stretches its turn to take in neighbors, from the first to the last.

part proofs/turns

import ./allowance { Allowance }
import ./batches { Batch }
import ./compare
import ./neighbors { Reach, Row, Widened, holds_its_changes, is_in_line, is_reach }
import ./regions { Region }
import ./sections {
  Section, can_follow, comes_before, divide, end_of, end_place, follow_on, is_compact, is_placed,
  is_sound, joined,
}
import ./sequence { Sequence }
import ./proofs/bounds { are_late, are_tight, item_count, search_cost }
import ./proofs/coverage { covers }

// A section once it has had its turn. It follows the first `kept` of those that had theirs earlier,
// and has taken in any later ones up to the index `last`.
data AfterTurn { section: Section, kept: Size, last: Size }

// Lets each stretch in turn take in its neighbors among repeated items, as a single edit's does,
// for as long as the batch's allowance lasts.
internal fn with_neighbors<T: Key + Owned>(
  saved: Sequence<T>,
  current: Sequence<T>,
  batch: Batch,
  apart: [Section],
) -> List<Section> {
  proved require divide(saved.items(), current.items(), batch, apart)
  proved require every section in apart {
    is_sound(saved.items(), current.items(), batch, section) and is_compact(batch, section)
  }

  claim divide(saved.items(), current.items(), batch, result)
  claim every section in result {
    is_sound(saved.items(), current.items(), batch, section) and is_compact(batch, section)
  }

  var done = List<Section>(), next: Size = 0, allowance = Allowance { budget: batch.budget }
  done.reserve(apart.size)
  while next < apart.size {
    invariant next <= apart.size and done.is_empty() == (next == 0)
    invariant follow_on(saved.items(), current.items(), done)
    invariant end_of(done, done.size) == end_of(apart, next)
    invariant every earlier in done {
      is_sound(saved.items(), current.items(), batch, earlier) and is_compact(batch, earlier)
    }

    decreases apart.size - next

    AfterTurn { section, kept, last } =
      after_turn(saved, current, batch, done, apart, next, edit allowance)
    done.truncate(kept)
    proof sections.one_more(saved.items(), current.items(), done, section)
    done.push(section)
    next = last + 1
  }

  done
}

// Gives the section at an index its turn, if it's a stretch. Those before it have had theirs, and
// are now the `earlier` ones.
inline fn after_turn<T: Key + Owned>(
  saved: Sequence<T>,
  current: Sequence<T>,
  batch: Batch,
  earlier: [Section],
  apart: [Section],
  at: Size,
  edit allowance: Allowance,
) -> AfterTurn {
  proved require is_up_next(saved.items(), current.items(), batch, earlier, apart, at)
  proved require is_compact(batch, apart[at])
  claim fits_in(saved.items(), current.items(), batch, earlier, apart, result) and result.last >= at
  claim before compare.differences(_, _, region) { search_cost(region) <= batch.budget }

  own = apart[at]
  row = Row { earlier, own: own.region(), later: apart[at + 1..] }
  if own is :edited(outcome, edits, room) {
    proof lined_up(saved.items(), current.items(), batch, row, apart, at)
    allowance.reach(edits.end)
    turn = neighbors.take_turn(saved, current, row, outcome.found, room, edit allowance)
    if take turn.widened is some(Widened { reach, found }) {
      proof taken_in(saved.items(), current.items(), batch, row, apart, at, reach, found)
      section = joined(earlier.get(reach.first) else own, apart[at + reach.end], found)
      return AfterTurn { section, kept: reach.first, last: at + reach.end }
    }
  }

  AfterTurn { section: own, kept: earlier.size, last: at }
}
