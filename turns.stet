// Gives each of a batch's stretches its turn to take in neighbors, from the first to the last.

import ./allowance { Allowance }
import ./batches { Batch }
import ./neighbors { Row, Widened }
import ./sections { Section, divide, end_of, follow_on, is_compact, is_sound, joined }
import ./sequence { Sequence }

// Lets each stretch in turn take in its neighbors among repeated items, as a single edit's does,
// for as long as the batch's allowance lasts.
internal fn with_neighbors<T: Key + Owned>(
  saved: Sequence<T>,
  current: Sequence<T>,
  batch: Batch,
  apart: [Section],
) -> List<Section> {
  proved require divide(saved.items(), current.items(), batch, apart)
  proved require every section in apart {
    is_sound(saved.items(), current.items(), batch, section) and is_compact(batch, section)
  }

  claim divide(saved.items(), current.items(), batch, result)
  claim every section in result {
    is_sound(saved.items(), current.items(), batch, section) and is_compact(batch, section)
  }

  var done = List<Section>(), next: Size = 0, allowance = Allowance { budget: batch.budget }
  while next < apart.size {
    invariant next <= apart.size and done.is_empty() == (next == 0)
    invariant follow_on(saved.items(), current.items(), done)
    invariant end_of(done, done.size) == end_of(apart, next)
    invariant every earlier in done {
      is_sound(saved.items(), current.items(), batch, earlier) and is_compact(batch, earlier)
    }

    decreases apart.size - next

    var section = apart[next]
    next += 1
    later = apart[next..]
    if widened(saved, current, done, section, later, edit allowance)
        is some(Widened { reach, found }) {
      section =
        joined(done.get(reach.first) else section, last_of(section, later, reach.end), found)
      done.truncate(reach.first)
      next += reach.end
    }

    proof sections.one_more(saved.items(), current.items(), done, section)
    done.push(section)
  }

  done
}

// Gives one section its turn, if it's a stretch. Each of the batch's edits adds to the allowance as
// soon as a stretch has reached it.
fn widened<T: Key + Owned>(
  saved: Sequence<T>,
  current: Sequence<T>,
  earlier: [Section],
  own: Section,
  later: [Section],
  edit allowance: Allowance,
) -> Widened? {
  :edited(outcome, _, room) = own else return none
  row = Row { earlier, own: own.region(), later }
  neighbors.take_turn(saved, current, row, outcome.found, room, (taken, size, marked) => {
    allowance.spend(size, marked, last_of(own, later, taken).edits().end)
  }).widened
}

// The last section in a stretch, once it has taken in `count` of the later ones.
fn last_of(own: Section, later: [Section], count: Size) -> read Section {
  later.get(count - 1) else own
}
