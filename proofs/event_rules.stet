// What it means for a report's events to be complete and true. The claims in the other modules are
// written in these terms, which are never compiled.

import ../blocks { Block, BlockId }
import ../identity { Event, Succession, meet }
import ../regions { Region, Side }
import ./bounds { blocks_in, item_count, touches }

// The block that an event gives the caller, unless it's about one that's gone.
pub spec fn given_by(event: Event) -> [Block] {
  match event {
    :appeared(block) | :grew(block) | :shrank(block) | :updated(block) | :split(block, _) => [block]
    :vanished(_) | :merged(_, _) => []
  }
}

// The id of the old block that an event is about, unless it's about a new one.
pub spec fn settled_by(event: Event) -> [BlockId] {
  match event {
    :grew(block) | :shrank(block) | :updated(block) => [block.id]
    :vanished(gone) | :merged(gone, _) => [gone]
    :appeared(_) | :split(_, _) => []
  }
}

// Whether there's just one event for each old block, and for each new one, in their order.
pub spec fn are_complete(events: [Event], before: [Block], after: [Block]) -> Bool {
  opaque

  events.flat_map(event => settled_by(event)) == before.map(block => block.id)
    and events.flat_map(event => given_by(event)) == after
}

// Whether an event is the right kind for what became of its block.
pub spec fn is_true(event: Event, before: [Block], after: [Block], steady: Side) -> Bool {
  opaque

  match event {
    :appeared(block) => every was in before { was.id != block.id and not meet(was, block, steady) }
    :vanished(gone) => any was in before {
      was.id == gone and every now in after { now.id != gone and not meet(was, now, steady) }
    }
    :grew(block) => every was in before {
      if was.id == block.id { growth(was, block) > 0 }
    }
    :shrank(block) => every was in before {
      if was.id == block.id { growth(was, block) < 0 }
    }
    :updated(block) => every was in before {
      if was.id == block.id { growth(was, block) == 0 }
    }
    :split(piece, origin) => (every was in before { was.id != piece.id }) and any was in before {
      meet(was, piece, steady) and any now in after {
        now.id == origin and meet(was, now, steady) and now.id != piece.id
      }
    }
    :merged(gone, into) => (every now in after { now.id != gone }) and any was in before {
      was.id == gone and any now in after { now.id == into and meet(was, now, steady) }
    }
  }
}

spec fn growth(was: Block, now: Block) -> Int {
  item_count(now.region()) - item_count(was.region())
}

pub spec fn are_true(events: [Event], before: [Block], after: [Block], steady: Side) -> Bool {
  opaque

  every event in events { is_true(event, before, after, steady) }
}

// Whether the events of a report are complete and true, for the blocks in its stretch.
pub spec fn tell_of(
  events: [Event],
  stretch: Region,
  before: [Block],
  after: [Block],
  steady: Side,
) -> Bool {
  was = blocks_in(before, stretch, steady)
  now = blocks_in(after, stretch, steady)
  are_complete(events, was, now) and are_true(events, was, now, steady)
}

// Whether the events just say that each of some blocks has vanished.
pub spec fn have_vanished(events: [Event], blocks: [Block]) -> Bool {
  events.size == blocks.size
    and every i, block in blocks { events[i] is :vanished(gone) and gone == block.id }
}

// What `succeed` knows partway through, when the first `at` old blocks have had their events.
pub spec fn tell_so_far(
  events: [Event],
  before: [Block],
  at: Int,
  after: [Block],
  found: [Region],
  steady: Side,
) -> Bool {
  opaque

  0 <= at <= before.size and are_complete(events, before[..at], after) and every event in events {
    is_true(event, before, after, steady) and is_final(event, before, at, found, steady)
  }
}

// Whether no block that's still to come can make an event untrue.
spec fn is_final(event: Event, before: [Block], at: Int, found: [Region], steady: Side) -> Bool {
  every i, was in before {
    match event {
      :vanished(gone) => was.id != gone
        or (i < at and every region in found { not touches(was.on(steady), region.on(steady)) })
      :merged(gone, _) => was.id != gone or i < at
      else => true
    }
  }
}

// The step for each event that `succeed` adds.
pub proof fn told(
  next: Succession,
  event: Event,
  before: [Block],
  at: Int,
  found: [Region],
  steady: Side,
) {
  spec next_at = at + settled_by(event).size
  spec after = next.blocks + given_by(event)

  require tell_so_far(next.events, before, at, next.blocks, found, steady)
  require 0 <= at, next_at <= before.size, every id in settled_by(event) { before[at].id == id }
  require is_true(event, before, after, steady), is_final(event, before, next_at, found, steady)
  require every block in given_by(event) {
    found.has(block.region()) and every i in 0..at { before[i].id != block.id }
  }

  claim tell_so_far(next.events + [event], before, next_at, after, found, steady)
}
