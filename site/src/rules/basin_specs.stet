// What the claims in basin.stet are stated in, and the lemma that one of them needs. Nothing here
// runs.
part of basin

// The way to the sea

// The places begin with `from`, each flows into the next, and the last flows into the sea.
pub spec fn is_course(basin: Basin, from: Int, positions: [Int]) -> Bool {
  sea = basin.places.size
  (positions.first() else sea) == from and every i in 0..positions.size {
    0 <= positions[i] < sea and basin.downstream[positions[i]] == (positions.get(i + 1) else sea)
  }
}

pub spec fn drains_to(basin: Basin, from: Int, to: Int) -> Bool {
  decreases basin.places.size - from
  claim if result {
    from <= to and months_to_sea(basin, to) <= months_to_sea(basin, from)
  }

  from == to or (0 <= from < basin.places.size and drains_to(basin, basin.downstream[from], to))
}

pub spec fn months_to_sea(basin: Basin, from: Int) -> Int {
  decreases basin.places.size - from
  claim result >= 0

  if from < 0 or from >= basin.places.size { return 0 }
  basin.places[from].reach.delay + months_to_sea(basin, basin.downstream[from])
}

// Adding and removing a place

// Where a position goes when a place is put in at `gap`.
pub spec fn moved(position: Int, gap: Int) -> Int {
  if position < gap { position } else { position + 1 }
}

// `smaller` lacks the place at `gap` in `larger`. The others flow where they did, except that those
// which flowed into it go on to the next place down.
pub spec fn flows_past(smaller: Basin, larger: Basin, gap: Int) -> Bool {
  0 <= gap < larger.places.size
    and smaller.places.size + 1 == larger.places.size
    and smaller.rainfall == larger.rainfall
    and every at in 0..smaller.places.size {
      next = larger.downstream[moved(at, gap)]
      moved(smaller.downstream[at], gap) == if next == gap { larger.downstream[gap] } else { next }
    }
}

// The other places are just as they were.
pub spec fn is_without(smaller: Basin, larger: Basin, gap: Int) -> Bool {
  flows_past(smaller, larger, gap) and identical(smaller.places, larger.places.without(gap))
}

// The other places are just as they were, except that each reach into `gap` has taken over the one
// out of it.
pub spec fn is_joined_over(smaller: Basin, larger: Basin, gap: Int) -> Bool {
  flows_past(smaller, larger, gap) and every at in 0..smaller.places.size {
    (was, now) = (larger.places[moved(at, gap)], smaller.places[at])
    identical(now, Place { ..was, reach: now.reach })
      and if larger.downstream[moved(at, gap)] == gap {
        is_joining_of(now.reach, was.reach, larger.places[gap].reach)
      } else {
        now.reach == was.reach
      }
  }
}

// Water takes as long between any two places of `smaller`, or from one to the sea, as it does in
// `larger`, which has one more place at `gap`.
pub spec fn has_same_journeys(smaller: Basin, larger: Basin, gap: Int) -> Bool {
  smaller.places.size + 1 == larger.places.size and every from in 0..=smaller.places.size {
    every to in 0..=smaller.places.size { is_same_journey(smaller, larger, gap, from, to) }
  }
}

// These two settle `travel_time`, as its claims say.
pub spec fn is_same_journey(smaller: Basin, larger: Basin, gap: Int, from: Int, to: Int) -> Bool {
  drains_to(smaller, from, to) == drains_to(larger, moved(from, gap), moved(to, gap))
    and months_to_sea(smaller, from) == months_to_sea(larger, moved(from, gap))
}

pub spec fn is_overstretched(basin: Basin, from: Int, gap: Int) -> Bool {
  require 0 <= gap < basin.places.size

  0 <= from < basin.places.size
    and basin.downstream[from] == gap
    and basin.places[from].reach.delay + basin.places[gap].reach.delay > longest_delay
}

// By induction, from the sea up the river.
proof fn joining_keeps_journey(smaller: Basin, larger: Basin, gap: Int, from: Int, to: Int) {
  require is_joined_over(smaller, larger, gap) and 0 <= from <= smaller.places.size
  decreases smaller.places.size - from
  claim is_same_journey(smaller, larger, gap, from, to)

  if from < smaller.places.size {
    joining_keeps_journey(smaller, larger, gap, smaller.downstream[from], to)
  }
}

// Leading a reach elsewhere

// Where the place that's at `at` in `basin` is in `other`. The sea stays the sea.
pub spec fn counterpart(basin: Basin, other: Basin, at: Int) -> Int {
  if at < 0 or at >= basin.places.size { return other.places.size }
  other.places.find_where(place => place.id == basin.places[at].id) else other.places.size
}

// Each place of `basin` is in `other`, with its reach and all else just as it is.
pub spec fn is_within(basin: Basin, other: Basin) -> Bool {
  every at in 0..basin.places.size {
    there = counterpart(basin, other, at)
    0 <= there < other.places.size and identical(other.places[there], basin.places[at])
  }
}

// They have the same places and rain, though the places may be in another order.
pub spec fn has_same_places(basin: Basin, other: Basin) -> Bool {
  basin.places.size == other.places.size
    and basin.rainfall == other.rainfall
    and is_within(basin, other)
    and is_within(other, basin)
}

// The reach from `at` in `before` now ends at `to`, and nothing else has changed but the order.
pub spec fn is_led(after: Basin, before: Basin, at: Int, to: Int) -> Bool {
  has_same_places(before, after) and every from in 0..before.places.size {
    after.downstream[counterpart(before, after, from)]
      == counterpart(before, after, if from == at { to } else { before.downstream[from] })
  }
}

spec fn goes_before(basin: Basin, at: Int, to: Int, one: Int, other: Int) -> Bool {
  match (drains_to(basin, one, at), drains_to(basin, other, at)) {
    (true, false) => to <= other
    (false, true) => one < to
    else => one < other
  }
}
