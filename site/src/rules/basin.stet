// The places of a basin, and which flows into which. A place is known here by its position.
import json { Json }
import ./calendar
import ./ids
import ./place { Place, is_joining_of, longest_delay }

pub const most_rainfall = 200

// A year's inflow, as a percentage of an ordinary year's.
pub type Rainfall = Int where 0 <= it <= most_rainfall
pub type Years = [Rainfall; calendar.year_count]

pub type Basin {
  pub readonly places: List<Place>,
  // Where each place's water goes next. The position after the last place is the sea.
  pub readonly downstream: List<Int>,
  pub rainfall: Years = [100, 100, 100],
}
  claim @places.size > 0 and @downstream.size == @places.size
  // Water only runs downhill, so it never goes in a circle, and every place drains to the sea.
  claim every at in 0..@downstream.size { at < @downstream[at] <= @places.size }
  // allow(slow-guard): the page refuses a large file before it reads one.
  claim every at in 0..@places.size {
    every other in 0..at { @places[other].id != @places[at].id }
  }

pub Basin is Json

// A basin whose only place is on the coast.
pub fn Basin.new(take mouth: Place) -> Basin { Basin { places: [mouth], downstream: [1] } }

pub fn Basin.sea(self) -> Int { @places.size }

pub fn Basin.find(self, id: Int) -> Int? {
  at = try @places.find_where(place => place.id == id)
  at
}

// The places that flow straight into `at`, which may be the sea.
pub fn Basin.upstream(self, at: Int) -> List<Int> {
  List.filled_by(@places.size, from => from).filter(from => @downstream[from] == at)
}

// The places that water passes on its way to the sea, beginning with `from`.
pub fn Basin.course(self, from: Int) -> List<Int> {
  require 0 <= from <= @places.size
  claim is_course(self, from, result)

  var course = List<Int>(), at = from
  while at < @sea() {
    course.push(at)
    at = @downstream[at]
  }

  course
}

// The places begin with `from`, each flows into the next, and the last flows into the sea.
pub spec fn is_course(basin: Basin, from: Int, positions: [Int]) -> Bool {
  sea = basin.places.size
  (positions.first() else sea) == from and every i in 0..positions.size {
    0 <= positions[i] < sea and basin.downstream[positions[i]] == (positions.get(i + 1) else sea)
  }
}

pub spec fn drains_to(basin: Basin, from: Int, to: Int) -> Bool {
  decreases basin.places.size - from
  claim if result {
    from <= to and months_to_sea(basin, to) <= months_to_sea(basin, from)
  }

  from == to or (0 <= from < basin.places.size and drains_to(basin, basin.downstream[from], to))
}

pub spec fn months_to_sea(basin: Basin, from: Int) -> Int {
  decreases basin.places.size - from
  claim result >= 0

  if from < 0 or from >= basin.places.size { return 0 }
  basin.places[from].reach.delay + months_to_sea(basin, basin.downstream[from])
}

// How many months water takes from one place to another, or none if it never gets there.
pub fn Basin.travel_time(self, from: Int, to: Int) -> Int? {
  require 0 <= from <= @places.size and 0 <= to <= @places.size
  claim (result is not none) == drains_to(self, from, to)
  claim if result is some(taken) { taken == months_to_sea(self, from) - months_to_sea(self, to) }

  var at = from, months = 0
  while at < to {
    months += @places[at].reach.delay
    at = @downstream[at]
  }

  if at == to { months } else { none }
}

pub fn Basin.time_to_sea(self, from: Int) -> Int {
  @travel_time(from, @sea()) else panic("every place drains to the sea")
}

// The water that enters the basin at a place. The years before the calendar are ordinary ones.
pub fn Basin.inflow(self, at: Int, month: Int) -> Int {
  require 0 <= at < @places.size
  claim never panics

  rainfall = if 0 <= month < calendar.month_count { @rainfall[month / 12] } else { 100 }
  @places[at].inflow(month) * rainfall / 100
}

// Where a position goes when a place is put in at `gap`.
pub spec fn moved(position: Int, gap: Int) -> Int {
  if position < gap { position } else { position + 1 }
}

// `smaller` lacks the place at `gap` in `larger`. The others flow where they did, except that those
// which flowed into it go on to the next place down.
pub spec fn flows_past(smaller: Basin, larger: Basin, gap: Int) -> Bool {
  0 <= gap < larger.places.size
    and smaller.places.size + 1 == larger.places.size
    and smaller.rainfall == larger.rainfall
    and every at in 0..smaller.places.size {
      next = larger.downstream[moved(at, gap)]
      moved(smaller.downstream[at], gap) == if next == gap { larger.downstream[gap] } else { next }
    }
}

// The other places are just as they were.
pub spec fn is_without(smaller: Basin, larger: Basin, gap: Int) -> Bool {
  flows_past(smaller, larger, gap) and identical(smaller.places, larger.places.without(gap))
}

// The other places are just as they were, except that each reach into `gap` has taken over the one
// out of it.
pub spec fn is_joined_over(smaller: Basin, larger: Basin, gap: Int) -> Bool {
  flows_past(smaller, larger, gap) and every at in 0..smaller.places.size {
    (was, now) = (larger.places[moved(at, gap)], smaller.places[at])
    identical(now, Place { ..was, reach: now.reach })
      and if larger.downstream[moved(at, gap)] == gap {
        is_joining_of(now.reach, was.reach, larger.places[gap].reach)
      } else {
        now.reach == was.reach
      }
  }
}

// Water takes as long between any two places of `smaller`, or from one to the sea, as it does in
// `larger`, which has one more place at `gap`.
pub spec fn has_same_journeys(smaller: Basin, larger: Basin, gap: Int) -> Bool {
  smaller.places.size + 1 == larger.places.size and every from in 0..=smaller.places.size {
    every to in 0..=smaller.places.size { is_same_journey(smaller, larger, gap, from, to) }
  }
}

// These two settle `travel_time`, as its claims say.
pub spec fn is_same_journey(smaller: Basin, larger: Basin, gap: Int, from: Int, to: Int) -> Bool {
  drains_to(smaller, from, to) == drains_to(larger, moved(from, gap), moved(to, gap))
    and months_to_sea(smaller, from) == months_to_sea(larger, moved(from, gap))
}

// Changes everything about a place but its id.
pub fn Basin.set_place(edit self, at: Int, take place: Place) {
  @places[at] = Place { ..place, id: @places[at].id }
}

// Adds a new branch that joins the river at `at`, and returns its position. It gets a fresh id.
pub fn Basin.add_branch(edit self, at: Int, take place: Place) -> ignorable Int {
  require 0 <= at < @places.size
  claim is_without(old self, self, result)
    and identical(@places[result], Place { ..place, id: @places[result].id })
  claim @downstream[result] == moved(at, result) and not @downstream.has(result)

  id = @unused_id()
  @downstream = @downstream.map(next => if next >= at { next + 1 } else { next })
  @downstream.insert(at, at + 1)
  @places.insert(at, Place { ..place, id })
  at
}

// Adds a place between `at` and the next one down, and returns its position. It gets a fresh id.
pub fn Basin.add_below(edit self, at: Int, take place: Place) -> ignorable Int {
  require 0 <= at < @places.size
  claim is_without(old self, self, result)
    and identical(@places[result], Place { ..place, id: @places[result].id })
  claim every from, next in @downstream { (next == result) == (from == moved(at, result)) }

  id = @unused_id()
  @downstream = @downstream.map(next => if next > at { next + 1 } else { next })
  @downstream.insert(at, at + 1)
  @places.insert(at + 1, Place { ..place, id })
  at + 1
}

// A place whose reach would take too long if `at` were removed.
pub fn Basin.overstretched_without(self, at: Int) -> Int? {
  require 0 <= at < @places.size
  claim if result is some(from) { is_overstretched(self, from, at) }
  claim if result is none {
    every from in 0..@places.size { not is_overstretched(self, from, at) }
  }

  room = longest_delay - @places[at].reach.delay
  try @upstream(at).first_where(from => @places[from].reach.delay > room)
}

pub spec fn is_overstretched(basin: Basin, from: Int, gap: Int) -> Bool {
  require 0 <= gap < basin.places.size

  0 <= from < basin.places.size
    and basin.downstream[from] == gap
    and basin.places[from].reach.delay + basin.places[gap].reach.delay > longest_delay
}

// Removes a place. Each reach that flowed into it takes over its reach, down to the next place.
pub fn Basin.remove(edit self, at: Int) {
  require 0 <= at < @places.size and @places.size > 1 and @overstretched_without(at) is none
  claim is_joined_over(self, old self, at)
  claim has_same_journeys(self, old self, at)

  spec larger = self
  onward = @places[at].reach
  for from in 0..at {
    if @downstream[from] == at {
      @places[from].reach = @places[from].reach.followed_by(onward)
    }
  }

  below = @downstream[at]
  @downstream = @downstream.map(next => if next == at {
    below - 1
  } else if next > at {
    next - 1
  } else {
    next
  })

  _ = @downstream.remove(at)
  _ = @places.remove(at)
  prove every from in 0..=@places.size {
    every to in 0..=@places.size { is_same_journey(self, larger, at, from, to) }
  } by {
    joining_keeps_journey(self, larger, at, from, to)
  }
}

// By induction, from the sea up the river.
proof fn joining_keeps_journey(smaller: Basin, larger: Basin, gap: Int, from: Int, to: Int) {
  require is_joined_over(smaller, larger, gap) and 0 <= from <= smaller.places.size
  decreases smaller.places.size - from
  claim is_same_journey(smaller, larger, gap, from, to)

  if from < smaller.places.size {
    joining_keeps_journey(smaller, larger, gap, smaller.downstream[from], to)
  }
}

// Where the place that's at `at` in `basin` is in `other`. The sea stays the sea.
pub spec fn counterpart(basin: Basin, other: Basin, at: Int) -> Int {
  if at < 0 or at >= basin.places.size { return other.places.size }
  other.places.find_where(place => place.id == basin.places[at].id) else other.places.size
}

// Each place of `basin` is in `other`, with its reach and all else just as it is.
pub spec fn is_within(basin: Basin, other: Basin) -> Bool {
  every at in 0..basin.places.size {
    there = counterpart(basin, other, at)
    0 <= there < other.places.size and identical(other.places[there], basin.places[at])
  }
}

// They have the same places and rain, though the places may be in another order.
pub spec fn has_same_places(basin: Basin, other: Basin) -> Bool {
  basin.places.size == other.places.size
    and basin.rainfall == other.rainfall
    and is_within(basin, other)
    and is_within(other, basin)
}

// The reach from `at` in `before` now ends at `to`, and nothing else has changed but the order.
pub spec fn is_led(after: Basin, before: Basin, at: Int, to: Int) -> Bool {
  has_same_places(before, after) and every from in 0..before.places.size {
    after.downstream[counterpart(before, after, from)]
      == counterpart(before, after, if from == at { to } else { before.downstream[from] })
  }
}

// A reach can end anywhere but at its own place or upstream, where the water would go in a circle.
pub fn Basin.can_lead(self, at: Int, to: Int) -> Bool {
  require 0 <= at < @places.size and 0 <= to <= @places.size
  claim result == not drains_to(self, to, at)

  @travel_time(to, at) is none
}

// Makes the reach from `at` end at `to`, which may be the sea. Water only runs down the list, so
// the whole branch moves to just before `to`.
pub fn Basin.lead(edit self, at: Int, to: Int) {
  require 0 <= at < @places.size and 0 <= to <= @places.size and @can_lead(at, to)
  claim is_led(self, old self, at, to)

  if @downstream[at] == to { return }
  order = @order_for_leading(at, to)
  ends = order.map(from => if from == at { to } else { @downstream[from] })
  @downstream = ends.map(end => order.find(end) else order.size)
  @places = order.map(from => @places[from])
}

fn Basin.order_for_leading(self, at: Int, to: Int) -> List<Int> {
  require 0 <= at < @places.size and 0 <= to <= @places.size
  claim result.size == @places.size
  claim every from in result { 0 <= from < @places.size }
  claim every from in 0..@places.size { result.has(from) }
  claim every later in 0..result.size {
    every earlier in 0..later { goes_before(self, at, to, result[earlier], result[later]) }
  }

  List
    .filled_by(@places.size, from => from)
    .sorted_by(from => (if @travel_time(from, at) is none { 2 * from } else { 2 * to - 1 }, from))
}

spec fn goes_before(basin: Basin, at: Int, to: Int, one: Int, other: Int) -> Bool {
  match (drains_to(basin, one, at), drains_to(basin, other, at)) {
    (true, false) => to <= other
    (false, true) => one < to
    else => one < other
  }
}

fn Basin.unused_id(self) -> Int {
  claim every place in @places { place.id != result }

  ids.unused(@places.map(place => place.id))
}
