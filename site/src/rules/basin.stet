// The places of a basin, and which flows into which. A place is known here by its position. The
// questions come first, and then the edits. What their claims mean is in basin_specs.stet.
import json { Json }
import ./calendar
import ./ids
import ./place { Place, is_joining_of, longest_delay }

part basin_specs

pub const most_rainfall = 200

// A year's inflow, as a percentage of an ordinary year's.
pub type Rainfall = Int where 0 <= it <= most_rainfall
pub type Years = [Rainfall; calendar.year_count]

pub type Basin {
  pub readonly places: List<Place>,
  // Where each place's water goes next. The position after the last place is the sea.
  pub readonly downstream: List<Int>,
  pub rainfall: Years = [100, 100, 100],
}
  claim @places.size > 0 and @downstream.size == @places.size
  // Water only runs downhill, so it never goes in a circle, and every place drains to the sea.
  claim every at in 0..@downstream.size { at < @downstream[at] <= @places.size }
  // allow(slow-guard): the page refuses a large file before it reads one.
  claim every at in 0..@places.size {
    every other in 0..at { @places[other].id != @places[at].id }
  }

pub Basin is Json

// A basin whose only place is on the coast.
pub fn Basin.new(take mouth: Place) -> Basin { Basin { places: [mouth], downstream: [1] } }

pub fn Basin.sea(self) -> Int { @places.size }

pub fn Basin.find(self, id: Int) -> Int? {
  at = try @places.find_where(place => place.id == id)
  at
}

// The place that `at` flows into, or none if that's the sea.
pub fn Basin.place_below(self, at: Int) -> read Place? { @places.get(@downstream[at]) }

// The places that flow straight into `at`, which may be the sea.
pub fn Basin.upstream(self, at: Int) -> List<Int> {
  List.filled_by(@places.size, from => from).filter(from => @downstream[from] == at)
}

// The places that water passes on its way to the sea, beginning with `from`.
pub fn Basin.course(self, from: Int) -> List<Int> {
  require 0 <= from <= @places.size
  claim is_course(self, from, result)

  var course = List<Int>(), at = from
  while at < @sea() {
    course.push(at)
    at = @downstream[at]
  }

  course
}

// How many months water takes from one place to another, or none if it never gets there.
pub fn Basin.travel_time(self, from: Int, to: Int) -> Int? {
  require 0 <= from <= @places.size and 0 <= to <= @places.size
  claim (result is not none) == drains_to(self, from, to)
  claim if result is some(taken) { taken == months_to_sea(self, from) - months_to_sea(self, to) }

  var at = from, months = 0
  while at < to {
    months += @places[at].reach.delay
    at = @downstream[at]
  }

  if at == to { months } else { none }
}

pub fn Basin.time_to_sea(self, from: Int) -> Int {
  @travel_time(from, @sea()) else panic("every place drains to the sea")
}

// The water that enters the basin at a place. The years before the calendar are ordinary ones.
pub fn Basin.inflow(self, at: Int, month: Int) -> Int {
  require 0 <= at < @places.size
  claim never panics

  rainfall = if 0 <= month < calendar.month_count { @rainfall[month / 12] } else { 100 }
  @places[at].inflow(month) * rainfall / 100
}

// A place whose reach would take too long if `at` were removed.
pub fn Basin.overstretched_without(self, at: Int) -> Int? {
  require 0 <= at < @places.size
  claim if result is some(from) { is_overstretched(self, from, at) }
  claim if result is none {
    every from in 0..@places.size { not is_overstretched(self, from, at) }
  }

  room = longest_delay - @places[at].reach.delay
  try @upstream(at).first_where(from => @places[from].reach.delay > room)
}

// A reach can end anywhere but at its own place or upstream, where the water would go in a circle.
pub fn Basin.can_lead(self, at: Int, to: Int) -> Bool {
  require 0 <= at < @places.size and 0 <= to <= @places.size
  claim result == not drains_to(self, to, at)

  @travel_time(to, at) is none
}

// The edits

// Changes everything about a place but its id.
pub fn Basin.set_place(edit self, at: Int, take place: Place) {
  @places[at] = Place { ..place, id: @places[at].id }
}

// Adds a new branch that joins the river at `at`, and returns its position. It gets a fresh id.
pub fn Basin.add_branch(edit self, at: Int, take place: Place) -> ignorable Int {
  require 0 <= at < @places.size
  claim is_without(old self, self, result)
    and identical(@places[result], Place { ..place, id: @places[result].id })
  claim @downstream[result] == moved(at, result) and not @downstream.has(result)

  id = @unused_id()
  @downstream = @downstream.map(next => if next >= at { next + 1 } else { next })
  @downstream.insert(at, at + 1)
  @places.insert(at, Place { ..place, id })
  at
}

// Adds a place between `at` and the next one down, and returns its position. It gets a fresh id.
pub fn Basin.add_below(edit self, at: Int, take place: Place) -> ignorable Int {
  require 0 <= at < @places.size
  claim is_without(old self, self, result)
    and identical(@places[result], Place { ..place, id: @places[result].id })
  claim every from, next in @downstream { (next == result) == (from == moved(at, result)) }

  id = @unused_id()
  @downstream = @downstream.map(next => if next > at { next + 1 } else { next })
  @downstream.insert(at, at + 1)
  @places.insert(at + 1, Place { ..place, id })
  at + 1
}

// Removes a place. Each reach that flowed into it takes over its reach, down to the next place.
pub fn Basin.remove(edit self, at: Int) {
  require 0 <= at < @places.size and @places.size > 1 and @overstretched_without(at) is none
  claim is_joined_over(self, old self, at)
  claim has_same_journeys(self, old self, at)

  spec larger = self
  onward = @places[at].reach
  for from in 0..at {
    if @downstream[from] == at {
      @places[from].reach = @places[from].reach.followed_by(onward)
    }
  }

  below = @downstream[at]
  @downstream = @downstream.map(next => if next == at {
    below - 1
  } else if next > at {
    next - 1
  } else {
    next
  })

  _ = @downstream.remove(at)
  _ = @places.remove(at)

  prove every from in 0..=@places.size {
    every to in 0..=@places.size { is_same_journey(self, larger, at, from, to) }
  } by {
    joining_keeps_journey(self, larger, at, from, to)
  }
}

// Makes the reach from `at` end at `to`, which may be the sea. Water only runs down the list, so
// the whole branch moves to just before `to`.
pub fn Basin.lead(edit self, at: Int, to: Int) {
  require 0 <= at < @places.size and 0 <= to <= @places.size and @can_lead(at, to)
  claim is_led(self, old self, at, to)

  if @downstream[at] == to { return }
  order = @order_for_leading(at, to)
  ends = order.map(from => if from == at { to } else { @downstream[from] })
  @downstream = ends.map(end => order.find(end) else order.size)
  @places = order.map(from => @places[from])
}

// The positions in their new order: the other places that are before `to`, then the branch that
// drains through `at`, and then the rest. Each group keeps the order that it had.
fn Basin.order_for_leading(self, at: Int, to: Int) -> List<Int> {
  require 0 <= at < @places.size and 0 <= to <= @places.size
  claim result.size == @places.size
  claim every from in result { 0 <= from < @places.size }
  claim every from in 0..@places.size { result.has(from) }
  claim every later in 0..result.size {
    every earlier in 0..later { goes_before(self, at, to, result[earlier], result[later]) }
  }

  (ahead, branch, rest) = (0, 1, 2)
  List.filled_by(@places.size, from => from).sorted_by(from => {
    is_in_branch = @travel_time(from, at) is not none
    group = if is_in_branch { branch } else if from < to { ahead } else { rest }
    (group, from)
  })
}

fn Basin.unused_id(self) -> Int {
  claim every place in @places { place.id != result }

  ids.unused(@places.map(place => place.id))
}
