// What leading a reach elsewhere can and can't do to the water. Nothing here runs: it's all proved,
// for every basin and set of withdrawals.
import ./basin { Basin, counterpart, drains_to, has_same_places, is_led }
import ./calendar { lead_in }
import ./causality { is_in_run }
import ./flow { Flow, is_shared_out }
import ./place { Place }
import ./river { River, arrivals, delivery, is_settled }

// They have the same places, each of which flows into the same one.
pub spec fn is_same_basin(basin: Basin, other: Basin) -> Bool {
  has_same_places(basin, other) and every at in 0..basin.places.size {
    other.downstream[counterpart(basin, other, at)]
      == counterpart(basin, other, basin.downstream[at])
  }
}

// A reach that was led away can always be led back, since its old end isn't upstream of it.
pub proof fn can_go_back(first: Basin, led: Basin, at: Int, to: Int) {
  require 0 <= at < first.places.size and is_led(led, first, at, to)

  spec old_end = counterpart(first, led, first.downstream[at])
  claim not drains_to(led, old_end, counterpart(first, led, at))

  stays_below(first, led, at, to, first.downstream[at])
}

// That brings back all of every place's water and shortfall, in every month.
pub proof fn going_back_restores(
  first: River,
  led: Basin,
  last: River,
  at: Int,
  to: Int,
  site: Int,
  step: Int,
) {
  require 0 <= at < first.basin.places.size and is_led(led, first.basin, at, to)
  require is_led(
    last.basin,
    led,
    counterpart(first.basin, led, at),
    counterpart(first.basin, led, first.basin.downstream[at]),
  )
  require identical(last.withdrawals, first.withdrawals) and is_in_run(first, site, step)

  spec there = counterpart(first.basin, last.basin, site)
  claim 0 <= there < last.flows.size and identical(last.flows[there][step], first.flows[site][step])

  is_as_it_was(first.basin, led, last.basin, at, to)
  order_is_unfelt(first, last, site, step)
}

// The order of the places makes no difference to the water, so nor does how a basin came to be.
pub proof fn order_is_unfelt(river: River, other: River, at: Int, step: Int) {
  require is_same_basin(river.basin, other.basin) and is_in_run(river, at, step)
  require identical(other.withdrawals, river.withdrawals)
  decreases at + step

  spec there = counterpart(river.basin, other.basin, at)
  claim identical(other.flows[there][step], river.flows[at][step])

  basin = river.basin

  // As much is carried over, and each place above delivers as much.
  if step > 0 { order_is_unfelt(river, other, at, step - 1) }
  prove every from in 0..at { delivers_alike(river, other, from, step) } by {
    delay = basin.places[from].reach.delay
    if step >= delay { order_is_unfelt(river, other, from, step - delay) }
  }

  arrives_alike(river, other, at, step, at)
  shares_alike(basin.places[at], step - lead_in, river.flows[at][step], other.flows[there][step])
}

proof fn shares_alike(place: Place, month: Int, one: Flow, other: Flow) {
  require -lead_in <= month < calendar.month_count
  require is_shared_out(place, month, one) and is_shared_out(place, month, other)
  require identical(other.supply, one.supply) and other.asked == one.asked
  claim identical(other, one)
}

spec fn delivers_alike(river: River, other: River, from: Int, step: Int) -> Bool {
  require is_same_basin(river.basin, other.basin) and 0 <= from < river.flows.size

  delivery(other.basin, other.flows, counterpart(river.basin, other.basin, from), step)
    == delivery(river.basin, river.flows, from, step)
}

// What the first `count` places of `other` deliver to `to`, leaving out those that aren't among the
// first `known` of `basin`.
spec fn arrivals_among(
  basin: Basin,
  other: River,
  to: Int,
  step: Int,
  known: Int,
  count: Int,
) -> Int {
  require count <= other.flows.size
  decreases count

  if count <= 0 { return 0 }
  from = count - 1
  is_counted = other.basin.downstream[from] == to and counterpart(other.basin, basin, from) < known
  part = if is_counted { delivery(other.basin, other.flows, from, step) } else { 0 }
  arrivals_among(basin, other, to, step, known, from) + part
}

// The same deliveries add up to as much in either order.
proof fn arrives_alike(river: River, other: River, at: Int, step: Int, known: Int) {
  require is_same_basin(river.basin, other.basin) and 0 <= known <= at < river.flows.size
  require every from in 0..at { delivers_alike(river, other, from, step) }
  decreases known

  spec there = counterpart(river.basin, other.basin, at)
  claim arrivals_among(river.basin, other, there, step, known, there)
    == arrivals(river.basin, river.flows, at, step, known)
  claim if known == at {
    arrivals(other.basin, other.flows, there, step, there)
      == arrivals(river.basin, river.flows, at, step, at)
  }

  if known > 0 {
    arrives_alike(river, other, at, step, known - 1)
    counts_one_more(river.basin, other, there, step, known - 1, there)
  }

  counts_none_or_all(river.basin, other, at, step, there)
}

proof fn counts_one_more(basin: Basin, other: River, to: Int, step: Int, next: Int, count: Int) {
  require has_same_places(basin, other.basin) and 0 <= next < basin.places.size
  require 0 <= count <= other.flows.size
  decreases count

  spec from = counterpart(basin, other.basin, next)
  spec is_counted = from < count and other.basin.downstream[from] == to
  claim arrivals_among(basin, other, to, step, next + 1, count)
    == arrivals_among(basin, other, to, step, next, count)
      + if is_counted { delivery(other.basin, other.flows, from, step) } else { 0 }

  if count > 0 { counts_one_more(basin, other, to, step, next, count - 1) }
}

// All that flows into a place comes before it, in either order.
proof fn counts_none_or_all(basin: Basin, other: River, at: Int, step: Int, count: Int) {
  require is_same_basin(basin, other.basin) and 0 <= at < basin.places.size
  require 0 <= count <= other.flows.size
  decreases count

  spec there = counterpart(basin, other.basin, at)
  claim arrivals_among(basin, other, there, step, 0, count) == 0
  claim arrivals_among(basin, other, there, step, at, count)
    == arrivals(other.basin, other.flows, there, step, count)

  if count > 0 { counts_none_or_all(basin, other, at, step, count - 1) }
}

proof fn is_as_it_was(first: Basin, led: Basin, last: Basin, at: Int, to: Int) {
  require 0 <= at < first.places.size and is_led(led, first, at, to)
  require is_led(
    last,
    led,
    counterpart(first, led, at),
    counterpart(first, led, first.downstream[at]),
  )
  claim is_same_basin(first, last)
}

// What came after a place in the list has the same way to the sea, which doesn't pass that place.
proof fn stays_below(first: Basin, led: Basin, at: Int, to: Int, from: Int) {
  require 0 <= at < from <= first.places.size and is_led(led, first, at, to)
  decreases first.places.size - from
  claim not drains_to(led, counterpart(first, led, from), counterpart(first, led, at))

  if from < first.places.size { stays_below(first, led, at, to, first.downstream[from]) }
}
