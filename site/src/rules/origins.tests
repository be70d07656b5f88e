import ./fixtures { Sketch, fork, hard_cases, mill, orchard, peak, port, spring, steady }
import ./model { Model, is_rounding_of }
import ./place { Place, Reservoir }
import ./withdrawal { Withdrawal }

test "below a confluence, the water is a blend of both branches" {
  origins = Origins(River(fork(), []))
  expect origins.headwaters == [peak, spring]
  expect origins.divide(orchard, 0, 90) == [90, 0]
  expect origins.divide(mill, 0, 80) == [60, 20]
  expect origins.divide(port, 0, 40) == [30, 10]
}

test "a change in the blend travels at the water's pace" {
  basin = fork()
  pump = Withdrawal { id: 1, place_id: basin.places[spring].id, amount: 20, first: 4, last: 4 }
  origins = Origins(River(basin, [pump]))
  expect [4, 5, 6].map(month => origins.divide(port, month, 20)[1]) == [5, 0, 5]
}

test "a lake remembers whose water filled it" {
  var basin = Basin(Place { ..steady("Lake", :dam, 0), reservoir: Reservoir { capacity: 300 } })
  basin.add_branch(0, steady("East", :headwater, 100))
  basin.add_branch(1, steady("West", :headwater, 100))
  pump = Withdrawal { id: 1, place_id: basin.places[1].id, amount: 100 }
  origins = Origins(River(basin, [pump]))
  expect origins.divide(2, 0, 400) == [250, 150]
  expect origins.divide(2, 2, 400) == [316, 84]
}

test "water only comes from headwaters that are upstream" (sketch: Sketch, month: calendar.Month) {
  (basin, withdrawals) = sketch.build()
  river = River(basin, withdrawals)
  origins = Origins(river)
  for at in 0..river.flows.size {
    for source, units in origins.divide(at, month, river.flow(at, month).supply.total()) {
      expect units == 0 or river.basin.travel_time(origins.headwaters[source], at) is not none
    }
  }
}

// How many of the units at each place, in each month, entered at `source`. It posts amounts of that
// one water down the river, where Origins has each place gather fractions from above.
fn water_from(basin: Basin, plain: Model, source: Int) -> Map<(Int, Int), F64> {
  var found = Map<(Int, Int), F64>()
  for month in model.start..model.end {
    found.get_or_insert((source, month), 0.0) += F64(plain.turn(source, month).entered)
    for at, place in basin.places {
      here = found.get((at, month)) else 0.0
      if here == 0.0 { continue }
      turn = plain.turn(at, month)
      next = (basin.downstream[at], month + place.reach.delay)
      found.get_or_insert(next, 0.0) += here * F64(turn.sent) / F64(turn.had)
      found.get_or_insert((at, month + 1), 0.0) += here * F64(turn.stored) / F64(turn.had)
    }
  }

  found
}

fn expect_as_modeled(basin: Basin, withdrawals: [Withdrawal]) {
  (origins, plain) = (Origins(River(basin, withdrawals)), Model(basin, withdrawals))
  ids = basin.places.filter(place => place.kind == :headwater).map(place => place.id)
  expect origins.headwaters.map(at => basin.places[at].id) == ids.sorted()

  waters = origins.headwaters.map(source => water_from(basin, plain, source))
  for at in 0..basin.places.size {
    // The map shows places upstream in months before the calendar opens.
    for month in -12..model.end {
      turn = plain.turn(at, month)
      exact = waters.map(water => water.get((at, month)) else 0.0)
      expect is_rounding_of(origins.divide(at, month, turn.had), exact)

      sent = exact.map(units => units * F64(turn.sent) / F64(max(turn.had, 1)))
      expect is_rounding_of(origins.divide(at, month, turn.sent), sent)
    }
  }
}

test "each headwater's share matches a plain model" (sketch: Sketch) {
  (basin, withdrawals) = sketch.build()
  expect_as_modeled(basin, withdrawals)
}

test "each headwater's share matches a plain model in a busy river and the largest ones" {
  for (basin, withdrawals) in hard_cases() { expect_as_modeled(basin, withdrawals) }
}
