import ./fixtures { Growth, fork, grown, mill, orchard, peak, port, spring, steady }
import ./place { Place, Reservoir }
import ./withdrawal { Withdrawal }

test "below a confluence, the water is a blend of both branches" {
  origins = Origins(River(fork(), []))
  expect origins.headwaters == [peak, spring]
  expect origins.divide(orchard, 0, 90) == [90, 0]
  expect origins.divide(mill, 0, 80) == [60, 20]
  expect origins.divide(port, 0, 40) == [30, 10]
}

test "a change in the blend travels at the water's pace" {
  basin = fork()
  pump = Withdrawal { id: 1, place_id: basin.places[spring].id, amount: 20, first: 4, last: 4 }
  origins = Origins(River(basin, [pump]))
  expect [4, 5, 6].map(month => origins.divide(port, month, 20)[1]) == [5, 0, 5]
}

test "a lake remembers whose water filled it" {
  var basin = Basin(Place { ..steady("Lake", :dam, 0), reservoir: Reservoir { capacity: 300 } })
  basin.add_branch(0, steady("East", :headwater, 100))
  basin.add_branch(1, steady("West", :headwater, 100))
  pump = Withdrawal { id: 1, place_id: basin.places[1].id, amount: 100 }
  origins = Origins(River(basin, [pump]))
  expect origins.divide(2, 0, 400) == [250, 150]
  expect origins.divide(2, 2, 400) == [316, 84]
}

test "water only comes from headwaters that are upstream" (
  growth: List<Growth>,
  month: calendar.Month,
) {
  river = River(grown(growth), [])
  origins = Origins(river)
  for at in 0..river.flows.size {
    for source, units in origins.divide(at, month, river.flow(at, month).supply.total()) {
      expect units == 0 or river.basin.travel_time(origins.headwaters[source], at) is not none
    }
  }
}
