import ./basin { Basin }
import ./fixtures { Growth, fork, grown, orchard, peak, steady }
import ./place { Place, Reservoir }
import ./withdrawal { Withdrawal }

test "each place takes its share of the peak's water" {
  fate = follow(River(fork(), []), peak, 0)
  expect fate.stops.map(stop => stop.used) == [0, 30, 30, 23]
  expect (fate.lost, fate.remaining, fate.to_sea) == (10, 0, 7)
}

test "a withdrawal only takes the water that passes while it runs" {
  basin = fork()
  pump = Withdrawal { id: 1, place_id: basin.places[orchard].id, amount: 25, first: 6, last: 6 }
  river = River(basin, [pump])
  expect [4, 5, 6].map(month => follow(river, peak, month).stops[1].withdrawn) == [0, 25, 0]
}

test "water that sets out late is still on its way when the calendar ends" {
  fate = follow(River(fork(), []), peak, 34)
  expect (fate.stops[1].used, fate.lost, fate.remaining, fate.to_sea) == (30, 10, 60, 0)
}

test "a lake lets the water go a little at a time" {
  var basin = Basin(Place { ..steady("Lake", :dam, 0), reservoir: Reservoir { capacity: 80 } })
  basin.add_branch(0, steady("Peak", :headwater, 80))
  expect [35, 34, 33].map(month => follow(River(basin, []), 0, month).remaining) == [40, 20, 10]
}

test "no place is said to take more of the water than it took in all" (
  growth: List<Growth>,
  month: Month,
) {
  river = River(grown(growth), [])
  for from in 0..river.flows.size {
    fate = follow(river, from, month)
    expect fate.stops[0].used == river.flow(from, month).used
    for stop in fate.stops {
      expect stop.used <= river.flows[stop.at][calendar.lead_in + month..].sum(flow => flow.used)
    }
  }
}
