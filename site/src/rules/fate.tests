import ./basin { Basin }
import ./fixtures { Sketch, fork, hard_cases, orchard, peak, steady }
import ./model { Model, is_rounding_of }
import ./place { Place, Reservoir }
import ./withdrawal { Withdrawal }

test "each place takes its share of the peak's water" {
  fate = follow(River(fork(), []), peak, 0)
  expect fate.stops.map(stop => stop.used) == [0, 30, 30, 23]
  expect (fate.lost, fate.remaining, fate.to_sea) == (10, 0, 7)
}

test "a withdrawal only takes the water that passes while it runs" {
  basin = fork()
  pump = Withdrawal { id: 1, place_id: basin.places[orchard].id, amount: 25, first: 6, last: 6 }
  river = River(basin, [pump])
  expect [4, 5, 6].map(month => follow(river, peak, month).stops[1].withdrawn) == [0, 25, 0]
}

test "water that sets out late is still on its way when the calendar ends" {
  fate = follow(River(fork(), []), peak, 34)
  expect (fate.stops[1].used, fate.lost, fate.remaining, fate.to_sea) == (30, 10, 60, 0)
}

test "a lake lets the water go a little at a time" {
  var basin = Basin(Place { ..steady("Lake", :dam, 0), reservoir: Reservoir { capacity: 80 } })
  basin.add_branch(0, steady("Peak", :headwater, 80))
  expect [35, 34, 33].map(month => follow(River(basin, []), 0, month).remaining) == [40, 20, 10]
}

test "no place is said to take more of the water than it took in all" (
  sketch: Sketch,
  month: Month,
) {
  (basin, withdrawals) = sketch.build()
  river = River(basin, withdrawals)
  for from in 0..river.flows.size {
    fate = follow(river, from, month)
    expect fate.stops[0].used == river.flow(from, month).used
    for stop in fate.stops {
      later = river.flows[stop.at][calendar.lead_in + month..]
      expect stop.used <= later.sum(flow => flow.used)
      expect stop.withdrawn <= later.sum(flow => flow.withdrawn)
    }
  }
}

// The ends that a drop can come to are numbered. These are followed by two for each place.
const evaporates = 0
const stays = 1
const gets_to_sea = 2

fn used_at(at: Int) -> Int { 3 + 2 * at }

fn withdrawn_at(at: Int) -> Int { 4 + 2 * at }

// How many of the units at each place, in each month, come to each end. It works back from the sea
// and the last month, where `follow` goes forward.
fn endings(basin: Basin, plain: Model) -> Map<(Int, Int), List<F64>> {
  sea = basin.places.size
  var known = Map<(Int, Int), List<F64>>()
  for month in reverse 0..model.end {
    for at, place in reverse basin.places {
      turn = plain.turn(at, month)
      var ends = List.filled(used_at(sea), 0.0)
      ends[evaporates] = F64(turn.lost)
      ends[used_at(at)] = F64(turn.used)
      ends[withdrawn_at(at)] = F64(turn.withdrawn)

      moves = [
        (turn.stored, at, month + 1),
        (turn.sent, basin.downstream[at], month + place.reach.delay),
      ]
      for (units, to, when) in moves {
        if when >= model.end {
          ends[stays] += F64(units)
        } else if to == sea {
          ends[gets_to_sea] += F64(units)
        } else if units > 0 {
          part = F64(units) / F64(plain.turn(to, when).had)
          onward = known.get((to, when)) else panic("it's later or further down")
          for i, each in onward { ends[i] += part * each }
        }
      }

      known[(at, month)] = ends
    }
  }

  known
}

fn expect_as_modeled(basin: Basin, withdrawals: [Withdrawal]) {
  river = River(basin, withdrawals)
  for key, exact in endings(basin, Model(basin, withdrawals)) {
    (from, month) = key
    fate = follow(river, from, month)
    var units = List.filled(exact.size, 0)
    (units[evaporates], units[stays], units[gets_to_sea]) = (fate.lost, fate.remaining, fate.to_sea)
    for stop in fate.stops {
      units[used_at(stop.at)] += stop.used
      units[withdrawn_at(stop.at)] += stop.withdrawn
    }

    expect is_rounding_of(units, exact)
  }
}

test "each destination's share matches a plain model" (sketch: Sketch) {
  (basin, withdrawals) = sketch.build()
  expect_as_modeled(basin, withdrawals)
}

test "each destination's share matches a plain model in a busy river and the largest ones" {
  for (basin, withdrawals) in hard_cases() { expect_as_modeled(basin, withdrawals) }
}
