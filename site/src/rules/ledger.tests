import ./fixtures { fork, peak, steady }
import ./place { Place, Reservoir }
import ./withdrawal { Withdrawal }

test "a year of the fork, with a withdrawal in its last month" {
  basin = fork()
  pump = Withdrawal { id: 1, place_id: basin.places[peak].id, amount: 50, first: 11 }
  year = Ledger.through(River(basin, [pump]), 11)
  expect (year.opening, year.entered) == (90 + 2 * 60 + 40, 12 * 120)
  expect (year.used, year.withdrawn, year.lost) == (12 * 100, 50, 11 * 10 + 5)
  expect (year.stored, year.in_transit, year.to_sea) == (0, 45 + 2 * 60 + 40, 12 * 10)
}

test "a full lake counts as stored, and what it loses as lost" {
  var basin = fork()
  basin.add_below(peak, Place {
    ..steady("Lake", :dam, 0),
    reservoir: Reservoir { capacity: 200, evaporation: 2 },
  })

  january = Ledger.through(River(basin, []), 0)
  expect (january.stored, january.lost, january.to_sea) == (200, 10 + 4, 6)
}

test "the run begins with an empty river" {
  river = River(fork(), [])
  expect Ledger.for_month(river, -lead_in).opening == 0
}
