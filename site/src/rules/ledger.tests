import ./basin { Basin }
import ./fixtures { Sketch, fork, hard_cases, peak, steady }
import ./model { Model, Turn }
import ./place { Place, Reservoir }
import ./withdrawal { Withdrawal }

test "a year's ledger has the figures worked out by hand, with a withdrawal in its last month" {
  basin = fork()
  pump = Withdrawal { id: 1, place_id: basin.places[peak].id, amount: 50, first: 11 }
  year = Ledger.through(River(basin, [pump]), 11)
  expect (year.opening, year.entered) == (90 + 2 * 60 + 40, 12 * 120)
  expect (year.used, year.withdrawn, year.lost) == (12 * 100, 50, 11 * 10 + 5)
  expect (year.stored, year.in_transit, year.to_sea) == (0, 45 + 2 * 60 + 40, 12 * 10)
}

test "a full lake counts as stored, and what it loses as lost" {
  var basin = fork()
  basin.add_below(peak, Place {
    ..steady("Lake", :dam, 0),
    reservoir: Reservoir { capacity: 200, evaporation: 2 },
  })

  january = Ledger.through(River(basin, []), 0)
  expect (january.stored, january.lost, january.to_sea) == (200, 10 + 4, 6)
}

test "the run begins with an empty river" {
  river = River(fork(), [])
  expect Ledger.for_month(river, -lead_in).opening == 0
}

fn expect_as_modeled(basin: Basin, withdrawals: [Withdrawal], last: Month) {
  account = Ledger.through(River(basin, withdrawals), last)
  plain = Model(basin, withdrawals)
  expect account.opening == plain.total(-1, -1, turn => turn.stored) + plain.in_transit(-1)
  expect account.entered == plain.total(0, last, turn => turn.entered)
  expect account.used == plain.total(0, last, turn => turn.used)
  expect account.withdrawn == plain.total(0, last, turn => turn.withdrawn)
  expect account.lost == plain.total(0, last, turn => turn.lost)
  expect account.stored == plain.total(last, last, turn => turn.stored)
  expect account.in_transit == plain.in_transit(last)
  expect account.to_sea == List.filled_by(last + 1, month => plain.to_sea(month)).sum()
}

test "every figure in the ledger matches a plain model" (sketch: Sketch, last: Month) {
  (basin, withdrawals) = sketch.build()
  expect_as_modeled(basin, withdrawals, last)
}

test "the ledger matches a plain model in a busy river and the largest ones" {
  last = each(0, 17, 35)
  for (basin, withdrawals) in hard_cases() { expect_as_modeled(basin, withdrawals, last) }
}
