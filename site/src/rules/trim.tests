import ./basin { Basin }
import ./fixtures { Sketch, busy, placed_in }
import ./model { Model }
import ./sample

// Whether anyone else could tell the two runs apart.
fn is_felt(basin: Basin, others: [Withdrawal], on: Model, off: Model) -> Bool {
  last = model.end - 1
  for month in 0..model.end {
    for at in 0..basin.places.size {
      if on.turn(at, month).short != off.turn(at, month).short { return true }
    }

    if others.any(each => on.got(each.id, month) != off.got(each.id, month)) { return true }
  }

  on.total(last, last, turn => turn.stored) != off.total(last, last, turn => turn.stored)
    or on.in_transit(last) != off.in_transit(last)
}

// By the plain model, a trimmed withdrawal gets all that it asks for and nobody else feels it, but
// one more unit would be felt or not be had. That unit is tried in the `months` given, both as the
// trim judged it and beside the later months' limits.
fn expect_well_trimmed(basin: Basin, withdrawals: [Withdrawal], index: Int, months: [Month]) {
  own = trimmed(River(basin, withdrawals), index)
  expect own == Withdrawal { ..withdrawals[index], limits: own.limits }

  (newer, older) = (withdrawals[..index], withdrawals[index + 1..])
  (on, off) = (Model(basin, newer + [own] + older), Model(basin, newer + older))
  expect not is_felt(basin, newer + older, on, off)
  for month, limit in own.limits {
    expect (limit is not none) == model.is_due(own, month)
    expect on.got(own.id, month) == (limit else 0)
  }

  for month in months {
    limit = own.limits[month] else continue
    if limit == own.amount { continue }
    var greedy = copy own
    greedy.limits[month] = limit + 1
    var stopping = copy greedy
    for later in month + 1..model.end { stopping.limits[later] = 0 }
    for tried in [greedy, stopping] {
      more = Model(basin, newer + [tried] + older)
      expect more.got(own.id, month) <= limit or is_felt(basin, newer + older, more, off)
    }
  }
}

test "a trim takes all the spare water and no more, in any basin" (
  sketch: Sketch,
  pick: u8,
  month: Month,
) {
  (basin, withdrawals) = sketch.build()
  if withdrawals.is_empty() { return }
  index = Int(pick) % withdrawals.size
  if withdrawals[index].is_on { expect_well_trimmed(basin, withdrawals, index, [month]) }
}

// Generated basins seldom have water that's only just enough, as the sample does.
test "a trim takes just the spare water in the sample, among older and newer withdrawals" (
  sites: [u8; 3],
  amounts: [u8; 3],
  month: Month,
) {
  basin = sample.basin()
  withdrawals = placed_in(basin, List.filled_by(3, i => Withdrawal {
    id: 0,
    place_id: sites[i],
    amount: amounts[i],
  }))

  expect_well_trimmed(basin, withdrawals, 1, [month])
}

test "a trim takes just the spare water in every month of a busy river" {
  (basin, withdrawals) = busy()
  expect_well_trimmed(basin, withdrawals, each(0, 1, 2, 3, 5), List.filled_by(36, month => month))
}
