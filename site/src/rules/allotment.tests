import ./basin { Basin }
import ./fixtures { Sketch, fork, hard_cases, orchard }
import ./ledger { Ledger }
import ./model { Model }
import ./withdrawal { Withdrawal }

// The orchard has 60 to spare.
test "the last withdrawal in the list is served first, whatever its id" {
  basin = fork()
  pump = Withdrawal { id: 0, place_id: basin.places[orchard].id, amount: 25 }
  river = River(basin, [2, 9, 4, 1].map(id => Withdrawal { ..pump, id }))
  expect Allotments(river).months[0] == [0, 10, 25, 25]
}

fn expect_as_modeled(basin: Basin, withdrawals: [Withdrawal]) {
  (river, plain) = (River(basin, withdrawals), Model(basin, withdrawals))
  got = Allotments(river)
  for month in 0..model.end {
    expect got.months[month] == withdrawals.map(each => plain.got(each.id, month))
  }

  expect List.filled_by(withdrawals.size, index => got.total(index)).sum()
    == Ledger.through(river, model.end - 1).withdrawn
}

test "what each withdrawal gets matches a plain model, and adds up to the balance's" (
  sketch: Sketch,
) {
  (basin, withdrawals) = sketch.build()
  expect_as_modeled(basin, withdrawals)
}

test "what each withdrawal gets matches a plain model in a busy river and the largest ones" {
  for (basin, withdrawals) in hard_cases() { expect_as_modeled(basin, withdrawals) }
}
