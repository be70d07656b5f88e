import ./basin { Basin }
import ./fixtures { Sketch, fork, hard_cases, mill, orchard, port, placed_in }
import ./model { Model }

// The mill's withdrawal had 40 a month. The orchard's last two months are still on their way to the
// mill as 2029 ends, and the mill had nothing to send on in any case.
test "a withdrawal costs the places and the withdrawals below it, even older ones" {
  basin = fork()
  river = River(basin, [
    Withdrawal { id: 2, place_id: basin.places[orchard].id, amount: 45 },
    Withdrawal { id: 1, place_id: basin.places[mill].id, amount: 50 },
  ])

  expect Cost.of(river, 0) == Cost {
    places: [0, 0, 0, 5 * 34, 0],
    withdrawals: [0, 40 * 34],
    drawdown: Drawdown { stored: 0, in_transit: 90 },
  }

  expect Cost.of(river, 1) == Cost {
    places: [0, 0, 0, 0, 2 * 30],
    withdrawals: [0, 0],
    drawdown: Drawdown { stored: 0, in_transit: 0 },
  }
}

fn expect_as_modeled(basin: Basin, withdrawals: [Withdrawal], index: Int) {
  var others: List<Withdrawal> = withdrawals
  own = others.remove(index)
  (on, off) = (Model(basin, withdrawals), Model(basin, others))
  (months, last) = (List.filled_by(model.end, month => month), model.end - 1)
  expect Cost.of(River(basin, withdrawals), index) == Cost {
    places: List.filled_by(basin.places.size, at => {
      months.sum(month => on.turn(at, month).short - off.turn(at, month).short)
    }),
    withdrawals: withdrawals.map(each => {
      if each.id == own.id { return 0 }
      months.sum(month => off.got(each.id, month) - on.got(each.id, month))
    }),
    drawdown: Drawdown {
      stored: off.total(last, last, turn => turn.stored)
        - on.total(last, last, turn => turn.stored),
      in_transit: off.in_transit(last) - on.in_transit(last),
    },
  }
}

test "a withdrawal's cost matches a plain model" (sketch: Sketch, pick: u8) {
  (basin, withdrawals) = sketch.build()
  if withdrawals.is_empty() { return }
  expect_as_modeled(basin, withdrawals, Int(pick) % withdrawals.size)
}

test "each withdrawal's cost matches a plain model in a busy river and the largest ones" {
  for (basin, withdrawals) in hard_cases() {
    for index in 0..withdrawals.size { expect_as_modeled(basin, withdrawals, index) }
  }
}
