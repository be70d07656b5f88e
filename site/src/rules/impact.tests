import ./fixtures { Growth, Sketch, fork, grown, hard_cases, mill, orchard, peak, port, spring }
import ./model { Model }

test "a withdrawal at the orchard is felt at the mill and then at the port" {
  basin = fork()
  pump = Withdrawal { id: 1, place_id: basin.places[orchard].id, amount: 45, first: 3, last: 4 }
  impact = Impact(basin, [pump])
  expect impact.losses(mill) == [Loss { month: 5, units: 5 }, Loss { month: 6, units: 5 }]
  expect impact.losses(port) == [Loss { month: 6, units: 30 }, Loss { month: 7, units: 30 }]
  expect [peak, orchard, spring].all(at => impact.losses(at).is_empty())
  expect [4, 5, 6, 7].map(month => impact.missing(mill, month)) == [0, 45, 45, 0]
  expect impact.wait(port) == Wait { from: 3, until: 6 }
  expect impact.wait(spring) is none
}

test "a seasonal withdrawal can't be felt until its season has begun" {
  basin = fork()
  pump = Withdrawal { id: 1, place_id: basin.places[orchard].id, amount: 5, season: :summer }
  impact = Impact(basin, [pump])
  expect impact.wait(mill) == Wait { from: 3, until: 5 }
  expect List.filled_by(6, month => impact.missing(mill, month)) == [0, 0, 0, 0, 0, 5]
}

test "a withdrawal that's off, for nothing or never in season changes nothing" {
  basin = fork()
  pump = Withdrawal { id: 1, place_id: basin.places[peak].id, amount: 50 }
  idle = each(
    Withdrawal { ..pump, is_on: false },
    Withdrawal { ..pump, amount: 0 },
    Withdrawal { ..pump, last: 2, season: :summer },
  )

  impact = Impact(basin, [idle])
  expect impact.after.flows == impact.before.flows
  expect impact.wait(port) is none
}

test "nothing changes before the earliest month that's reported" (
  growth: List<Growth>,
  wishes: List<Withdrawal>,
) {
  basin = grown(growth)
  count = basin.places.size
  impact = Impact(basin, wishes.map(wish => Withdrawal {
    ..wish,
    place_id: basin.places[wish.place_id.floor_mod(count)].id,
  }))

  for at in 0..count {
    for month in 0..min(impact.wait(at)?.until else 36, 36) {
      expect impact.before.flow(at, month) == impact.after.flow(at, month)
    }
  }
}

fn expect_as_modeled(basin: Basin, withdrawals: [Withdrawal]) {
  impact = Impact(basin, withdrawals)
  (before, after) = (Model(basin, []), Model(basin, withdrawals))
  for at in 0..basin.places.size {
    var losses = List<Loss>()
    for month in 0..model.end {
      units = after.turn(at, month).short - before.turn(at, month).short
      if units != 0 { losses.push(Loss { month, units }) }
    }

    expect impact.losses(at) == losses
  }
}

test "the losses match a plain model" (sketch: Sketch) {
  (basin, withdrawals) = sketch.build()
  expect_as_modeled(basin, withdrawals)
}

test "those of a busy river and the largest ones match it too" {
  for (basin, withdrawals) in hard_cases() { expect_as_modeled(basin, withdrawals) }
}
