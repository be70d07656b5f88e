import ./fixtures { Growth, Sketch, fork, grown, hard_cases, mill, orchard, peak, port, spring }
import ./model { Model, Turn }

test "a withdrawal at the orchard is felt at the mill and then at the port" {
  basin = fork()
  pump = Withdrawal { id: 1, place_id: basin.places[orchard].id, amount: 45, first: 3, last: 4 }
  impact = Impact(basin, [pump])
  expect impact.losses(mill) == [Loss { month: 5, units: 5 }, Loss { month: 6, units: 5 }]
  expect impact.losses(port) == [Loss { month: 6, units: 30 }, Loss { month: 7, units: 30 }]
  expect [peak, orchard, spring].all(at => impact.losses(at).is_empty())
  expect [4, 5, 6, 7].map(month => impact.missing(mill, month)) == [0, 45, 45, 0]
  expect impact.wait(port) == Wait { from: 3, until: 6 }
  expect impact.wait(spring) is none
}

test "a seasonal withdrawal can't be felt until its season has begun" {
  basin = fork()
  pump = Withdrawal { id: 1, place_id: basin.places[orchard].id, amount: 5, season: :summer }
  impact = Impact(basin, [pump])
  expect impact.wait(mill) == Wait { from: 3, until: 5 }
  expect List.filled_by(6, month => impact.missing(mill, month)) == [0, 0, 0, 0, 0, 5]
}

test "a later withdrawal that's nearer ends the wait sooner" {
  basin = fork()
  far = Withdrawal { id: 1, place_id: basin.places[peak].id, amount: 20, first: 1 }
  near = Withdrawal { id: 2, place_id: basin.places[spring].id, amount: 5, first: 2 }
  impact = Impact(basin, [far, near])
  expect impact.wait(port) == Wait { from: 1, until: 3 }
  expect List.filled_by(6, month => impact.condition(port, month))
    == [:untouched, :too_early, :too_early, :lower, :lower, :harmed]
}

test "a withdrawal that's off, for nothing or never in season changes nothing" {
  basin = fork()
  pump = Withdrawal { id: 1, place_id: basin.places[peak].id, amount: 50 }
  idle = each(
    Withdrawal { ..pump, is_on: false },
    Withdrawal { ..pump, amount: 0 },
    Withdrawal { ..pump, last: 2, season: :summer },
  )

  impact = Impact(basin, [idle])
  expect impact.after.flows == impact.before.flows
  expect impact.wait(port) is none
}

test "nothing changes at a place before the month in which its wait is said to end" (
  growth: List<Growth>,
  wishes: List<Withdrawal>,
) {
  basin = grown(growth)
  count = basin.places.size
  impact = Impact(basin, wishes.map(wish => Withdrawal {
    ..wish,
    place_id: basin.places[wish.place_id.floor_mod(count)].id,
  }))

  for at in 0..count {
    for month in 0..min(impact.wait(at)?.until else 36, 36) {
      expect impact.before.flow(at, month) == impact.after.flow(at, month)
    }
  }
}

const no_month = 9999

// Floats a cork down the river from every place and month in which water is asked for. Returns when
// the first that's bound for each place sets out, and when the first gets there.
fn first_news(basin: Basin, plain: Model) -> (List<Int>, List<Int>) {
  count = basin.places.size
  var begun = List.filled(count, no_month), reached = List.filled(count, no_month)
  for from in 0..count {
    for start in 0..model.end {
      if plain.turn(from, start).asked == 0 { continue }
      var at = from, month = start
      while at < count {
        begun[at] = min(begun[at], start)
        reached[at] = min(reached[at], month)
        month += basin.places[at].reach.delay
        at = basin.downstream[at]
      }
    }
  }

  (begun, reached)
}

fn condition_of(was: Turn, now: Turn, is_waiting: Bool) -> Condition {
  if now.short > 0 {
    return if now.short == was.short { :short } else { :harmed }
  }

  if Turn { ..now, asked: 0 } != was { return :lower }
  if is_waiting { :too_early } else { :untouched }
}

fn expect_as_modeled(basin: Basin, withdrawals: [Withdrawal]) {
  impact = Impact(basin, withdrawals)
  (before, after) = (Model(basin, []), Model(basin, withdrawals))
  (begun, reached) = first_news(basin, after)
  for at in 0..basin.places.size {
    var losses = List<Loss>()
    for month in 0..model.end {
      (was, now) = (before.turn(at, month), after.turn(at, month))
      if now.short != was.short { losses.push(Loss { month, units: now.short - was.short }) }

      is_waiting = begun[at] <= month < reached[at]
      expect impact.condition(at, month) == condition_of(was, now, is_waiting)
    }

    expect impact.losses(at) == losses
    wait = impact.wait(at) else Wait { from: no_month, until: no_month }
    expect wait == Wait { from: begun[at], until: reached[at] }
  }
}

test "the losses, waits and conditions match a plain model" (sketch: Sketch) {
  (basin, withdrawals) = sketch.build()
  expect_as_modeled(basin, withdrawals)
}

test "the losses, waits and conditions match a plain model in a busy river and the largest ones" {
  for (basin, withdrawals) in hard_cases() { expect_as_modeled(basin, withdrawals) }
}
