import ./fixtures { Sketch, fork, hard_cases, mill, orchard, peak, port, spring, steady }
import ./model { Model, Turn }
import ./place { Place, Reservoir }

test "the river is already running when the calendar opens" {
  river = River(fork(), [])
  expect [orchard, mill, port].map(at => river.flow(at, 0).supply.arrived) == [90, 80, 40]
  expect river.to_sea(0) == 10
}

test "one month's withdrawal passes down the river as a single gap" {
  basin = fork()
  pump = Withdrawal { id: 1, place_id: basin.places[peak].id, amount: 50, first: 5, last: 5 }
  river = River(basin, [pump])
  for month in 0..calendar.month_count {
    expect river.flow(orchard, month).supply.arrived == if month == 6 { 45 } else { 90 }
    expect river.flow(mill, month).shortfall() == if month == 8 { 5 } else { 0 }
    expect river.flow(port, month).shortfall() == if month == 9 { 30 } else { 0 }
    expect river.flow(spring, month).sent == 20
  }
}

fn expect_as_modeled(basin: Basin, withdrawals: [Withdrawal]) {
  (river, plain) = (River(basin, withdrawals), Model(basin, withdrawals))
  for month in model.start..model.end {
    for at in 0..basin.places.size {
      flow = river.flow(at, month)
      expect plain.turn(at, month) == Turn {
        entered: flow.supply.entered,
        had: flow.supply.total(),
        short: flow.shortfall(),
        asked: flow.asked,
        used: flow.used,
        withdrawn: flow.withdrawn,
        lost: flow.lake_loss + flow.reach_loss,
        stored: flow.stored,
        sent: flow.sent,
      }
    }

    expect river.to_sea(month) == plain.to_sea(month)
  }
}

test "the river matches a plain model" (sketch: Sketch) {
  (basin, withdrawals) = sketch.build()
  expect_as_modeled(basin, withdrawals)
}

test "a busy river and the largest ones match a plain model" {
  for (basin, withdrawals) in hard_cases() { expect_as_modeled(basin, withdrawals) }
}

test "a longer reach downstream changes nothing upstream, even in a lake that's still filling" {
  var near = fork()
  near.add_below(peak, Place {
    ..steady("Lake", :dam, 80),
    reservoir: Reservoir { capacity: 99_999 },
  })

  var far = copy near
  far.set_place(port + 1, steady("Port", :town, 30, delay: 6))
  expect River(far, []).flow(peak + 1, 0).stored == River(near, []).flow(peak + 1, 0).stored
}

test "a rerun gives the same river as a run from the start" (sketch: Sketch, split: u8) {
  (basin, withdrawals) = sketch.build()
  cut = Int(split) % (withdrawals.size + 1)
  expect River(basin, withdrawals[..cut]).rerun(withdrawals[cut..])
    == River(basin, withdrawals[cut..])
}

// `written` has the same places as `basin`, in any order.
fn expect_same_water(basin: Basin, written: Basin, withdrawals: [Withdrawal]) {
  (river, plain) = (River(basin, withdrawals), Model(written, withdrawals))
  for at, place in basin.places {
    there = written.find(place.id) else panic("no place is lost")
    for month in model.start..model.end {
      (flow, turn) = (river.flow(at, month), plain.turn(there, month))
      expect (flow.supply.total(), flow.shortfall(), flow.withdrawn, flow.stored, flow.sent)
        == (turn.had, turn.short, turn.withdrawn, turn.stored, turn.sent)
    }
  }
}

test "a reach that's led away runs as if it always had, and as before once it's led back" (
  sketch: Sketch,
  source: u8,
  end: u8,
) {
  (basin, withdrawals) = sketch.build()
  at = Int(source) % basin.sea()
  ends = List.filled_by(basin.sea() + 1, to => to).filter(to => basin.can_lead(at, to))
  to = ends[Int(end) % ends.size]
  var led = copy basin
  led.lead(at, to)
  written = model.written_with_reach(basin, at, to) else panic("it makes no circle")
  expect_same_water(led, written, withdrawals)

  moved = led.find(basin.places[at].id) else panic("no place is lost")
  below = basin.places.get(basin.downstream[at])
  led.lead(moved, led.places.find_where(place => place.id == below?.id) else led.sea())
  expect_same_water(led, basin, withdrawals)
}
