import ./fixtures { Growth, fork, grown, mill, orchard, peak, port, spring, steady }
import ./place { Place, Reservoir }

test "the river is already running when the calendar opens" {
  river = River(fork(), [])
  expect [orchard, mill, port].map(at => river.flow(at, 0).supply.arrived) == [90, 80, 40]
  expect river.to_sea(0) == 10
}

test "one month's withdrawal passes down the river as a single gap" {
  basin = fork()
  pump = Withdrawal { id: 1, place_id: basin.places[peak].id, amount: 50, first: 5, last: 5 }
  river = River(basin, [pump])
  for month in 0..calendar.month_count {
    expect river.flow(orchard, month).supply.arrived == if month == 6 { 45 } else { 90 }
    expect river.flow(mill, month).shortfall() == if month == 8 { 5 } else { 0 }
    expect river.flow(port, month).shortfall() == if month == 9 { 30 } else { 0 }
    expect river.flow(spring, month).sent == 20
  }
}

// The model goes a month at a time, where the river goes a place at a time, and it posts each
// parcel of water to the place and month that it's due.
test "the river matches a plain model" (
  growth: List<Growth>,
  wishes: List<Withdrawal>,
  rainfall: basin.Years,
) {
  var land = grown(growth)
  land.rainfall = rainfall
  count = land.places.size
  withdrawals = wishes.map(wish => Withdrawal {
    ..wish,
    place_id: land.places[wish.place_id.floor_mod(count)].id,
  })

  river = River(land, withdrawals)

  var due = Map<(Int, Int), Int>(), lakes = List.filled(count, 0)
  for month in -lead_in..36 {
    for at, place in land.places {
      figure = place.monthly[month.floor_mod(12)]
      var water =
        (due.get((at, month)) else 0) + lakes[at] - lakes[at] * place.reservoir.evaporation / 100
      var used = 0, released = 0
      match place.kind {
        :headwater => water += if month < 0 { figure } else { figure * rainfall[month / 12] / 100 }
        :dam => released = min(water, figure)
        else => used = min(water, figure)
      }

      withdrawn = min(water - used - released, withdrawals.sum(each => each.asks(place.id, month)))
      water -= used + withdrawn
      if place.kind == :dam { lakes[at] = min(water - released, place.reservoir.capacity) }
      water -= lakes[at]
      water -= water * place.reach.evaporation / 100
      due.get_or_insert((land.downstream[at], month + place.reach.delay), 0) += water

      flow = river.flow(at, month)
      expect [flow.used, flow.withdrawn, flow.stored, flow.sent]
        == [used, withdrawn, lakes[at], water]
    }

    expect river.to_sea(month) == (due.get((count, month)) else 0)
  }
}

test "a longer reach downstream changes nothing upstream, even in a lake that's still filling" {
  var near = fork()
  near.add_below(peak, Place {
    ..steady("Lake", :dam, 80),
    reservoir: Reservoir { capacity: 99_999 },
  })

  var far = copy near
  far.set_place(port + 1, steady("Port", :town, 30, delay: 6))
  expect River(far, []).flow(peak + 1, 0).stored == River(near, []).flow(peak + 1, 0).stored
}
