// What adding withdrawals to a river can and can't do. Nothing here runs: it's all proved, for
// every basin, by induction down the river and through the months.
import ./basin { Basin, drains_to, months_to_sea }
import ./calendar { lead_in, step_count }
import ./flow { Flow, is_shared_out }
import ./place { Percent, Place }
import ./river { River, arrivals, delivery, is_settled }
import ./withdrawal { Withdrawal, draws_in }

// Whether water that a withdrawal takes could have got to the place `at` by `month`. Only a month
// in which it really draws counts, so this is never true of one that's switched off or for no
// water.
pub spec fn could_arrive(basin: Basin, withdrawal: Withdrawal, at: Int, month: Int) -> Bool {
  any from in 0..basin.places.size {
    basin.places[from].id == withdrawal.place_id
      and drains_to(basin, from, at)
      and any drawn in 0..calendar.month_count {
        draws_in(withdrawal, drawn)
          and drawn + months_to_sea(basin, from) - months_to_sea(basin, at) <= month
      }
  }
}

// Whether a withdrawal has drawn by `month` on water that was bound for the place `at`.
pub spec fn has_drawn_above(basin: Basin, withdrawal: Withdrawal, at: Int, month: Int) -> Bool {
  any from in 0..basin.places.size {
    basin.places[from].id == withdrawal.place_id
      and drains_to(basin, from, at)
      and any drawn in 0..calendar.month_count { draws_in(withdrawal, drawn) and drawn <= month }
  }
}

// Two runs of one basin, where `after` has the `added` withdrawals too. They may be anywhere in the
// list, since the page puts a new one first.
pub spec fn only_adds_withdrawals(before: River, after: River, added: [Withdrawal]) -> Bool {
  identical(after.basin, before.basin)
    and is_permutation(after.withdrawals, before.withdrawals + added)
}

pub spec fn is_in_run(river: River, at: Int, step: Int) -> Bool {
  0 <= at < river.flows.size and 0 <= step < step_count
}

// A withdrawal changes nothing at a place before its water could have arrived there. So it never
// changes anything upstream, or on another branch.
pub proof fn never_felt_early(
  before: River,
  after: River,
  added: [Withdrawal],
  at: Int,
  step: Int,
) {
  require only_adds_withdrawals(before, after, added) and is_in_run(before, at, step)
  require every each in added { not could_arrive(before.basin, each, at, step - lead_in) }

  decreases at + step
  claim identical(after.flows[at][step], before.flows[at][step])

  basin = before.basin
  month = step - lead_in

  // The place was untouched a month ago, and so was each place above it when its water set out.
  if step > 0 { never_felt_early(before, after, added, at, step - 1) }
  prove every from in 0..at {
    if basin.downstream[from] == at {
      delivery(basin, after.flows, from, step) == delivery(basin, before.flows, from, step)
    }
  } by {
    delay = basin.places[from].reach.delay
    if basin.downstream[from] == at and step >= delay {
      prove every source in 0..basin.places.size {
        if drains_to(basin, source, from) { drains_to(basin, source, at) }
      } by {
        drains_onward(basin, source, from)
      }

      never_felt_early(before, after, added, from, step - delay)
    }
  }

  // So no more water arrives.
  fewer_arrivals(basin, before.flows, after.flows, at, step, at)

  // No less does either, and nothing more is asked for here.
  fewer_arrivals(basin, after.flows, before.flows, at, step, at)
  asks_add_up(before, after, added, basin.places[at].id, month)
  prove every each in added { each.asks(basin.places[at].id, month) == 0 }
  prove is_settled(basin, before.withdrawals, at, before.flows[at], step)
  prove is_settled(basin, after.withdrawals, at, after.flows[at], step)
}

// A withdrawal never leaves any place with more water to use, store or send on.
pub proof fn nobody_gains(before: River, after: River, added: [Withdrawal], at: Int, step: Int) {
  require only_adds_withdrawals(before, after, added) and is_in_run(before, at, step)
  claim is_no_better(before.flows[at][step], after.flows[at][step])

  prove every site in 0..before.flows.size {
    every earlier in 0..=step {
      before.flows[site][earlier].asked <= after.flows[site][earlier].asked
    }
  } by {
    asks_add_up(before, after, added, before.basin.places[site].id, earlier - lead_in)
  }

  asking_more_leaves_less(before, after, at, step)
}

// Nor does asking for more in any other way.
pub proof fn asking_more_leaves_less(before: River, after: River, at: Int, step: Int) {
  require identical(after.basin, before.basin) and is_in_run(before, at, step)
  require every site in 0..before.flows.size {
    every earlier in 0..=step {
      before.flows[site][earlier].asked <= after.flows[site][earlier].asked
    }
  }

  decreases at + step
  claim is_no_better(before.flows[at][step], after.flows[at][step])
  claim has_no_more_to_spare(before.flows[at][step], after.flows[at][step])

  basin = before.basin

  // No more is carried over and no more arrives, so there's no more to share out.
  if step > 0 { asking_more_leaves_less(before, after, at, step - 1) }
  prove every from in 0..at {
    delivery(basin, after.flows, from, step) <= delivery(basin, before.flows, from, step)
  } by {
    delay = basin.places[from].reach.delay
    if step >= delay { asking_more_leaves_less(before, after, from, step - delay) }
  }

  // So no more arrives in all, and at least as much is asked for out of it.
  fewer_arrivals(basin, before.flows, after.flows, at, step, at)
  less_to_share(basin.places[at], step - lead_in, before.flows[at][step], after.flows[at][step])
}

proof fn less_to_share(place: Place, month: Int, before: Flow, after: Flow) {
  require -lead_in <= month < calendar.month_count
  require is_shared_out(place, month, before) and is_shared_out(place, month, after)
  require after.supply.entered == before.supply.entered
    and after.supply.arrived <= before.supply.arrived
    and after.supply.carried <= before.supply.carried
    and after.asked >= before.asked
  claim is_no_better(before, after) and has_no_more_to_spare(before, after)
}

// Where the withdrawals already got less than they asked for, asking for more gets no more.
pub spec fn has_no_more_to_spare(before: Flow, after: Flow) -> Bool {
  before.withdrawn == before.asked or after.withdrawn <= before.withdrawn
}

pub spec fn is_no_better(before: Flow, after: Flow) -> Bool {
  after.supply.entered == before.supply.entered
    and after.supply.arrived <= before.supply.arrived
    and after.supply.carried <= before.supply.carried
    and after.used <= before.used
    and after.stored <= before.stored
    and after.sent <= before.sent
}

// The order of the withdrawals doesn't change what they ask for together.
proof fn asks_add_up(before: River, after: River, added: [Withdrawal], place_id: Int, month: Int) {
  require only_adds_withdrawals(before, after, added)
  claim after.withdrawals.sum(each => each.asks(place_id, month))
    == before.withdrawals.sum(each => each.asks(place_id, month))
      + added.sum(each => each.asks(place_id, month))
}

proof fn drains_onward(basin: Basin, from: Int, to: Int) {
  require 0 <= from and 0 <= to < basin.places.size
  decreases basin.places.size - from
  claim if drains_to(basin, from, to) { drains_to(basin, from, basin.downstream[to]) }

  if from < to { drains_onward(basin, basin.downstream[from], to) }
}

proof fn fewer_arrivals(
  basin: Basin,
  more: [List<Flow>],
  less: [List<Flow>],
  to: Int,
  step: Int,
  count: Int,
) {
  require 0 <= count <= basin.places.size
    and more.size == basin.places.size
    and less.size == more.size
  require every from in 0..count {
    if basin.downstream[from] == to {
      delivery(basin, less, from, step) <= delivery(basin, more, from, step)
    }
  }

  decreases count
  claim arrivals(basin, less, to, step, count) <= arrivals(basin, more, to, step, count)

  if count > 0 { fewer_arrivals(basin, more, less, to, step, count - 1) }
}
