// What one withdrawal can and can't do to everyone else by asking for more. Nothing here runs.
import ./allotment { allotted }
import ./calendar { lead_in, month_count, step_count }
import ./causality { asking_more_leaves_less }
import ./drawdown { last_in_transit, last_stored, never_ends_fuller }
import ./river { River, is_settled }
import ./withdrawal { Withdrawal }

// Two runs of one scenario, in which only the withdrawal at `index` may differ. It keeps its place.
pub spec fn only_changes_withdrawal(one: River, other: River, index: Int) -> Bool {
  identical(one.basin, other.basin)
    and 0 <= index < one.withdrawals.size == other.withdrawals.size
    and one.withdrawals[index].place_id == other.withdrawals[index].place_id
    and every i in 0..one.withdrawals.size {
      i == index or identical(one.withdrawals[i], other.withdrawals[i])
    }
}

pub spec fn wanted(withdrawal: Withdrawal, month: Int) -> Int {
  require 0 <= month < month_count

  withdrawal.asks(withdrawal.place_id, month)
}

// In `more`, the withdrawal asks for at least as much in every month up to `end`.
pub spec fn asks_more(less: River, more: River, index: Int, end: Int) -> Bool {
  only_changes_withdrawal(less, more, index) and end <= month_count and every month in 0..end {
    wanted(less.withdrawals[index], month) <= wanted(more.withdrawals[index], month)
  }
}

pub spec fn shortfall_in(river: River, at: Int, month: Int) -> Int {
  require 0 <= at < river.flows.size and 0 <= month < month_count

  flow = river.flows[at][lead_in + month]
  flow.demand - flow.used
}

// In every month, no place goes shorter in `one` and no other withdrawal gets less. It ends with as
// much stored and in transit.
pub spec fn is_as_good(one: River, other: River, index: Int) -> Bool {
  only_changes_withdrawal(one, other, index)
    and last_stored(one) >= last_stored(other)
    and last_in_transit(one) >= last_in_transit(other)
    and every month in 0..month_count {
      (every at in 0..one.flows.size {
        shortfall_in(one, at, month) <= shortfall_in(other, at, month)
      })
        and every i in 0..one.withdrawals.size {
          i == index or allotted(one, i, month) >= allotted(other, i, month)
        }
    }
}

// Each of those figures is the same in both.
pub spec fn is_unfelt(on: River, off: River, index: Int) -> Bool {
  is_as_good(on, off, index) and is_as_good(off, on, index)
}

// So asking for less never costs anyone anything, and never gets less of what's still asked for.
pub proof fn asking_less_is_as_good(less: River, more: River, index: Int) {
  require asks_more(less, more, index, month_count)
  claim is_as_good(less, more, index)
  claim every month in 0..month_count { keeps_its_water(less, more, index, month) }

  more_is_asked(less, more, index, month_count)
  prove every at in 0..less.flows.size {
    every step in 0..step_count {
      causality.is_no_better(less.flows[at][step], more.flows[at][step])
    }
  } by {
    asking_more_leaves_less(less, more, at, step)
  }

  never_ends_fuller(less, more, less.flows.size)
  prove every month in 0..month_count {
    every at in 0..less.flows.size {
      shortfall_in(less, at, month) <= shortfall_in(more, at, month)
    }
  }

  prove every month in 0..month_count {
    every i in 0..less.withdrawals.size { keeps_its_water(less, more, i, month) }
  } by {
    asking_less_keeps_water(less, more, index, i, month)
  }
}

// A withdrawal gets as much in `less` as in `more`, so far as it asks for that much.
pub spec fn keeps_its_water(less: River, more: River, i: Int, month: Int) -> Bool {
  require 0 <= i < less.withdrawals.size == more.withdrawals.size and 0 <= month < month_count

  allotted(less, i, month) >= min(wanted(less.withdrawals[i], month), allotted(more, i, month))
}

// What's asked for in later months makes no difference.
pub proof fn asking_less_keeps_water(less: River, more: River, index: Int, i: Int, month: Int) {
  require 0 <= month and asks_more(less, more, index, month + 1) and 0 <= i < less.withdrawals.size
  claim keeps_its_water(less, more, i, month)

  place_id = less.withdrawals[i].place_id
  if less.basin.find(place_id) is some(at) {
    more_is_asked(less, more, index, month + 1)
    asking_more_leaves_less(less, more, at, lead_in + month)
    older_ask_more(less, more, index, i + 1, place_id, month)
    prove less.withdrawals.sum(each => each.asks(place_id, month))
      >= less.withdrawals[i..].sum(each => each.asks(place_id, month))
  }
}

proof fn more_is_asked(less: River, more: River, index: Int, end: Int) {
  require asks_more(less, more, index, end)
  claim every at in 0..less.flows.size {
    every step in 0..lead_in + end { less.flows[at][step].asked <= more.flows[at][step].asked }
  } by {
    older_ask_more(less, more, index, 0, less.basin.places[at].id, step - lead_in)
  }
}

proof fn older_ask_more(
  less: River,
  more: River,
  index: Int,
  from: Int,
  place_id: Int,
  month: Int,
) {
  require -lead_in <= month and asks_more(less, more, index, month + 1)
  require 0 <= from <= less.withdrawals.size
  decreases less.withdrawals.size - from
  claim less.withdrawals[from..].sum(each => each.asks(place_id, month))
    <= more.withdrawals[from..].sum(each => each.asks(place_id, month))

  if from < less.withdrawals.size { older_ask_more(less, more, index, from + 1, place_id, month) }
}
