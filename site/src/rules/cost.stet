// What one withdrawal costs everyone else: the same river, run with it and with it switched off.
import ./allotment { Allotments, allotted, total_allotted }
import ./calendar { month_count }
import ./drawdown { Drawdown, is_drawdown_of }
import ./rivalry { is_as_good, is_unfelt, only_changes_withdrawal, shortfall_in }
import ./river { River }
import ./withdrawal { Withdrawal }

// How much shorter each place goes and how much less each other withdrawal gets, over the whole
// calendar, and how much less is stored and in transit as it ends.
pub data Cost { places: List<Int>, withdrawals: List<Int>, drawdown: Drawdown }

pub spec fn is_cost_of(cost: Cost, on: River, off: River, index: Int) -> Bool {
  months = range_list(0, month_count)
  only_changes_withdrawal(on, off, index)
    and cost.places.size == on.flows.size
    and cost.withdrawals.size == on.withdrawals.size
    and (every at, units in cost.places {
      units
        == months.sum(month => shortfall_in(on, at, month))
          - months.sum(month => shortfall_in(off, at, month))
    })
    and (every other, units in cost.withdrawals {
      units
        == if other == index { 0 } else { total_allotted(off, other) - total_allotted(on, other) }
    })
    and is_drawdown_of(cost.drawdown, off, on)
}

pub fn Cost.of(river: River, index: Int) -> Cost {
  require 0 <= index < river.withdrawals.size
  claim if without(river, index) returns off { is_cost_of(result, river, off, index) }

  // A cost is never a gain, so nothing hides in a total.
  claim result.places.all(units => units >= 0) and result.withdrawals.all(units => units >= 0)
  claim result.drawdown.stored >= 0 and result.drawdown.in_transit >= 0
  claim if without(river, index) returns off { result.is_nothing() == is_unfelt(river, off, index) }

  Cost.between(river, without(river, index), index)
}

// The same river, with one withdrawal switched off.
pub fn without(river: River, index: Int) -> River {
  require 0 <= index < river.withdrawals.size
  claim only_changes_withdrawal(result, river, index) and not result.withdrawals[index].is_on

  rerun_with(river, index, Withdrawal { ..river.withdrawals[index], is_on: false })
}

// The same river, with one withdrawal changed.
pub fn rerun_with(river: River, index: Int, changed: Withdrawal) -> River {
  require 0 <= index < river.withdrawals.size
  require changed.place_id == river.withdrawals[index].place_id
  claim only_changes_withdrawal(result, river, index)
    and identical(result.withdrawals[index], changed)

  var withdrawals = copy river.withdrawals
  withdrawals[index] = changed
  river.rerun(withdrawals)
}

pub fn Cost.between(on: River, off: River, index: Int) -> Cost {
  proved require only_changes_withdrawal(on, off, index) and not off.withdrawals[index].is_on
  claim is_cost_of(result, on, off, index)
  claim result.places.all(units => units >= 0) and result.withdrawals.all(units => units >= 0)
  claim result.drawdown.stored >= 0 and result.drawdown.in_transit >= 0
  claim result.is_nothing() == is_unfelt(on, off, index)

  (got, would_get) = (Allotments(on), Allotments(off))
  cost = Cost {
    places: List.filled_by(on.flows.size, at => total_short(on, at) - total_short(off, at)),
    withdrawals: List.filled_by(on.withdrawals.size, other => {
      if other == index { 0 } else { would_get.total(other) - got.total(other) }
    }),
    drawdown: Drawdown.between(off, on),
  }

  proof nothing_hides(cost, on, off, index)
  cost
}

fn total_short(river: River, at: Int) -> Int {
  require 0 <= at < river.flows.size
  claim result == range_list(0, month_count).sum(month => shortfall_in(river, at, month))

  var total = 0
  for month in 0..month_count { total += river.flow(at, month).shortfall() }

  total
}

proof fn nothing_hides(cost: Cost, on: River, off: River, index: Int) {
  require is_cost_of(cost, on, off, index) and not off.withdrawals[index].is_on
  claim cost.places.all(units => units >= 0) and cost.withdrawals.all(units => units >= 0)
  claim cost.drawdown.stored >= 0 and cost.drawdown.in_transit >= 0
  claim cost.is_nothing() == is_unfelt(on, off, index)

  rivalry.asking_less_is_as_good(off, on, index)
  months = range_list(0, month_count)
  prove every at, units in cost.places {
    units >= 0
      and (units == 0) == every month in 0..month_count {
        shortfall_in(on, at, month) == shortfall_in(off, at, month)
      }
  } by {
    equal_totals(
      months.map(month => shortfall_in(off, at, month)),
      months.map(month => shortfall_in(on, at, month)),
    )
  }

  prove every other, units in cost.withdrawals {
    units >= 0
      and (units == 0)
        == (other == index or every month in 0..month_count {
          allotted(on, other, month) == allotted(off, other, month)
        })
  } by {
    if other != index {
      equal_totals(
        months.map(month => allotted(on, other, month)),
        months.map(month => allotted(off, other, month)),
      )
    }
  }
}

// If one figure is never above another, their totals are only equal if they always are.
proof fn equal_totals(less: [Int], more: [Int]) {
  require less.size == more.size and every i in 0..less.size { less[i] <= more[i] }
  decreases less.size
  claim less.sum() <= more.sum()
  claim (less.sum() == more.sum()) == every i in 0..less.size { less[i] == more[i] }

  if less.size > 0 { equal_totals(less[..less.size - 1], more[..more.size - 1]) }
}

pub fn Cost.is_nothing(self) -> Bool {
  @places.all(units => units == 0)
    and @withdrawals.all(units => units == 0)
    and @drawdown.is_nothing()
}
