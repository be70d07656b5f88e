// Sets a withdrawal's limits so that it takes only water that nobody else would miss.
import ./allotment { Allotments }
import ./calendar { Month, month_count }
import ./cost { Cost }
import ./place { Units }
import ./river { River }
import ./withdrawal { Withdrawal, no_limits }

pub fn trimmed(river: River, index: Int) -> Withdrawal {
  require 0 <= index < river.withdrawals.size and river.withdrawals[index].is_on

  off = cost.without(river, index)
  var own = Withdrawal { ..river.withdrawals[index], limits: no_limits }
  for month in 0..month_count {
    if own.covers(month) { own.limits[month] = 0 }
  }

  for month in 0..month_count {
    if own.covers(month) { own.limits[month] = most_spare(off, index, own, month) }
  }

  own
}

// Taking more never costs less, so this can halve the range. `own` has been trimmed up to `month`,
// and takes nothing from then on.
fn most_spare(off: River, index: Int, own: Withdrawal, month: Month) -> Units {
  var low: Units = 0, high = own.amount
  while low < high {
    middle = (low + high + 1) / 2
    var trial = copy own
    trial.limits[month] = middle
    on = cost.rerun_with(off, index, trial)
    if Allotments(on).months[month][index] == middle and Cost.between(on, off, index).is_nothing() {
      low = middle
    } else {
      high = middle - 1
    }
  }

  low
}
