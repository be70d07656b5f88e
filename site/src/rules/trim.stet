// Sets a withdrawal's limits so that it takes only water that nobody else would miss.
import ./allotment { Allotments, allotted }
import ./calendar { Month, month_count }
import ./cost { Cost }
import ./place { Units }
import ./rivalry { asking_less_is_as_good, is_unfelt, only_changes_withdrawal, wanted }
import ./river { River }
import ./withdrawal { Withdrawal, no_limits }

part trim_lemmas

// With `own` put in at `index`, it gets all that it asks for, and nobody can tell that it's on.
pub spec fn takes_only_spare(off: River, index: Int, own: Withdrawal) -> Bool {
  every on: River {
    if only_changes_withdrawal(on, off, index) and identical(on.withdrawals[index], own) {
      is_unfelt(on, off, index)
        and every month in 0..month_count { allotted(on, index, month) == wanted(own, month) }
    }
  }
}

// Whatever its limits, it can't get over `units` in `month` at no cost, unless it gives up some of
// what `own` asks for earlier.
pub spec fn cannot_top(off: River, index: Int, own: Withdrawal, month: Int, units: Int) -> Bool {
  0 <= month < month_count and every on: River {
    if is_unfelt(on, off, index) and gets_what_is_asked(on, index, own, month) {
      allotted(on, index, month) <= units
    }
  }
}

pub spec fn gets_what_is_asked(on: River, index: Int, own: Withdrawal, end: Int) -> Bool {
  require 0 <= index < on.withdrawals.size and end <= month_count

  every month in 0..end { allotted(on, index, month) >= wanted(own, month) }
}

// A month within the dates and season has a limit, which is the amount or the most that's spare.
pub spec fn is_trimmed_in(off: River, index: Int, own: Withdrawal, month: Int) -> Bool {
  require 0 <= month < month_count

  if not own.covers(month) { return own.limits[month] is none }
  own.limits[month] is some(limit)
    and (limit == own.amount or (limit < own.amount and cannot_top(off, index, own, month, limit)))
}

pub fn trimmed(river: River, index: Int) -> Withdrawal {
  require 0 <= index < river.withdrawals.size and river.withdrawals[index].is_on
  claim identical(result, Withdrawal { ..river.withdrawals[index], limits: result.limits })
  claim if cost.without(river, index) returns off { takes_only_spare(off, index, result) }
  claim if cost.without(river, index) returns off {
    every month in 0..month_count { is_trimmed_in(off, index, result, month) }
  }

  off = cost.without(river, index)
  var own = Withdrawal { ..river.withdrawals[index], limits: no_limits }
  for month in 0..month_count {
    invariant every each in 0..month_count {
      own.limits[each] == if each < month and own.covers(each) { some(0) } else { none }
    }

    if own.covers(month) { own.limits[month] = 0 }
  }

  proof nothing_is_spare(off, index, own)
  for month in 0..month_count {
    // The months so far are trimmed, and the later ones take nothing yet.
    invariant takes_only_spare(off, index, own)
      and every done in 0..month { is_trimmed_in(off, index, own, done) }
    invariant every later in month..month_count {
      own.limits[later] == if own.covers(later) { some(0) } else { none }
    }

    if not own.covers(month) { continue }
    spec was = own
    own = trim_month(off, index, own, month)
    prove every done in 0..month { is_trimmed_in(off, index, own, done) } by {
      stays_trimmed(off, index, was, own, month, done)
    }
  }

  own
}

// Sets one month's limit. Taking more never costs less, so this can halve the range.
fn trim_month(off: River, index: Int, own: Withdrawal, month: Month) -> Withdrawal {
  proved require can_take_its_place(off, index, own) and own.is_on and own.covers(month)
  proved require takes_only_spare(off, index, own) and own.limits[month] == 0
  proved require every later in month + 1..month_count { wanted(own, later) == 0 }
  claim only_changes_limit(own, result, month)
  claim takes_only_spare(off, index, result) and is_trimmed_in(off, index, result, month)

  var best = copy own, low: Units = 0, high = own.amount
  while low < high {
    invariant low <= high <= own.amount
    invariant only_changes_limit(own, best, month) and best.limits[month] == low

    // `low` is spare, and nothing above `high` is.
    invariant takes_only_spare(off, index, best)
    invariant high == own.amount or cannot_top(off, index, own, month, high)

    middle = (low + high + 1) / 2
    var trial = copy own
    trial.limits[month] = middle
    if is_spare(off, index, trial) {
      (best, low) = (trial, middle)
    } else {
      proof too_much_is_a_ceiling(off, index, own, trial, month)
      high = middle - 1
    }
  }

  proof ceiling_stays(off, index, own, best, month, month, low)
  best
}

// Whether it would get all that it asks for, with no cost to list.
fn is_spare(off: River, index: Int, trial: Withdrawal) -> Bool {
  proved require can_take_its_place(off, index, trial)
  claim if result { takes_only_spare(off, index, trial) } else { is_too_much(off, index, trial) }

  on = cost.rerun_with(off, index, trial)
  proof one_run_tells(on, off, index)
  got = Allotments(on)
  for month in 0..month_count {
    invariant gets_what_is_asked(on, index, trial, month)

    if got.months[month][index] < trial.asks(trial.place_id, month) { return false }
  }

  Cost.between(on, off, index).is_nothing()
}

// So raising a trimmed month's limit gets no more water then, or has a cost.
pub proof fn not_one_unit_more(off: River, index: Int, on: River, raised: River, month: Int) {
  require only_changes_withdrawal(on, off, index)
    and only_changes_withdrawal(raised, off, index)
    and 0 <= month < month_count

  spec own = on.withdrawals[index]

  require takes_only_spare(off, index, own) and is_trimmed_in(off, index, own, month)
  require own.is_on and own.covers(month) and raised.withdrawals[index].amount == own.amount
  require every earlier in 0..month {
    wanted(raised.withdrawals[index], earlier) == wanted(own, earlier)
  }

  claim allotted(raised, index, month) <= allotted(on, index, month)
    or not is_unfelt(raised, off, index)

  prove every earlier in 0..month { allotted(raised, index, earlier) >= wanted(own, earlier) } by {
    rivalry.asking_less_keeps_water(raised, on, index, index, earlier)
  }
}
