// Sets a withdrawal's limits so that it takes only water that nobody else would miss.
import ./allotment { Allotments, allotted }
import ./calendar { Month, month_count }
import ./cost { Cost }
import ./place { Units }
import ./rivalry { asking_less_is_as_good, differ_at, is_unfelt, wanted }
import ./river { River }
import ./withdrawal { Withdrawal, no_limits }

// With `own` put in at `index`, it gets all that it asks for, and nobody can tell that it's on.
pub spec fn takes_only_spare(off: River, index: Int, own: Withdrawal) -> Bool {
  every on: River {
    if differ_at(on, off, index) and identical(on.withdrawals[index], own) {
      is_unfelt(on, off, index)
        and every month in 0..month_count { allotted(on, index, month) == wanted(own, month) }
    }
  }
}

// Whatever its limits, it can't get over `units` in `month` at no cost, unless it gives up some of
// what `own` asks for earlier.
pub spec fn cannot_top(off: River, index: Int, own: Withdrawal, month: Int, units: Int) -> Bool {
  0 <= month < month_count and every on: River {
    if is_unfelt(on, off, index) and gets_what_is_asked(on, index, own, month) {
      allotted(on, index, month) <= units
    }
  }
}

pub spec fn gets_what_is_asked(on: River, index: Int, own: Withdrawal, end: Int) -> Bool {
  require 0 <= index < on.withdrawals.size and end <= month_count

  every month in 0..end { allotted(on, index, month) >= wanted(own, month) }
}

// A month within the dates and season has a limit, which is the amount or the most that's spare.
pub spec fn is_trimmed_in(off: River, index: Int, own: Withdrawal, month: Int) -> Bool {
  require 0 <= month < month_count

  if not own.covers(month) { return own.limits[month] is none }
  own.limits[month] is some(limit)
    and (limit == own.amount or (limit < own.amount and cannot_top(off, index, own, month, limit)))
}

pub fn trimmed(river: River, index: Int) -> Withdrawal {
  require 0 <= index < river.withdrawals.size and river.withdrawals[index].is_on
  claim identical(result, Withdrawal { ..river.withdrawals[index], limits: result.limits })
  claim if cost.without(river, index) returns off { takes_only_spare(off, index, result) }
  claim if cost.without(river, index) returns off {
    every month in 0..month_count { is_trimmed_in(off, index, result, month) }
  }

  off = cost.without(river, index)
  var own = Withdrawal { ..river.withdrawals[index], limits: no_limits }
  for month in 0..month_count {
    invariant identical(own, Withdrawal { ..river.withdrawals[index], limits: own.limits })
    invariant every each in 0..month_count {
      own.limits[each] == if each < month and own.covers(each) { some(0) } else { none }
    }

    if own.covers(month) { own.limits[month] = 0 }
  }

  proof nothing_is_spare(off, index, own)
  for month in 0..month_count {
    invariant identical(own, Withdrawal { ..river.withdrawals[index], limits: own.limits })
    invariant takes_only_spare(off, index, own)
    invariant every done in 0..month { is_trimmed_in(off, index, own, done) }
    invariant every later in month..month_count {
      own.limits[later] == if own.covers(later) { some(0) } else { none }
    }

    if not own.covers(month) { continue }
    spec was = own
    own = trim_month(off, index, own, month)
    prove every done in 0..month { is_trimmed_in(off, index, own, done) } by {
      stays_trimmed(off, index, was, own, month, done)
    }
  }

  own
}

// Taking more never costs less, so this can halve the range.
fn trim_month(off: River, index: Int, own: Withdrawal, month: Month) -> Withdrawal {
  proved require can_take_its_place(off, index, own) and own.is_on and own.covers(month)
  proved require takes_only_spare(off, index, own) and own.limits[month] == 0
  proved require every later in month + 1..month_count { wanted(own, later) == 0 }
  claim differ_in(own, result, month)
  claim takes_only_spare(off, index, result) and is_trimmed_in(off, index, result, month)

  var best = copy own, low: Units = 0, high = own.amount
  while low < high {
    invariant low <= high <= own.amount
    invariant differ_in(own, best, month) and best.limits[month] == low
    invariant takes_only_spare(off, index, best)
    invariant high == own.amount or cannot_top(off, index, own, month, high)

    middle = (low + high + 1) / 2
    var trial = copy own
    trial.limits[month] = middle
    if is_spare(off, index, trial) {
      (best, low) = (trial, middle)
    } else {
      proof too_much_is_a_ceiling(off, index, own, trial, month)
      high = middle - 1
    }
  }

  proof ceiling_stays(off, index, own, best, month, month, low)
  best
}

fn is_spare(off: River, index: Int, trial: Withdrawal) -> Bool {
  proved require can_take_its_place(off, index, trial)
  claim if result { takes_only_spare(off, index, trial) } else { is_too_much(off, index, trial) }

  on = cost.rerun_with(off, index, trial)
  got = Allotments(on)
  for month in 0..month_count {
    invariant gets_what_is_asked(on, index, trial, month)

    if got.months[month][index] < trial.asks(trial.place_id, month) {
      proof one_run_tells(on, off, index)
      return false
    }
  }

  proof one_run_tells(on, off, index)
  Cost.between(on, off, index).is_nothing()
}

spec fn can_take_its_place(off: River, index: Int, own: Withdrawal) -> Bool {
  0 <= index < off.withdrawals.size
    and not off.withdrawals[index].is_on
    and own.place_id == off.withdrawals[index].place_id
}

// They're the same but for one month's limit.
spec fn differ_in(one: Withdrawal, other: Withdrawal, month: Int) -> Bool {
  identical(other, Withdrawal { ..one, limits: other.limits })
    and every each in 0..month_count { each == month or other.limits[each] == one.limits[each] }
}

// There's no way to get all that `trial` asks for at no cost.
spec fn is_too_much(off: River, index: Int, trial: Withdrawal) -> Bool {
  every on: River {
    not (is_unfelt(on, off, index) and gets_what_is_asked(on, index, trial, month_count))
  }
}

// Any other run that asks for as much does no better by anyone else.
proof fn one_run_tells(on: River, off: River, index: Int) {
  require differ_at(on, off, index) and not off.withdrawals[index].is_on

  spec own = on.withdrawals[index]
  claim if is_unfelt(on, off, index) and gets_what_is_asked(on, index, own, month_count) {
    takes_only_spare(off, index, own)
  } else {
    is_too_much(off, index, own)
  }

  prove every other: River {
    if is_unfelt(other, off, index) and gets_what_is_asked(other, index, own, month_count) {
      is_unfelt(on, off, index) and gets_what_is_asked(on, index, own, month_count)
    }
  } by {
    if is_unfelt(other, off, index) and gets_what_is_asked(other, index, own, month_count) {
      less_is_spare_too(on, other, off, index)
    }
  }

  if is_unfelt(on, off, index) and gets_what_is_asked(on, index, own, month_count) {
    prove every other: River {
      if differ_at(other, off, index) and identical(other.withdrawals[index], own) {
        is_unfelt(other, off, index) and gets_what_is_asked(other, index, own, month_count)
      }
    } by {
      if differ_at(other, off, index) and identical(other.withdrawals[index], own) {
        less_is_spare_too(other, on, off, index)
      }
    }
  }
}

proof fn less_is_spare_too(less: River, more: River, off: River, index: Int) {
  require differ_at(less, off, index) and not off.withdrawals[index].is_on
  require is_unfelt(more, off, index)
  require gets_what_is_asked(more, index, less.withdrawals[index], month_count)
  claim is_unfelt(less, off, index)
  claim gets_what_is_asked(less, index, less.withdrawals[index], month_count)

  asking_less_is_as_good(off, less, index)
  asking_less_is_as_good(less, more, index)
}

proof fn nothing_is_spare(off: River, index: Int, own: Withdrawal) {
  require can_take_its_place(off, index, own)
  require every month in 0..month_count { wanted(own, month) == 0 }
  claim takes_only_spare(off, index, own)

  prove every on: River {
    if differ_at(on, off, index) and identical(on.withdrawals[index], own) {
      is_unfelt(on, off, index)
    }
  } by {
    if differ_at(on, off, index) and identical(on.withdrawals[index], own) {
      asking_less_is_as_good(on, off, index)
      asking_less_is_as_good(off, on, index)
    }
  }
}

proof fn too_much_is_a_ceiling(
  off: River,
  index: Int,
  own: Withdrawal,
  trial: Withdrawal,
  month: Int,
) {
  require 0 <= month < month_count
    and differ_in(own, trial, month)
    and is_too_much(off, index, trial)
  require every later in month + 1..month_count { wanted(own, later) == 0 }
  claim cannot_top(off, index, own, month, wanted(trial, month) - 1)

  prove every each in 0..month_count { each == month or wanted(trial, each) == wanted(own, each) }
}

// A month's limit makes no difference to the ceiling in that month, or in an earlier one.
proof fn ceiling_stays(
  off: River,
  index: Int,
  was: Withdrawal,
  now: Withdrawal,
  changed: Int,
  month: Int,
  units: Int,
) {
  require 0 <= month <= changed < month_count and differ_in(was, now, changed)
  claim if cannot_top(off, index, was, month, units) { cannot_top(off, index, now, month, units) }

  prove every earlier in 0..month { wanted(now, earlier) == wanted(was, earlier) }
}

proof fn stays_trimmed(
  off: River,
  index: Int,
  was: Withdrawal,
  now: Withdrawal,
  changed: Int,
  month: Int,
) {
  require 0 <= month < changed < month_count and differ_in(was, now, changed)
  require is_trimmed_in(off, index, was, month)
  claim is_trimmed_in(off, index, now, month)

  if was.limits[month] is some(limit) { ceiling_stays(off, index, was, now, changed, month, limit) }
}

// In the ticket's words: raising a trimmed month's limit gets no more water then, or has a cost.
pub proof fn not_one_unit_more(off: River, index: Int, on: River, raised: River, month: Int) {
  require differ_at(on, off, index) and differ_at(raised, off, index) and 0 <= month < month_count

  spec own = on.withdrawals[index]

  require takes_only_spare(off, index, own) and is_trimmed_in(off, index, own, month)
  require own.is_on and own.covers(month) and raised.withdrawals[index].amount == own.amount
  require every earlier in 0..month {
    wanted(raised.withdrawals[index], earlier) == wanted(own, earlier)
  }

  claim allotted(raised, index, month) <= allotted(on, index, month)
    or not is_unfelt(raised, off, index)

  prove every earlier in 0..month { allotted(raised, index, earlier) >= wanted(own, earlier) } by {
    rivalry.asking_less_keeps_water(raised, on, index, index, earlier)
  }
}
