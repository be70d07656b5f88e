// The steps of the proofs in trim.stet.
part of trim

spec fn can_take_its_place(off: River, index: Int, own: Withdrawal) -> Bool {
  0 <= index < off.withdrawals.size
    and not off.withdrawals[index].is_on
    and own.place_id == off.withdrawals[index].place_id
}

// Two withdrawals that are the same but for one month's limit.
spec fn only_changes_limit(one: Withdrawal, other: Withdrawal, month: Int) -> Bool {
  identical(other, Withdrawal { ..one, limits: other.limits })
    and every each in 0..month_count { each == month or other.limits[each] == one.limits[each] }
}

// There's no way to get all that `trial` asks for at no cost.
spec fn is_too_much(off: River, index: Int, trial: Withdrawal) -> Bool {
  every on: River {
    not (is_unfelt(on, off, index) and gets_what_is_asked(on, index, trial, month_count))
  }
}

// Any other run that asks for as much does no better by anyone else.
proof fn one_run_tells(on: River, off: River, index: Int) {
  require only_changes_withdrawal(on, off, index) and not off.withdrawals[index].is_on

  spec own = on.withdrawals[index]
  claim if is_unfelt(on, off, index) and gets_what_is_asked(on, index, own, month_count) {
    takes_only_spare(off, index, own)
  } else {
    is_too_much(off, index, own)
  }

  prove every other: River {
    if is_unfelt(other, off, index) and gets_what_is_asked(other, index, own, month_count) {
      is_unfelt(on, off, index) and gets_what_is_asked(on, index, own, month_count)
    }
  } by {
    if is_unfelt(other, off, index) and gets_what_is_asked(other, index, own, month_count) {
      less_is_spare_too(on, other, off, index)
    }
  }

  if is_unfelt(on, off, index) and gets_what_is_asked(on, index, own, month_count) {
    prove every other: River {
      if only_changes_withdrawal(other, off, index) and identical(other.withdrawals[index], own) {
        is_unfelt(other, off, index) and gets_what_is_asked(other, index, own, month_count)
      }
    } by {
      if only_changes_withdrawal(other, off, index) and identical(other.withdrawals[index], own) {
        less_is_spare_too(other, on, off, index)
      }
    }
  }
}

proof fn less_is_spare_too(less: River, more: River, off: River, index: Int) {
  require only_changes_withdrawal(less, off, index) and not off.withdrawals[index].is_on
  require is_unfelt(more, off, index)
  require gets_what_is_asked(more, index, less.withdrawals[index], month_count)
  claim is_unfelt(less, off, index)
  claim gets_what_is_asked(less, index, less.withdrawals[index], month_count)

  asking_less_is_as_good(off, less, index)
  asking_less_is_as_good(less, more, index)
}

proof fn nothing_is_spare(off: River, index: Int, own: Withdrawal) {
  require can_take_its_place(off, index, own)
  require every month in 0..month_count { wanted(own, month) == 0 }
  claim takes_only_spare(off, index, own)

  prove every on: River {
    if only_changes_withdrawal(on, off, index) and identical(on.withdrawals[index], own) {
      is_unfelt(on, off, index)
    }
  } by {
    if only_changes_withdrawal(on, off, index) and identical(on.withdrawals[index], own) {
      asking_less_is_as_good(on, off, index)
      asking_less_is_as_good(off, on, index)
    }
  }
}

proof fn too_much_is_a_ceiling(
  off: River,
  index: Int,
  own: Withdrawal,
  trial: Withdrawal,
  month: Int,
) {
  require 0 <= month < month_count
    and only_changes_limit(own, trial, month)
    and is_too_much(off, index, trial)
  require every later in month + 1..month_count { wanted(own, later) == 0 }
  claim cannot_top(off, index, own, month, wanted(trial, month) - 1)

  prove every each in 0..month_count { each == month or wanted(trial, each) == wanted(own, each) }
}

// A month's limit makes no difference to the ceiling in that month, or in an earlier one.
proof fn ceiling_stays(
  off: River,
  index: Int,
  was: Withdrawal,
  now: Withdrawal,
  changed: Int,
  month: Int,
  units: Int,
) {
  require 0 <= month <= changed < month_count and only_changes_limit(was, now, changed)
  claim if cannot_top(off, index, was, month, units) { cannot_top(off, index, now, month, units) }
}

proof fn stays_trimmed(
  off: River,
  index: Int,
  was: Withdrawal,
  now: Withdrawal,
  changed: Int,
  month: Int,
) {
  require 0 <= month < changed < month_count and only_changes_limit(was, now, changed)
  require is_trimmed_in(off, index, was, month)
  claim is_trimmed_in(off, index, now, month)
}
