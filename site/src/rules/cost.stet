// What one withdrawal costs everyone else: the same river, run with it and with it switched off.
import ./allotment { Allotments }
import ./calendar { month_count }
import ./ledger { Ledger }
import ./river { River }
import ./withdrawal { Withdrawal }

// How much shorter each place goes and how much less each other withdrawal gets, over the whole
// calendar, and how much less is stored and in transit as it ends.
pub data Cost { places: List<Int>, withdrawals: List<Int>, stored: Int, in_transit: Int }

pub fn Cost.of(river: River, index: Int) -> Cost {
  Cost.between(river, without(river, index), index)
}

pub fn without(river: River, index: Int) -> River {
  rerun_with(river, index, Withdrawal { ..river.withdrawals[index], is_on: false })
}

// The same river, with one withdrawal changed.
pub fn rerun_with(river: River, index: Int, changed: Withdrawal) -> River {
  var withdrawals = copy river.withdrawals
  withdrawals[index] = changed
  river.rerun(withdrawals)
}

pub fn Cost.between(on: River, off: River, index: Int) -> Cost {
  (got, would_get) = (Allotments(on), Allotments(off))
  (now, was) = (Ledger.for_month(on, month_count - 1), Ledger.for_month(off, month_count - 1))
  Cost {
    places: List.filled_by(on.flows.size, at => total_short(on, at) - total_short(off, at)),
    withdrawals: List.filled_by(on.withdrawals.size, other => {
      if other == index { 0 } else { would_get.total(other) - got.total(other) }
    }),
    stored: was.stored - now.stored,
    in_transit: was.in_transit - now.in_transit,
  }
}

fn total_short(river: River, at: Int) -> Int {
  river.flows[at][calendar.lead_in..].sum(flow => flow.shortfall())
}

pub fn Cost.is_nothing(self) -> Bool {
  @places.all(units => units == 0)
    and @withdrawals.all(units => units == 0)
    and @stored == 0
    and @in_transit == 0
}
