// How much less water one run of a basin ends the calendar with than another.
import ./calendar { last_month, step_count }
import ./causality { is_no_better }
import ./ledger { Ledger, travelling }
import ./river { River }

pub data Drawdown { stored: Int, in_transit: Int }

// `before` is the run without the withdrawals that are being judged, and `after` is with them.
pub fn Drawdown.between(before: River, after: River) -> Drawdown {
  claim is_drawdown_of(result, before, after)

  (was, now) = (Ledger.for_month(before, last_month), Ledger.for_month(after, last_month))
  Drawdown { stored: was.stored - now.stored, in_transit: was.in_transit - now.in_transit }
}

pub fn Drawdown.is_nothing(self) -> Bool { @stored == 0 and @in_transit == 0 }

pub spec fn is_drawdown_of(less: Drawdown, before: River, after: River) -> Bool {
  less.stored == last_stored(before) - last_stored(after)
    and less.in_transit == last_in_transit(before) - last_in_transit(after)
}

pub spec fn last_stored(river: River) -> Int { river.flows.sum(row => row[step_count - 1].stored) }

pub spec fn last_in_transit(river: River) -> Int {
  range_list(0, river.flows.size).sum(at => travelling(river, at, step_count))
}

pub spec fn is_never_better(before: River, after: River) -> Bool {
  identical(after.basin, before.basin) and every at in 0..after.flows.size {
    every step in 0..step_count { is_no_better(before.flows[at][step], after.flows[at][step]) }
  }
}

// The lakes and reaches of the first `count` places end with no more than they would have had.
pub proof fn never_ends_fuller(before: River, after: River, count: Int) {
  require is_never_better(before, after) and 0 <= count <= after.flows.size
  decreases count
  claim after.flows[..count].sum(row => row[step_count - 1].stored)
    <= before.flows[..count].sum(row => row[step_count - 1].stored)
  claim range_list(0, count).sum(at => travelling(after, at, step_count))
    <= range_list(0, count).sum(at => travelling(before, at, step_count))

  if count > 0 {
    never_ends_fuller(before, after, count - 1)
    set_out = step_count - after.basin.places[count - 1].reach.delay
    sends_no_more(before, after, count - 1, set_out, step_count)
  }
}

proof fn sends_no_more(before: River, after: River, at: Int, start: Int, end: Int) {
  require is_never_better(before, after)
  require 0 <= at < after.flows.size and 0 <= start <= end <= step_count
  decreases end
  claim after.flows[at][start..end].sum(flow => flow.sent)
    <= before.flows[at][start..end].sum(flow => flow.sent)

  if start < end { sends_no_more(before, after, at, start, end - 1) }
}
