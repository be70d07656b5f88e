// The basin's account of its water. Each figure is added up by itself, and none is a remainder.
import ./calendar { Month, lead_in, step_count }
import ./river { River, arrivals, delivery }

// `opening` was already in the reservoirs and reaches when the period began. `stored` and
// `in_transit` are what's in them at its end.
pub type Ledger {
  pub readonly opening: Int,
  pub readonly entered: Int,
  pub readonly used: Int,
  pub readonly withdrawn: Int,
  pub readonly lost: Int,
  pub readonly stored: Int,
  pub readonly in_transit: Int,
  pub readonly to_sea: Int,
}
  claim @opening + @entered == @used + @withdrawn + @lost + @stored + @in_transit + @to_sea

// Each figure is the river's own, for the steps from `start` up to `end`.
pub spec fn is_account_of(account: Ledger, river: River, start: Int, end: Int) -> Bool {
  require 0 <= start < end <= step_count

  (steps, sea) = (range_list(start, end), river.flows.size)
  account.opening == held(river, start, sea)
    and account.entered == steps.sum(step => river.flows.sum(row => row[step].supply.entered))
    and account.used == steps.sum(step => river.flows.sum(row => row[step].used))
    and account.withdrawn == steps.sum(step => river.flows.sum(row => row[step].withdrawn))
    and account.lost
      == steps.sum(step => river.flows.sum(row => row[step].lake_loss + row[step].reach_loss))
    and account.to_sea == steps.sum(step => arrivals(river.basin, river.flows, sea, step, sea))
    and account.stored == river.flows.sum(row => row[end - 1].stored)
    and account.in_transit == range_list(0, sea).sum(at => travelling(river, at, end))
}

// The account from the start of the calendar to the end of `last`.
pub fn Ledger.through(river: River, last: Month) -> Ledger {
  claim is_account_of(result, river, lead_in, lead_in + last + 1)

  var total = Ledger.for_month(river, 0)
  for month in 1..last + 1 {
    invariant is_account_of(total, river, lead_in, lead_in + month)
    invariant total.stored + total.in_transit == held(river, lead_in + month, river.flows.size)

    next = Ledger.for_month(river, month)
    total = Ledger {
      ..next,
      opening: total.opening,
      entered: total.entered + next.entered,
      used: total.used + next.used,
      withdrawn: total.withdrawn + next.withdrawn,
      lost: total.lost + next.lost,
      to_sea: total.to_sea + next.to_sea,
    }
  }

  total
}

// A month of the lead-in has an account too, and the first opens with nothing.
pub fn Ledger.for_month(river: River, month: Int) -> Ledger {
  require river.covers(month)
  claim is_account_of(result, river, lead_in + month, lead_in + month + 1)
  claim if month == -lead_in { result.opening == 0 }

  // Each month opens with what the one before it closed with.
  claim result.opening == held(river, lead_in + month, river.flows.size)
  claim result.stored + result.in_transit == held(river, lead_in + month + 1, river.flows.size)

  step = lead_in + month
  var opening = 0, entered = 0, used = 0, withdrawn = 0, lost = 0, stored = 0, in_transit = 0
  for at, row in river.flows {
    invariant opening == held(river, step, at) and stored + in_transit == held(river, step + 1, at)

    invariant entered == river.flows[..at].sum(done => done[step].supply.entered)
    invariant used == river.flows[..at].sum(done => done[step].used)
    invariant withdrawn == river.flows[..at].sum(done => done[step].withdrawn)
    invariant lost == river.flows[..at].sum(done => done[step].lake_loss + done[step].reach_loss)
    invariant stored == river.flows[..at].sum(done => done[step].stored)
    invariant in_transit == range_list(0, at).sum(done => travelling(river, done, step + 1))

    // The places so far balance, but for what they've delivered to those that are still to come.
    invariant opening + entered
      == used + withdrawn + lost + stored + in_transit + passing(river, step, at, at)

    proof reach_balances(river, at, step)
    proof deliveries_arrive(river, step, at, at)

    flow = row[step]
    opening += flow.supply.carried + on_reach(river, at, step)
    entered += flow.supply.entered
    used += flow.used
    withdrawn += flow.withdrawn
    lost += flow.lake_loss + flow.reach_loss
    stored += flow.stored
    in_transit += on_reach(river, at, step + 1)
  }

  prove range_list(step, step + 1) == [step]
  Ledger {
    opening,
    entered,
    used,
    withdrawn,
    lost,
    stored,
    in_transit,
    to_sea: river.to_sea(month),
  }
}

// The water that has left a place and not yet arrived, as `step` begins.
fn on_reach(river: River, at: Int, step: Int) -> Int {
  require 0 <= at < river.flows.size and 0 <= step <= river.flows[at].size
  claim result == travelling(river, at, step)

  river.flows[at][max(step - river.basin.places[at].reach.delay, 0)..step].sum(flow => flow.sent)
}

pub spec fn travelling(river: River, at: Int, step: Int) -> Int {
  require 0 <= at < river.flows.size and 0 <= step <= river.flows[at].size

  river.flows[at][max(step - river.basin.places[at].reach.delay, 0)..step].sum(flow => flow.sent)
}

// What's in the reservoirs and reaches of the first `count` places, as `step` begins.
pub spec fn held(river: River, step: Int, count: Int) -> Int {
  require count <= river.flows.size and 0 <= step <= step_count
  decreases count

  if count <= 0 { return 0 }
  at = count - 1
  lake = if step == 0 { 0 } else { river.flows[at][step - 1].stored }
  held(river, step, at) + lake + travelling(river, at, step)
}

// What the first `count` places deliver to the positions from `to` on.
spec fn passing(river: River, step: Int, to: Int, count: Int) -> Int {
  require count <= river.flows.size
  decreases count

  if count <= 0 { return 0 }
  from = count - 1
  part = if river.basin.downstream[from] >= to {
    delivery(river.basin, river.flows, from, step)
  } else {
    0
  }

  passing(river, step, to, from) + part
}

// A reach gains what's sent down it, and gives up what it delivers.
proof fn reach_balances(river: River, at: Int, step: Int) {
  require 0 <= at < river.flows.size and 0 <= step < river.flows[at].size
  claim travelling(river, at, step) + river.flows[at][step].sent
    == travelling(river, at, step + 1) + delivery(river.basin, river.flows, at, step)
}

// Each delivery arrives at one position, and none goes past the sea.
proof fn deliveries_arrive(river: River, step: Int, to: Int, count: Int) {
  require 0 <= count <= river.flows.size
  decreases count
  claim passing(river, step, to, count)
    == arrivals(river.basin, river.flows, to, step, count) + passing(river, step, to + 1, count)
  claim if to == river.flows.size { passing(river, step, to + 1, count) == 0 }

  if count > 0 { deliveries_arrive(river, step, to, count - 1) }
}
