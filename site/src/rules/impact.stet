// Who feels the proposed withdrawals: the same basin, run without them and with them.
import ./basin { Basin }
import ./calendar { lead_in, step_count }
import ./causality {
  could_arrive, has_drawn_above, is_in_run, is_no_better, never_felt_early, nobody_gains,
  only_adds_withdrawals,
}
import ./drawdown { Drawdown, is_drawdown_of, never_ends_fuller }
import ./flow { is_shared_out }
import ./ledger { held }
import ./river { River }
import ./withdrawal { Withdrawal }

pub type Impact { pub readonly before: River, pub readonly after: River }
  claim @before.withdrawals.is_empty()
    and only_adds_withdrawals(@before, @after, @after.withdrawals)
  claim every at in 0..@after.flows.size { is_fair_to(@before, @after, at) }

// The place is never better off, and nothing changes there until the water could have arrived.
pub spec fn is_fair_to(before: River, after: River, at: Int) -> Bool {
  require only_adds_withdrawals(before, after, after.withdrawals) and 0 <= at < after.flows.size

  every step in 0..step_count {
    is_no_better(before.flows[at][step], after.flows[at][step])
      and (identical(before.flows[at][step], after.flows[at][step])
        or any each in after.withdrawals { could_arrive(after.basin, each, at, step - lead_in) })
  }
}

pub fn Impact.new(basin: Basin, withdrawals: [Withdrawal]) -> Impact {
  claim identical(result.after.basin, basin) and identical(result.after.withdrawals, withdrawals)

  before = River(basin, [])
  after = before.rerun(withdrawals)
  prove every at in 0..after.flows.size { is_fair_to(before, after, at) } by {
    always_fair(before, after, at)
  }

  Impact { before, after }
}

// Nobody feels a withdrawal that takes no water. These don't mention `could_arrive`, so they stop
// it from being loosened.
pub proof fn idle_withdrawals_go_unfelt(impact: Impact, at: Int, step: Int) {
  require is_in_run(impact.after, at, step)

  spec proposed = impact.after.withdrawals
  spec is_unchanged = identical(impact.before.flows[at][step], impact.after.flows[at][step])
  claim if every each in proposed { not each.is_on or each.amount == 0 } { is_unchanged }

  // Whatever their dates, those for April to September aren't felt before the first April.
  claim if step < lead_in + 3 and every each in proposed { each.season == :summer } { is_unchanged }
}

proof fn always_fair(before: River, after: River, at: Int) {
  require only_adds_withdrawals(before, after, after.withdrawals) and 0 <= at < after.flows.size
  claim is_fair_to(before, after, at)

  added = after.withdrawals
  prove every step in 0..step_count {
    is_no_better(before.flows[at][step], after.flows[at][step])
  } by {
    nobody_gains(before, after, added, at, step)
  }

  prove every step in 0..step_count {
    if every each in added { not could_arrive(after.basin, each, at, step - lead_in) } {
      identical(before.flows[at][step], after.flows[at][step])
    }
  } by {
    never_felt_early(before, after, added, at, step)
  }
}

// What a place would have used, and doesn't get.
pub spec fn forgone(impact: Impact, at: Int, month: Int) -> Int {
  require impact.has(at, month)

  impact.before.flows[at][lead_in + month].used - impact.after.flows[at][lead_in + month].used
}

// What the basin says that a place needs, less what it gets.
pub spec fn unmet(river: River, at: Int, month: Int) -> Int {
  require is_in_run(river, at, lead_in + month)

  river.basin.places[at].demand(month) - river.flows[at][lead_in + month].used
}

// All of a place's water that the withdrawals there don't take.
pub spec fn left_with(river: River, at: Int, month: Int) -> Int {
  require is_in_run(river, at, lead_in + month)

  flow = river.flows[at][lead_in + month]
  flow.used + flow.lake_loss + flow.stored + flow.reach_loss + flow.sent
}

// Whether a withdrawal at a place, or upstream of it, has drawn by `month`.
pub spec fn has_begun(impact: Impact, at: Int, month: Int) -> Bool {
  any each in impact.after.withdrawals { has_drawn_above(impact.after.basin, each, at, month) }
}

pub spec fn could_be_felt(impact: Impact, at: Int, month: Int) -> Bool {
  any each in impact.after.withdrawals { could_arrive(impact.after.basin, each, at, month) }
}

pub fn Impact.has(self, at: Int, month: Int) -> Bool {
  0 <= at < @after.flows.size and @after.covers(month)
}

// How much more a place goes short because of the withdrawals.
pub fn Impact.extra_shortfall(self, at: Int, month: Int) -> Int {
  require @has(at, month)
  claim result == forgone(self, at, month)

  // The withdrawals are never blamed for more than the place lacks, or before they could be felt.
  claim 0 <= result <= unmet(@after, at, month)
  claim if result > 0 { could_be_felt(self, at, month) }

  @after.flow(at, month).shortfall() - @before.flow(at, month).shortfall()
}

// How much less water a place is left with, whether it was taken upstream, earlier or right there.
pub fn Impact.missing(self, at: Int, month: Int) -> Int {
  require @has(at, month)
  claim result == left_with(@before, at, month) - left_with(@after, at, month)
  claim result >= 0 and if result > 0 { could_be_felt(self, at, month) }

  now = @after.flow(at, month)
  @before.flow(at, month).supply.total() - now.supply.total() + now.withdrawn
}

// Withdrawals upstream begin in `from`, but none of their water could arrive until `until`.
pub data Wait { from: Int, until: Int }

// It's none if no withdrawal's water would ever have got to the place.
pub fn Impact.wait(self, at: Int) -> Wait? {
  require 0 <= at < @after.flows.size
  claim every month: Int {
    has_begun(self, at, month) == (result is some(wait) and wait.from <= month)
  }

  claim every month: Int {
    could_be_felt(self, at, month) == (result is some(wait) and wait.until <= month)
  }

  waits = @after.withdrawals.filter_map(withdrawal => wait_for(@after.basin, withdrawal, at))
  Wait {
    from: try waits.map(each => each.from).min(),
    until: try waits.map(each => each.until).min(),
  }
}

fn wait_for(basin: Basin, withdrawal: Withdrawal, at: Int) -> Wait? {
  require 0 <= at < basin.places.size
  claim every month: Int {
    has_drawn_above(basin, withdrawal, at, month) == (result is some(wait) and wait.from <= month)
  }

  claim every month: Int {
    could_arrive(basin, withdrawal, at, month) == (result is some(wait) and wait.until <= month)
  }

  travel = try basin.travel_time(try basin.find(withdrawal.place_id), at)
  from = try withdrawal.first_draw()
  Wait { from, until: from + travel }
}

pub data Loss { key month: Int, units: Int }

// The months in which a place goes shorter because of the withdrawals.
pub fn Impact.losses(self, at: Int) -> List<Loss> {
  require 0 <= at < @after.flows.size

  // Each loss is real, and has the right size.
  claim every loss in result {
    0 <= loss.month < calendar.month_count
      and loss.units == forgone(self, at, loss.month)
      and loss.units > 0
  }

  // None is left out or counted twice, and the earliest comes first.
  claim every month in 0..calendar.month_count {
    if forgone(self, at, month) != 0 {
      any loss in result { loss.month == month }
    }
  }

  claim every i in 1..result.size { result[i - 1].month < result[i].month }

  List
    .filled_by(calendar.month_count, month => Loss { month, units: @extra_shortfall(at, month) })
    .filter(loss => loss.units > 0)
}

// How much less water the withdrawals leave in the basin as the calendar ends.
pub fn Impact.drawdown(self) -> Drawdown {
  spec sea = @after.flows.size
  claim is_drawdown_of(result, @before, @after)
  claim result.is_nothing() == (held(@after, step_count, sea) >= held(@before, step_count, sea))

  // More of one never makes up for less of the other.
  claim result.stored >= 0 and result.in_transit >= 0

  proof never_ends_fuller(@before, @after, sea)
  Drawdown.between(@before, @after)
}

// How a place is doing in a month. The first that applies counts.
pub type Condition = harmed | short | lower | too_early | untouched

pub fn Impact.condition(self, at: Int, month: Int) -> Condition {
  require @has(at, month)

  spec is_served = unmet(@after, at, month) == 0
  spec is_on_its_way = has_begun(self, at, month) and not could_be_felt(self, at, month)
  claim (result == :harmed) == (forgone(self, at, month) > 0)
  claim (result == :short) == (0 < unmet(@before, at, month) == unmet(@after, at, month))
  claim (result == :lower)
    == (is_served and left_with(@after, at, month) < left_with(@before, at, month))
  claim (result == :too_early) == (is_served and is_on_its_way)

  // A place is never told that it's too soon, or that there's no change, when it has lost water.
  spec was = @before.flows[at][lead_in + month]
  spec now = @after.flows[at][lead_in + month]
  claim if result == :too_early { identical(now, was) }
  claim if result == :untouched {
    is_served
      and now.withdrawn == 0
      and now.supply == was.supply
      and (now.used, now.stored, now.sent) == (was.used, was.stored, was.sent)
  }

  // Both runs share out the place's water by the same rule.
  prove is_shared_out(@after.basin.places[at], month, was)
  prove is_shared_out(@after.basin.places[at], month, now)

  if @extra_shortfall(at, month) > 0 { return :harmed }
  if @after.flow(at, month).shortfall() > 0 { return :short }
  if @missing(at, month) > 0 { return :lower }
  if @wait(at) is some(wait) and wait.from <= month < wait.until { :too_early } else { :untouched }
}
