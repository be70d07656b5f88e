// Runs a basin month by month, from an empty river to the end of the calendar.
import ./basin { Basin }
import ./calendar { lead_in, step_count }
import ./flow { Flow, Supply, is_shared_out, settle }
import ./withdrawal { Withdrawal }

// `flows` has a row for each place, with a flow for each step of the run.
pub type River {
  pub readonly basin: Basin,
  pub readonly withdrawals: List<Withdrawal>,
  pub readonly flows: List<List<Flow>>,
}
  claim @flows.size == @basin.places.size
  claim every at in 0..@flows.size { @flows[at].size == step_count }
  // Each place settles what it has.
  claim every at in 0..@flows.size {
    every step in 0..step_count { is_settled(@basin, @withdrawals, at, @flows[at], step) }
  }
  // What arrives at a place is just what the places above it sent, a reach's delay ago.
  claim every at in 0..@flows.size {
    every step in 0..step_count {
      @flows[at][step].supply.arrived == arrivals(@basin, @flows, at, step, at)
    }
  }

pub spec fn is_settled(
  basin: Basin,
  withdrawals: [Withdrawal],
  at: Int,
  row: [Flow],
  step: Int,
) -> Bool {
  require 0 <= at < basin.places.size and 0 <= step < row.size

  month = step - lead_in
  place = basin.places[at]
  flow = row[step]
  flow.supply.entered == basin.inflow(at, month)
    and flow.supply.carried == (if step == 0 { 0 } else { row[step - 1].stored })
    and flow.asked == withdrawals.sum(each => each.asks(place.id, month))
    and is_shared_out(place, month, flow)
}

// What comes out at the far end of a place's reach.
pub spec fn delivery(basin: Basin, flows: [List<Flow>], from: Int, step: Int) -> Int {
  require 0 <= from < flows.size <= basin.places.size

  set_out = step - basin.places[from].reach.delay
  if 0 <= set_out < flows[from].size { flows[from][set_out].sent } else { 0 }
}

// What the first `count` places deliver to `to`.
pub spec fn arrivals(basin: Basin, flows: [List<Flow>], to: Int, step: Int, count: Int) -> Int {
  require count <= flows.size <= basin.places.size
  decreases count

  if count <= 0 { return 0 }
  from = count - 1
  part = if basin.downstream[from] == to { delivery(basin, flows, from, step) } else { 0 }
  arrivals(basin, flows, to, step, from) + part
}

pub fn River.new(take basin: Basin, take withdrawals: List<Withdrawal>) -> River {
  claim identical(result.basin, basin) and identical(result.withdrawals, withdrawals)

  var flows = List<List<Flow>>()
  for at in 0..basin.places.size {
    invariant flows.size == at

    flows.push(run_place(basin, withdrawals, flows, []))
  }

  River { basin, withdrawals, flows }
}

// The same basin with other withdrawals. None asks for water in the lead-in, so that's kept.
pub fn River.rerun(self, take withdrawals: List<Withdrawal>) -> River {
  claim identical(result.basin, @basin) and identical(result.withdrawals, withdrawals)

  var flows = List<List<Flow>>()
  for at in 0..@basin.places.size {
    invariant flows.size == at
    invariant every done in 0..at { identical(flows[done][..lead_in], @flows[done][..lead_in]) }

    flows.push(run_place(@basin, withdrawals, flows, @flows[at][..lead_in]))
  }

  River { basin: @basin, withdrawals, flows }
}

// Works out the row of the next place, given the rows of all those `above` it, and any of its first
// steps that are `known`.
fn run_place(
  basin: Basin,
  withdrawals: [Withdrawal],
  above: [List<Flow>],
  known: [Flow],
) -> List<Flow> {
  require above.size < basin.places.size and known.size <= step_count
  claim result.size == step_count and identical(result[..known.size], known)
  claim every step in known.size..result.size {
    is_settled(basin, withdrawals, above.size, result, step)
  }

  claim every step in known.size..result.size {
    result[step].supply.arrived == arrivals(basin, above, above.size, step, above.size)
  }

  at = above.size
  place = basin.places[at]
  here = withdrawals.filter(each => each.place_id == place.id)
  var row: List<Flow> = known, carried = known.last()?.stored else 0
  for step in known.size..step_count {
    invariant row.size == step and carried == if step == 0 { 0 } else { row[step - 1].stored }

    month = step - lead_in
    supply = Supply {
      entered: basin.inflow(at, month),
      arrived: arriving(basin, above, step),
      carried,
    }

    flow = settle(place, month, supply, here.sum(each => each.asks(place.id, month)))
    carried = flow.stored
    row.push(flow)
  }

  row
}

// What arrives at the position that comes after the rows `above`.
fn arriving(basin: Basin, above: [List<Flow>], step: Int) -> Int {
  require above.size <= basin.places.size
  claim result == arrivals(basin, above, above.size, step, above.size)

  var total = 0
  for from, row in above {
    set_out = step - basin.places[from].reach.delay
    if basin.downstream[from] == above.size and set_out >= 0 { total += row[set_out].sent }
  }

  total
}

pub fn River.covers(self, month: Int) -> Bool { -lead_in <= month < calendar.month_count }

pub fn River.flow(self, at: Int, month: Int) -> read Flow { @flows[at][lead_in + month] }

pub fn River.to_sea(self, month: Int) -> Int { arriving(@basin, @flows, lead_in + month) }
