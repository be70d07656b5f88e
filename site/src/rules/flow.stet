// What one place does with its water in one month.
import ./place { Percent, Place }

pub type Volume = Int where it >= 0

// The water that a place has in a month. It has `entered` the basin here, `arrived` from upstream,
// or been `carried` over in the reservoir.
pub data Supply { entered: Volume = 0, arrived: Volume = 0, carried: Volume = 0 }

pub fn Supply.total(self) -> Volume { @entered + @arrived + @carried }

pub type Flow {
  pub readonly supply: Supply,
  // The place itself needed `demand`, and got `used`.
  pub readonly demand: Volume,
  pub readonly used: Volume,
  // The new withdrawals here wanted `asked`, and got `withdrawn`.
  pub readonly asked: Volume,
  pub readonly withdrawn: Volume,
  pub readonly lake_loss: Volume,
  pub readonly stored: Volume,
  // The rest flows on. `reach_loss` of it evaporates, and `sent` will get to the next place.
  pub readonly reach_loss: Volume,
  pub readonly sent: Volume,
}
  // Every unit that a place has goes somewhere, and none is made up.
  claim @supply.entered + @supply.arrived + @supply.carried
    == @used + @withdrawn + @lake_loss + @stored + @reach_loss + @sent
  // No place takes more than reaches it, or more than it wants.
  claim @used + @withdrawn <= @supply.entered + @supply.arrived + @supply.carried
  claim @used <= @demand and @withdrawn <= @asked

pub fn Flow.shortfall(self) -> Volume { @demand - @used }

pub fn Flow.outflow(self) -> Volume { @reach_loss + @sent }

// What part some `units` are of all the water that the place has.
pub fn Flow.fraction(self, units: Int) -> F64 {
  if units == 0 { 0.0 } else { F64(units) / F64(@supply.total()) }
}

// Evaporation comes first, then the place's own demand or release, and then the new withdrawals. A
// reservoir keeps what it can of the rest, and all else flows on.
pub spec fn is_shared_out(place: Place, month: Int, flow: Flow) -> Bool {
  supply = flow.supply
  water = supply.entered + supply.arrived + supply.carried - flow.lake_loss
  spare = max(water - place.demand(month) - place.release(month), 0)
  flow.lake_loss == supply.carried * place.reservoir.evaporation / 100
    and flow.demand == place.demand(month)
    and flow.used == min(water, flow.demand)
    and flow.withdrawn == min(spare, flow.asked)
    and flow.stored == min(spare - flow.withdrawn, place.capacity())
    and flow.reach_loss == (flow.reach_loss + flow.sent) * place.reach.evaporation / 100
}

pub fn settle(place: Place, month: Int, supply: Supply, asked: Volume) -> Flow {
  claim identical(result.supply, supply) and result.asked == asked
  claim is_shared_out(place, month, result)
  claim result.stored <= place.capacity()

  // Nobody goes short while water that they could have had goes by.
  claim if result.used < result.demand {
    result.withdrawn + result.stored + result.reach_loss + result.sent == 0
  }

  claim if result.withdrawn < asked {
    result.stored == 0 and result.reach_loss + result.sent <= place.release(month)
  }

  lake_loss = evaporated(supply.carried, place.reservoir.evaporation)
  var left = supply.total() - lake_loss
  demand = place.demand(month)
  used = draw(edit left, demand)
  released = draw(edit left, place.release(month))
  withdrawn = draw(edit left, asked)
  stored = draw(edit left, place.capacity())
  outflow = released + left
  reach_loss = evaporated(outflow, place.reach.evaporation)
  sent = outflow - reach_loss
  Flow { supply, demand, used, asked, withdrawn, lake_loss, stored, reach_loss, sent }
}

// A fraction of a unit stays in the water.
fn evaporated(water: Volume, percent: Percent) -> Volume { water * percent / 100 }

// Takes as much of `wanted` as there is.
fn draw(edit water: Int, wanted: Int) -> Int {
  taken = min(water, wanted)
  water -= taken
  taken
}
