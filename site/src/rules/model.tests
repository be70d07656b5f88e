// A slow, plain river for tests to compare with, written from README.md's rules. It reads the
// fields of a basin and its withdrawals, and calls none of the code that it checks.
import json
import ./basin { Basin, Years }
import ./place { Place }
import ./withdrawal { Withdrawal }

// The river starts 20 years before January 2027, and stops as 2030 begins.
pub const start = -240
pub const end = 36

// All that a place `had` in one month, and what became of it.
pub data Turn {
  entered: Int,
  had: Int,
  short: Int,
  asked: Int,
  used: Int,
  withdrawn: Int,
  lost: Int,
  stored: Int,
  sent: Int,
}

// The keys are a position and a month. `due` has what gets there then, even after the run stops.
// `taken` is by a withdrawal's id and a month.
pub type Model {
  basin: Basin,
  turns: Map<(Int, Int), Turn>,
  due: Map<(Int, Int), Int>,
  taken: Map<(Int, Int), Int>,
}

// It goes a month at a time, where the river goes a place at a time, and it posts each parcel of
// water to the place and month that it's due.
pub fn Model.new(basin: Basin, withdrawals: [Withdrawal]) -> Model {
  var turns = Map<(Int, Int), Turn>(), due = Map<(Int, Int), Int>(), taken = Map<(Int, Int), Int>()
  var lakes = List.filled(basin.places.size, 0)
  for month in start..end {
    for at, place in basin.places {
      figure: Int = place.monthly[month.floor_mod(12)]
      rain = if month < 0 { 100 } else { basin.rainfall[month / 12] }
      var entered = 0, needed = 0, release = 0, room = 0
      match place.kind {
        :headwater => entered = figure * rain / 100
        :dam => (release, room) = (figure, place.reservoir.capacity)
        :town | :farm | :wetland => needed = figure
      }

      had = entered + (due.get((at, month)) else 0) + lakes[at]
      lake_loss = lakes[at] * place.reservoir.evaporation / 100
      var water = had - lake_loss
      used = min(water, needed)
      released = min(water, release)
      var asked = 0, withdrawn = 0
      for each in reverse withdrawals {
        if each.place_id != place.id or not is_due(each, month) { continue }
        var wish: Int = each.amount
        if each.limits[month] is some(limit) and limit < wish { wish = limit }
        units = min(water - used - released - withdrawn, wish)
        taken[(each.id, month)] = units
        asked += wish
        withdrawn += units
      }

      water -= used + withdrawn
      stored = min(water - released, room)
      reach_loss = (water - stored) * place.reach.evaporation / 100
      sent = water - stored - reach_loss

      lakes[at] = stored
      due.get_or_insert((basin.downstream[at], month + place.reach.delay), 0) += sent
      (short, lost) = (needed - used, lake_loss + reach_loss)
      turns[(at, month)] = Turn { entered, had, short, asked, used, withdrawn, lost, stored, sent }
    }
  }

  Model { basin, turns, due, taken }
}

// Whether a withdrawal is on, and a month is within its dates and season.
pub fn is_due(withdrawal: Withdrawal, month: Int) -> Bool {
  if not withdrawal.is_on or month < withdrawal.first or month > withdrawal.last { return false }
  year = match withdrawal.season {
    :all_year => "JFMAMJJASOND"
    :summer => "...AMJJAS..."
    :winter => "JFM......OND"
  }

  year[month % 12] != '.'
}

pub fn Model.got(self, id: Int, month: Int) -> Int { @taken.get((id, month)) else 0 }

pub fn Model.turn(self, at: Int, month: Int) -> Turn {
  @turns.get((at, month)) else panic("that's outside the run")
}

pub fn Model.to_sea(self, month: Int) -> Int { @due.get((@basin.places.size, month)) else 0 }

// Adds up a figure over every place, for the months from `first` through `last`.
pub fn Model.total(self, first: Int, last: Int, figure: fn(Turn) -> Int) -> Int {
  var total = 0
  for key, turn in @turns {
    if first <= key.1 <= last { total += figure(turn) }
  }

  total
}

// What has been sent by the end of a month, and is due after it.
pub fn Model.in_transit(self, month: Int) -> Int {
  var total = 0
  for key, turn in @turns {
    (at, set_out) = key
    if set_out <= month < set_out + @basin.places[at].reach.delay { total += turn.sent }
  }

  total
}

// The basin that someone would have written if the reach from `at` had always ended at `to`, with
// the places that are farthest from the sea first. It's none if some water would never get there.
pub fn written_with_reach(basin: Basin, at: Int, to: Int) -> Basin? {
  sea = basin.places.size
  var next = copy basin.downstream
  next[at] = to
  var hops = List.filled(sea, 0)
  for source in 0..sea {
    var here = source
    while here != sea {
      here = next[here]
      hops[source] += 1
      if hops[source] > sea { return none }
    }
  }

  order = List.filled_by(sea, from => from).sorted_by(from => (-hops[from], -from))
  file = json.encode(Written {
    places: order.map(from => basin.places[from]),
    downstream: order.map(from => order.find(next[from]) else sea),
    rainfall: basin.rainfall,
  })

  json.try_decode<Basin>(file) else panic("water runs downhill in that order")
}

data Written is json.Json { places: List<Place>, downstream: List<Int>, rainfall: Years }

// Whether `units` are the `exact` shares, each rounded to a whole number next to it, with those
// that are nearest to the next one rounded up. So a share that's whole, or 0, has to stay as it is.
pub fn is_rounding_of(units: [Int], exact: [F64]) -> Bool {
  if units.size != exact.size { return false }
  errors = List.filled_by(units.size, i => F64(units[i]) - exact[i])

  // The page works out each fraction to nine places, so it may break a near tie either way.
  slack = 1e-9 * F64(units.sum() * units.size)
  errors.all(error => error.abs() < 0.999_999 and errors.all(other => error - other <= 1.0 + slack))
}

expect is_rounding_of([2, 1, 0], [1.6, 1.4, 0.0])
expect not is_rounding_of([1, 2, 0], [1.6, 1.4, 0.0])
expect not is_rounding_of([1, 1, 1], [1.5, 1.5, 0.0])
