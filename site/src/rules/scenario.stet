// All that a person can change: a basin, and the withdrawals that are proposed in it.
import json { Json }
import ./basin { Basin, Rainfall, has_same_journeys, is_joined_over, is_led }
import ./calendar { Month }
import ./ids
import ./keys
import ./place { Kind, Monthly, Place, Reach, Reservoir, Units, all_year, is_name, longest_name }
import ./withdrawal { Withdrawal }

// Past this, the map is too crowded to read.
pub const max_places = 40

// This keeps a scenario's file small enough to open.
pub const max_withdrawals = 100
pub const withdrawal_limit = "A scenario has room for {max_withdrawals} withdrawals, on or off."

// Every edit has to keep these claims, so none can make a scenario that `read` would refuse.
pub type Scenario { pub readonly basin: Basin, pub readonly withdrawals: List<Withdrawal> = [] }
  claim @basin.places.size <= max_places
  claim @withdrawals.size <= max_withdrawals
  // allow(slow-guard): there are few places.
  claim every place in @basin.places { is_name(place.name) }
  // allow(slow-guard): there are few places.
  claim every each in @withdrawals {
    any place in @basin.places { place.id == each.place_id }
  }
  // allow(slow-guard): there are few withdrawals.
  claim every at in 0..@withdrawals.size {
    every other in 0..at { @withdrawals[other].id != @withdrawals[at].id }
  }

pub Scenario is Json

pub fn Scenario.new(take basin: Basin) -> Scenario {
  require basin.places.size <= max_places and basin.places.all(place => is_name(place.name))

  Scenario { basin }
}

// A scenario as it's written, before its claims are checked.
data Unchecked is Json { basin: Basin, withdrawals: List<Withdrawal> = [] }

// It has every key that the page knows.
const example: Text = json.encode(Unchecked {
  basin: Basin(Place { id: 0, name: "", kind: :dam, monthly: all_year(0) }),
  withdrawals: [Withdrawal { id: 0, place_id: 0, amount: 0 }],
})

// Reads saved text, which may have been written by hand. The types check their own limits.
pub fn read(text: Str) -> Scenario? {
  unknown = keys.first_unknown(text, example) catch _ { return none }
  if unknown is none { json.try_decode<Scenario>(text) } else { none }
}

// Why `read` refuses some text, if that's an unknown key or a limit that's easy to overlook.
pub fn fault_in(text: Str) -> Text? {
  unknown = keys.first_unknown(text, example) catch _ { return none }
  if unknown is some(key) { return "It has an unknown key, “{key.first_bytes(100)}”." }

  written = try json.try_decode<Unchecked>(text)
  if written.withdrawals.size > max_withdrawals { return withdrawal_limit }
  if written.basin.places.any(place => not is_name(place.name)) {
    return "A place's name can't be blank or over {longest_name} characters."
  }

  none
}

// Each withdrawal goes by its place's name. Those that share one are numbered, from the oldest.
pub fn Scenario.withdrawal_names(self) -> List<Text> {
  names = @withdrawals.map(each => {
    @basin.places[@basin.find(each.place_id) else panic("every withdrawal has a place")].name
  })

  List.filled_by(names.size, index => {
    name = names[index]
    number = names[index..].count(other => other == name)
    if number > 1 or names[..index].has(name) { "{name} #{number}" } else { name }
  })
}

pub fn Scenario.can_add_withdrawal(self) -> Bool { @withdrawals.size < max_withdrawals }

// The newest withdrawal goes first, where it will be seen. If there's no room, nothing changes.
pub fn Scenario.add_withdrawal(edit self, at: Int, amount: Units, first: Month) {
  claim if old @withdrawals.size == max_withdrawals {
    identical(self, old self)
  } else {
    @withdrawals.size == old @withdrawals.size + 1
  }

  if not @can_add_withdrawal() { return }
  id = ids.unused(@withdrawals.map(each => each.id))
  @withdrawals.insert(0, Withdrawal { id, place_id: @basin.places[at].id, amount, first })
}

// A withdrawal stays at its place.
pub fn Scenario.set_withdrawal(edit self, changed: Withdrawal) {
  for edit each in @withdrawals {
    if each.id == changed.id { each = Withdrawal { ..changed, place_id: each.place_id } }
  }
}

pub fn Scenario.remove_withdrawal(edit self, id: Int) { @withdrawals.retain(each => each.id != id) }

pub fn Scenario.set_place(edit self, at: Int, take place: Place) {
  require is_name(place.name)

  @basin.set_place(at, place)
}

pub fn Scenario.set_rainfall(edit self, year: Int, rainfall: Rainfall) {
  @basin.rainfall[year] = rainfall
}

pub fn Scenario.can_add_place(self) -> Bool { @basin.places.size < max_places }

// Returns the position of a new headwater, which is a month upstream of `at`.
pub fn Scenario.add_tributary(edit self, at: Int) -> Int? {
  claim (result is none) == (old @basin.places.size == max_places)

  if not @can_add_place() { return none }
  @basin.add_branch(at, Place { ..@new_place(:headwater), reach: Reach { delay: 1 } })
}

// Returns the position of a new place at the far end of the reach from `at`. Its own reach takes no
// time, so no journey gets longer.
pub fn Scenario.add_downstream(edit self, at: Int, kind: Kind) -> Int? {
  claim (result is none) == (old @basin.places.size == max_places)

  if not @can_add_place() { return none }
  @basin.add_below(at, @new_place(kind))
}

// A place's withdrawals go with it.
pub fn Scenario.remove_place(edit self, at: Int) {
  spec removed = old @basin.places[at]
  claim is_joined_over(@basin, old @basin, at)
  claim has_same_journeys(@basin, old @basin, at)
  claim @withdrawals == (old @withdrawals).filter(each => each.place_id != removed.id)

  id = @basin.places[at].id
  @withdrawals.retain(each => each.place_id != id)
  @basin.remove(at)
}

// Makes the reach from `at` end at `to`. Withdrawals go by their places' ids, so they stay put.
pub fn Scenario.lead(edit self, at: Int, to: Int) {
  require 0 <= at < @basin.places.size and 0 <= to <= @basin.places.size
  require @basin.can_lead(at, to)
  claim is_led(@basin, old @basin, at, to) and identical(@withdrawals, old @withdrawals)

  @basin.lead(at, to)
}

table usual_figures(kind: Kind) -> Monthly {
  :headwater => [30, 35, 45, 50, 40, 25, 15, 15, 20, 25, 30, 30]
  :farm      => [0, 0, 5, 10, 20, 25, 25, 20, 10, 5, 0, 0]
  :dam       => all_year(60)
  else       => all_year(10)
}

fn Scenario.new_place(self, kind: Kind) -> Place {
  stem = "New {kind.label.lower_ascii()}"
  var name = stem, count = 1
  while @basin.places.any(each => each.name == name) {
    count += 1
    name = "{stem} {count}"
  }

  if not is_name(name) { panic("a kind and a count make a short name") }
  reservoir = if kind == :dam { Reservoir { capacity: 200, evaporation: 2 } } else { Reservoir {} }
  Place { id: 0, name, kind, monthly: usual_figures(kind), reservoir }
}
