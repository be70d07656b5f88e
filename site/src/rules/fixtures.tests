// A basin that's small enough to work out by hand, a way to grow any other, and some hard cases.
import json
import ./basin { Basin, Years }
import ./place { Delay, Kind, Percent, Place, Reach, Reservoir, Units, all_year }
import ./sample
import ./withdrawal { Withdrawal }

pub fn steady(
  name: Str,
  kind: Kind,
  units: Units,
  delay: Delay = 0,
  evaporation: Percent = 0,
) -> Place {
  Place { id: 0, name, kind, monthly: all_year(units), reach: Reach { delay, evaporation } }
}

// A basin of one place is quick to draw.
pub fn lone_spring() -> Basin { Basin(steady("Spring", :headwater, 50)) }

// These are the positions in `fork()`.
pub const peak = 0
pub const orchard = 1
pub const spring = 2
pub const mill = 3
pub const port = 4

// Peak (100) -1 month, 10%-> Orchard (needs 30) -2 months-> Mill (needs 40) -1 month-> Port
// (needs 30)
//                                   Spring (20) -0 months-> Mill
//
// Each month 90 reach Orchard, 80 reach Mill, 40 reach Port and 10 reach the sea.
pub fn fork() -> Basin {
  var basin = Basin(steady("Peak", :headwater, 100, delay: 1, evaporation: 10))
  basin.add_below(0, steady("Orchard", :farm, 30, delay: 2))
  basin.add_below(1, steady("Mill", :town, 40, delay: 1))
  basin.add_below(2, steady("Port", :town, 30))
  basin.add_branch(2, steady("Spring", :headwater, 20))
  basin
}

pub type Growth = branch(u8, Place) | below(u8, Place) | remove(u8) | lead(u8, u8)

pub fn grown(steps: [Growth]) -> Basin {
  var basin = fork()
  for step in steps {
    count = basin.places.size
    match step {
      :branch(at, place) => _ = basin.add_branch(Int(at) % count, place)
      :below(at, place) => _ = basin.add_below(Int(at) % count, place)
      :remove(at) => if count > 1 and basin.overstretched_without(Int(at) % count) is none {
        basin.remove(Int(at) % count)
      }
      :lead(at, to) => if basin.can_lead(Int(at) % count, Int(to) % (count + 1)) {
        basin.lead(Int(at) % count, Int(to) % (count + 1))
      }
    }
  }

  basin
}

// What a test generates in order to get any basin, with withdrawals at its places.
pub data Sketch { growth: List<Growth>, rainfall: Years, wishes: List<Withdrawal> }

pub fn Sketch.build(self) -> (Basin, List<Withdrawal>) {
  var basin = grown(@growth)
  basin.rainfall = @rainfall
  withdrawals = placed_in(basin, @wishes)
  (basin, withdrawals)
}

// Gives each generated withdrawal an id of its own, and one of the basin's places.
pub fn placed_in(basin: Basin, wishes: [Withdrawal]) -> List<Withdrawal> {
  List.filled_by(wishes.size, id => Withdrawal {
    ..wishes[id],
    id,
    place_id: basin.places[wishes[id].place_id.floor_mod(basin.places.size)].id,
  })
}

// The sample basin, with withdrawals of every kind: at a headwater and at a lake, two at one place,
// dated from before their season, switched off, and for nothing.
pub fn busy() -> (Basin, List<Withdrawal>) {
  basin = sample.basin()
  withdrawals: List<Withdrawal> = [
    Withdrawal { ..pump(basin, 1, "Kestrel Glacier", 20), season: :summer },
    Withdrawal { ..pump(basin, 2, "Sunder Dam", 15), first: 16, season: :winter },
    Withdrawal { ..pump(basin, 3, "Tea Terraces", 40), first: 7, last: 14 },
    Withdrawal { ..pump(basin, 4, "Tea Terraces", 9), first: 12, last: 30 },
    Withdrawal { ..pump(basin, 5, "Larch Fells", 50), is_on: false },
    pump(basin, 6, "Blue Springs", 0),
  ]

  (basin, withdrawals)
}

fn pump(basin: Basin, id: Int, name: Str, amount: Units) -> Withdrawal {
  site = basin.places.first_where(each => each.name == name) else panic("there's no such place")
  Withdrawal { id, place_id: site.id, amount }
}

// Every other one is switched off.
pub fn pumps(basin: Basin, count: Int) -> List<Withdrawal> {
  placed_in(basin, List.filled_by(count, i => Withdrawal {
    id: 0,
    place_id: i,
    amount: 1,
    is_on: i % 2 == 0,
  }))
}

// Forty places in a row, with every reach and inflow at its limit. The first `sources` are
// headwaters, and then the largest lakes and farms take turns.
fn largest(sources: Int) -> (Basin, List<Withdrawal>) {
  var basin = Basin(steady("0", :headwater, 99_999, delay: 6))
  for at in 1..40 {
    kind: Kind = if at < sources { :headwater } else if at % 2 == 0 { :dam } else { :farm }
    basin.add_below(at - 1, Place {
      ..steady("{at}", kind, 99_999, delay: 6, evaporation: at % 2),
      reservoir: Reservoir { capacity: 99_999, evaporation: 3 },
    })
  }

  basin.rainfall = [200, 200, 200]
  withdrawals = List.filled_by(14, id => pump(basin, id, "{3 * id}", 99_999))
  (basin, withdrawals)
}

// Generated basins are seldom as busy or as large as these.
pub fn hard_cases() -> List<(Basin, List<Withdrawal>)> { [busy(), largest(12), largest(38)] }

// A file as someone might write it by hand, whether or not the page would accept it.
pub fn file_of(basin: Basin, withdrawals: [Withdrawal]) -> Text {
  json.encode(Written { basin, withdrawals })
}

data Written { basin: Basin, withdrawals: List<Withdrawal> }
Written is json.Json
