// A basin that's small enough to work out by hand, and a way to grow any other.
import ./basin { Basin }
import ./place { Delay, Kind, Percent, Place, Reach, Units, all_year }

pub fn steady(
  name: Str,
  kind: Kind,
  units: Units,
  delay: Delay = 0,
  evaporation: Percent = 0,
) -> Place {
  Place { id: 0, name, kind, monthly: all_year(units), reach: Reach { delay, evaporation } }
}

// These are the positions in `fork()`.
pub const peak = 0
pub const orchard = 1
pub const spring = 2
pub const mill = 3
pub const port = 4

// Peak (100) -1 month, 10%-> Orchard (needs 30) -2 months-> Mill (needs 40) -1 month-> Port
// (needs 30)
//                                   Spring (20) -0 months-> Mill
//
// Each month 90 reach Orchard, 80 reach Mill, 40 reach Port and 10 reach the sea.
pub fn fork() -> Basin {
  var basin = Basin(steady("Peak", :headwater, 100, delay: 1, evaporation: 10))
  basin.add_below(0, steady("Orchard", :farm, 30, delay: 2))
  basin.add_below(1, steady("Mill", :town, 40, delay: 1))
  basin.add_below(2, steady("Port", :town, 30))
  basin.add_branch(2, steady("Spring", :headwater, 20))
  basin
}

pub type Growth = branch(u8, Place) | below(u8, Place) | remove(u8)

pub fn grown(steps: [Growth]) -> Basin {
  var basin = fork()
  for step in steps {
    count = basin.places.size
    match step {
      :branch(at, place) => _ = basin.add_branch(Int(at) % count, place)
      :below(at, place) => _ = basin.add_below(Int(at) % count, place)
      :remove(at) => if count > 1 { basin.remove(Int(at) % count) }
    }
  }

  basin
}
