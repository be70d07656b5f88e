// The invented basin that the page opens with. Its ordinary years leave little to spare, and its
// third year is dry.
import ./basin { Basin }
import ./place { Delay, Kind, Monthly, Percent, Place, Reach, Reservoir, all_year }

pub fn basin() -> Basin {
  var basin = Basin(main_stem[0])
  for place in main_stem[1..] { basin.add_below(basin.places.size - 1, place) }
  join(edit basin, "Twin Bridges", rain_branch)
  join(edit basin, "Sunder Dam", monsoon_branch)
  join(edit basin, "Meridian", desert_branch)
  basin.rainfall = [100, 100, 75]
  basin
}

const main_stem: List<Place> = [
  named("Kestrel Glacier", :headwater, [30, 30, 45, 90, 190, 280, 260, 180, 100, 55, 40, 30], 1, 1),
  Place {
    ..named("Highgate Dam", :dam, [80, 80, 80, 90, 110, 120, 120, 120, 100, 80, 80, 80], 0, 1),
    reservoir: Reservoir { capacity: 400, evaporation: 1 },
  },
  named("Ashford", :town, all_year(15), 1, 2),
  named("Twin Bridges", :town, all_year(25), 0, 2),
  named("Barley Plain", :farm, [5, 10, 40, 70, 80, 80, 75, 65, 35, 10, 5, 5], 1, 4),
  Place {
    ..named("Sunder Dam", :dam, [90, 90, 100, 115, 135, 152, 152, 135, 110, 95, 90, 90], 1, 4),
    reservoir: Reservoir { capacity: 450, evaporation: 2 },
  },
  named("Cotton Flats", :farm, [10, 10, 10, 20, 35, 55, 70, 70, 55, 30, 15, 10], 0, 5),
  named("Meridian", :town, all_year(45), 1, 5),
  named("Heron Delta", :wetland, all_year(20), 0, 0),
]

const rain_branch: List<Place> = [
  named("Larch Fells", :headwater, [90, 100, 120, 100, 60, 40, 30, 30, 40, 60, 80, 90], 0, 1),
  named("Cider Vale", :farm, [0, 0, 5, 15, 20, 25, 25, 20, 15, 5, 0, 0], 1, 2),
]

const monsoon_branch: List<Place> = [
  named("Monsoon Hills", :headwater, [15, 15, 15, 20, 35, 90, 170, 190, 130, 55, 25, 15], 1, 2),
  named("Tea Terraces", :farm, [5, 5, 8, 8, 10, 20, 35, 35, 30, 20, 10, 5], 0, 2),
  named("Lantern Ferry", :town, all_year(6), 1, 3),
]

const desert_branch: List<Place> = [
  named("Blue Springs", :headwater, all_year(24), 0, 5),
  named("Date Oasis", :farm, [6, 6, 8, 10, 12, 14, 14, 14, 12, 10, 8, 6], 1, 10),
]

fn named(name: Str, kind: Kind, monthly: Monthly, delay: Delay, evaporation: Percent) -> Place {
  Place { id: 0, name, kind, monthly, reach: Reach { delay, evaporation } }
}

fn join(edit basin: Basin, confluence: Str, branch: [Place]) {
  var at: Int =
    basin.places.find_where(place => place.name == confluence) else panic("it's on the main stem")
  for place in reverse branch { at = basin.add_branch(at, place) }
}
