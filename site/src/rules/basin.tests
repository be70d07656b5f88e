import ./fixtures { fork, mill, orchard, peak, port, spring, steady }

fn names(basin: Basin, positions: [Int]) -> Text {
  positions.map(at => basin.places[at].name).join(" ")
}

test "branches join, and each has its course to the sea" {
  basin = fork()
  expect names(basin, basin.upstream(mill)) == "Orchard Spring"
  expect names(basin, basin.course(peak)) == "Peak Orchard Mill Port"
  expect names(basin, basin.course(spring)) == "Spring Mill Port"
}

test "water travels down the river, and not up it or across it" {
  expect fork().travel_time(peak, port) == 4
  expect fork().travel_time(mill, mill) == 0
  expect fork().travel_time(mill, peak) is none
  expect fork().travel_time(orchard, spring) is none
}

test "a place that's added on one branch leaves the other alone" {
  var basin = fork()
  basin.add_below(orchard, steady("Weir", :dam, 0))
  expect names(basin, basin.course(peak)) == "Peak Orchard Weir Mill Port"
  expect names(basin, basin.course(spring + 1)) == "Spring Mill Port"
}

test "when a confluence is removed, both branches go on to the next place" {
  var basin = fork()
  basin.remove(mill)
  expect names(basin, basin.course(peak)) == "Peak Orchard Port"
  expect names(basin, basin.course(spring)) == "Spring Port"
  expect basin.places.map(place => place.reach.delay) == [1, 3, 1, 0]
}

test "the mouth's reach is handed up the river, and a source's goes with it" {
  var basin = fork()
  basin.set_place(port, steady("Port", :town, 30, delay: 5, evaporation: 50))
  basin.remove(port)
  basin.remove(peak)
  expect basin.places.map(place => (place.reach.delay, place.reach.evaporation))
    == [(2, 0), (0, 0), (6, 50)]
}

test "a year's rainfall scales its inflow, and no other year's" {
  var basin = fork()
  basin.rainfall = [50, 100, 33]
  expect [-1, 0, 11, 12, 24].map(month => basin.inflow(spring, month)) == [20, 10, 10, 20, 6]
}
