import ./fixtures { Growth, fork, grown, mill, orchard, peak, port, spring, steady }
import ./model

fn names(basin: Basin, positions: [Int]) -> Text {
  positions.map(at => basin.places[at].name).join(" ")
}

test "branches join, and each has its course to the sea" {
  basin = fork()
  expect names(basin, basin.upstream(mill)) == "Orchard Spring"
  expect names(basin, basin.course(peak)) == "Peak Orchard Mill Port"
  expect names(basin, basin.course(spring)) == "Spring Mill Port"
}

test "a place has another below it, unless it flows into the sea" {
  expect [orchard, spring].all(at => fork().place_below(at)?.name == "Mill")
  expect fork().place_below(port) is none
}

test "water travels down the river, and not up it or across it" {
  expect fork().travel_time(peak, port) == 4
  expect fork().travel_time(mill, mill) == 0
  expect fork().travel_time(mill, peak) is none
  expect fork().travel_time(orchard, spring) is none
}

test "a place that's added on one branch leaves the other alone" {
  var basin = fork()
  basin.add_below(orchard, steady("Weir", :dam, 0))
  expect names(basin, basin.course(peak)) == "Peak Orchard Weir Mill Port"
  expect names(basin, basin.course(spring + 1)) == "Spring Mill Port"
}

test "when a confluence is removed, both branches go on to the next place" {
  var basin = fork()
  basin.remove(mill)
  expect names(basin, basin.course(peak)) == "Peak Orchard Port"
  expect names(basin, basin.course(spring)) == "Spring Port"
  expect basin.places.map(place => place.reach.delay) == [1, 3, 1, 0]
}

test "the mouth's reach is handed up the river, and a source's goes with it" {
  var basin = fork()
  basin.set_place(port, steady("Port", :town, 30, delay: 5, evaporation: 50))
  basin.remove(port)
  basin.remove(peak)
  expect basin.places.map(place => (place.reach.delay, place.reach.evaporation))
    == [(2, 0), (0, 0), (6, 50)]
}

test "a year's rainfall scales its inflow, and no other year's" {
  var basin = fork()
  basin.rainfall = [50, 100, 33]
  expect [-1, 0, 11, 12, 24].map(month => basin.inflow(spring, month)) == [20, 10, 10, 20, 6]
}

test "a whole branch is led to a place that was after it, or before it" {
  var basin = fork()
  basin.lead(orchard, port)
  expect basin.places.map(place => place.name) == ["Spring", "Mill", "Peak", "Orchard", "Port"]
  expect basin.downstream == [1, 4, 3, 4, 5]
  basin.lead(3, 0)
  expect names(basin, basin.course(0)) == "Peak Orchard Spring Mill Port"
}

test "a place stays when its river is led into the sea" {
  var basin = fork()
  basin.lead(mill, basin.sea())
  expect names(basin, basin.upstream(basin.sea())) == "Port Mill"
  expect basin.places[0].name == "Port" and basin.upstream(0).is_empty()
}

test "a reach can't end at its own place or upstream of it" {
  expect List.filled_by(6, to => fork().can_lead(orchard, to))
    == [false, false, true, true, true, true]
  expect List.filled_by(6, to => fork().can_lead(port, to))
    == [false, false, false, false, false, true]
}

test "leading a reach to where it already ends doesn't even reorder the places" {
  var basin = fork()
  basin.lead(orchard, mill)
  expect basin == fork()
}

// Each place, oldest first, with the id of the one that it flows into.
fn links(basin: Basin) -> List<(Place, Int?)> {
  List
    .filled_by(basin.sea(), at => (basin.places[at], basin.places.get(basin.downstream[at])?.id))
    .sorted_by(link => link.0.id)
}

test "any reach is led just as in the plain model" (
  growth: List<Growth>,
  rainfall: Years,
  spot: u8,
) {
  var basin = grown(growth)
  basin.rainfall = rainfall
  at = Int(spot) % basin.sea()
  for to in 0..=basin.sea() {
    written = model.written_with_reach(basin, at, to)
    expect basin.can_lead(at, to) == (written is not none)
    expected = written else continue
    var led = copy basin
    led.lead(at, to)
    expect links(led) == links(expected) and led.rainfall == rainfall
  }
}
