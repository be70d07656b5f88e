import ./fixtures { Growth, fork, grown, mill, orchard, port }
import ./place { Place, longest_name }

fn renamed(take basin: Basin, names: [Text]) -> Basin {
  for at, name in names { basin.set_place(at, Place { ..basin.places[at], name }) }
  basin
}

fn labels(basin: Basin, from: Int) -> List<Text> { others(basin, from).map(each => each.label) }

test "a place's possible outlets are listed by name, and those upstream are marked" {
  expect others(fork(), orchard).map(each => (each.label, each.is_upstream))
    == [("Mill", false), ("Peak", true), ("Port", false), ("Spring", false)]
  expect others(Basin(fork().places[0]), 0).is_empty()
}

// The spring is the newest place, though the mill and the port come after it.
test "places that share a name are numbered from the oldest, whichever is centered" {
  basin = renamed(fork(), ["Peak", "Orchard", "Mill", "Mill", "Mill"])
  expect labels(basin, orchard) == [
    "Mill (no. 1, flowing into Mill)",
    "Mill (no. 2, flowing into the sea)",
    "Mill (no. 3, flowing into Mill)",
    "Peak",
  ]
  expect labels(basin, mill)[..2] == labels(basin, orchard)[1..3]
}

test "names that only look the same are told apart, and so is a place called the sea" {
  basin = renamed(fork(), ["Old Mill", "old  mill ", "The sea", "B", "Port"])
  expect labels(basin, port) == [
    "B",
    "Old Mill (no. 1, flowing into old  mill )",
    "old  mill  (no. 2, flowing into B)",
    "The sea (no. 1, flowing into B)",
  ]
}

test "the shortest numbered label is too long to be a name" {
  expect labels(renamed(fork(), ["A", "A"]), port)[0] == "A (no. 1, flowing into A)"
  expect "A (no. 1, flowing into A)".size > longest_name
}

const likely_names: List<Text> = ["Mill", "Mill #1", "Mill 2", "The sea", "Port"]

test "no two choices read alike, and a pick leaves the list as it was" (
  growth: List<Growth>,
  picks: [u8; 7],
) {
  shape = grown(growth)
  var basin = renamed(shape, List.filled_by(shape.sea(), at => {
    likely_names[Int(picks[at % 5]) % likely_names.size]
  }))

  (from, to) = (Int(picks[5]) % basin.sea(), Int(picks[6]) % (basin.sea() + 1))
  (id, listed) = (basin.places[from].id, others(basin, from))
  expect Set.of(labels(basin, from) + [Text(sea_label)]).size == basin.sea()
  if basin.can_lead(from, to) { basin.lead(from, to) }
  expect others(basin, basin.find(id) else panic("no place is lost")) == listed
}
