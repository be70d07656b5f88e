// The places that "Flows into" offers, and what it calls them.
import unicode
import ./basin { Basin }

pub const sea_label = "The sea"

// One that `is_upstream` can't be picked.
pub data Outlet { key id: Int, label: Text, is_upstream: Bool }

// Every place but `from`. They go by name, so the list holds still as the arrow keys go through it,
// though each pick reorders the basin.
pub fn others(basin: Basin, from: Int) -> List<Outlet> {
  names = basin.places.map(place => as_read(place.name))
  List
    .filled_by(basin.sea(), at => at)
    .filter(at => at != from)
    .sorted_by(at => (names[at], basin.places[at].id))
    .map(at => Outlet {
      id: basin.places[at].id,
      label: label(basin, names, at),
      is_upstream: not basin.can_lead(from, at),
    })
}

// What `at` flows into, as it's named in the middle of a sentence.
pub fn name_below(basin: Basin, at: Int) -> Text { basin.place_below(at)?.name else "the sea" }

// A list shows a run of spaces as one, and a capital is too little to tell two places apart by.
fn as_read(name: Str) -> Text { unicode.name_key(name.words().list().join(" ")) }

// A numbered label is longer than any name, so it can't be mistaken for one.
fn label(basin: Basin, names: [Text], at: Int) -> Text {
  place = basin.places[at]
  namesakes = List.filled_by(names.size, other => other).filter(other => names[other] == names[at])
  if namesakes.size == 1 and names[at] != as_read(sea_label) { return place.name }
  number = namesakes.count(other => basin.places[other].id <= place.id)
  "{place.name} (no. {number}, flowing into {name_below(basin, at)})"
}
