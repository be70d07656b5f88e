// What the map shows around one place in one month: the month that each other place is seen in,
// and each reach as a braid with a strand for every headwater.
import ../rules/basin { Basin }
import ../rules/origins { Origins }
import ../rules/river { River }
import ./curve { Curve, Point }
import ./layout { Layout }

const widest_river = 46.0
const thinnest_strand = 0.8

pub table Timing | label: Str {
  with_water     | "Follow the water"
  same_month     | "Same month everywhere"
}

// Following the water, places upstream are seen earlier and those downstream later. Another branch
// is seen when the water passed that will meet this water.
pub fn months_seen(basin: Basin, center: Int, month: Int, timing: Timing) -> List<Int> {
  List.filled_by(basin.sea() + 1, at => match timing {
    :with_water => month + basin.time_to_sea(center) - basin.time_to_sea(at)
    :same_month => month
  })
}

// How wide a unit of water is drawn. It's the same in every month, so that they can be compared.
pub fn width_per_unit(river: River) -> F64 {
  fullest = river.flows.flat_map(row => row.map(flow => flow.sent)).max() else 0
  widest_river / F64(max(fullest, 1))
}

pub data Strand { key source: Int, units: Int, width: F64, path: Text }

// The strands of each place's reach. Reaches that meet lie side by side, in the order of their
// lanes.
pub fn braids(
  river: River,
  origins: Origins,
  layout: Layout,
  months: [Int],
  scale: F64,
) -> List<List<Strand>> {
  basin = river.basin
  sent = List.filled_by(basin.sea(), at => {
    if not river.covers(months[at]) { return List.filled(origins.headwaters.size, 0) }
    origins.divide(at, months[at], river.flow(at, months[at]).sent)
  })

  order = List
    .filled_by(origins.headwaters.size, source => source)
    .sorted_by(source => layout.lanes[origins.headwaters[source]])
  var all = List.filled(basin.sea(), List<Strand>())
  for at, end in layout.points {
    feeders = basin.upstream(at).sorted_by(from => layout.lanes[from])
    var edge = end.y - scale * F64(feeders.sum(from => sent[from].sum())) / 2.0
    for from in feeders {
      width = scale * F64(sent[from].sum())
      curve = Curve { from: layout.points[from], to: Point { x: end.x, y: edge + width / 2.0 } }
      all[from] = braid(curve, sent[from], order, scale)
      edge += width
    }
  }

  all
}

// `order` has the sources from the top of the map down, so that strands never cross.
fn braid(curve: Curve, by_source: [Int], order: [Int], scale: F64) -> List<Strand> {
  var strands = List<Strand>(), edge = -scale * F64(by_source.sum()) / 2.0
  for source in order {
    units = by_source[source]
    if units == 0 { continue }
    width = scale * F64(units)
    path = curve.path(offset: edge + width / 2.0)
    strands.push(Strand { source, units, width: max(width, thinnest_strand), path })
    edge += width
  }

  strands
}
