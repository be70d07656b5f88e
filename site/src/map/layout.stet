// Where each place goes on the map. Water runs from left to right, a column for each reach. The
// longest branch keeps to one lane, and its tributaries take the lanes on either side.
import ../rules/basin { Basin }
import ./curve { Point }

const column_width = 116.0
const lane_height = 102.0
const margin = 84.0
const sea_width = 74.0
const least_columns = 8
const least_lanes = 3

// `points` has one for each place, and then one for the sea.
pub data Layout { width: F64, height: F64, points: List<Point>, lanes: List<Int> }

pub fn Layout.new(basin: Basin) -> Layout {
  hops = List.filled_by(basin.sea() + 1, at => basin.course(at).size)
  lanes = assign_lanes(basin)
  (top, bottom) = (lanes.min() else 0, lanes.max() else 0)
  coast = margin + column_width * F64(max(hops.max() else 0, least_columns))
  height = 2.0 * margin + lane_height * F64(max(bottom - top, least_lanes))
  points = List.filled_by(lanes.size, at => {
    meander = 13.0 * (F64(hops[at]) * 1.25).sin()
    from_middle = F64(lanes[at]) - F64(top + bottom) / 2.0
    Point {
      x: coast - column_width * F64(hops[at]),
      y: height / 2.0 + lane_height * from_middle + meander,
    }
  })

  Layout { width: coast + sea_width, height, points, lanes }
}

// A label keeps clear of a tributary that comes in, and otherwise faces away from the main stem.
pub fn Layout.has_label_above(self, basin: Basin, at: Int) -> Bool {
  tributary = basin.upstream(at).first_where(from => @lanes[from] != @lanes[at])
  if tributary is some(from) { @lanes[from] > @lanes[at] } else { @lanes[at] < 0 }
}

// How many lanes a place and all that drains to it need on each side of its own, and how many
// places long its longest branch is.
data Spread { above: Int = 0, below: Int = 0, length: Int = 0 }

// A tributary goes outside all that has joined farther upstream, so no two reaches cross.
fn assign_lanes(basin: Basin) -> List<Int> {
  var spreads = List<Spread>(), lanes = List.filled(basin.sea() + 1, 0)
  for at in 0..=basin.sea() {
    var spread = Spread {}
    for rank, from in basin.upstream(at).sorted_by(from => -spreads[from].length) {
      branch = spreads[from]
      if rank == 0 {
        spread = copy branch
      } else if spread.above <= spread.below {
        lanes[from] = -(spread.above + 1 + branch.below)
        spread.above += branch.above + 1 + branch.below
      } else {
        lanes[from] = spread.below + 1 + branch.above
        spread.below += branch.above + 1 + branch.below
      }
    }

    spreads.push(Spread { ..spread, length: spread.length + 1 })
  }

  // So far, each lane is measured from the next place down.
  for at in reverse 0..basin.sea() { lanes[at] += lanes[basin.downstream[at]] }
  lanes
}
