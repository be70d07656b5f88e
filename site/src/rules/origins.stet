// Whose water is where. Water that meets, in a river or a reservoir, is taken to mix completely.
import ./basin { Basin }
import ./calendar { lead_in }
import ./river { River }
import ./shares

// The fraction of some water that came from each headwater. With no water, they're all 0.
type Blend = List<F64>

// `headwaters` are positions, oldest first, so that adding one doesn't renumber the others.
// `blends` has a row for each place, with a blend for each step of the river's run.
pub type Origins { pub readonly headwaters: List<Int>, blends: List<List<Blend>> }

pub fn Origins.new(river: River) -> Origins {
  claim every at, place in river.basin.places {
    result.headwaters.has(at) == (place.kind == :headwater)
  }

  var origins = Origins { headwaters: headwaters_of(river.basin), blends: [] }

  for at in 0..river.flows.size {
    row = origins.trace_place(river, at)
    origins.blends.push(row)
  }

  origins
}

// Divides some `units` of a place's water among the headwaters.
pub fn Origins.divide(self, at: Int, month: Int, units: Int) -> List<Int> {
  require units >= 0
  claim result.sum() == units
  claim every share in result { share >= 0 }

  shares.by_fractions(units, @blends[at][lead_in + month])
}

fn headwaters_of(basin: Basin) -> List<Int> {
  List
    .filled_by(basin.places.size, at => at)
    .filter(at => basin.places[at].kind == :headwater)
    .sorted_by(at => basin.places[at].id)
}

// The places above this one have already been traced.
fn Origins.trace_place(self, river: River, at: Int) -> List<Blend> {
  feeders = river.basin.upstream(at)
  var row = List<Blend>()
  for step, flow in river.flows[at] {
    var blend =
      @headwaters.map(source => if source == at { flow.fraction(flow.supply.entered) } else { 0.0 })
    if step > 0 {
      pour(edit blend, row[step - 1], flow.fraction(flow.supply.carried))
    }

    for from in feeders {
      set_out = step - river.basin.places[from].reach.delay
      if set_out < 0 { continue }
      pour(edit blend, @blends[from][set_out], flow.fraction(river.flows[from][set_out].sent))
    }

    row.push(blend)
  }

  row
}

fn pour(edit blend: Blend, added: [F64], fraction: F64) {
  for source, part in added { blend[source] += part * fraction }
}
