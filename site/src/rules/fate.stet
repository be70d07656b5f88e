// Where the water that's at one place in one month ends up.
import ./basin { is_course }
import ./calendar { Month }
import ./river { River }
import ./shares

// What a place on the way takes of that water, for itself and for the withdrawals there.
pub data Stop { key at: Int, used: Int, withdrawn: Int }

// `remaining` is still in a reservoir or a reach when the calendar ends.
pub data Fate { stops: List<Stop>, lost: Int, remaining: Int, to_sea: Int }

pub fn follow(river: River, from: Int, month: Month) -> Fate {
  require 0 <= from < river.flows.size
  claim result.stops.sum(stop => stop.used + stop.withdrawn)
      + result.lost
      + result.remaining
      + result.to_sea
    == river.flow(from, month).supply.total()
  claim result.lost >= 0 and result.remaining >= 0 and result.to_sea >= 0
  claim every stop in result.stops { stop.used >= 0 and stop.withdrawn >= 0 }

  // None of it is put down to a place that's upstream or on another branch.
  claim is_course(river.basin, from, result.stops.map(stop => stop.at))

  course = river.basin.course(from)
  var dye = Dye {
    due: List.filled_by(calendar.month_count, each => if each == month { 1.0 } else { 0.0 }),
  }

  var fractions = List<F64>()
  for at in course {
    (used, withdrawn) = dye.pass(river, at)
    fractions.extend([used, withdrawn])
  }

  fractions.extend([dye.lost, dye.remaining, dye.due.sum()])
  units = shares.by_fractions(river.flow(from, month).supply.total(), fractions)
  var stops = List<Stop>()
  for i, at in course {
    invariant stops.sum(stop => stop.used + stop.withdrawn) == units[..2 * i].sum()
    invariant stops.map(stop => stop.at) == course[..i]

    stops.push(Stop { at, used: units[2 * i], withdrawn: units[2 * i + 1] })
  }

  end = 2 * course.size

  // These steps spare the prover a long search.
  prove stops.map(stop => stop.at) == course
  prove units[..end + 1].sum() == units[..end].sum() + units[end]
  Fate { stops, lost: units[end], remaining: units[end + 1], to_sea: units[end + 2] }
}

// Imagine that the water is dyed. These are fractions of the dye, and `due` has what gets to the
// next place in each month.
type Dye { due: List<F64>, lost: F64 = 0.0, remaining: F64 = 0.0 }

// Takes the dye through a place and down its reach. Returns what's used and withdrawn there.
fn Dye.pass(edit self, river: River, at: Int) -> (F64, F64) {
  delay = river.basin.places[at].reach.delay
  arriving = replace(edit @due, List.filled(calendar.month_count, 0.0))
  var used = 0.0, withdrawn = 0.0, stored = 0.0
  for month, arrived in arriving {
    flow = river.flow(at, month)
    here = arrived + stored
    used += here * flow.fraction(flow.used)
    withdrawn += here * flow.fraction(flow.withdrawn)
    stored = here * flow.fraction(flow.stored)
    @lost += here * flow.fraction(flow.lake_loss + flow.reach_loss)
    sent = here * flow.fraction(flow.sent)
    if month + delay < calendar.month_count {
      @due[month + delay] = sent
    } else {
      @remaining += sent
    }
  }

  @remaining += stored
  (used, withdrawn)
}
