// A place on the river, and the reach of river that leaves it.
import ./calendar

pub const most_units = 99_999
pub const longest_delay = 6
pub const longest_name = 24

pub type Units = Int where 0 <= it <= most_units
pub type Percent = Int where 0 <= it <= 100
pub type Delay = Int where 0 <= it <= longest_delay

// A figure for each month of the year, from January on.
pub type Monthly = [Units; 12]

pub table Kind | label: Str  | uses_water: Bool {
  headwater    | "Headwater" | false
  dam          | "Dam"       | false
  town         | "Town"      | true
  farm         | "Farmland"  | true
  wetland      | "Wetland"   | true
}

// `evaporation` is the part of the stored water that's lost each month.
pub data Reservoir { capacity: Units = 0, evaporation: Percent = 0 }

// Water takes `delay` months to run down a reach, and loses its `evaporation` as it sets out.
pub data Reach { delay: Delay = 0, evaporation: Percent = 0 }

// One reach that takes as long, and loses as much, as this one and then `next`.
pub fn Reach.followed_by(self, next: Reach) -> Reach {
  require @delay + next.delay <= longest_delay
  claim is_joining_of(result, self, next)

  // Losses of a% and then b% come to a + b − ab/100. Adding half a percent before dividing rounds
  // that to the nearest whole one, halves up.
  (first, second) = (@evaporation, next.evaporation)
  hundredths = 100 * (first + second) - first * second
  half_a_percent = 50
  Reach { delay: @delay + next.delay, evaporation: (hundredths + half_a_percent) / 100 }
}

// The second reach loses its part of what the first leaves. That's rounded to the nearest whole
// percent, halves up.
pub spec fn is_joining_of(joined: Reach, first: Reach, second: Reach) -> Bool {
  lost_of_10_000 = 10_000 - (100 - first.evaporation) * (100 - second.evaporation)
  joined.delay == first.delay + second.delay
    and -50 < 100 * joined.evaporation - lost_of_10_000 <= 50
}

pub data Place {
  key id: Int,
  name: Text,
  kind: Kind,
  // This is a headwater's inflow, a dam's release, or any other place's demand.
  monthly: Monthly,
  reach: Reach = Reach {},
  // Only a dam's reservoir counts.
  reservoir: Reservoir = Reservoir {},
}

pub fn is_name(text: Str) -> Bool { not text.is_blank() and text.char_count() <= longest_name }

pub fn all_year(units: Units) -> Monthly { [units; 12] }

pub fn Place.inflow(self, month: Int) -> Units {
  if @kind == :headwater { @monthly[calendar.of_year(month)] } else { 0 }
}

pub fn Place.demand(self, month: Int) -> Units {
  if @kind.uses_water { @monthly[calendar.of_year(month)] } else { 0 }
}

pub fn Place.release(self, month: Int) -> Units {
  if @kind == :dam { @monthly[calendar.of_year(month)] } else { 0 }
}

pub fn Place.capacity(self) -> Units {
  if @kind == :dam { @reservoir.capacity } else { 0 }
}
