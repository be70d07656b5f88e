// Months are counted from the January in which the calendar opens. A negative month is part of the
// lead-in, when the river is filling.

pub const first_year = 2027
pub const year_count = 3
pub const month_count = 36
pub const last_month = month_count - 1

// The river runs for this many months first, which is as long as the journey through the largest
// basin. It's the same for every basin, or a longer reach would give a lake above it longer to
// fill.
pub const lead_in = 240

// A step is a month that's counted from the start of the lead-in.
pub const step_count = lead_in + month_count

// A month that's on the calendar.
pub type Month = Int where 0 <= it < month_count

pub const month_names: List<Text> = [
  "January", "February", "March", "April", "May", "June", "July", "August", "September", "October",
  "November", "December",
]

// The month of the year, where January is 0.
pub fn of_year(month: Int) -> Int { month.floor_mod(12) }

pub fn year(month: Int) -> Int { first_year + month.floor_div(12) }

pub fn abbreviation(month: Int) -> Text { month_names[of_year(month)].first_bytes(3) }

pub fn short_name(month: Int) -> Text { "{abbreviation(month)} {year(month)}" }

pub fn long_name(month: Int) -> Text { "{month_names[of_year(month)]} {year(month)}" }

expect long_name(0) == "January 2027"
expect long_name(last_month) == "December 2029"
expect short_name(-1) == "Dec 2026"
