// Phrases that several views use.

pub fn units(count: Int) -> Text { count.with_noun("unit", "units") }

pub fn months(count: Int) -> Text { count.with_noun("month", "months") }

// A move along the calendar.
pub fn shift(count: Int) -> Text {
  if count == 0 { return "same month" }
  "{months(count.abs())} {if count < 0 { "earlier" } else { "later" }}"
}

expect [-2, 0, 1].map(shift) == ["2 months earlier", "same month", "1 month later"]
