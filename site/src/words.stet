// Phrases that several views use.
import ./rules/calendar
import ./rules/drawdown { Drawdown }

pub fn units(count: Int) -> Text { count.with_noun("unit", "units") }

pub fn months(count: Int) -> Text { count.with_noun("month", "months") }

// How much less water the basin has as the calendar ends.
pub fn ending(less: Drawdown) -> Text {
  "The basin ends {calendar.year(calendar.last_month)} "
    + "with {less.stored.with_noun("fewer unit", "fewer units")} stored "
    + "and {less.in_transit.with_commas()} fewer in transit"
}

// A move along the calendar.
pub fn shift(count: Int) -> Text {
  if count == 0 { return "same month" }
  "{months(count.abs())} {if count < 0 { "earlier" } else { "later" }}"
}

// Names some months, which are in order, joining those that follow one another.
pub fn spans(sorted: [Int]) -> Text {
  starts = sorted.filter(month => not sorted.has(month - 1))
  ends = sorted.filter(month => not sorted.has(month + 1))
  List.filled_by(starts.size, i => span(starts[i], ends[i])).join(", ")
}

fn span(first: Int, last: Int) -> Text {
  end = calendar.short_name(last)
  if first == last { return end }
  if calendar.year(first) == calendar.year(last) { return "{calendar.abbreviation(first)}–{end}" }
  "{calendar.short_name(first)}–{end}"
}

expect spans([1, 3, 4, 5, 11, 12]) == "Feb 2027, Apr–Jun 2027, Dec 2027–Jan 2028"
expect [-2, 0, 1].map(shift) == ["2 months earlier", "same month", "1 month later"]
