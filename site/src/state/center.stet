// The place and the month that the page is centered on.
import widgets/toasts
import ../rules/calendar { Month }
import ./plan

// The page opens on the sample's Twin Bridges, in May of the second year.
var place_id = 3
pub var month: Month = 16

// The map watches this, so that it returns to a place that it was panned away from when that same
// place is centered again. `at` doesn't change then.
pub var times_centered = 0

// If the place has gone, the mouth of the river stands in for it.
pub live at = plan.basin.find(@place_id) else (plan.basin.sea() - 1)
pub live place = plan.basin.places[@at]

pub fn set_month(month: Int) { @month = month.clamp(0, calendar.last_month) }

pub fn go_to(at: Int, month: Int) {
  @place_id = plan.basin.places[at].id
  @times_centered += 1
  set_month(month)
  if month != @month {
    toasts.show(
      "{calendar.long_name(month)} is off the calendar, so this is {calendar.long_name(@month)}."
    )
  }
}

// When the center's water passes a place if no reservoir holds it, or none if that's on another
// branch.
pub fn month_passing(other: Int) -> Int? {
  months = try plan.basin.travel_time(min(other, @at), max(other, @at))
  if other < @at { @month - months } else { @month + months }
}
