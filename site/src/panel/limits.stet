// A withdrawal's limit in each month of the calendar, and what it gets then.
import ../rules/calendar
import ../rules/place { Units }
import ../rules/withdrawal { Limits, Withdrawal }
import ../state/plan
import ./number_field { LimitField }

pub view MonthlyLimits(withdrawal: Withdrawal, index: Int, on.change: Limits) {
  live got = plan.allotments.months.map(row => row[index])

  fn set_limit(month: Int, limit: Units?) {
    var limits = copy withdrawal.limits
    limits[month] = limit
    on.change(limits)
  }

  <small class="muted">
    "Type the most that it may ask for in a month, or leave it empty. Gray months are outside its "
    "dates or season."
  </small>
  for year in 0..calendar.year_count {
    <div class="year">
      <strong>"{calendar.first_year + year}"</strong>
      for month in 12 * year..12 * (year + 1) {
        <MonthLimit
          month={month}
          limit={withdrawal.limits[month]}
          got={@got[month]}
          is_covered={withdrawal.covers(month)}
          on.enter={set_limit(month, value)}
        />
      }
    </div>
  }
}

view MonthLimit(month: Int, limit: Units?, got: Int, is_covered: Bool, on.enter: Units?) {
  <label class.outside={not is_covered}>
    {calendar.abbreviation(month)}
    <LimitField
      aria-label="Limit for {calendar.long_name(month)}"
      aria-description="It gets {got.with_commas()}."
      limit={limit}
      on.enter={on.enter(value)}
    />
    <span class="got">"gets {got.with_commas()}"</span>
  </label>
}
