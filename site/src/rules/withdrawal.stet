// A new use of the river that someone proposes.
import ./calendar { Month }
import ./place { Units }

pub table Season | label: Str {
  all_year       | "All year"
  summer         | "Apr–Sep"
  winter         | "Oct–Mar"
}

pub fn Season.has(self, month: Int) -> Bool {
  is_summer = 3 <= calendar.of_year(month) <= 8
  match self {
    :all_year => true
    :summer => is_summer
    :winter => not is_summer
  }
}

// The most that may be asked for in each month of the calendar, where there's a limit.
pub type Limits = [Units?; calendar.month_count]

pub const no_limits: Limits = [none; calendar.month_count]

// It asks for `amount` in each month of its season, from `first` through `last`, or for that
// month's limit if it's less.
pub data Withdrawal {
  key id: Int,
  place_id: Int,
  amount: Units,
  first: Month = 0,
  last: Month = calendar.last_month,
  season: Season = :all_year,
  is_on: Bool = true,
  limits: Limits = no_limits,
} where first <= last

pub table End | label: Str {
  first       | "From"
  last        | "Through"
}

pub fn Withdrawal.date(self, end: End) -> Month {
  if end == :first { @first } else { @last }
}

// Moving one end past the other takes the other along.
pub fn Withdrawal.with_date(self, end: End, month: Month) -> Withdrawal {
  claim (result.first, result.last) == match end {
    :first => (month, if month > @last { month } else { @last })
    :last => (if month < @first { month } else { @first }, month)
  }

  claim identical(result, Withdrawal { ..self, first: result.first, last: result.last })

  match end {
    :first => Withdrawal { ..self, first: month, last: max(@last, month) }
    :last => Withdrawal { ..self, first: min(@first, month), last: month }
  }
}

// Whether a withdrawal wants any water in a month. This is what the claims go by, so it shares no
// code with `asks`.
pub spec fn draws_in(withdrawal: Withdrawal, month: Int) -> Bool {
  is_in_season = match withdrawal.season {
    :all_year => true
    :summer => month % 12 is 3 | 4 | 5 | 6 | 7 | 8
    :winter => month % 12 is 9 | 10 | 11 | 0 | 1 | 2
  }

  withdrawal.is_on
    and withdrawal.amount > 0
    and withdrawal.first <= month <= withdrawal.last
    and is_in_season
    and withdrawal.limits[month] != 0
}

pub fn Withdrawal.asks(self, place_id: Int, month: Int) -> Units {
  claim result
    == if place_id == @place_id and draws_in(self, month) {
      if @limits[month] is some(limit) and limit < @amount { limit } else { @amount }
    } else {
      0
    }

  if place_id != @place_id or not @is_on or not @covers(month) { return 0 }
  min(@amount, @limits[month] else @amount)
}

// Whether a month is within its dates and season.
pub fn Withdrawal.covers(self, month: Int) -> Bool {
  @first <= month <= @last and @season.has(month)
}

// What it asks for over the whole calendar.
pub fn Withdrawal.total_asked(self) -> Int {
  List.filled_by(calendar.month_count, month => @asks(@place_id, month)).sum()
}

// The first month in which it asks for any water, or none if it never does.
pub fn Withdrawal.first_draw(self) -> Int? {
  claim if result is some(month) { draws_in(self, month) }
  claim every month in 0..(result else calendar.month_count) { not draws_in(self, month) }

  for month in @first..=@last {
    if @asks(@place_id, month) > 0 { return month }
  }

  none
}

test "a withdrawal asks only at its place, between its dates and in its season" {
  pump = Withdrawal { id: 1, place_id: 7, amount: 5, first: 1, last: 12, season: :winter }
  months = List.filled_by(calendar.month_count, month => month)
  expect months.filter(month => pump.asks(7, month) == 5) == [1, 2, 9, 10, 11, 12]
  expect pump.asks(8, 1) == 0
  expect Withdrawal { ..pump, is_on: false }.asks(7, 1) == 0
}

test "a limit lowers what's asked for, but never raises it or adds a month" {
  var pump = Withdrawal { id: 1, place_id: 7, amount: 60, first: 1, last: 5 }
  for month, limit in [40, 0, 25, 500] { pump.limits[month] = limit }
  expect List.filled_by(7, month => pump.asks(7, month)) == [0, 0, 25, 60, 60, 60, 0]
  expect pump.first_draw() == 2 and pump.total_asked() == 205
}
