// A new use of the river that someone proposes.
import ./calendar { Month }
import ./place { Units }

pub table Season | label: Str {
  all_year       | "All year"
  summer         | "Apr–Sep"
  winter         | "Oct–Mar"
}

pub fn Season.has(self, month: Int) -> Bool {
  is_summer = 3 <= calendar.of_year(month) <= 8
  match self {
    :all_year => true
    :summer => is_summer
    :winter => not is_summer
  }
}

// It asks for `amount` in each month of its season, from `first` through `last`.
pub data Withdrawal {
  key id: Int,
  place_id: Int,
  amount: Units,
  first: Month = 0,
  last: Month = calendar.month_count - 1,
  season: Season = :all_year,
  is_on: Bool = true,
} where first <= last

pub fn Withdrawal.asks(self, place_id: Int, month: Int) -> Units {
  is_due = @is_on and @first <= month <= @last and @season.has(month)
  if is_due and place_id == @place_id { @amount } else { 0 }
}

// The first month in which it asks for any water, or none if it never does.
pub fn Withdrawal.first_draw(self) -> Int? {
  for month in @first..=@last {
    if @asks(@place_id, month) > 0 { return month }
  }

  none
}

test "a withdrawal asks only at its place, between its dates and in its season" {
  pump = Withdrawal { id: 1, place_id: 7, amount: 5, first: 1, last: 12, season: :winter }
  months = List.filled_by(calendar.month_count, month => month)
  expect months.filter(month => pump.asks(7, month) == 5) == [1, 2, 9, 10, 11, 12]
  expect pump.asks(8, 1) == 0
  expect Withdrawal { ..pump, is_on: false }.asks(7, 1) == 0
}
