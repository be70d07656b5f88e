// How the withdrawals at a place share the water that they take there.
import ./calendar { Month, last_month, lead_in, month_count }
import ./ledger { Ledger }
import ./river { River }

// The oldest is the last in the list. Each gets what it asks for, out of what the older ones at its
// place have left.
pub spec fn allotted(river: River, index: Int, month: Int) -> Int {
  require 0 <= index < river.withdrawals.size and 0 <= month < month_count

  own = river.withdrawals[index]
  at = river.basin.find(own.place_id) else return 0
  older = river.withdrawals[index + 1..].sum(each => each.asks(own.place_id, month))
  min(own.asks(own.place_id, month), max(river.flows[at][lead_in + month].withdrawn - older, 0))
}

pub spec fn total_allotted(river: River, index: Int) -> Int {
  require 0 <= index < river.withdrawals.size

  range_list(0, month_count).sum(month => allotted(river, index, month))
}

// `months` has a row for each month of the calendar, with what each withdrawal gets in it.
pub type Allotments { pub readonly months: List<List<Int>> }

pub fn Allotments.new(river: River) -> Allotments {
  claim result.months.size == month_count
  claim every month in 0..month_count { is_allotted(river, month, result.months[month]) }
  claim every index in 0..river.withdrawals.size {
    total_of(result, index) == total_allotted(river, index)
  }

  // The cards' figures add up to the water balance's.
  claim if Ledger.through(river, last_month) returns balance {
    range_list(0, river.withdrawals.size).sum(index => total_of(result, index)) == balance.withdrawn
  }

  sites = river.withdrawals.map(each => river.basin.find(each.place_id))
  months = List.filled_by(month_count, month => allot(river, sites, month))
  proof totals_add_up(river, months, month_count)
  prove every index in 0..river.withdrawals.size {
    months.sum(got => got.get(index) else 0) == total_allotted(river, index)
  } by {
    total_is_allotted(river, months, index, month_count)
  }

  Allotments { months }
}

proof fn total_is_allotted(river: River, months: [List<Int>], index: Int, count: Int) {
  require 0 <= count <= months.size == month_count and 0 <= index < river.withdrawals.size
  require every month in 0..month_count { is_allotted(river, month, months[month]) }
  decreases count
  claim months[..count].sum(got => got.get(index) else 0)
    == range_list(0, count).sum(month => allotted(river, index, month))

  if count > 0 { total_is_allotted(river, months, index, count - 1) }
}

proof fn totals_add_up(river: River, months: [List<Int>], count: Int) {
  require 0 <= count <= months.size == month_count
  require every month, got in months {
    got.size == river.withdrawals.size
      and got.sum() == river.flows.sum(row => row[lead_in + month].withdrawn)
  }

  decreases count
  claim range_list(0, river.withdrawals.size)
      .sum(index => months[..count].sum(got => got.get(index) else 0))
    == range_list(lead_in, lead_in + count).sum(step => river.flows.sum(row => row[step].withdrawn))

  if count > 0 {
    totals_add_up(river, months, count - 1)
    one_more_month(months, count - 1, river.withdrawals.size)
  }
}

proof fn one_more_month(months: [List<Int>], month: Int, size: Int) {
  require 0 <= month < months.size and 0 <= size and every got in months { size <= got.size }
  decreases size
  claim range_list(0, size).sum(index => months[..month + 1].sum(got => got.get(index) else 0))
    == range_list(0, size).sum(index => months[..month].sum(got => got.get(index) else 0))
      + months[month][..size].sum()

  if size > 0 { one_more_month(months, month, size - 1) }
}

pub spec fn is_allotted(river: River, month: Int, got: [Int]) -> Bool {
  require 0 <= month < month_count

  got.size == river.withdrawals.size
    and every index in 0..got.size { got[index] == allotted(river, index, month) }
}

fn allot(river: River, sites: [Int?], month: Month) -> List<Int> {
  require sites == river.withdrawals.map(each => river.basin.find(each.place_id))
  claim is_allotted(river, month, result)
  claim result.sum() == river.flows.sum(row => row[lead_in + month].withdrawn)

  var left: List<Int> = river.flows.map(row => Int(row[lead_in + month].withdrawn))
  var got = List.filled(sites.size, 0)
  for index, each in reverse river.withdrawals {
    invariant got.size == sites.size and left.size == river.flows.size
    invariant got.sum() + left.sum() == river.flows.sum(row => row[lead_in + month].withdrawn)
    invariant every other in 0..got.size {
      got[other] == if other >= index { allotted(river, other, month) } else { 0 }
    }

    invariant every site, place in river.basin.places {
      older = river.withdrawals[index..].sum(other => other.asks(place.id, month))
      left[site] == max(river.flows[site][lead_in + month].withdrawn - older, 0)
    }

    at = sites[index] else continue
    got[index] = min(each.asks(each.place_id, month), left[at])
    left[at] -= got[index]
  }

  got
}

// What a withdrawal gets over the whole calendar.
pub fn Allotments.total(self, index: Int) -> Int {
  claim result == total_of(self, index)

  @months.sum(got => got[index])
}

pub spec fn total_of(allotments: Allotments, index: Int) -> Int {
  allotments.months.sum(got => got.get(index) else 0)
}
