// How the withdrawals at a place share the water that they take there.
import ./calendar { Month, lead_in, month_count }
import ./river { River }

// The oldest is the last in the list. Each gets what it asks for, out of what the older ones at its
// place have left.
pub spec fn allotted(river: River, index: Int, month: Int) -> Int {
  require 0 <= index < river.withdrawals.size and 0 <= month < month_count

  own = river.withdrawals[index]
  at = river.basin.find(own.place_id) else return 0
  older = river.withdrawals[index + 1..].sum(each => each.asks(own.place_id, month))
  min(own.asks(own.place_id, month), max(river.flows[at][lead_in + month].withdrawn - older, 0))
}

// `months` has a row for each month of the calendar, with what each withdrawal gets in it.
pub type Allotments { pub readonly months: List<List<Int>> }

pub fn Allotments.new(river: River) -> Allotments {
  sites = river.withdrawals.map(each => river.basin.find(each.place_id))
  Allotments { months: List.filled_by(month_count, month => allot(river, sites, month)) }
}

fn allot(river: River, sites: [Int?], month: Month) -> List<Int> {
  var left: List<Int> = river.flows.map(row => Int(row[lead_in + month].withdrawn))
  var got = List.filled(sites.size, 0)
  for index, each in reverse river.withdrawals {
    at = sites[index] else continue
    got[index] = min(each.asks(each.place_id, month), left[at])
    left[at] -= got[index]
  }

  got
}

// What a withdrawal gets over the whole calendar.
pub fn Allotments.total(self, index: Int) -> Int { @months.sum(row => row[index]) }
