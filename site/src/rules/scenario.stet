// All that a person can change: a basin, and the withdrawals that are proposed in it.
import ./basin { Basin }
import ./calendar { Month }
import ./place { Units }
import ./withdrawal { Withdrawal }

pub data Scenario { basin: Basin, withdrawals: List<Withdrawal> = [] }

// The newest withdrawal goes first, where it will be seen.
pub fn Scenario.add_withdrawal(edit self, at: Int, amount: Units, first: Month) {
  id = (@withdrawals.map(each => each.id).max() else 0) + 1
  @withdrawals.insert(0, Withdrawal { id, place_id: @basin.places[at].id, amount, first })
}

pub fn Scenario.set_withdrawal(edit self, changed: Withdrawal) {
  for edit each in @withdrawals {
    if each.id == changed.id { each = changed }
  }
}
