// The list of proposed withdrawals, each of which can be changed while its effects are in view.
import ../state/center
import ../state/plan
import ./card { Card }
import ./verdict { Verdict }

const usual_amount = 30

pub fn add_here() {
  (at, month) = (center.at, center.month)
  plan.change(it => it.add_withdrawal(at, usual_amount, month))
}

pub view Withdrawals() {
  for index, withdrawal in plan.withdrawals {
    <Card withdrawal={withdrawal} index={index}/>
  }
  if plan.withdrawals.is_empty() {
    <p class="muted">
      "Nothing has been proposed yet. Add a withdrawal to see which places fall short, when, and by how much."
    </p>
  } else {
    <Verdict/>
  }
}
