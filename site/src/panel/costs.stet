// What one withdrawal costs everyone else.
import ../rules/cost { Cost }
import ../state/plan
import ../words

pub view Costs(index: Int) {
  live found = Cost.of(plan.river, index)

  if @found.is_nothing() {
    <p class="spare">"It takes only spare water."</p>
    return
  }
  <ul class="costs">
    for at, place in plan.basin.places {
      <Charge name={place.name} units={@found.places[at]} how="short"/>
    }
    for other, name in plan.withdrawal_names key other {
      <Charge name="The withdrawal at {name}" units={@found.withdrawals[other]} how="less"/>
    }
    if not @found.drawdown.is_nothing() {
      <li class="ending">"{words.ending(@found.drawdown)}."</li>
    }
  </ul>
}

view Charge(name: Str, units: Int, how: Str) {
  if units > 0 {
    <li><span>"{name} "</span><b>"{units.with_commas()} {how}"</b></li>
  }
}
