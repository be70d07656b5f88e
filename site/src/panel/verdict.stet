// "Who falls short": what all the withdrawals together do to the places on the river.
import ../state/center
import ../state/plan
import ../words

pub view Verdict() {
  live losses = List.filled_by(plan.basin.sea(), at => plan.impact.losses(at))
  live drawdown = plan.impact.drawdown()

  <section id="verdict">
    <h3>"Who falls short"</h3>
    if plan.withdrawals.count(each => each.is_on) > 1 {
      <small class="together">
        "This judges all the withdrawals together. The cards' costs needn't add up to it."
      </small>
    }
    if @losses.all(row => row.is_empty()) {
      <p class="muted">"Nobody goes any shorter before the calendar ends."</p>
    }
    for at, loser in plan.basin.places {
      first = @losses[at].first() else continue
      <button class="plain loser" on.click={center.go_to(at, first.month)}>
        <strong>"{loser.name} "</strong>
        <b>"{@losses[at].sum(loss => loss.units).with_commas()} short "</b>
        <small>{words.spans(@losses[at].map(loss => loss.month))}</small>
      </button>
    }
    if not @drawdown.is_nothing() {
      <p class="drawdown">"{words.ending(@drawdown)}, so places may fall short later."</p>
    }
  </section>
}
