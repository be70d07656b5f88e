// A withdrawal's amount, as a slider and a field.
import ../rules/place { Units }
import ../rules/withdrawal { Withdrawal }
import ../state/history { Control }
import ../state/plan
import ./number_field { NumberField }
import ./slider { Slider }

const usual_scale = 150

// Where the slider ends. That's past the amount if it can be, so the right arrow has room to move.
fn scale_for(amount: Units) -> Int {
  claim usual_scale <= result <= place.most_units
  claim result > amount or result == amount == place.most_units

  var scale = usual_scale
  while scale <= amount { scale *= 2 }
  min(scale, place.most_units)
}

// The scale that a drag began with, and the amount that the drag has got to.
data HeldScale { scale: Int, amount: Units }

pub view Amount(withdrawal: Withdrawal) {
  var control = Control(:sliding(withdrawal.id))

  // The scale holds still under a drag, unless the amount is set in another way meanwhile.
  var held: HeldScale? = none
  live scale = if @held is some(held) and held.amount == withdrawal.amount {
    held.scale
  } else {
    scale_for(withdrawal.amount)
  }

  fn slide(amount: Units) {
    @held = HeldScale { scale: @scale, amount }
    gesture = @control.current_gesture()
    plan.change_withdrawal(withdrawal.id, it => it.amount = amount, gesture: gesture)
  }

  fn let_go() {
    @held = none
    @control.hear(:let_go)
  }

  <div class="amount">
    <Slider
      aria-label="Amount"
      min="0"
      max={@scale}
      number={withdrawal.amount}
      on.slide={slide(value)}
      on.let_go={let_go()}
      on.keydown={@control.hear(:key_down(event.key))}
      on.keyup={@control.hear(:key_up(event.key))}
      on.blur={@control.hear(:blur)}
    />
    <NumberField
      aria-label="Units a month"
      most={place.most_units}
      number={withdrawal.amount}
      on.enter={plan.change_withdrawal(withdrawal.id, it => it.amount = value)}
    />
    <span>"a month"</span>
  </div>
}
