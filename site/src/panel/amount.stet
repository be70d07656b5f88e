// A withdrawal's amount, as a slider and a field.
import ../rules/place { Units }
import ../rules/withdrawal { Withdrawal }
import ../state/plan { Gesture }
import ./number_field { NumberField }
import ./slider { Slider }

const usual_scale = 150

// Where the slider ends. That's past the amount if it can be, so the right arrow has room to move.
fn scale_for(amount: Units) -> Int {
  claim usual_scale <= result <= place.most_units
  claim result > amount or result == amount == place.most_units

  var scale = usual_scale
  while scale <= amount { scale *= 2 }
  min(scale, place.most_units)
}

data Drag { amount: Units, scale: Int }

fn is_stepping_key(key: Str) -> Bool { key.starts_with("Arrow") or key.starts_with("Page") }

pub view Amount(withdrawal: Withdrawal) {
  // A drag keeps the scale that it began with, unless the amount is set in another way meanwhile.
  var drag: Drag? = none
  live scale = if @drag is some(drag) and drag.amount == withdrawal.amount {
    drag.scale
  } else {
    scale_for(withdrawal.amount)
  }

  live sliding = Gesture.sliding(withdrawal.id)

  // The slider lets go at each repeat of a held key, but the gesture goes on until it's lifted.
  var is_key_held = false

  fn slide(amount: Units) {
    @drag = Drag { amount, scale: @scale }
    plan.change_withdrawal(withdrawal.id, it => it.amount = amount, gesture: @sliding)
  }

  fn let_go() {
    @drag = none
    if not @is_key_held { plan.finish(@sliding) }
  }

  fn lift_key() {
    @is_key_held = false
    plan.finish(@sliding)
  }

  <div class="amount">
    <Slider
      aria-label="Amount"
      min="0"
      max={@scale}
      number={withdrawal.amount}
      on.slide={slide(value)}
      on.let_go={let_go()}
      on.keydown={if is_stepping_key(event.key) { @is_key_held = true }}
      on.keyup={if is_stepping_key(event.key) { lift_key() }}
      on.blur={lift_key()}
    />
    <NumberField
      aria-label="Units a month"
      most={place.most_units}
      number={withdrawal.amount}
      on.enter={plan.change_withdrawal(withdrawal.id, it => it.amount = value)}
    />
    <span>"a month"</span>
  </div>
}
