// The scenario that's being discussed, and all that follows from it.
import ../rules/impact { Impact }
import ../rules/origins { Origins }
import ../rules/sample
import ../rules/scenario { Scenario }

var current = Scenario { basin: sample.basin() }

pub live basin = @current.basin
pub live withdrawals = @current.withdrawals
pub live impact = Impact(@basin, @withdrawals)
pub live river = @impact.after
pub live origins = Origins(@river)

pub fn change<R: Owned>(make_change: fn(edit Scenario) -> R) -> R {
  var next = @current
  answer = make_change(edit next)
  @current = next
  answer
}
