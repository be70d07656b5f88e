// The scenario that's being discussed, and all that follows from it. It's kept in the browser.
import storage
import extra/undo
import ../rules/impact { Impact }
import ../rules/origins { Origins }
import ../rules/sample
import ../rules/scenario { Scenario }

var history = undo.History<Scenario>.new(max_steps: 200)

// This is true while a slider is being dragged, so that the whole drag is one step to undo.
var is_sliding = false

live saved = storage.slot(
  "scenario",
  Scenario(sample.basin()),
  from_text: scenario.read,
  on.outside_change: forget(),
)

pub live current = @saved.value
pub live basin = @current.basin
pub live withdrawals = @current.withdrawals
pub live impact = Impact(@basin, @withdrawals)
pub live river = @impact.after
pub live origins = Origins(@river)
pub live can_undo = @history.can_undo()
pub live can_redo = @history.can_redo()

pub fn change<R: Owned>(make_change: fn(edit Scenario) -> R, is_slide: Bool = false) -> R {
  var next = copy @current
  answer = make_change(edit next)
  if next != @current {
    if not (is_slide and @is_sliding) { @history.record(@current) }
    @is_sliding = is_slide
    @saved.set(next)
  }

  answer
}

pub fn end_slide() { @is_sliding = false }

pub fn step_back() {
  end_slide()
  var next = copy @current
  if @history.undo(edit next) { @saved.set(next) }
}

pub fn step_forward() {
  var next = copy @current
  if @history.redo(edit next) { @saved.set(next) }
}

// Another tab has changed the scenario, and Undo mustn't erase its work.
fn forget() {
  end_slide()
  @history.clear()
}
