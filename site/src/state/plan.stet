// The scenario that's being discussed, and all that follows from it. It's kept in the browser.
import router
import storage
import extra/undo
import widgets/toasts
import ../rules/allotment { Allotments }
import ../rules/impact { Impact }
import ../rules/origins { Origins }
import ../rules/sample
import ../rules/scenario { Scenario }

const storage_key = "scenario"

var history = undo.History<Scenario>.new(max_steps: 200)

// This is true while a slider is being dragged, so that the whole drag is one step to undo.
var is_sliding = false

live saved = storage.slot(
  storage_key,
  Scenario(sample.basin()),
  from_text: scenario.read,
  on.outside_change: forget(),
)

pub live current = @saved.value
pub live basin = @current.basin
pub live withdrawals = @current.withdrawals
pub live withdrawal_names = @current.withdrawal_names()
pub live impact = Impact(@basin, @withdrawals)
pub live river = @impact.after
pub live allotments = Allotments(@river)
pub live origins = Origins(@river)
pub live is_unreadable = @saved.is_unreadable
pub live can_undo = @history.can_undo()
pub live can_redo = @history.can_redo()

task guard_unkept_changes {
  run while @saved.has_failed

  await router.ask_before_leaving("This browser couldn't keep your changes. Leave anyway?")
}

pub fn kept_text() -> Text? { Storage.get(:local, storage_key) }

// Returns none if the change was turned down.
pub fn change<R: Owned>(
  make_change: fn(edit Scenario) -> R,
  is_slide: Bool = false,
) -> ignorable R? {
  before = copy @current
  var next = copy before
  answer = make_change(edit next)
  if next != before {
    if not save(next) { return none }
    if not (is_slide and @is_sliding) { @history.record(before) }
    @is_sliding = is_slide
  }

  answer
}

// Whether the scenario is anything but the sample, which can always be had again.
pub fn has_own_work() -> Bool { @current != Scenario(sample.basin()) }

// Returns false if it was turned down.
pub fn replace_all(next: Scenario) -> Bool { change(it => it = copy next) is not none }

pub fn end_slide() { @is_sliding = false }

pub fn step_back() {
  end_slide()
  var next = copy @current
  if @history.undo(edit next) { _ = save(next) }
}

pub fn step_forward() {
  var next = copy @current
  if @history.redo(edit next) { _ = save(next) }
}

// A tab that was frozen may have missed another's save. Its change is then turned down, since it
// was meant for places that may have moved or gone.
fn save(next: Scenario) -> Bool {
  shown = copy @current
  is_saved = @saved.change(newest => {
    if newest != shown { return false }
    newest = copy next
    true
  })

  if not is_saved {
    forget()
    toasts.show("Another tab had changed the scenario. Here it is, without your last step.")
  }

  is_saved
}

// Another tab has changed the scenario, and Undo mustn't erase its work.
fn forget() {
  end_slide()
  @history.clear()
}
