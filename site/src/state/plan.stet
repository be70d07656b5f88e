// The scenario that's being discussed, and all that follows from it. It's kept in the browser.
import router
import storage
import extra/undo
import widgets/toasts
import ../rules/allotment { Allotments }
import ../rules/impact { Impact }
import ../rules/origins { Origins }
import ../rules/sample
import ../rules/scenario { Scenario }
import ../rules/withdrawal { End, Withdrawal }

const storage_key = "scenario"

// It never forgets a step, since the oldest may be the only copy of someone's work.
type History = undo.History<Scenario> where it.max_steps == Size.largest()

var history: History = undo.History<Scenario>.new(max_steps: Size.largest())

// A use of a control that passes through other values on its way to the one that's meant. The id is
// a withdrawal's.
pub type Gesture = sliding(id: Int) | typing(id: Int, end: End)

// A gesture only joins the history once it's over, since it may end where it began.
data Unfinished { gesture: Gesture, before: Scenario }

var unfinished: Unfinished? = none

live saved = storage.slot(
  storage_key,
  Scenario(sample.basin()),
  from_text: scenario.read,
  on.outside_change: forget(),
)

pub live current = @saved.value
pub live basin = @current.basin
pub live withdrawals = @current.withdrawals
pub live withdrawal_names = @current.withdrawal_names()
pub live impact = Impact(@basin, @withdrawals)
pub live river = @impact.after
pub live allotments = Allotments(@river)
pub live origins = Origins(@river)
pub live is_unreadable = @saved.is_unreadable
live is_midway = @unfinished is some(step) and step.before != @current
pub live can_undo = @history.can_undo() or @is_midway
pub live can_redo = @history.can_redo() and not @is_midway

task guard_unkept_changes {
  run while @saved.has_failed

  await router.ask_before_leaving("This browser couldn't keep your changes. Leave anyway?")
}

pub fn kept_text() -> Text? { Storage.get(:local, storage_key) }

// Returns none if the change was turned down. Each change in a gesture replaces the one before, so
// the gesture is one step to undo, and the values that it passed through leave no trace.
pub fn change<R: Owned>(
  make_change: fn(edit Scenario) -> R,
  gesture: Gesture? = none,
) -> ignorable R? {
  if @unfinished?.gesture != gesture { finish_any() }
  before = copy (@unfinished?.before else @current)
  var next = copy before
  answer = make_change(edit next)
  if next != @current and not keep(next) { return none }
  if gesture is some(begun) {
    @unfinished = Unfinished { gesture: begun, before }
  } else if next != before {
    @history.record(before)
  }

  answer
}

// This edits the withdrawal as it was when any gesture began, and not as its card shows it, where a
// half-typed date may have taken the other date along.
pub fn change_withdrawal(id: Int, make_change: fn(edit Withdrawal), gesture: Gesture? = none) {
  change(it => {
    found = it.withdrawals.first_where(each => each.id == id) else return
    var changed = copy found
    make_change(edit changed)
    it.set_withdrawal(changed)
  }, gesture: gesture)
}

// Whether the scenario is anything but the sample, which can always be had again.
pub fn has_own_work() -> Bool { @current != Scenario(sample.basin()) }

// Returns false if it was turned down.
pub fn replace_all(next: Scenario) -> Bool { change(it => it = copy next) is not none }

// Another control's gesture may have begun by the time that this one hears of its end.
pub fn finish(gesture: Gesture) {
  if @unfinished?.gesture == gesture { finish_any() }
}

fn finish_any() {
  if @unfinished.take() is some(step) and step.before != @current { @history.record(step.before) }
}

pub fn step_back() {
  finish_any()
  var next = copy @current
  if @history.undo(edit next) { _ = keep(next) }
}

pub fn step_forward() {
  finish_any()
  var next = copy @current
  if @history.redo(edit next) { _ = keep(next) }
}

// Writes the scenario to the browser's storage. A tab that was frozen may have missed another's
// write. Its change is then turned down, since it was meant for places that may have moved or gone.
fn keep(next: Scenario) -> Bool {
  shown = copy @current
  is_kept = @saved.change(newest => {
    if newest != shown { return false }
    newest = copy next
    true
  })

  if not is_kept {
    forget()
    toasts.show("Another tab had changed the scenario. Here it is, without your last step.")
  }

  is_kept
}

// Another tab has changed the scenario, and Undo mustn't erase its work.
fn forget() {
  @unfinished = none
  @history.clear()
}
