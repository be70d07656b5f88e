// The scenario that's being discussed, and all that follows from it. It's kept in the browser.
import router
import storage
import widgets/toasts
import ../rules/allotment { Allotments }
import ../rules/impact { Impact }
import ../rules/origins { Origins }
import ../rules/sample
import ../rules/scenario { Scenario }
import ../rules/withdrawal { Withdrawal }
import ./history { Gesture }

const storage_key = "scenario"

live saved = storage.slot(
  storage_key,
  Scenario(sample.basin()),
  from_text: scenario.read,
  on.outside_change: history.forget(),
)

pub live current = @saved.value
pub live basin = @current.basin
pub live withdrawals = @current.withdrawals
pub live withdrawal_names = @current.withdrawal_names()
pub live impact = Impact(@basin, @withdrawals)
pub live river = @impact.after
pub live allotments = Allotments(@river)
pub live origins = Origins(@river)
pub live is_unreadable = @saved.is_unreadable

task guard_unkept_changes {
  run while @saved.has_failed

  await router.ask_before_leaving("This browser couldn't keep your changes. Leave anyway?")
}

pub fn kept_text() -> Text? { Storage.get(:local, storage_key) }

// Returns none if the change was turned down. It's a step to undo, or part of a `gesture`'s step.
pub fn change<R: Owned>(
  make_change: fn(edit Scenario) -> R,
  gesture: Gesture? = none,
) -> ignorable R? {
  before = history.begin_change(@current, gesture)
  var next = copy before
  answer = make_change(edit next)
  if next != @current and not keep(next) { return none }
  history.record_change(before, next, gesture)
  answer
}

// This edits the withdrawal as it was when any gesture began, and not as its card shows it, where a
// half-typed date may have taken the other date along.
pub fn change_withdrawal(id: Int, make_change: fn(edit Withdrawal), gesture: Gesture? = none) {
  change(it => {
    found = it.withdrawals.first_where(each => each.id == id) else return
    var changed = copy found
    make_change(edit changed)
    it.set_withdrawal(changed)
  }, gesture: gesture)
}

// Whether the scenario is anything but the sample, which can always be had again.
pub fn has_own_work() -> Bool { @current != Scenario(sample.basin()) }

// Returns false if it was turned down.
pub fn replace_all(next: Scenario) -> Bool { change(it => it = copy next) is not none }

pub fn step_back() {
  var next = copy @current
  if history.step_back(edit next) { _ = keep(next) }
}

pub fn step_forward() {
  var next = copy @current
  if history.step_forward(edit next) { _ = keep(next) }
}

// Writes the scenario to the browser's storage. A tab that was frozen may have missed another's
// write. Its change is then turned down, since it was meant for places that may have moved or gone.
fn keep(next: Scenario) -> Bool {
  shown = copy @current
  is_kept = @saved.change(newest => {
    if newest != shown { return false }
    newest = copy next
    true
  })

  if not is_kept {
    history.forget()
    toasts.show("Another tab had changed the scenario. Here it is, without your last step.")
  }

  is_kept
}
