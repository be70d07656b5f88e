// The steps that Undo and Redo go through, and when each one ends.
//
// Most changes are a step each. But a control may pass through other values on its way to the one
// that's meant, and that use of it is a gesture. Each change in a gesture replaces the one before,
// so the whole is one step, and the values that it passed through leave no trace.
//
// A gesture ends as `Control.hear` says, or at any other change, Undo or Redo.
import extra/undo
import ../rules/scenario { Scenario }
import ../rules/withdrawal { End }

// The id is a withdrawal's.
pub type Gesture = sliding(id: Int) | typing(id: Int, end: End)

// Each control that can make a gesture keeps one of these, and tells it what happens there. While
// `is_by_keys`, the keyboard is making the gesture.
pub type Control { gesture: Gesture, is_by_keys: Bool = false }

pub type Input = key_down(key: Str) | key_up(key: Str) | let_go | blur

pub fn Control.new(gesture: Gesture) -> Control { Control { gesture } }

pub fn Control.hear(edit self, input: Input) {
  match (@gesture, input) {
    // A slide ends when the slider is let go. That happens at each repeat of a held key too, so an
    // arrow, Page Up or Page Down keeps it going until the key is lifted.
    (:sliding(_), :let_go) if not @is_by_keys => @end()
    (:sliding(_), :key_down(key)) if is_stepping_key(key) => @is_by_keys = true
    (:sliding(_), :key_up(key)) if is_stepping_key(key) => @end()

    // On the way to "Sep 2029", the browser picks Sep 2027 at the "S". It doesn't say when typing
    // has ended, so that lasts from the first letter until the focus leaves.
    (:typing(_, _), :key_down(key)) if is_typing_key(key) => @is_by_keys = true

    (_, :blur) => @end()
    else => {}
  }
}

// The gesture that a change by this control would be part of. A date that isn't being typed has
// none, so each pick is a step.
pub fn Control.current_gesture(self) -> Gesture? {
  if @gesture is :sliding(_) or @is_by_keys { @gesture } else { none }
}

fn Control.end(edit self) {
  @is_by_keys = false

  // Another control's gesture may have begun by the time that this one hears of its end.
  if is_under_way(@gesture) { end_gesture() }
}

fn is_stepping_key(key: Str) -> Bool { key.starts_with("Arrow") or key.starts_with("Page") }

fn is_typing_key(key: Str) -> Bool { key.char_count() == 1 and key != " " }

// It never forgets a step, since the oldest may be the only copy of someone's work.
type History = undo.History<Scenario> where it.max_steps == Size.largest()

var steps: History = undo.History<Scenario>.new(max_steps: Size.largest())

// A gesture only joins the steps once it's over, since it may end where it began.
data Unfinished { gesture: Gesture, before: Scenario, has_changed: Bool }

var unfinished: Unfinished? = none

live is_midway = @unfinished?.has_changed else false
pub live can_undo = @steps.can_undo() or @is_midway
pub live can_redo = @steps.can_redo() and not @is_midway

fn is_under_way(gesture: Gesture?) -> Bool { @unfinished?.gesture == gesture }

fn end_gesture() {
  if @unfinished.take() is some(step) and step.has_changed { @steps.record(step.before) }
}

// Returns the scenario to make a change to. In a gesture, that's the one from before it began.
pub fn begin_change(current: Scenario, gesture: Gesture?) -> Scenario {
  if not is_under_way(gesture) { end_gesture() }
  @unfinished?.before else current
}

pub fn record_change(before: Scenario, after: Scenario, gesture: Gesture?) {
  has_changed = after != before
  if gesture is some(begun) {
    @unfinished = Unfinished { gesture: begun, before, has_changed }
  } else if has_changed {
    @steps.record(before)
  }
}

// These two return false if there's no step to take.
pub fn step_back(edit scenario: Scenario) -> Bool {
  end_gesture()
  @steps.undo(edit scenario)
}

pub fn step_forward(edit scenario: Scenario) -> Bool {
  end_gesture()
  @steps.redo(edit scenario)
}

// Another tab has changed the scenario, and Undo mustn't erase its work.
pub fn forget() {
  @unfinished = none
  @steps.clear()
}
