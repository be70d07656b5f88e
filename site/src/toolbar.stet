// The commands that act on the whole scenario.
import browser
import icons { Icon }
import json
import uploads
import widgets/dialog
import widgets/toasts
import ./guide { GuideButton }
import ./rules/sample
import ./rules/scenario { Scenario }
import ./state/history
import ./state/plan

// The fullest scenario's file is a small fraction of this.
const largest_file = 200_000

pub view Toolbar() {
  <div class="toolbar">
    <button
      class="ghost icon"
      aria-label="Undo"
      data-tip="Undo"
      disabled={not history.can_undo}
      on.click={plan.step_back()}
    >
      <Icon name={icons.undo_2}/>
    </button>
    <button
      class="ghost icon"
      aria-label="Redo"
      data-tip="Redo"
      disabled={not history.can_redo}
      on.click={plan.step_forward()}
    >
      <Icon name={icons.redo_2}/>
    </button>
    <button
      class="ghost"
      data-tip="Save this scenario as a file"
      on.click={Files.download(File([json.encode(plan.current)], "basin.json"))}
    >
      "Save"
    </button>
    <uploads.FileButton
      class="ghost"
      accept=".json"
      multiple={false}
      on.files={for file in value { open(file) }}
    >
      "Open"
    </uploads.FileButton>
    <button
      class="ghost"
      on.click={await replace_with(Scenario(sample.basin()), "the sample basin")}
    >
      "Start over"
    </button>
    <GuideButton/>
  </div>
}

// What's kept may have been written by another version of the page.
pub view UnreadableNotice() {
  if plan.is_unreadable {
    <p class="alert warning" role="alert">
      <span>
        "The scenario that this browser kept can't be read, so this is the sample basin. "
        "Your next change replaces what was kept. "
        <button
          class="link"
          on.click={Files.download(File([plan.kept_text() else return], "unreadable-basin.json"))}
        >
          "Save it as a file"
        </button>
      </span>
    </p>
  }
}

action open(file: File) {
  queue if running

  // An earlier version of the page could save such a file, if it had thousands of withdrawals.
  if Files.size(file) > largest_file {
    return refuse(file, "It's over {largest_file / 1000} KB. {scenario.withdrawal_limit}")
  }

  text = await Files.read_text(file) else ""
  if scenario.read(text) is some(found) {
    await replace_with(found, Files.name(file))
  } else {
    refuse(file, scenario.fault_in(text) else "")
  }
}

fn refuse(file: File, reason: Str) {
  notice = "{Files.name(file)} isn't a basin that this page can read. {reason}"
  toasts.show(notice.trim(), kind: :error)
}

fn replace_with(next: Scenario, name: Str) {
  if next == plan.current { return toasts.show("You already have {name}.") }
  is_agreed = not plan.has_own_work()
    or await dialog.confirm(
      "Replace your scenario with {name}?",
      detail: "Undo can't bring it back once this page is closed or reloaded, or another tab changes the scenario. To keep it, Save it first.",
      accept: "Replace",
      is_destructive: true,
    )

  if is_agreed and plan.replace_all(next) {
    toasts.show("Opened {name}. Undo brings back what you had.")
  }
}
