// Undo and Redo, over many changes and over a key that's held.
import test_tabs { BrowserTab, css, open_tab }
import ../rules/fixtures { file_of, lone_spring, pumps, steady }
import ../steps { enter, kept, open_with }

with test_tabs

fn hold(tab: BrowserTab, key: Str, presses: Int) {
  tab.key_down(key)
  for _ in 1..presses { tab.key_repeat(key) }
  tab.key_up(key)
}

// Returns how many times it could be pressed.
fn press_until_unavailable(tab: BrowserTab, button: Str) -> Int {
  var presses = 0
  while tab.is_enabled(button) {
    tab.press_in(button, "enter")
    presses += 1
  }

  presses
}

test "holding an arrow on the slider is one step, and Undo goes on past Start over" {
  set_time_limit(120s)
  tab = open_tab("/")
  tab.click("Edit")
  enter(tab, "Name", "My town")
  for step in ["Start over", "Replace", "Add a withdrawal here"] { tab.click(step) }
  tab.focus("Amount")
  hold(tab, "right", 200)
  expect tab.value("Units a month") == "230"
  tab.click("Undo")
  expect tab.value("Units a month") == "30"
  tab.click("Undo")
  expect tab.count(css(".withdrawal")) == 0
  tab.click("Undo")
  expect tab.is_visible("Center My town")
}

test "holding Page Up on the slider is one step" {
  set_time_limit(120s)
  tab = open_tab("/")
  tab.click("Add a withdrawal here")
  tab.focus("Amount")
  hold(tab, "PageUp", 3)
  expect tab.value("Units a month") == "75"
  tab.click("Undo")
  expect tab.value("Units a month") == "30"
}

test "holding End on the slider makes a step each time that the scale doubles" {
  set_time_limit(120s)
  tab = open_tab("/")
  tab.click("Add a withdrawal here")
  tab.focus("Amount")
  hold(tab, "end", 3)
  for amount in ["600", "300", "150", "30"] {
    expect tab.value("Units a month") == amount
    tab.click("Undo")
  }
}

test "a drag that ends where it began leaves a step that was undone for Redo" {
  set_time_limit(120s)
  tab = open_tab("/")
  tab.click("Add a withdrawal here")
  enter(tab, "Units a month", "0")
  tab.type("Season", "Apr–Sep")
  tab.click("Undo")

  tab.point_at("Amount", 4, 8)
  tab.pointer_down()
  tab.point_at("Amount", tab.bounding_box("Amount").width / 2.0, 8)
  expect tab.value("Units a month") == "75"
  tab.point_at("Amount", -20, 8)
  tab.pointer_up()

  expect tab.value("Season") == "all_year" and tab.is_enabled("Redo")
  tab.click("Redo")
  expect (tab.value("Season"), tab.value("Units a month")) == ("summer", "0")
}

// A basin of two places is quick to draw. With the sample, this takes over five minutes.
test "Undo goes back through 1,200 changes to what was loaded, and Redo forward again" {
  set_time_limit(10m)
  var basin = lone_spring()
  basin.add_below(0, steady("Ashford", :town, 15))
  loaded = file_of(basin, [])
  tab = open_with(loaded)
  for step in ["Edit", "Remove this place", "Add a withdrawal here"] { tab.press_in(step, "enter") }
  for amount in 31..=1_230 { enter(tab, "Units a month", "{amount}") }
  expect press_until_unavailable(tab, "Undo") == 1_202
  expect kept(tab) == loaded and tab.is_visible("Center Ashford")
  expect press_until_unavailable(tab, "Redo") == 1_202
  expect not tab.is_visible("Center Ashford") and tab.value("Units a month") == "1230"
}

type Presses = Int where 1 <= it <= 4
type Step = add | switch | amount(u8) | hold(is_up: Bool, presses: Presses) | undo | redo
type Steps = List<Step> where it.size <= 10

fn take_step(tab: BrowserTab, step: Step) {
  card = ".withdrawal:first-child"
  match step {
    :add => tab.press_in("Add a withdrawal here", "enter")
    :switch => tab.press_in(css("{card} [role=switch]"), "space")
    :amount(units) => enter(tab, css("{card} [aria-label='Units a month']"), "{units}")
    :hold(is_up, presses) => {
      tab.focus(css("{card} [aria-label='Amount']"))
      hold(tab, if is_up { "right" } else { "left" }, presses)
    }
    :undo => if tab.is_enabled("Undo") { tab.press_in("Undo", "enter") }
    :redo => if tab.is_enabled("Redo") { tab.press_in("Redo", "enter") }
  }
}

test "Undo and Redo go through just the scenarios that each act ended on" (steps: Steps) {
  set_time_limit(120s)
  basin = lone_spring()
  loaded = file_of(basin, pumps(basin, 1))
  tab = open_with(loaded)
  tab.click("Withdrawals (1)")
  var seen: List<Text> = [loaded], at = 0
  for step in steps {
    take_step(tab, step)
    now = kept(tab) else panic("it's kept")
    if step is :undo {
      at = max(at - 1, 0)
    } else if step is :redo {
      at = min(at + 1, seen.size - 1)
    } else if now != seen[at] {
      at += 1
      seen.truncate(at)
      seen.push(now)
    }

    expect now == seen[at]
    expect (tab.is_enabled("Undo"), tab.is_enabled("Redo")) == (at > 0, at < seen.size - 1)
  }

  expect press_until_unavailable(tab, "Undo") == at and kept(tab) == loaded
}

test "a held key's step ends with the focus, if the key is lifted somewhere else" {
  set_time_limit(120s)
  tab = open_tab("/")
  tab.click("Add a withdrawal here")
  tab.focus("Amount")
  tab.key_down("right")
  tab.key_repeat("right")
  tab.focus("Season")
  tab.key_up("right")
  for amount in ["50", "60"] { tab.type("Amount", amount) }
  for amount in ["50", "32", "30"] {
    tab.click("Undo")
    expect tab.value("Units a month") == amount
  }
}

test "the question before a replacement names all that empties Undo" {
  set_time_limit(120s)
  tab = open_tab("/")
  for step in ["Add a withdrawal here", "Start over"] { tab.click(step) }
  for cause in ["closed", "reloaded", "another tab"] { expect tab.has_text(css("dialog"), cause) }
}
