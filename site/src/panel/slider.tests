// The sliders under a finger, on a phone.
import test_tabs { BrowserTab, css, open_blank_tab, wait }
import ../steps { losers }

with test_tabs

fn phone_with_withdrawal() -> BrowserTab {
  tab = open_blank_tab()
  tab.add_touch_screen()
  tab.resize(390, 800)
  tab.visit("/")
  tab.click("Add a withdrawal here")
  tab
}

fn page_top(tab: BrowserTab) -> F64 { tab.bounding_box(css(".app")).y }

// Puts a finger some way along a slider, and moves it. Returns whether the page scrolled.
fn swipe(tab: BrowserTab, slider: Str, along: F64, right: F64, down: F64) -> Bool {
  box = tab.bounding_box(slider)
  (x, y) = (box.width * along, box.height / 2.0)
  tab.finger_down(slider, x, y)
  top = page_top(tab)
  if (right, down) != (0.0, 0.0) { tab.finger_move(slider, x + right, y + down) }
  tab.finger_up()
  wait(1s)
  page_top(tab) != top
}

test "a swipe up from the Amount slider only scrolls, and a tap there sets the amount" {
  set_time_limit(120s)
  tab = phone_with_withdrawal()
  expect swipe(tab, "Amount", 0.8, 0.0, -170.0)
  expect tab.value("Units a month") == "30" and tab.value("Amount") == "30"
  expect losers(tab)[0] == "Barley Plain 94"
  tab.click("Undo")
  expect tab.count(css(".withdrawal")) == 0

  tab.click("Redo")
  expect not swipe(tab, "Amount", 0.8, 0.0, 0.0)
  expect tab.value("Units a month") == "125"
  tab.click("Undo")
  expect tab.value("Units a month") == "30"
}
