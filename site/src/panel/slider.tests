// The sliders under a finger, on a phone.
import test_tabs { BrowserTab, css, open_blank_tab, wait }
import ../steps { kept, losers }

with test_tabs

const window_height = 800

fn phone_with_withdrawal() -> BrowserTab {
  tab = open_blank_tab()
  tab.add_touch_screen()
  tab.resize(390, window_height)
  tab.visit("/")
  tab.click("Add a withdrawal here")
  tab
}

fn page_top(tab: BrowserTab) -> F64 { tab.bounding_box(css(".app")).y }

// A finger can't leave the screen, and how far a swipe scrolls varies with how busy the machine is.
// So each swipe starts from the middle of the window, and not from where the last one left off.
fn scroll_to_middle(tab: BrowserTab, slider: Str) {
  middle = F64(window_height) / 2.0
  tab.hover(slider)
  tab.scroll_by(slider, 0, tab.bounding_box(slider).y - middle)
  expect (tab.bounding_box(slider).y - middle).abs() < 1.0

  // The mouse that turned the wheel waits in the page's margin, where it can't open a tooltip.
  tab.point_at(css(".app"), 4, middle - page_top(tab))
}

// Puts a finger some way along a slider, and moves it. Returns whether the page scrolled.
fn swipe(tab: BrowserTab, slider: Str, along: F64, right: F64, down: F64) -> Bool {
  scroll_to_middle(tab, slider)
  box = tab.bounding_box(slider)
  (x, y) = (box.width * along, box.height / 2.0)
  tab.finger_down(slider, x, y)
  top = page_top(tab)
  if (right, down) != (0.0, 0.0) { tab.finger_move(slider, x + right, y + down) }
  tab.finger_up()
  wait(1s)
  page_top(tab) != top
}

test "a swipe up from the Amount slider only scrolls, and a tap there sets the amount" {
  set_time_limit(120s)
  tab = phone_with_withdrawal()
  expect swipe(tab, "Amount", 0.8, 0.0, -170.0)
  expect tab.value("Units a month") == "30" and tab.value("Amount") == "30"
  expect losers(tab)[0] == "Barley Plain 94"
  tab.click("Undo")
  expect tab.count(css(".withdrawal")) == 0

  tab.click("Redo")
  expect not swipe(tab, "Amount", 0.8, 0.0, 0.0)
  expect tab.value("Units a month") == "125"
  tab.click("Undo")
  expect tab.value("Units a month") == "30"
}

// The page's text has the buttons that are unavailable and the value in each field.
fn shown_and_kept(tab: BrowserTab) -> (Text, Text?) { (tab.screen(), kept(tab)) }

test "a swipe that scrolls changes nothing, from any part of any slider and at any slant" {
  set_time_limit(120s)
  tab = phone_with_withdrawal()
  names = ["Month", "Amount"]
  expect tab.count(css("input[type=range]")) == names.size
  (slider, along) = (names[each(0..names.size)], each(0.05, 0.22, 0.8))

  // This leaves a step to redo, which any change would drop.
  tab.type("Season", "Oct–Mar")
  tab.click("Undo")
  before = shown_and_kept(tab)
  for (right, down) in [(0.0, -170.0), (0.0, 170.0), (40.0, -120.0), (-15.0, 60.0), (50.0, -50.0)] {
    expect swipe(tab, slider, along, right, down)
    expect shown_and_kept(tab) == before
  }
}

test "a finger's drag along the Amount slider shows as it goes, and each is one step" {
  set_time_limit(120s)
  tab = phone_with_withdrawal()
  box = tab.bounding_box("Amount")
  expect not swipe(tab, "Amount", 0.22, box.width, 6.0)
  expect tab.value("Units a month") == "150"

  tab.finger_down("Amount", box.width * 0.8, 8)
  tab.finger_move("Amount", -20, 8)
  expect tab.value("Units a month") == "0"
  tab.finger_up()
  for amount in ["150", "30"] {
    tab.click("Undo")
    expect tab.value("Units a month") == amount
  }
}

test "a finger that has only landed changes nothing that another tab could see" {
  set_time_limit(120s)
  tab = phone_with_withdrawal()
  before = kept(tab)
  tab.finger_down("Amount", tab.bounding_box("Amount").width * 0.8, 8)
  expect kept(tab) == before
}

test "after a scroll or an interrupted touch, the keys and a tap still work a slider" {
  set_time_limit(120s)
  tab = phone_with_withdrawal()
  (slider, next, middle) = each(("Amount", "31", "75"), ("Month", "17", "18"))
  if each(true, false) {
    expect swipe(tab, slider, 0.8, 0.0, -100.0)
  } else {
    tab.finger_down(slider, 20, 8)
    tab.cancel_touch()
  }

  tab.press_in(slider, "right")
  expect tab.value(slider) == next
  expect not swipe(tab, slider, 0.502, 0.0, 0.0)
  expect tab.value(slider) == middle
}
