// An open tooltip, as what's shown changes under it.
import test_tabs { BrowserTab, css, open_tab, role, wait }
import ./rules/fixtures { busy, file_of }
import ./steps { cell, in_reach, keep_from_another_tab, tip }

with test_tabs

test "a place's tooltip doesn't keep May's figures while the months play" {
  set_time_limit(120s)
  october = "Sends on 21 from Larch Fells, 132 from Kestrel Glacier"
  tab = open_tab("/")
  tab.press_in("Play the months", "enter")
  if each(true, false) {
    tab.hover("Center Twin Bridges")
  } else {
    tab.press_in("Center Cider Vale", "tab")
  }

  wait(500ms)
  expect tab.texts(role(:tooltip)) == ["Sends on 69 from Larch Fells, 61 from Kestrel Glacier"]
  wait(3400ms)
  expect tab.texts(css("#month")) == ["October 2028"]
  expect tab.texts(role(:tooltip)).all(said => said == october)

  tab.click("Pause")
  tab.hover("Center Twin Bridges")
  wait(1s)
  expect tab.texts(role(:tooltip)) == [october]
}

// None of these is a press or a key, which would close the tooltip anyway.
type Change = month | center | timing | scenario

fn make(tab: BrowserTab, change: Change) {
  match change {
    :month => tab.fire_event("Next month", "click")
    :center => tab.fire_event(cell(tab, "Heron Delta", "May 2028"), "click")
    :timing => tab.fire_event("Same month everywhere", "click")
    :scenario => {
      (basin, withdrawals) = busy()
      keep_from_another_tab(tab, file_of(basin, withdrawals))
    }
  }
}

test "whatever changes, an open tooltip says what's now true of the thing that it's on" {
  set_time_limit(120s)
  tab = open_tab("/")
  (target, is_focused) = each(
    ("Center Ashford", true),
    ("Center Ashford", false),
    (in_reach(tab, "Kestrel Glacier", ".strand"), false),
    (cell(tab, "Ashford", "Jun 2028"), false),
  )

  // The change comes as the tooltip is about to open, or once it has.
  rest = each(150ms, 1s)
  for change in Change.all {
    tab.hover(css("h1"))
    tab.focus("Start over")
    if is_focused { tab.press_in("Center Highgate Dam", "tab") } else { tab.hover(target) }
    wait(rest)
    if rest == 1s { expect tab.count(role(:tooltip)) == 1 }
    make(tab, change)
    for pause in [0ms, 200ms, 1s] {
      wait(pause)
      expect tab.texts(role(:tooltip)).all(said => said == tip(tab, target))
    }
  }
}
