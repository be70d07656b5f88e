// An open tooltip, as what's shown changes under it.
import test_tabs { BrowserTab, css, open_tab, role, wait }

with test_tabs

test "a place's tooltip doesn't keep May's figures while the months play" {
  set_time_limit(120s)
  october = "Sends on 21 from Larch Fells, 132 from Kestrel Glacier"
  tab = open_tab("/")
  tab.press_in("Play the months", "enter")
  if each(true, false) {
    tab.hover("Center Twin Bridges")
  } else {
    tab.press_in("Center Cider Vale", "tab")
  }

  wait(500ms)
  expect tab.texts(role(:tooltip)) == ["Sends on 69 from Larch Fells, 61 from Kestrel Glacier"]
  wait(3400ms)
  expect tab.texts(css("#month")) == ["October 2028"]
  expect tab.texts(role(:tooltip)).all(said => said == october)

  tab.click("Pause")
  tab.hover("Center Twin Bridges")
  wait(1s)
  expect tab.texts(role(:tooltip)) == [october]
}
