import test_tabs { css, open_tab }

with test_tabs

test "the guide opens and closes" {
  tab = open_tab("/")
  tab.click("How it works")
  expect tab.has_text(css("dialog"), "Upstream takes first.")
  for rule in ["oldest first", "needn't add up", "a limit of 0", "A trim replaces"] {
    expect tab.has_text(css("dialog"), rule)
  }

  tab.press("escape")
  expect tab.count(css("dialog")) == 0
}

test "every part fits a phone, and the timeline opens at the centered month" {
  set_time_limit(120s)
  tab = open_tab("/")
  tab.resize(390, 800)
  tab.reload()
  expect 130.0 < tab.bounding_box(css(".centered .followed")).x < 350.0
  for part in ["Add a withdrawal here", "Edit", "Every shortfall", "Water balance"] {
    tab.click(part)
    expect not tab.overflows_horizontally(css("html"))
  }
}

test "the page survives being pressed at random" {
  set_time_limit(120s)
  tab = open_tab("/")
  tab.click("Add a withdrawal here")
  tab.run_random_steps(30)
  tab.reload()
  tab.click("Edit")
  tab.run_random_steps(30)
}
