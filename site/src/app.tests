import test_tabs { css, open_tab }

with test_tabs

test "the guide opens and closes" {
  tab = open_tab("/")
  tab.click("How it works")
  expect tab.has_text(css("dialog"), "Upstream takes first.")
  tab.press("escape")
  expect tab.count(css("dialog")) == 0
}
