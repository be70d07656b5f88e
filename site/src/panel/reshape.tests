import json
import test_tabs { BrowserTab, css, open_tab }
import ../rules/sample
import ../steps { figure, withdraw_for_one_month }

with test_tabs

fn add(tab: BrowserTab, choice: Str) {
  tab.click("Add a place")
  tab.click(choice)
}

test "a new tributary brings its own water, a month later" {
  set_time_limit(120s)
  tab = open_tab("/")
  tab.click("Edit")
  add(tab, "Tributary that joins here")
  expect figure(tab, "New headwater") == "May · 40"
  tab.click("Downstream to Twin Bridges")
  tab.click("Its water")
  expect tab.texts(css("#sources li"))[2] == "New headwater May 2028 40"
}

test "new places get their own names, and take their share" {
  tab = open_tab("/")
  tab.click("Edit")
  add(tab, "Town just downstream")
  add(tab, "Town just downstream")
  expect tab.value("Name") == "New town 2"
  expect figure(tab, "Barley Plain") == "May · 110"
}

test "a withdrawal stays with its place as others go, and goes with it" {
  tab = open_tab("/")
  withdraw_for_one_month(tab)
  tab.click("Edit")
  tab.click("Center Ashford")
  tab.click("Remove this place")
  expect tab.count(css("[aria-label='Center Cotton Flats'] .pump")) == 1
  tab.click("Center Cotton Flats")
  tab.click("Remove this place")
  expect tab.value("Name") == "Meridian" and tab.is_visible("Withdrawals")
}

test "every place but the last can be removed" {
  set_time_limit(120s)
  tab = open_tab("/")
  tab.click("Edit")
  for _ in 0..15 { tab.click("Remove this place") }
  expect tab.count(css(".marker")) == 1 and tab.is_disabled("Remove this place")
  tab.click("Every shortfall")
  expect tab.is_visible("Every place gets all that it needs, in every month.")
}

test "a menu that's left open while another tab fills the basin doesn't lose the scenario" {
  set_time_limit(120s)
  var shared = scenario.Scenario(sample.basin())
  while shared.basin.places.size < 39 { _ = shared.add_tributary(0) }
  tab = open_tab("/")
  tab.store(:local, "scenario", json.encode(shared))
  tab.click("Edit")
  tab.click("Add a place")

  _ = shared.add_tributary(0)
  tab.store(:local, "scenario", json.encode(shared))
  tab.click(each("Tributary that joins here", "Town just downstream"))
  tab.reload()
  expect tab.count(css(".marker")) == 40
}
