import json
import test_tabs { BrowserTab, css, open_tab }
import ../rules/sample
import ../steps {
  centered, ending, figure, keep_from_another_tab, kept, losers, lower_river_shortfalls,
  open_with_june_withdrawal, show, verdict, withdraw,
}

with test_tabs

fn add(tab: BrowserTab, choice: Str) {
  tab.click("Add a place")
  tab.click(choice)
}

fn remove_named(tab: BrowserTab, name: Str) {
  show(tab, name, "Edit")
  tab.click("Remove this place")
}

// Where a place's reach goes, the months that it takes and the percentage that it loses.
fn reach_of(tab: BrowserTab, name: Str) -> (Text, Text, Text) {
  tab.click("Center {name}")
  (
    tab.name_of(css(".move.down")).replace("Downstream to ", ""),
    tab.value("Travel time"),
    tab.value("Evaporation on the way, %"),
  )
}

test "a new tributary brings its own water, a month later" {
  set_time_limit(120s)
  tab = open_tab("/")
  tab.click("Edit")
  add(tab, "Tributary that joins here")
  expect figure(tab, "New headwater") == "May · 40"
  tab.click("Downstream to Twin Bridges")
  tab.click("Its water")
  expect tab.texts(css("#sources li"))[2] == "New headwater May 2028 40"
}

test "new places get their own names, and take their share" {
  tab = open_tab("/")
  tab.click("Edit")
  add(tab, "Town just downstream")
  add(tab, "Town just downstream")
  expect tab.value("Name") == "New town 2"
  expect figure(tab, "Barley Plain") == "May · 110"
}

test "a new dam is centered, has the usual figures, and leaves places below it shorter" {
  set_time_limit(120s)
  tab = open_tab("/")
  tab.click("Edit")
  add(tab, "Dam just downstream")
  expect centered(tab) == "New dam, May 2028"
  expect tab.texts(css(".move.down")) == ["Barley Plain same month"]
  expect (tab.value("Capacity"), tab.value("Evaporation, % a month")) == ("200", "2")
  expect tab.texts(css("#yearly")).map(text => text.lower_ascii()) == ["release · 720 units a year"]

  tab.click("Its water")
  expect tab.texts(css(".summary"))
    == ["330 units here. The lake had 200, gets 130 and lets out 126."]
  expect lower_river_shortfalls(tab) == [29, 65, 46]
}

test "a withdrawal stays with its place as others go, and goes with it" {
  tab = open_with_june_withdrawal()
  tab.click("Edit")
  tab.click("Center Ashford")
  tab.click("Remove this place")
  expect tab.count(css("[aria-label='Center Cotton Flats'] .pump")) == 1
  tab.click("Center Cotton Flats")
  tab.click("Remove this place")
  expect tab.value("Name") == "Meridian" and tab.is_visible("Withdrawals")
}

test "every place but the last can be removed" {
  set_time_limit(120s)
  tab = open_tab("/")
  tab.click("Edit")
  for _ in 0..15 { tab.click("Remove this place") }
  expect tab.count(css(".marker")) == 1 and tab.is_disabled("Remove this place")
  tab.click("Every shortfall")
  expect tab.is_visible("Every place gets all that it needs, in every month.")
}

test "a menu that's left open while another tab fills the basin doesn't lose the scenario" {
  set_time_limit(120s)
  var shared = scenario.Scenario(sample.basin())
  while shared.basin.places.size < 39 { _ = shared.add_tributary(0) }
  tab = open_tab("/")
  keep_from_another_tab(tab, json.encode(shared))
  tab.click("Edit")
  tab.click("Add a place")

  _ = shared.add_tributary(0)
  keep_from_another_tab(tab, json.encode(shared))
  tab.click(each("Tributary that joins here", "Town just downstream"))
  tab.reload()
  expect tab.count(css(".marker")) == 40
}

test "removing a place doesn't hide anyone below it from a withdrawal, and one Undo restores it" {
  set_time_limit(120s)
  tab = open_tab("/")
  withdraw(tab, "Highgate Dam", 60)
  before = kept(tab)
  at_first = verdict(tab)
  expect losers(tab) == ["Barley Plain 64", "Cotton Flats 202", "Meridian 183", "Heron Delta 107"]
  expect at_first[4..] == [ending(168, 86)]

  remove_named(tab, "Ashford")
  expect reach_of(tab, "Highgate Dam") == ("Twin Bridges", "1", "3")
  tab.click("Withdrawals (1)")
  expect losers(tab) == ["Barley Plain 30", "Cotton Flats 80", "Meridian 130", "Heron Delta 87"]
  expect verdict(tab)[4..] == [ending(168, 83)]

  tab.click("Undo")
  expect verdict(tab) == at_first and kept(tab) == before
}

test "evaporations of 5% and 10% make 15%" {
  tab = open_tab("/")
  remove_named(tab, "Date Oasis")
  expect reach_of(tab, "Blue Springs") == ("Meridian", "1", "15")
}

test "a place stays if a reach would take over 6 months without it" {
  set_time_limit(120s)
  tab = open_tab("/")
  show(tab, "Lantern Ferry", "Edit")
  tab.type("Travel time", "6 months")
  before = kept(tab)
  remove_named(tab, "Sunder Dam")
  expect tab.value("Name") == "Sunder Dam" and kept(tab) == before
  expect tab.is_visible(
    "Sunder Dam can't be removed, since the reach from Lantern Ferry would take over 6 months."
  )
  expect reach_of(tab, "Barley Plain") == ("Sunder Dam", "1", "4")

  // The only step to undo is still the change of travel time.
  tab.click("Undo")
  expect reach_of(tab, "Lantern Ferry") == ("Sunder Dam", "1", "3") and tab.is_disabled("Undo")

  tab.type("Travel time", "5 months")
  remove_named(tab, "Sunder Dam")
  expect reach_of(tab, "Lantern Ferry") == ("Cotton Flats", "6", "7")
  expect reach_of(tab, "Barley Plain") == ("Cotton Flats", "2", "8")
}
