import test_tabs { BrowserTab, css, open_tab }
import ../steps { enter, figure, show }

with test_tabs

fn editing(name: Str) -> BrowserTab {
  tab = open_tab("/")
  show(tab, name, "Edit")
  tab
}

test "an inflow, a reach's evaporation and the rain all change what arrives" {
  tab = editing("Larch Fells")
  enter(tab, "April", "200")
  expect tab.texts(css("#yearly")).map(text => text.lower_ascii()) == ["inflow · 940 units a year"]
  expect figure(tab, "Cider Vale") == "Apr · 198"
  enter(tab, "Evaporation on the way, %", "30")
  expect figure(tab, "Cider Vale") == "Apr · 140"
  enter(tab, "Rain in 2028", "10")
  expect figure(tab, "Cider Vale") == "Apr · 1 short"
}

test "a longer reach moves the calendar further" {
  tab = editing("Larch Fells")
  tab.type("Travel time", "3 months")
  expect figure(tab, "Cider Vale") == "Jul · 99"
  tab.click("Downstream to Cider Vale")
  expect tab.texts(css("#month")) == ["July 2028"]
}

test "a dam that can't keep its water passes on only what comes" {
  tab = editing("Highgate Dam")
  enter(tab, "Capacity", "0")
  expect figure(tab, "Ashford") == "Apr · 45"
  enter(tab, "Capacity", "400")
  expect figure(tab, "Ashford") == "Apr · 90"
  enter(tab, "Evaporation, % a month", "100")
  expect figure(tab, "Ashford") == "Apr · 45"
}

test "a capacity and a month's figure may have a comma" {
  tab = editing("Highgate Dam")
  for field in ["Capacity", "April"] {
    enter(tab, field, "12,345")
    enter(tab, field, "1,2")
    expect tab.value(field) == "12345"
  }
}

test "what's left in a field goes to the place that it was typed for" {
  tab = editing("Ashford")
  tab.type("April", "100")
  tab.click("Center Meridian")
  expect tab.value("April") == "45"
  expect figure(tab, "Ashford") == "Apr · 10 short"
}

test "a blank name or a number out of range is turned down" {
  tab = editing("Ashford")
  enter(tab, "Name", "  Oakford ")
  enter(tab, "Name", "  ")
  expect tab.value("Name") == "Oakford"
  enter(tab, "Evaporation on the way, %", "101")
  expect tab.is_visible("Use a whole number from 0 to 100. It's still 2.")
  expect tab.value("Evaporation on the way, %") == "2"
  enter(tab, "April", "-1")
  expect figure(tab, "Twin Bridges") == "May · 157"
}
