// All that a mouse can find out on the page, a keyboard can too.
import test_tabs { css, open_tab, role, wait }
import ./rules/sample
import ./steps { cell, in_reach, open_with_june_withdrawal, pick_month, tip, withdraw }

with test_tabs

// The balance's bar only names the rows of the table under it.
test "only cells, strands and the balance's bar have a tooltip and can't take the focus" {
  set_time_limit(120s)
  tab = open_tab("/")
  for part in ["Its water", "Add a withdrawal here", "Edit", "Every shortfall", "Water balance"] {
    tab.click(part)
    expect tab.count(css("[data-tip]:not(button, [tabindex='0'], .cell, .strand, .parts *)")) == 0
  }
}

test "centering a cell of any kind shows what its tooltip says" {
  set_time_limit(120s)
  tab = open_with_june_withdrawal()
  var kinds = Set<Text>()
  for (name, month) in [
    ("Cotton Flats", "Jun 2027"),
    ("Heron Delta", "Jun 2027"),
    ("Heron Delta", "Jul 2027"),
    ("Heron Delta", "Oct 2029"),
    ("Kestrel Glacier", "Jan 2027"),
  ] {
    tab.press_in("Center {name}", "enter")
    pick_month(tab, month)
    target = cell(tab, name, month)
    expect tab.is_visible(tip(tab, target))
    kinds.add(tab.attribute(target, "class") else "")
  }

  expect kinds.size == 5
}

test "tabbing to a place shows what each strand that leaves it says" {
  set_time_limit(120s)
  tab = open_tab("/")
  tab.press_in("Center Kestrel Glacier", "shift+tab")
  for place in sample.basin().places {
    tab.press("tab")
    wait(1s)
    strands = List
      .filled_by(4, source => in_reach(tab, place.name, ".source-{source}"))
      .filter(strand => tab.count(strand) > 0)
    said = tab.texts(role(:tooltip)).join("").strip_prefix("Sends on ") else ""
    expect said.split_text(", ").list().map(part => Text(part)).sorted()
      == strands.map(strand => tip(tab, strand)).sorted()
  }
}

test "a card's costs, trim and limits can all be worked from the keyboard" {
  set_time_limit(120s)
  tab = open_tab("/")
  withdraw(tab, "Cotton Flats", 30)
  tab.focus("Season")
  for label in ["What it costs", "Trim to spare water", "Clear limits", "Monthly limits"] {
    tab.press("tab")
    expect tab.is_focused(label)
    if label != "Clear limits" { tab.press("enter") }
  }

  expect tab.is_visible("It takes only spare water.")
  for month in ["January", "February"] {
    tab.press("tab")
    expect tab.is_focused("Limit for {month} 2027")
  }

  // The button goes, and the focus stays where it was on the card.
  tab.press_in("Clear limits", "enter")
  expect tab.value("Limit for January 2027") == ""
  tab.press("tab")
  expect tab.is_focused("Trim to spare water")
}

test "the arrow keys go through where a place can flow, and the list holds still" {
  set_time_limit(120s)
  tab = open_tab("/")
  tab.click("Edit")
  tab.focus("December")
  tab.press("tab")

  // Cider Vale comes between the first two, but it's upstream of Twin Bridges.
  for name in ["Blue Springs", "Cotton Flats", "Date Oasis", "Heron Delta"] {
    tab.press("down")
    expect tab.is_focused("Flows into") and tab.is_visible("Downstream to {name}")
  }

  tab.press("tab")
  expect tab.is_focused("Travel time") and tab.texts(css(".panel h2")) == ["Twin Bridges"]
}
