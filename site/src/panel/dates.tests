// A withdrawal's dates, as they're typed key by key with the list closed.
import test_tabs { BrowserTab, in_row, open_tab }
import ../rules/calendar
import ../rules/fixtures { file_of, lone_spring }
import ../rules/withdrawal { Withdrawal }
import ../steps { keep_from_another_tab, kept, losers, open_with, supplied }

with test_tabs

fn type_keys(tab: BrowserTab, field: Str, text: Str) {
  tab.focus(field)
  for key in text.chars {
    tab.press(if key == ' ' { "space" } else { "{key}" })
  }
}

fn type_and_leave(tab: BrowserTab, field: Str, text: Str) {
  type_keys(tab, field, text)
  tab.press("tab")
}

// Name the card if there are several.
fn dates(tab: BrowserTab, card: Str? = none) -> Text {
  ["From", "Through"]
    .map(label => if card is some(name) {
      in_row("Withdraw at {name}", label)
    } else {
      Text(label)
    })
    .map(field => calendar.short_name(tab.value(field).to_int() else panic("it shows a month")))
    .join(" to ")
}

fn with_new_withdrawal() -> BrowserTab {
  tab = open_tab("/")
  tab.click("Add a withdrawal here")
  tab
}

test "typing into Through moves From only if the whole month is before it" {
  set_time_limit(120s)
  tab = with_new_withdrawal()
  type_and_leave(tab, "Through", "Sep 2029")
  expect dates(tab) == "May 2028 to Sep 2029"
  expect supplied(tab, "Twin Bridges") == "It gets 510 of the 510 units asked for."
  expect losers(tab) == ["Barley Plain 94", "Cotton Flats 129", "Meridian 82", "Heron Delta 53"]

  tab.click("Undo")
  expect dates(tab) == "May 2028 to Dec 2029"
  expect supplied(tab, "Twin Bridges") == "It gets 600 of the 600 units asked for."

  type_and_leave(tab, "Through", "Mar 2028")
  expect dates(tab) == "Mar 2028 to Mar 2028"
  expect supplied(tab, "Twin Bridges") == "It gets 30 of the 30 units asked for."
}

test "typing into From leaves a later Through alone" {
  set_time_limit(120s)
  tab = with_new_withdrawal()
  tab.type("Through", "Jun 2028")
  type_and_leave(tab, "From", "Mar 2028")
  expect dates(tab) == "Mar 2028 to Jun 2028"
  expect supplied(tab, "Twin Bridges") == "It gets 120 of the 120 units asked for."
  expect losers(tab) == ["Barley Plain 3", "Cotton Flats 9", "Meridian 15", "Heron Delta 30"]
}

test "typing a date on one card and then on another makes a step for each" {
  set_time_limit(120s)
  tab = with_new_withdrawal()
  for step in ["Downstream to Barley Plain", "Add a withdrawal here"] { tab.click(step) }
  type_keys(tab, in_row("Withdraw at Barley Plain", "Through"), "Sep 2029")
  type_and_leave(tab, in_row("Withdraw at Twin Bridges", "Through"), "Oct 2028")
  expect supplied(tab, "Barley Plain") == "It gets 345 of the 510 units asked for."
  expect supplied(tab, "Twin Bridges") == "It gets 180 of the 180 units asked for."

  for expected in [
    ("May 2028 to Sep 2029", "May 2028 to Oct 2028"),
    ("May 2028 to Sep 2029", "May 2028 to Dec 2029"),
    ("May 2028 to Dec 2029", "May 2028 to Dec 2029"),
  ] {
    expect (dates(tab, card: "Barley Plain"), dates(tab, card: "Twin Bridges")) == expected
    tab.click("Undo")
  }
}

fn with_dates(first: Int, last: Int) -> BrowserTab {
  pump = Withdrawal { id: 1, place_id: 0, amount: 30, first, last }
  tab = open_with(file_of(lone_spring(), [pump]))
  tab.click("Withdrawals (1)")
  tab
}

// The dates, what's kept, and whether there's a step to undo or to redo.
fn outcome(tab: BrowserTab) -> (Text, Text?, Bool, Bool) {
  (dates(tab), kept(tab), tab.is_enabled("Undo"), tab.is_enabled("Redo"))
}

test "typing any month into either date is the same as picking it, and one Undo takes it back" {
  set_time_limit(120s)
  (field, year) = (each("From", "Through"), each(0..calendar.year_count))
  tab = with_dates(16, 20)

  // This leaves a step to redo, which only a real change may drop.
  tab.type("Season", "Oct–Mar")
  tab.click("Undo")
  before = outcome(tab)
  for month in 12 * year..12 * (year + 1) {
    tab.type(field, calendar.short_name(month))
    picked = outcome(tab)
    if picked != before { tab.click("Undo") }
    type_and_leave(tab, field, calendar.short_name(month))
    expect outcome(tab) == picked
    if picked != before { tab.click("Undo") }
    expect outcome(tab) == before
  }
}

test "in a date, each pick and each arrow is a step of its own, and so is each visit's typing" {
  set_time_limit(120s)
  tab = with_dates(16, 16)
  tab.press_in("Through", "up")
  tab.press("down")
  tab.type("Through", "Jan 2028")
  tab.type("Through", "Dec 2028")
  type_and_leave(tab, "Through", "Jun 2027")
  type_and_leave(tab, "Through", "Jul 2029")
  for expected in [
    "Jun 2027 to Jul 2029", "Jun 2027 to Jun 2027", "Jan 2028 to Dec 2028", "Jan 2028 to Jan 2028",
    "Apr 2028 to May 2028", "Apr 2028 to Apr 2028",
  ] {
    expect dates(tab) == expected
    tab.click("Undo")
  }

  expect dates(tab) == "May 2028 to May 2028" and tab.is_disabled("Undo")
}

test "a date that's being typed shows at once, and may be finished by an arrow or a pick" {
  set_time_limit(120s)
  tab = with_dates(16, 35)
  type_keys(tab, "Through", "Apr 2028")
  expect dates(tab) == "Apr 2028 to Apr 2028" and tab.is_enabled("Undo")
  if each(true, false) {
    for _ in 0..2 { tab.press("down") }
  } else {
    tab.type("Through", "Jun 2028")
  }

  expect dates(tab) == "May 2028 to Jun 2028"
  tab.click("Undo")
  expect dates(tab) == "May 2028 to Dec 2029" and tab.is_disabled("Undo")
}

test "dragging the amount ends the typing of a date, and is one more step" {
  set_time_limit(120s)
  tab = with_dates(16, 35)
  type_keys(tab, "Through", "Sep 2029")
  tab.point_at("Amount", 100, 8)
  tab.pointer_down()
  for x in [110.0, 120.0] { tab.point_at("Amount", x, 8) }
  tab.pointer_up()
  tab.click("Undo")
  expect tab.value("Amount") == "30" and dates(tab) == "May 2028 to Sep 2029"
  tab.click("Undo")
  expect dates(tab) == "May 2028 to Dec 2029" and tab.is_disabled("Undo")
}

test "typing on in a date after another tab's change builds on that change" {
  set_time_limit(120s)
  tab = with_dates(16, 35)
  type_keys(tab, "Through", "Sep 2029")
  theirs = Withdrawal { id: 1, place_id: 0, amount: 7, first: 2, last: 32 }
  keep_from_another_tab(tab, file_of(lone_spring(), [theirs]))
  expect tab.is_disabled("Undo")
  tab.press("up")
  expect tab.value("Amount") == "7" and dates(tab) == "Mar 2027 to Aug 2029"
  tab.click("Undo")
  expect tab.value("Amount") == "7" and dates(tab) == "Mar 2027 to Sep 2029"
}
