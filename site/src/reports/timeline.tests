import test_tabs { BrowserTab, css, open_tab }
import ../steps { open_with_june_withdrawal }

with test_tabs

const meridian = 14
const delta = 15

fn cell(at: Int, month: Int) -> Text { css("[data-place='{at}'] [data-month='{month}']") }

fn tip(tab: BrowserTab, at: Int, month: Int) -> Text {
  tab.attribute(cell(at, month), "data-tip") else ""
}

expect [999, 1499, 12_500].map(compact) == ["999", "1k", "13k"]

test "a withdrawal's effect gets to each place when its water would have" {
  tab = open_with_june_withdrawal()
  expect tab.texts(css(".cell.is-harmed")) == ["20", "20"]
  expect tab.attribute(css(".cell.is-lower"), "data-tip") == "Cotton Flats, Jun 2027: 60 less water"
  expect tab.attribute(css(".cell.is-too_early"), "data-tip")
    == "Heron Delta, Jun 2027: too soon to feel it"
  expect tip(tab, delta, 6) == "Heron Delta, Jul 2027: 20 short because of withdrawals, 0 anyway"
  expect tip(tab, meridian, 6) == "Meridian, Jul 2027: no change"

  // The dry year's shortfall isn't put down to the withdrawal.
  expect tip(tab, delta, 33) == "Heron Delta, Oct 2029: 20 short anyway"
}

test "pressing a cell centers its place and month, and outlines that water's path" {
  tab = open_tab("/")
  tab.click(cell(meridian, 30))
  expect tab.texts(css(".panel h2, #month")) == ["Meridian", "July 2029"]
  expect tab.attribute(css("[data-place='0'] .followed"), "data-month") == "26"
  expect tab.attribute(css("[data-place='{delta}'] .followed"), "data-month") == "31"
}

test "how much less water a place has can be read without a mouse" {
  tab = open_with_june_withdrawal()
  expect tab.is_visible("Cotton Flats, Jun 2027: 60 less water")
}
