import test_tabs { css, open_tab }
import ../steps { cell, centered, in_chart_row, month_number, open_with_june_withdrawal, tip }

with test_tabs

expect [999, 1499, 12_500].map(compact) == ["999", "1k", "13k"]

test "a withdrawal's effect gets to each place when its water would have" {
  tab = open_with_june_withdrawal()
  expect tab.texts(css(".cell.is-harmed")) == ["20", "20"]
  expect tip(tab, css(".cell.is-lower")) == "Cotton Flats, Jun 2027: 60 less water"
  expect tip(tab, css(".cell.is-too_early")) == "Heron Delta, Jun 2027: too soon to feel it"
  expect tip(tab, cell(tab, "Heron Delta", "Jul 2027"))
    == "Heron Delta, Jul 2027: 20 short because of withdrawals, 0 anyway"
  expect tip(tab, cell(tab, "Meridian", "Jul 2027")) == "Meridian, Jul 2027: no change"

  // The dry year's shortfall isn't put down to the withdrawal.
  expect tip(tab, cell(tab, "Heron Delta", "Oct 2029")) == "Heron Delta, Oct 2029: 20 short anyway"
}

test "pressing a cell centers its place and month, and outlines that water's path" {
  tab = open_tab("/")
  tab.click(cell(tab, "Meridian", "Jul 2029"))
  expect centered(tab) == "Meridian, July 2029"
  for (name, month) in [("Kestrel Glacier", "Mar 2029"), ("Heron Delta", "Aug 2029")] {
    outlined = in_chart_row(tab, name, ".followed")
    expect tab.attribute(outlined, "data-month") == "{month_number(month)}"
  }
}

test "how much less water a place has can be read without a mouse" {
  tab = open_with_june_withdrawal()
  expect tab.is_visible("Cotton Flats, Jun 2027: 60 less water")
}
