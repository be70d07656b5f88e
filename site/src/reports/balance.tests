import test_tabs { css, open_tab }
import ../steps { open_with_june_withdrawal, pick_month, table_rows }

with test_tabs

// Of the 60 units, Meridian and Heron Delta would have used 40, 3 and then 1 would have
// evaporated, and 16 would have got to the sea.
test "the balance shows where the withdrawn water would have gone" {
  tab = open_with_june_withdrawal()
  tab.click("Water balance")
  expect tab.texts(css("tbody td:last-child")) == ["−20", "+60", "−4", "0", "−36", "0", "0"]
  tab.click("Next month")
  expect tab.texts(css("tbody td:last-child")) == ["−40", "+60", "−4", "0", "0", "−16", "0"]
  expect table_rows(tab, 4)[1] == "Used by new withdrawals|0|60|+60"
  expect tab.attribute(css(".parts .is-withdrawn"), "style")?.contains("60") == true
}

// January's inflows are 30, 90, 15 and 24, and its demands add up to 137.
test "the first month's balance adds up" {
  tab = open_tab("/")
  pick_month(tab, "Jan 2027")
  tab.click("Water balance")
  expect tab.has_text(css("#income"), "and 159 more entered by the end of January 2027.")
  figures =
    tab.texts(css("tbody tr > :nth-child(3)")).map(text => text.replace(",", "").to_int() else -1)
  expect figures[0] == 137 and figures[..6].sum() == figures[6]
  expect tab.is_visible("Here is where all {figures[6].with_commas()} are.")
}
