import test_tabs { css, open_tab }
import ../steps { centered, open_with_june_withdrawal, table_rows }

with test_tabs

// In the dry July, Cider Vale gets 75% of Larch Fells' 30.
test "the table of shortfalls tells a withdrawal's from the dry year's" {
  tab = open_with_june_withdrawal()
  tab.click("Every shortfall")
  listed = table_rows(tab, 6)
  expect listed[..2] == ["Meridian|Jun 2027|45|25|20|20", "Heron Delta|Jul 2027|20|0|20|20"]
  expect listed.has("Cider Vale|Jul 2029|25|22|3|0")
  expect listed[2..].all(row => row.contains("2029") and row.ends_with("|0"))

  tab.click(css("tbody button", text: "Cider Vale"))
  expect centered(tab) == "Cider Vale, July 2029"
}

test "the table of shortfalls begins with the earliest, and Short sorts it by size either way" {
  tab = open_tab("/")
  tab.click("Every shortfall")
  by_month = table_rows(tab, 6)
  expect by_month.size == 8 and by_month[0].starts_with("Lantern Ferry|Mar 2029|")

  (least, most) = ("Lantern Ferry|May 2029|6|5|1|0", "Meridian|Sep 2029|45|4|41|0")
  for (first, last) in [(least, most), (most, least)] {
    tab.click("Short")
    by_size = table_rows(tab, 6)
    expect by_size.first() == first and by_size.last() == last
  }
}
