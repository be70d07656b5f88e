import test_tabs { css, open_tab }
import ../steps { pick_month }

with test_tabs

test "a confluence shows both headwaters, and when their water set out" {
  tab = open_tab("/")
  expect tab.texts(css(".summary")) == ["157 units here. It needs 25 and passes on 132."]
  expect tab.texts(css("#sources li"))
    == ["Kestrel Glacier Mar 2028 or before 74", "Larch Fells Apr 2028 83"]
  expect tab.texts(css("#destinations li"))[..2]
    == ["Twin Bridges May 2028 25", "Barley Plain May 2028 80"]
  expect tab.texts(css("#destinations small"))[2] == "Jul 2028 or after"
  expect tab.texts(css("#destinations b")).sum(text => text.to_int() else 0) == 157
  expect tab.attribute(css("#sources .source-0 .bar"), "style")?.contains("47.1") == true
}

// Sunder Dam releases 135 in May. Cotton Flats gets 130 and sends on 72, and Date Oasis sends 10.
test "a town's water is followed to the sea" {
  tab = open_tab("/")
  tab.click("Center Meridian")
  pick_month(tab, "Jun 2027")
  expect tab.texts(css(".summary")) == ["82 units here. It needs 45 and passes on 37."]
  expect tab.texts(css("#destinations li"))
    == ["Meridian Jun 2027 45", "Heron Delta Jul 2027 20", "The sea Jul 2027 16", "Evaporates 1"]
}

// The glacier gives 75% of 30 in the dry year's December.
test "the last month's water is still on its way" {
  tab = open_tab("/")
  tab.click("Center Kestrel Glacier")
  pick_month(tab, "Dec 2029")
  expect tab.texts(css("#destinations li"))
    == ["The sea 0", "Evaporates 0", "Still in the basin when the calendar ends 22"]
}

// The lake is full, loses 4, and gets what the glacier sent in August.
test "a dam's water includes its lake" {
  tab = open_tab("/")
  tab.click("Center Highgate Dam")
  pick_month(tab, "Sep 2027")
  expect tab.texts(css(".summary"))
    == ["579 units here. The lake had 400, gets 179 and lets out 175."]
}

test "a dry place has no water to trace" {
  tab = open_tab("/")
  tab.click("Center Heron Delta")
  pick_month(tab, "Oct 2029")
  expect tab.texts(css(".summary")) == ["0 units here. It needs 20 and passes on 0. It's 20 short."]
  expect tab.count(css("#sources")) == 0
}

// Larch Fells has 60 in an ordinary May, and 2029 has 75% of the usual rain.
test "a headwater shows its inflow, and has nothing upstream" {
  tab = open_tab("/")
  tab.click("Center Larch Fells")
  expect tab.texts(css("#month, .summary")) == ["April 2028", "100 units here. The inflow is 100."]
  expect tab.is_visible("Nothing upstream")
  pick_month(tab, "May 2029")
  expect tab.texts(css("#month, .summary")) == ["May 2029", "45 units here. The inflow is 45."]
}
