import test_tabs { css, open_tab, role, wait }
import ../steps { figure, in_reach, pick_month, tip }

with test_tabs

// The glacier's 45 from March get to the dam in April, when it releases 90. Ashford sends on 74 of
// those. Larch Fells has 100 in April, of which Cider Vale sends on 83.
test "the map follows the same water from the headwaters down" {
  tab = open_tab("/")
  expect figure(tab, "Kestrel Glacier") == "Mar · 45"
  expect figure(tab, "Ashford") == "Apr · 90"
  expect figure(tab, "Twin Bridges") == "May · 157"

  // Twin Bridges uses 25, and 2 more evaporate.
  expect tip(tab, in_reach(tab, "Twin Bridges", ".source-0")) == "61 from Kestrel Glacier"
  expect tip(tab, in_reach(tab, "Twin Bridges", ".source-1")) == "69 from Larch Fells"

  tab.click("Same month everywhere")
  expect figure(tab, "Kestrel Glacier") == "May · 190"
}

test "places that are neither upstream nor downstream fade" {
  tab = open_tab("/")
  tab.click("Center Date Oasis")
  expect tab.texts(css(".marker:not(.faded) .name"))
    == ["Blue Springs", "Date Oasis", "Meridian", "Heron Delta"]
  tab.press_in("Center Meridian", "enter")
  expect tab.count(css(".marker.faded")) == 0
}

// Highgate Dam holds 125 of its 400 in April, and the square root of that fraction of 42 is 23.48.
test "a lake's area shows how full it is, and the sea shows what gets there" {
  tab = open_tab("/")
  radius = tab.attribute(css("[aria-label='Center Highgate Dam'] .lake"), "rx") else ""
  expect radius.starts_with("23.4")
  expect tab.texts(css(".mouth text")) == ["Sea", "Aug · 16"]
}

test "a withdrawal's pipe shows what it takes, and is idle before it begins" {
  tab = open_tab("/")
  tab.click("Add a withdrawal here")
  expect tab.texts(css(".pump")) == ["−30"]
  tab.click("Previous month")
  expect tab.texts(css(".pump")) == ["idle"]
}

test "places that the water gets to after the calendar ends show no figures" {
  tab = open_tab("/")
  pick_month(tab, "Dec 2029")
  expect figure(tab, "Meridian") == "after 2029"
  expect tab.texts(css(".mouth text")) == ["Sea"]
}

test "whose water gets to the sea can be read without a mouse" {
  set_time_limit(120s)
  tab = open_tab("/")
  tab.press_in("Center Meridian", "tab")
  wait(1s)
  expect tab.has_text(css("body"), "from Kestrel Glacier")
}

test "a place's tooltip doesn't stop the mouse from pressing the place under it" {
  set_time_limit(120s)
  tab = open_tab("/")
  tab.hover("Center Twin Bridges")
  wait(1s)
  expect tab.bounding_box(role(:tooltip)).overlaps(tab.bounding_box("Center Tea Terraces"))
  tab.point_at("Center Tea Terraces", tab.bounding_box("Center Tea Terraces").width / 2.0, 12)
  tab.pointer_down()
  tab.pointer_up()
  expect tab.texts(css(".panel h2")) == ["Tea Terraces"]
}
