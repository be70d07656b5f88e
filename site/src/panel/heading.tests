import test_tabs { css, open_tab, wait }
import ../steps { centered, pick_month }

with test_tabs

test "moving along the river shifts the calendar by the travel time" {
  tab = open_tab("/")
  expect centered(tab) == "Twin Bridges, May 2028"
  tab.click("Downstream to Barley Plain")
  expect centered(tab) == "Barley Plain, May 2028"
  tab.click("Downstream to Sunder Dam")
  expect centered(tab) == "Sunder Dam, June 2028"
  tab.click("Upstream to Lantern Ferry")
  expect centered(tab) == "Lantern Ferry, May 2028"
  tab.click("Center Heron Delta")
  expect centered(tab) == "Heron Delta, August 2028"
  expect tab.is_visible("The sea, same month")
}

test "a move that would leave the calendar stops at its edge, and says so" {
  tab = open_tab("/")
  pick_month(tab, "Jan 2027")
  expect tab.is_disabled("Previous month")
  tab.click("Upstream to Ashford")
  expect centered(tab) == "Ashford, January 2027"
  expect tab.is_visible("December 2026 is off the calendar, so this is January 2027.")
}

test "the months play until they're paused or run out" {
  tab = open_tab("/")
  tab.click("Play the months")
  wait(1500ms)
  tab.click("Pause")
  wait(5s)
  expect centered(tab) == "Twin Bridges, July 2028"
  tab.click("Play the months")
  wait(1m)
  expect centered(tab) == "Twin Bridges, December 2029"
  tab.click("Play the months")
  expect centered(tab) == "Twin Bridges, January 2027"
}

// Cider Vale gets the 120 of Larch Fells' March, less 1%. In July it gets 30 and needs 25.
test "the bars and the demand line are drawn to one scale" {
  tab = open_tab("/")
  tab.click("Center Cider Vale")
  expect tab.is_visible("Water here each month, 0 to 119")
  expect tab.attribute(css("[data-month='6'] .source-1"), "height")?.starts_with("25.2") == true
  levels = (tab.attribute(css(".demand"), "d") else "").split_text("h1V").list()
  expect levels[6] == "79.0"
}

test "pressing a bar picks that bar's month" {
  set_time_limit(120s)
  tab = open_tab("/")
  bar_width = tab.bounding_box("Month").width / 36.0
  for month in [0, 4, 20, 31, 35] {
    tab.point_at("Month", (F64(month) + 0.5) * bar_width, 30)
    tab.pointer_down()
    tab.pointer_up()
    expect tab.value("Month") == "{month}"
  }
}

// In May 2028 there are 74 and 83 units, on a scale that goes up to 181.
test "a bar's headwaters are stacked" {
  tab = open_tab("/")
  expect tab.attribute(css("g[data-month='16'] .source-0"), "y")?.starts_with("59.1") == true
  expect tab.attribute(css("g[data-month='16'] .source-1"), "y")?.starts_with("13.2") == true
}
