import test_tabs { css, open_tab }
import ./rules/basin { Basin }
import ./rules/fixtures { file_of, steady }
import ./rules/withdrawal { Withdrawal }
import ./steps { centered, costs, ending, month_number, open_with, supplied, unfold, verdict }

with test_tabs

test "the README's example follows Twin Bridges' water, and shows who a withdrawal leaves short" {
  set_time_limit(120s)
  tab = open_tab("/")
  expect centered(tab) == "Twin Bridges, May 2028" and tab.is_visible("157 units")
  expect tab.texts(css("#sources li"))
    == ["Kestrel Glacier Mar 2028 or before 74", "Larch Fells Apr 2028 83"]
  ends = tab.texts(css("#destinations li"))
  expect ends[..2] == ["Twin Bridges May 2028 25", "Barley Plain May 2028 80"]
  expect ends.has("The sea Aug 2028 or after 5")

  for name in ["Barley Plain", "Sunder Dam"] { tab.click("Downstream to {name}") }
  expect centered(tab) == "Sunder Dam, June 2028"
  tab.click("Center Twin Bridges")

  tab.click("Add a withdrawal here")
  expect tab.value("Units a month") == "30"
  expect tab.value("From") == "{month_number("May 2028")}"
  expect tab.value("Through") == "{month_number("Dec 2029")}"
  expect supplied(tab, "Twin Bridges") == "It gets 600 of the 600 units asked for."
  expect verdict(tab) == [
    "Barley Plain 94 short Jun–Aug 2028, May–Aug 2029",
    "Cotton Flats 129 short Jul–Sep 2029",
    "Meridian 82 short Jul–Aug 2029",
    "Heron Delta 53 short Oct 2028, Aug–Sep 2029, Nov 2029",
    ending(83, 29),
  ]
}

test "the guide opens and closes" {
  tab = open_tab("/")
  tab.click("How it works")
  expect tab.has_text(css("dialog"), "Upstream takes first.")
  for rule in ["oldest first", "needn't add up", "a limit of 0", "A trim replaces", "in a circle"] {
    expect tab.has_text(css("dialog"), rule)
  }

  tab.press("escape")
  expect tab.count(css("dialog")) == 0
}

test "every part fits a phone, and the timeline opens at the centered month" {
  set_time_limit(120s)
  tab = open_tab("/")
  tab.resize(390, 800)
  tab.reload()
  expect 130.0 < tab.bounding_box(css(".centered .followed")).x < 350.0
  for part in ["Add a withdrawal here", "Edit", "Every shortfall", "Water balance"] {
    tab.click(part)
    expect not tab.overflows_horizontally(css("html"))
  }
}

test "an unfolded card fits a phone, with the widest names and figures" {
  set_time_limit(120s)
  name = "W".repeat(24)
  var basin = Basin(steady(name, :headwater, 99_999, delay: 1))
  basin.add_below(0, steady(name, :town, 50_000))
  pump = Withdrawal { id: 1, place_id: 0, amount: 99_999, limits: [99_999; 36] }
  tab = open_with(file_of(basin, [Withdrawal { ..pump, id: 2, place_id: 1 }, pump]))
  tab.resize(each(320, 390, 430), 800)
  tab.click("Withdrawals (2)")
  expect costs(tab, "{name} #1").size == 3
  unfold(tab, "{name} #1", "Monthly limits")
  for part in ["html", ".withdrawal:nth-child(2)", "[aria-label='Limit for May 2027']"] {
    expect not tab.overflows_horizontally(css(part))
  }
}

test "the choice of where a place flows fits a phone, with the widest namesakes" {
  set_time_limit(120s)
  name = "W".repeat(24)
  var basin = Basin(steady(name, :headwater, 50))
  for at in 0..2 { basin.add_below(at, steady(name, :town, 5)) }
  basin.add_branch(1, steady("Spring", :headwater, 5))
  tab = open_with(file_of(basin, []))
  tab.resize(each(320, 390), 800)
  tab.click("Edit")
  tab.type("Flows into", "{name} (no. 1, flowing into {name})")
  expect not tab.overflows_horizontally(css("html"))
  expect not tab.overflows_horizontally(css(".panel"))
}

test "the page survives being pressed at random" {
  set_time_limit(120s)
  tab = open_tab("/")
  tab.click("Add a withdrawal here")
  tab.run_random_steps(30)
  tab.reload()
  tab.click("Edit")
  tab.run_random_steps(30)
}
