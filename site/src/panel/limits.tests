import test_tabs { BrowserTab, css, open_tab }
import ../steps { enter, hatched_months, limits, losers, unfold, withdraw }

with test_tabs

const dam = "Highgate Dam"
const january = "Limit for January 2027"

// It takes 60 a month from the lake, but for two limits of 0, one below the amount and one above.
fn with_typed_limits() -> BrowserTab {
  tab = open_tab("/")
  withdraw(tab, dam, 60)
  unfold(tab, dam, "Monthly limits")
  for (month, limit) in [("January", 0), ("February", 0), ("March", 25), ("April", 500)] {
    enter(tab, "Limit for {month} 2027", "{limit}")
  }

  tab
}

test "typed limits change what's asked for and where hatching starts, until they're cleared" {
  set_time_limit(120s)
  tab = with_typed_limits()
  expect tab.texts(css(".supplied")) == ["It gets 1,103 of the 2,005 units asked for."]
  expect tab.texts(css(".got"))[..5] == ["gets 0", "gets 0", "gets 25", "gets 60", "gets 20"]
  expect losers(tab) == ["Barley Plain 64", "Cotton Flats 202", "Meridian 149", "Heron Delta 103"]
  expect hatched_months(tab, "Twin Bridges") == ["Mar 2027"]
  expect tab.texts(css(".withdrawal .badge")) == ["4 limits"]

  tab.click("Clear limits")
  expect tab.is_visible(january)
  expect tab.texts(css(".supplied")) == ["It gets 1,170 of the 2,160 units asked for."]
  expect hatched_months(tab, "Twin Bridges") == ["Jan 2027"]
  expect tab.count(css(".withdrawal .badge")) == 0 and limits(tab, dam).all(limit => limit is none)
  tab.click("Undo")
  expect tab.is_visible(january)
  expect limits(tab, dam)[..5] == [0, 0, 25, 500, none]
}

test "a limit is a whole number up to 99,999, and emptying it removes it" {
  set_time_limit(120s)
  tab = with_typed_limits()
  for text in ["-1", "2.5", "100,000", "lots"] {
    enter(tab, january, text)
    expect tab.value(january) == "0"
    expect tab.is_visible("Use a whole number from 0 to 99999, or leave it empty. It's still 0.")
  }

  enter(tab, january, "99,999")
  expect tab.value(january) == "99999"
  enter(tab, january, "")
  expect limits(tab, dam)[..3] == [none, 0, 25] and tab.texts(css(".got"))[0] == "gets 60"
  enter(tab, january, "-1")
  expect tab.value(january) == ""
}

test "a card's amount, dates, season and switch leave its limits alone" {
  set_time_limit(120s)
  tab = with_typed_limits()
  tab.type("Amount", "10")
  tab.type("From", "Mar 2027")
  tab.type("Through", "Dec 2027")
  tab.type("Season", "Apr–Sep")
  for _ in 0..2 { tab.click("Withdraw at Highgate Dam") }
  expect limits(tab, dam)[..5] == [0, 0, 25, 500, none]
  expect tab.texts(css(".got"))[..5] == ["gets 0", "gets 0", "gets 0", "gets 10", "gets 10"]
  expect tab.count(css(".outside")) == 30
}
