import test_tabs { css, open_tab }
import ../steps {
  ending, enter, losers, nobody_short, open_with_june_withdrawal, pick_month, verdict, withdraw,
}

with test_tabs

test "a withdrawal shows who falls short, when, and by how much" {
  tab = open_with_june_withdrawal()
  expect verdict(tab) == ["Meridian 20 short Jun 2027", "Heron Delta 20 short Jul 2027"]
  expect tab.texts(css(".marker.harmed .figure")) == ["Jun · 20 short", "Jul · 20 short"]
  expect tab.texts(css(".marker .pump")) == ["−60"]

  tab.click(css(".loser:last-child"))
  tab.click("Its water")
  expect tab.is_visible("It's 20 short, 20 of that from withdrawals.")
}

test "a withdrawal gets no more than the place has left" {
  tab = open_with_june_withdrawal()
  enter(tab, "Units a month", "5000")
  expect tab.texts(css(".supplied")) == ["It gets 75 of the 5,000 units asked for."]
  tab.click("Its water")
  expect tab.texts(css("#destinations li"))[1] == "Withdrawn at Cotton Flats Jun 2027 75"
}

test "a withdrawal that's small, switched off or removed leaves nobody short" {
  tab = open_with_june_withdrawal()
  tab.click("Withdraw at Cotton Flats")
  expect tab.is_visible(nobody_short) and tab.is_visible("It's switched off.")
  tab.click("Withdraw at Cotton Flats")
  expect not tab.is_visible(nobody_short)
  tab.type("Amount", "10")
  expect tab.is_visible(nobody_short)
  tab.click("Remove the withdrawal at Cotton Flats")
  expect tab.count(css(".withdrawal, .pump")) == 0
}

test "the dates can't cross, and a season that misses them is pointed out" {
  tab = open_with_june_withdrawal()
  tab.type("From", "Aug 2027")
  expect tab.value("Through") == "7"
  tab.type("Through", "May 2027")
  expect tab.value("From") == "4"
  tab.type("Season", "Oct–Mar")
  expect tab.texts(css(".supplied")) == ["It asks for no water in these months."]
}

test "two withdrawals at one place are changed apart, and take its water oldest first" {
  tab = open_with_june_withdrawal()
  tab.click("Add a withdrawal here")
  tab.type(css(".withdrawal:first-child label:nth-child(2) select"), "Jun 2027")
  expect tab.texts(css(".supplied"))
    == ["It gets 15 of the 30 units asked for.", "It gets 60 of the 60 units asked for."]
  tab.click("Withdraw at Cotton Flats #1")
  expect tab.texts(css(".supplied"))
    == ["It gets 30 of the 30 units asked for.", "It's switched off."]
}

// Heron Delta would be 2 short in November anyway, and now gets none of its 20 for two months.
test "a place's total covers all its months, but not what it would have lacked anyway" {
  tab = open_tab("/")
  withdraw(tab, "Meridian", 100, from: "Oct 2029")
  expect losers(tab).size == 1 and verdict(tab)[0] == "Heron Delta 38 short Nov–Dec 2029"
  expect tab.texts(css(".cell.is-harmed")) == ["18", "20"]
}

test "a late withdrawal that empties a lake doesn't look harmless, whichever month is centered" {
  set_time_limit(120s)
  tab = open_tab("/")
  withdraw(tab, "Highgate Dam", 150, from: "Oct 2029")
  for month in ["May 2028", "Dec 2029"] {
    pick_month(tab, month)
    expect verdict(tab) == [nobody_short, ending(168, 49)]
  }

  tab.click("Withdraw at Highgate Dam")
  expect verdict(tab) == [nobody_short]
}

test "water that's missing only in transit is pointed out, but not what only the sea missed" {
  set_time_limit(120s)
  tab = open_tab("/")
  withdraw(tab, "Meridian", 30, from: "Dec 2029")
  expect verdict(tab) == [nobody_short, ending(0, 29)]
  tab.click("Remove the withdrawal at Meridian")
  withdraw(tab, "Heron Delta", 5, through: "Jan 2027")
  expect verdict(tab) == [nobody_short]
}
