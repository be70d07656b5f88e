import test_tabs { BrowserTab, css, open_tab }
import ../rules/basin { Basin }
import ../rules/fixtures { file_of, steady }
import ../steps { ending, enter, open_with, withdraw, withdraw_for_one_month }

with test_tabs

const nobody = "Nobody goes any shorter before the calendar ends."

test "a withdrawal shows who falls short, when, and by how much" {
  tab = open_tab("/")
  withdraw_for_one_month(tab)
  expect tab.texts(css(".loser")) == ["Meridian 20 short Jun 2027", "Heron Delta 20 short Jul 2027"]
  expect tab.texts(css(".marker.harmed .figure")) == ["Jun · 20 short", "Jul · 20 short"]
  expect tab.texts(css(".marker .pump")) == ["−60"]

  tab.click(css(".loser:last-child"))
  tab.click("Its water")
  expect tab.is_visible("It's 20 short, 20 of that from withdrawals.")
}

test "a withdrawal gets no more than the place has left" {
  tab = open_tab("/")
  withdraw_for_one_month(tab)
  enter(tab, "Units a month", "5000")
  expect tab.texts(css(".supplied")) == ["It gets 75 of the 5,000 units asked for."]
  tab.click("Its water")
  expect tab.texts(css("#destinations li"))[1] == "Withdrawn at Cotton Flats Jun 2027 75"
}

test "one that's small, switched off or removed leaves nobody short" {
  tab = open_tab("/")
  withdraw_for_one_month(tab)
  tab.click("Withdraw at Cotton Flats")
  expect tab.is_visible(nobody) and tab.is_visible("It's switched off.")
  tab.click("Withdraw at Cotton Flats")
  expect not tab.is_visible(nobody)
  tab.type("Amount", "10")
  expect tab.is_visible(nobody)
  tab.click("Remove the withdrawal at Cotton Flats")
  expect tab.count(css(".withdrawal, .pump")) == 0
}

test "the dates can't cross, and a season that misses them is pointed out" {
  tab = open_tab("/")
  withdraw_for_one_month(tab)
  tab.type("From", "Aug 2027")
  expect tab.value("Through") == "7"
  tab.type("Through", "May 2027")
  expect tab.value("From") == "4"
  tab.type("Season", "Oct–Mar")
  expect tab.texts(css(".supplied")) == ["It asks for no water in these months."]
}

test "an amount that isn't a whole number of units changes nothing" {
  tab = open_tab("/")
  withdraw_for_one_month(tab)
  for text in ["-5", "2.5", "lots", "", "100000"] {
    enter(tab, "Units a month", text)
    expect tab.texts(css(".supplied")) == ["It gets 60 of the 60 units asked for."]
  }
}

test "two withdrawals at one place are changed apart, and take its water oldest first" {
  tab = open_tab("/")
  withdraw_for_one_month(tab)
  tab.click("Add a withdrawal here")
  tab.type(css(".withdrawal:first-child label:nth-child(2) select"), "Jun 2027")
  expect tab.texts(css(".supplied"))
    == ["It gets 15 of the 30 units asked for.", "It gets 60 of the 60 units asked for."]
  tab.click("Withdraw at Cotton Flats #1")
  expect tab.texts(css(".supplied"))
    == ["It gets 30 of the 30 units asked for.", "It's switched off."]
}

// Heron Delta would be 2 short in November anyway, and now gets none of its 20 for two months.
test "a place's total covers all its months, but not what it would have lacked anyway" {
  tab = open_tab("/")
  tab.click("Center Meridian")
  tab.type("Month", "33")
  tab.click("Add a withdrawal here")
  enter(tab, "Units a month", "100")
  expect tab.texts(css(".loser")) == ["Heron Delta 38 short Nov–Dec 2029"]
  expect tab.texts(css(".cell.is-harmed")) == ["18", "20"]
}

test "a late withdrawal that empties a lake doesn't look harmless, whichever month is centered" {
  set_time_limit(120s)
  tab = open_tab("/")
  withdraw(tab, "Highgate Dam", 150, "Oct 2029", "Dec 2029")
  for month in ["16", "35"] {
    tab.type("Month", month)
    expect tab.texts(css("#verdict p")) == [nobody, ending(168, 49)]
  }

  tab.click("Withdraw at Highgate Dam")
  expect tab.texts(css("#verdict p")) == [nobody]
}

test "water that's missing only in transit is pointed out, but not what only the sea missed" {
  set_time_limit(120s)
  tab = open_tab("/")
  withdraw(tab, "Meridian", 30, "Dec 2029", "Dec 2029")
  expect tab.texts(css("#verdict p")) == [nobody, ending(0, 29)]
  tab.click("Remove the withdrawal at Meridian")
  withdraw(tab, "Heron Delta", 5, "Jan 2027", "Jan 2027")
  expect tab.texts(css("#verdict p")) == [nobody]
}

test "the arrow keys move a large amount by one" {
  tab = open_tab("/")
  tab.click("Add a withdrawal here")
  enter(tab, "Units a month", "5000")
  tab.press_in("Amount", "left")
  expect tab.value("Units a month") == "4999"
  tab.press_in("Amount", "right")
  expect tab.value("Units a month") == "5000"
}

test "an amount may be entered with its comma, but with no other" {
  tab = open_tab("/")
  tab.click("Add a withdrawal here")
  for text in ["5,000", "1,5", "50,00", "100,000"] {
    enter(tab, "Units a month", text)
    expect tab.value("Units a month") == "5000"
  }
}

// A basin of one place is quick to draw.
fn with_amount(amount: Int) -> BrowserTab {
  tab = open_with(file_of(Basin(steady("Spring", :headwater, 50)), []))
  tab.click("Add a withdrawal here")
  enter(tab, "Units a month", "{amount}")
  tab
}

fn scale(tab: BrowserTab) -> Int {
  tab.attribute("Amount", "max")?.to_int() else panic("it ends")
}

fn expect_steps_of_one(start: Units, are_up: [Bool]) {
  tab = with_amount(start)
  var amount: Int = start
  for is_up in are_up {
    expect tab.value("Amount") == "{amount}" and scale(tab) >= max(amount, 150)
    tab.press_in("Amount", if is_up { "right" } else { "left" })
    amount = (amount + if is_up { 1 } else { -1 }).clamp(0, 99_999)
    expect tab.value("Units a month") == "{amount}"
  }
}

test "the slider shows any amount, and an arrow moves it by one" (start: Units, are_up: [Bool; 3]) {
  set_time_limit(120s)
  expect_steps_of_one(start, are_up)
}

test "the arrows pass the slider's usual end, and stop at the limits" {
  set_time_limit(120s)
  expect_steps_of_one(each(0, 149, 5_000, 99_998), [true, true, false, false, false])
}

test "the slider's scale holds still during a drag, and then fits the amount" {
  set_time_limit(120s)
  tab = with_amount(each(30, 150, 5_000, 99_999))
  (end, width) = (scale(tab), tab.bounding_box("Amount").width)
  tab.point_at("Amount", width / 2.0, 8)
  tab.pointer_down()
  for (x, amount) in [(width + 20.0, end), (-20.0, 0), (width + 20.0, end)] {
    tab.point_at("Amount", x, 8)
    expect scale(tab) == end and tab.value("Units a month") == "{amount}"
  }

  tab.pointer_up()
  tab.press_in("Amount", "right")
  expect tab.value("Units a month") == "{min(end + 1, 99_999)}"
  enter(tab, "Units a month", "30")
  expect scale(tab) == 150
}

test "a drag that ends where it began doesn't hold the scale afterward" {
  tab = with_amount(0)
  tab.point_at("Amount", 4, 8)
  tab.pointer_down()
  for x in [80.0, -20.0] { tab.point_at("Amount", x, 8) }
  tab.pointer_up()
  enter(tab, "Units a month", "5000")
  tab.press_in("Amount", "right")
  expect tab.value("Units a month") == "5001"
  for _ in 0..2 { tab.click("Undo") }
  expect tab.value("Amount") == "0" and scale(tab) == 150
  tab.click("Redo")
  expect tab.value("Amount") == "5000"
}
