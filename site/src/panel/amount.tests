import test_tabs { BrowserTab, css, open_tab }
import ../rules/fixtures { file_of, lone_spring }
import ../steps { enter, open_with, open_with_june_withdrawal }

with test_tabs

test "an amount that isn't a whole number of units changes nothing" {
  tab = open_with_june_withdrawal()
  for text in ["-5", "2.5", "lots", "", "100000"] {
    enter(tab, "Units a month", text)
    expect tab.texts(css(".supplied")) == ["It gets 60 of the 60 units asked for."]
  }
}

test "the arrow keys move a large amount by one" {
  tab = open_tab("/")
  tab.click("Add a withdrawal here")
  enter(tab, "Units a month", "5000")
  tab.press_in("Amount", "left")
  expect tab.value("Units a month") == "4999"
  tab.press_in("Amount", "right")
  expect tab.value("Units a month") == "5000"
}

test "an amount may be entered with its comma, but with no other" {
  tab = open_tab("/")
  tab.click("Add a withdrawal here")
  for text in ["5,000", "1,5", "50,00", "100,000"] {
    enter(tab, "Units a month", text)
    expect tab.value("Units a month") == "5000"
  }
}

fn with_amount(amount: Int) -> BrowserTab {
  tab = open_with(file_of(lone_spring(), []))
  tab.click("Add a withdrawal here")
  enter(tab, "Units a month", "{amount}")
  tab
}

fn scale(tab: BrowserTab) -> Int {
  tab.attribute("Amount", "max")?.to_int() else panic("it ends")
}

fn expect_steps_of_one(start: Units, are_up: [Bool]) {
  tab = with_amount(start)
  var amount: Int = start
  for is_up in are_up {
    expect tab.value("Amount") == "{amount}" and scale(tab) >= max(amount, 150)
    tab.press_in("Amount", if is_up { "right" } else { "left" })
    amount = (amount + if is_up { 1 } else { -1 }).clamp(0, 99_999)
    expect tab.value("Units a month") == "{amount}"
  }
}

test "the slider shows any amount, and an arrow moves it by one" (start: Units, are_up: [Bool; 3]) {
  set_time_limit(120s)
  expect_steps_of_one(start, are_up)
}

test "the arrows pass the slider's usual end, and stop at the limits" {
  set_time_limit(120s)
  expect_steps_of_one(each(0, 149, 5_000, 99_998), [true, true, false, false, false])
}

test "the slider's scale holds still during a drag, and then fits the amount" {
  set_time_limit(120s)
  tab = with_amount(each(30, 150, 5_000, 99_999))
  (end, width) = (scale(tab), tab.bounding_box("Amount").width)
  tab.point_at("Amount", width / 2.0, 8)
  tab.pointer_down()
  for (x, amount) in [(width + 20.0, end), (-20.0, 0), (width + 20.0, end)] {
    tab.point_at("Amount", x, 8)
    expect scale(tab) == end and tab.value("Units a month") == "{amount}"
  }

  tab.pointer_up()
  tab.press_in("Amount", "right")
  expect tab.value("Units a month") == "{min(end + 1, 99_999)}"
  enter(tab, "Units a month", "30")
  expect scale(tab) == 150
}

test "a drag that ends where it began doesn't hold the scale afterward" {
  tab = with_amount(0)
  tab.point_at("Amount", 4, 8)
  tab.pointer_down()
  for x in [80.0, -20.0] { tab.point_at("Amount", x, 8) }
  tab.pointer_up()
  enter(tab, "Units a month", "5000")
  tab.press_in("Amount", "right")
  expect tab.value("Units a month") == "5001"
  for _ in 0..2 { tab.click("Undo") }
  expect tab.value("Amount") == "0" and scale(tab) == 150
  tab.click("Redo")
  expect tab.value("Amount") == "5000"
}
