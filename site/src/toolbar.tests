import test_tabs { BrowserTab, css, open_tab }
import ./rules/basin { Basin }
import ./rules/fixtures { file_of, fork, pumps, steady }
import ./rules/place { Place, Reservoir }
import ./rules/withdrawal { Withdrawal }
import ./steps { choose_file, open_with_june_withdrawal, show }

with test_tabs

fn saved_file(tab: BrowserTab) -> Text {
  tab.click("Save")
  tab.downloads().last()?.text() else panic("it was saved")
}

// The person has work of their own, so a file that was taken would bring up a question.
fn expect_refused(change: fn(Str) -> Text, reason: Str) {
  tab = open_tab("/")
  tab.click("Add a withdrawal here")
  ours = saved_file(tab)
  choose_file(tab, "ours.json", change(ours))
  expect tab.count(css("dialog")) == 0
  expect tab.is_visible("ours.json isn't a basin that this page can read. {reason}")
  expect saved_file(tab) == ours
}

test "a saved file brings a scenario back after starting over" {
  tab = open_with_june_withdrawal()
  tab.click("Save")
  tab.click("Start over")
  tab.click("Replace")
  expect tab.count(css(".cell.is-harmed")) == 0
  choose_file(tab, "ours.json", tab.downloads()[0].body)
  expect tab.texts(css(".cell.is-harmed")) == ["20", "20"]
  tab.click("Undo")
  expect tab.count(css(".cell.is-harmed")) == 0
}

test "Start over on the sample asks nothing, says so, and leaves nothing to undo" {
  tab = open_tab("/")
  tab.click("Start over")
  expect tab.count(css("dialog")) == 0
  expect tab.is_visible("You already have the sample basin.") and tab.is_disabled("Undo")
}

test "a file that isn't a basin changes nothing" {
  tab = open_tab("/")
  choose_file(tab, "notes.json", `{"basin": 3}`)
  expect tab.is_visible("notes.json isn't a basin that this page can read.")
  expect tab.is_disabled("Undo")
}

test "the largest basin opens, adds up and takes no more places" {
  set_time_limit(120s)
  var largest = Basin(steady("Source", :headwater, 99_999, delay: 6))
  for at in 0..39 {
    largest.add_below(at, steady("Spring {at}", :headwater, 99_999, delay: 6))
  }

  tab = open_tab("/")
  choose_file(tab, "largest.json", file_of(largest, []))
  tab.press_in("Center Spring 38", "enter")
  expect tab.is_visible("3,999,960 units")
  expect tab.texts(css("#sources b")) == List.filled(40, "99,999")
  tab.click("Edit")
  expect tab.is_disabled("Add a place")
}

test "a person's own scenario outlasts Open and Start over, unless they agree to lose it" {
  set_time_limit(120s)
  tab = open_tab("/")
  tab.click("Add a withdrawal here")
  if each(true, false) {
    choose_file(tab, "theirs.json", file_of(fork(), []))
  } else {
    tab.click("Start over")
  }

  tab.press("escape")
  tab.reload()
  expect tab.is_visible("Withdrawals (1)")
}

test "a file with a mistyped key is refused, and the key is named" {
  expect_refused(
    ours => ours.replace(`"delay":1,"evaporation":10`, `"dealy":1,"evaporation":10`),
    "It has an unknown key, “dealy”.",
  )
}

test "the notice about a very long key fits a phone" {
  set_time_limit(120s)
  tab = open_tab("/")
  tab.resize(390, 800)
  choose_file(tab, "ours.json", saved_file(tab).replace("delay", "d".repeat(3_000)))
  notice = tab.bounding_box(css("[data-kind=error]"))
  expect notice.x + notice.width <= 390.0 and notice.height < 200.0
  expect not tab.overflows_horizontally(css("[data-kind=error]"))
}

test "a file with a blank or overlong name is refused" {
  set_time_limit(120s)
  name = each("   ", "A".repeat(25), "A".repeat(3_000))
  expect_refused(
    ours => ours.replace("Ashford", name),
    "A place's name can't be blank or over 24 characters.",
  )
}

test "a file may have a name of 24 letters, and may leave out a reach" {
  set_time_limit(120s)
  tab = open_tab("/")
  (name, ours) = ("A".repeat(24), saved_file(tab))
  reach = `15],"reach":{"delay":1,"evaporation":2}`
  choose_file(tab, "ours.json", ours.replace("Ashford", name).replace("15,{reach}", "15,15]"))
  show(tab, name, "Edit")
  expect (tab.value("Travel time"), tab.value("Evaporation on the way, %")) == ("0", "0")
}

test "adding stops at 100 withdrawals, which Save and Open bring back" {
  set_time_limit(120s)
  (add, limit) = ("Add a withdrawal here", "A scenario has room for 100 withdrawals, on or off.")
  tab = open_tab("/")
  choose_file(tab, "many.json", file_of(sample.basin(), pumps(sample.basin(), 99)))
  expect not tab.is_visible(limit)
  tab.click(add)
  expect tab.is_disabled(add) and tab.is_visible(limit)

  ours = saved_file(tab)
  tab.click("Start over")
  tab.click("Replace")
  choose_file(tab, "ours.json", ours)
  expect tab.count(css(".withdrawal")) == 100 and saved_file(tab) == ours

  tab.click(css(".withdrawal:first-child header button"))
  expect not tab.is_visible(limit)
  tab.click(add)
  expect tab.is_visible("Withdrawals (100)")
}

test "a file with over 100 withdrawals is refused, and the limit is given" {
  set_time_limit(120s)
  limit = "A scenario has room for 100 withdrawals, on or off."
  expect_refused(_ => file_of(fork(), pumps(fork(), 101)), limit)
}

test "a file with 3,000 withdrawals is refused as too large to read, and the limit is given" {
  set_time_limit(120s)
  reason = "It's over 200 KB. A scenario has room for 100 withdrawals, on or off."
  expect_refused(_ => file_of(fork(), pumps(fork(), 3_000)), reason)
}

// It has all that the edits will add, with every figure and id at its widest. Each character of its
// names is written as a six-byte escape.
fn bulkiest() -> Scenario {
  widest = Place {
    ..steady("\u{1}".repeat(24), :headwater, 99_999, delay: 6, evaporation: 100),
    id: Int.min_value(),
    reservoir: Reservoir { capacity: 99_999, evaporation: 100 },
  }

  pump = Withdrawal { id: widest.id, place_id: widest.id, amount: 99_999, first: 35, is_on: false }
  var full = scenario.read(file_of(Basin(widest), [pump])) else panic("it's within the limits")
  while full.add_tributary(0) is some(at) { full.set_place(at, widest) }
  for _ in 0..3_000 { full.add_withdrawal(0, 99_999, 35) }
  for each in copy full.withdrawals {
    full.set_withdrawal(Withdrawal { ..each, limits: [99_999; 36] })
  }

  full
}

test "however much is added to a scenario, Open takes its file and gives it back" {
  set_time_limit(120s)
  file = json.encode(bulkiest())
  expect file.size <= largest_file
  tab = open_tab("/")
  choose_file(tab, "bulkiest.json", file)
  expect saved_file(tab) == file
}
