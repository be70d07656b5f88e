import json
import test_tabs { css, open_tab }
import ../rules/fixtures { file_of, fork, pumps }
import ../rules/withdrawal { Withdrawal }
import ../steps { keep_from_another_tab, kept, open_with_june_withdrawal }

with test_tabs

test "Undo brings back a removed place with its withdrawal, and a reload keeps them" {
  set_time_limit(120s)
  tab = open_with_june_withdrawal()
  tab.click("Edit")
  tab.click("Remove this place")
  tab.click("Undo")
  tab.click("Redo")
  expect tab.count(css(".marker")) == 15
  tab.click("Undo")
  tab.reload()
  expect tab.texts(css(".cell.is-harmed")) == ["20", "20"]
}

test "each drag of the slider is one step" {
  set_time_limit(120s)
  tab = open_tab("/")
  tab.click("Add a withdrawal here")
  var amounts = List<Text>()
  for end in [100, 150] {
    tab.point_at("Amount", 60, 8)
    tab.pointer_down()
    for x in [70, 80, end] { tab.point_at("Amount", F64(x), 8) }
    tab.pointer_up()
    amounts.push(tab.value("Units a month"))
  }

  tab.click("Undo")
  expect tab.value("Units a month") == amounts[0] and amounts[0] != "30"
  tab.click("Undo")
  expect tab.value("Units a month") == "30"
}

test "two tabs share the scenario, and neither can undo the other's work" {
  (first, second) = (open_tab("/"), open_tab("/"))
  first.click("Add a withdrawal here")
  second.click("Add a withdrawal here")
  expect first.is_visible("Withdrawals (2)") and first.is_disabled("Undo")
}

// A tab that the browser has frozen isn't told what the others save.
test "a tab that missed another's save shows it, and doesn't write over it" {
  set_time_limit(120s)
  tab = open_tab("/")
  for step in ["Add a withdrawal here", "Add a withdrawal here", "Undo", "Edit"] { tab.click(step) }

  var theirs = Scenario(sample.basin())
  theirs.remove_place(0)
  keep_from_another_tab(tab, json.encode(theirs), is_heard: false)

  steps = each("Add a withdrawal here", "Undo", "Redo", "Add a place,Town just downstream")
  for step in steps.split(',') { tab.click(step) }
  expect tab.count(css(".marker")) == 15
  expect kept(tab) == json.encode(theirs)
  expect tab.is_disabled("Undo") and tab.is_disabled("Redo")
}

test "two tabs can't both add the hundredth withdrawal" {
  set_time_limit(120s)
  tab = open_tab("/")
  keep_from_another_tab(tab, file_of(fork(), pumps(fork(), 99)))
  theirs = file_of(fork(), pumps(fork(), 100))
  keep_from_another_tab(tab, theirs, is_heard: false)
  tab.click("Add a withdrawal here")
  expect kept(tab) == theirs and tab.is_disabled("Add a withdrawal here")
}

test "changes build on each other while the browser's storage is full" {
  set_time_limit(120s)
  tab = open_tab("/")
  tab.click("Add a withdrawal here")
  tab.set_storage_full(true)
  for _ in 0..2 { tab.click("Add a withdrawal here") }
  expect tab.is_visible("Withdrawals (3)")
  tab.set_storage_full(false)
  tab.click("Add a withdrawal here")
  tab.reload()
  expect tab.is_visible("Withdrawals (4)")
}

test "a kept scenario that can't be read isn't dropped in silence" {
  set_time_limit(120s)
  tab = open_tab("/")
  tab.click("Add a withdrawal here")
  from_another_version = (kept(tab) else "").replace("all_year", "spring")
  keep_from_another_tab(tab, from_another_version)
  tab.reload()
  expect tab.has_text(css("body"), "can't be read")
}

test "whatever was kept is either shown or offered as a file, until it's replaced" {
  set_time_limit(120s)
  sound = file_of(fork(), [Withdrawal { id: 1, place_id: 2, amount: 5 }])
  tab = open_tab("/")
  keep_from_another_tab(tab, sound)
  expect tab.count(css(".marker")) == 5 and not tab.is_visible("Save it as a file")

  damaged: List<Text> = [
    sound.first_bytes(sound.size / 2),
    sound.replace(`"amount":5`, `"amount":-5`),
    sound.replace(`"place_id":2`, `"place_id":99`),
    sound.replace("farm", "factory"),
    sound.replace("delay", "dealy"),
    sound.replace("Mill", " "),
    sound.replace("Mill", "M".repeat(25)),
    file_of(fork(), pumps(fork(), 101)),
    file_of(fork(), pumps(fork(), 3_000)),
  ]

  for text in damaged {
    keep_from_another_tab(tab, text)
    tab.reload()
    tab.click("Save it as a file")
    expect tab.downloads().last()?.text() == text
  }

  tab.click("Add a withdrawal here")
  expect tab.is_visible("Withdrawals (1)") and not tab.is_visible("Save it as a file")
}

test "the browser asks before the page is left, just while a change couldn't be kept" {
  set_time_limit(120s)
  tab = open_tab("/")
  (was_full, is_full) = (each(true, false), each(true, false))
  for state in [was_full, is_full] {
    tab.set_storage_full(state)
    tab.click("Add a withdrawal here")
  }

  tab.reload()
  expect tab.browser_messages().has("Leave site?") == is_full
}
