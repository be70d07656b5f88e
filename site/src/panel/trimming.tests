// "Trim to spare water", which sets a withdrawal's limits so that it costs nobody anything.
import json
import test_tabs { BrowserTab, css, open_tab }
import ../rules/fixtures { file_of, hard_cases, pumps }
import ../rules/model { Model }
import ../rules/sample
import ../rules/withdrawal { Withdrawal }
import ../steps {
  card_button, choose_file, costs, ending, enter, keep_from_another_tab, kept, kept_scenario,
  limits, losers, need_not_add_up, nobody_short, open_with, supplied, table_rows, verdict, withdraw,
}

with test_tabs

const flats = "Cotton Flats"
const trim_label = "Trim to spare water"
const spare = "It takes only spare water."

fn trim(tab: BrowserTab, name: Str) { tab.click(card_button(name, trim_label)) }

// What Cotton Flats can spare in each month, of the 30 that are asked for.
const ordinary_year: List<Int?> = [25, 25, 30, 29, 20, 17, 17, 17, 16, 18, 21, 23]
const dry_year: List<Int?> = [25, 20, 25, 17, 15, 12, 11, 11, 0, 0, 16, 0]

test "a trim leaves a withdrawal the spare water, and one Undo takes it back" {
  set_time_limit(120s)
  tab = open_tab("/")
  withdraw(tab, flats, 30)
  expect supplied(tab, flats) == "It gets 1,050 of the 1,080 units asked for."
  expect costs(tab, flats) == [
    "Meridian 11 short",
    "Heron Delta 306 short",
    "The basin ends 2029 with 0 fewer units stored and 28 fewer in transit.",
  ]

  trim(tab, flats)
  expect tab.is_visible("Trimmed. The withdrawal at Cotton Flats now gets 668 units.")
  expect limits(tab, flats) == ordinary_year + ordinary_year + dry_year
  expect supplied(tab, flats) == "It gets 668 of the 668 units asked for."
  expect costs(tab, flats) == [spare]
  expect verdict(tab) == [nobody_short]

  tab.click("Undo")
  expect supplied(tab, flats) == "It gets 1,050 of the 1,080 units asked for."
  expect limits(tab, flats).all(limit => limit is none)
}

test "later edits don't trim a withdrawal again, and its card shows what they cost" {
  set_time_limit(120s)
  tab = open_tab("/")
  withdraw(tab, flats, 30)
  trim(tab, flats)
  for (amount, got) in [(20, 592), (60, 668), (30, 668)] {
    enter(tab, "Units a month", "{amount}")
    expect supplied(tab, flats) == "It gets {got} of the {got} units asked for."
  }

  tab.click("Edit")
  enter(tab, "Rain in 2028", "80")
  tab.click("Withdrawals (1)")
  expect limits(tab, flats) == ordinary_year + ordinary_year + dry_year
  expect supplied(tab, flats) == "It gets 645 of the 668 units asked for."
  expect costs(tab, flats) == ["Meridian 15 short", "Heron Delta 61 short"]

  trim(tab, flats)
  expect supplied(tab, flats) == "It gets 553 of the 553 units asked for."
  expect limits(tab, flats)[12..24] == [25, 21, 26, 18, 17, 13, 12, 12, 0, 5, 18, 19]
}

test "a lake has little to spare, and a withdrawal that's off can't be trimmed" {
  set_time_limit(120s)
  (tab, dam) = (open_tab("/"), "Highgate Dam")
  withdraw(tab, dam, 30)
  trim(tab, dam)
  var expected: List<Int?> = List.filled(36, some(0))
  expected[0] = 29
  expected[10] = 1
  expect limits(tab, dam) == expected
  expect supplied(tab, dam) == "It gets 30 of the 30 units asked for."
    and costs(tab, dam) == [spare]

  tab.click("Withdraw at {dam}")
  expect tab.is_disabled(trim_label) and tab.count(css(".costs, .spare")) == 0
}

test "a trim's notice gives the total even if that's 0" {
  set_time_limit(120s)
  tab = open_tab("/")
  withdraw(tab, "Highgate Dam", 30)
  tab.type("From", "Jan 2029")
  trim(tab, "Highgate Dam")
  expect tab.is_visible("Trimmed. The withdrawal at Highgate Dam now gets 0 units.")
}

// A summer withdrawal at Cotton Flats is trimmed, upstream of an older one at Meridian.
fn trimmed_above_another() -> BrowserTab {
  tab = open_tab("/")
  withdraw(tab, "Meridian", 10)
  withdraw(tab, flats, 30, season: "Apr–Sep")
  expect supplied(tab, "Meridian") == "It gets 307 of the 360 units asked for."
  trim(tab, flats)
  tab
}

fn in_summer(months: List<Int?>) -> List<Int?> {
  others: List<Int?> = [none, none, none]
  others + months + others
}

fn expect_trimmed_above_another(tab: BrowserTab) {
  ordinary = in_summer([18, 9, 6, 6, 6, 5])
  expect limits(tab, flats) == ordinary + ordinary + in_summer([6, 5, 2, 1, 1, 0])
  expect tab.texts(css(".withdrawal header strong, .supplied")) == [
    "Withdraw at Cotton Flats",
    "It gets 115 of the 115 units asked for.",
    "Withdraw at Meridian",
    "It gets 350 of the 360 units asked for.",
  ]

  expect costs(tab, flats) == [spare]
  expect losers(tab) == ["Heron Delta 10"] and verdict(tab).last() == ending(0, 10)
}

test "a trim leaves another withdrawal its water, and other months without a limit" {
  set_time_limit(120s)
  tab = trimmed_above_another()
  expect_trimmed_above_another(tab)
  with_both_on = verdict(tab)
  tab.click("Withdraw at {flats}")
  expect with_both_on == [Text(need_not_add_up)] + verdict(tab)
}

test "limits come back after a reload and from a file, but a limit of 100,000 is refused" {
  set_time_limit(120s)
  tab = trimmed_above_another()
  tab.reload()
  tab.click("Withdrawals (2)")
  expect_trimmed_above_another(tab)

  for step in ["Save", "Start over", "Replace"] { tab.click(step) }
  ours = tab.downloads()[0].text()
  choose_file(tab, "unsound.json", ours.replace("null,18,", "null,100000,"))
  expect tab.is_visible("unsound.json isn't a basin that this page can read.")
  expect tab.count(css(".withdrawal")) == 0
  choose_file(tab, "ours.json", ours)
  expect_trimmed_above_another(tab)
}

// The figures are those that the page showed for this file before it had limits.
test "an older file opens with no limits, and with the chart and balance that it had" {
  set_time_limit(120s)
  withdrawals =
    `[{"id":2,"place_id":7,"amount":20,"first":4,"last":5,"season":"all_year","is_on":true},`
      + `{"id":1,"place_id":7,"amount":25,"first":3,"last":8,"season":"summer","is_on":true}]`
  tab = open_tab("/")
  file = `{"basin":` + json.encode(sample.basin()) + `,"withdrawals":` + withdrawals + "}"
  choose_file(tab, "older.json", file)
  tab.click("Withdrawals (2)")
  expect limits(tab, "Meridian #1").all(limit => limit is none)
  expect tab.count(css(".withdrawal .badge")) == 0
  expect tab.texts(css(".cell.is-harmed")) == ["20", "20", "8", "8", "9"]
  tab.click("Water balance")
  expect table_rows(tab, 4) == [
    "Used by towns, farms and wetlands|3,606|3,541|−65",
    "Used by new withdrawals|0|177|+177",
    "Lost to evaporation|502|495|−7",
    "Stored in reservoirs|456|456|0",
    "In transit|587|587|0",
    "Delivered to the sea|357|252|−105",
    "Total|5,508|5,508|0",
  ]
}

test "the largest amount is trimmed among 40 places and 100 withdrawals" {
  set_time_limit(120s)
  (basin, name) = (hard_cases()[2].0, "39 #2")
  var withdrawals = pumps(basin, 100).map(each => Withdrawal { ..each, is_on: true })
  withdrawals[39].amount = 99_999
  tab = open_with(file_of(basin, withdrawals))
  tab.click("Withdrawals (100)")
  expect costs(tab, name) != [spare]
  trim(tab, name)
  expect costs(tab, name) == [spare]

  after = kept_scenario(tab)
  withdrawals[39].limits = after.withdrawals[39].limits
  expect after.withdrawals == withdrawals and after.basin == basin
  plain = Model(basin, withdrawals)
  got = List.filled_by(36, month => plain.got(39, month)).sum().with_commas()
  expect supplied(tab, name) == "It gets {got} of the {got} units asked for."
}

test "a trim that another tab's change turns down isn't announced" {
  set_time_limit(120s)
  tab = open_tab("/")
  withdraw(tab, flats, 30)
  theirs = file_of(sample.basin(), [])
  keep_from_another_tab(tab, theirs, is_heard: false)
  trim(tab, flats)
  expect kept(tab) == theirs
  expect tab.texts(css(".toast")).map(notice => notice.starts_with("Another tab")) == [true]
}
