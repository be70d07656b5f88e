// No claim covers what's drawn. So these open a busy scenario, and read its figures back against
// the plain model's.
import test_tabs { BrowserTab, css, open_tab }
import ../rules/basin { Basin }
import ../rules/calendar { Month }
import ../rules/fixtures { busy, file_of, placed_in }
import ../rules/model { Model }
import ../rules/sample
import ../rules/withdrawal { Withdrawal }
import ../steps {
  cell, chart_rows, choose_file, ending, hatched_months, in_chart_row, losers, need_not_add_up,
  open_with, pick_month, table_rows, tip, verdict,
}
import ../words

with test_tabs

fn open_busy() -> BrowserTab {
  (basin, withdrawals) = busy()
  tab = open_tab("/")
  choose_file(tab, "busy.json", file_of(basin, withdrawals))
  tab
}

data Shortfall { at: Int, name: Text, month: Int, got: Int, short: Int, extra: Int }

// They're in order of month, and then down the river.
fn modeled_shortfalls() -> List<Shortfall> {
  (basin, withdrawals) = busy()
  (before, after) = (Model(basin, []), Model(basin, withdrawals))
  var found = List<Shortfall>()
  for month in 0..model.end {
    for at, place in basin.places {
      now = after.turn(at, month)
      if now.short == 0 { continue }
      extra = now.short - before.turn(at, month).short
      found.push(Shortfall { at, name: place.name, month, got: now.used, short: now.short, extra })
    }
  }

  found
}

test "the busy scenario's withdrawals cause some shortfalls, add to some, and leave others alone" {
  all = modeled_shortfalls()
  expect all.any(each => each.extra == each.short)
  expect all.any(each => 0 < each.extra < each.short)
  expect all.any(each => each.extra == 0)
}

test "the chart and the panel show each loss at its place and month" {
  set_time_limit(120s)
  (tab, all) = (open_busy(), modeled_shortfalls())
  var lines: List<Text> = [need_not_add_up]
  places = busy().0.places
  expect chart_rows(tab) == places.map(place => place.name)
  for at, place in places {
    here = all.filter(each => each.at == at)
    var cells = List.filled(model.end, Text())
    for each in here {
      cells[each.month] = "{if each.extra > 0 { each.extra } else { each.short }}"
    }

    expect tab.texts(in_chart_row(tab, place.name, ".cell")) == cells

    losses = here.filter(each => each.extra > 0)
    expect tab.texts(in_chart_row(tab, place.name, ".is-harmed"))
      == losses.map(each => "{each.extra}")
    if losses.is_empty() { continue }
    months = words.spans(losses.map(each => each.month))
    lines.push("{place.name} {losses.sum(each => each.extra)} short {months}")
  }

  tab.click("Withdrawals (6)")
  expect losers(tab).size == lines.size - 1 and verdict(tab)[..lines.size] == lines
}

// The glacier's withdrawal is dated from January, but its season begins in April. Its water takes
// two months to get to Twin Bridges, and the withdrawal on the other branch there is switched off.
test "the chart's wait begins with a withdrawal's season" {
  tab = open_busy()
  months = ["Jan 2027", "Feb 2027", "Mar 2027", "Apr 2027", "May 2027"]
  expect months.map(month => tip(tab, cell(tab, "Twin Bridges", month))) == [
    "Twin Bridges, Jan 2027: no change",
    "Twin Bridges, Feb 2027: no change",
    "Twin Bridges, Mar 2027: no change",
    "Twin Bridges, Apr 2027: too soon to feel it",
    "Twin Bridges, May 2027: too soon to feel it",
  ]
  expect hatched_months(tab, "Twin Bridges") == ["Apr 2027", "May 2027"]
}

test "the table of shortfalls lists each one that the plain model finds" {
  set_time_limit(120s)
  tab = open_busy()
  tab.click("Every shortfall")
  var listed = table_rows(tab, 6)
  while not tab.is_disabled("Next page") {
    tab.click("Next page")
    listed += table_rows(tab, 6)
  }

  expect listed == modeled_shortfalls().map(each => {
    month = calendar.short_name(each.month)
    "{each.name}|{month}|{each.got + each.short}|{each.got}|{each.short}|{each.extra}"
  })
}

fn modeled_balance(plain: Model, last: Int) -> List<Text> {
  figures: List<Int> = [
    plain.total(0, last, turn => turn.used),
    plain.total(0, last, turn => turn.withdrawn),
    plain.total(0, last, turn => turn.lost),
    plain.total(last, last, turn => turn.stored),
    plain.in_transit(last),
    List.filled_by(last + 1, month => plain.to_sea(month)).sum(),
  ]

  (figures + [figures.sum()]).map(units => units.with_commas())
}

test "the balance has each figure in its row, without the withdrawals and with them" {
  (basin, withdrawals) = busy()
  tab = open_busy()
  pick_month(tab, "Jul 2029")
  tab.click("Water balance")
  expect tab.texts(css("tbody tr > :nth-child(2)")) == modeled_balance(Model(basin, []), 30)
  expect tab.texts(css("tbody tr > :nth-child(3)"))
    == modeled_balance(Model(basin, withdrawals), 30)
}

fn expect_ending_as_modeled(basin: Basin, withdrawals: [Withdrawal], month: Month) {
  (before, after) = (Model(basin, []), Model(basin, withdrawals))
  last = model.end - 1
  stored =
    before.total(last, last, turn => turn.stored) - after.total(last, last, turn => turn.stored)
  in_transit = before.in_transit(last) - after.in_transit(last)

  tab = open_with(file_of(basin, withdrawals))
  tab.type("Month", "{month}")
  tab.click("Withdrawals ({withdrawals.size})")
  if stored + in_transit > 0 {
    expect verdict(tab).last() == ending(stored, in_transit)
  } else {
    expect not verdict(tab).any(line => line.contains("The basin ends"))
  }
}

test "the verdict ends with the water that 2029 ends without, just when there is some" (
  wishes: [Withdrawal; 3],
  month: Month,
) {
  set_time_limit(120s)
  basin = sample.basin()
  expect_ending_as_modeled(basin, placed_in(basin, wishes), month)
}

test "the verdict ends with the water that 2029 ends without, below the places that fall short" {
  set_time_limit(120s)
  (basin, withdrawals) = busy()
  expect_ending_as_modeled(basin, withdrawals, 0)
}
