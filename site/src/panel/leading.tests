// "Flows into", which leads the centered place's reach to another place or to the sea.
import test_tabs { BrowserTab, css, open_tab }
import ../rules/basin { Basin }
import ../rules/fixtures { file_of, fork, hard_cases, pumps, steady }
import ../rules/model { Model }
import ../rules/scenario { Scenario }
import ../steps {
  card_button, centered, choose_file, costs, hatched_months, in_chart_row, keep_from_another_tab,
  kept_scenario, limits, lower_river_shortfalls, open_with, pick_month, show, supplied, table_rows,
  withdraw,
}

with test_tabs

const choice = "Flows into"

fn lead(tab: BrowserTab, name: Str, outlet: Str) {
  show(tab, name, "Edit")
  tab.type(choice, outlet)
}

fn outlet_shown(tab: BrowserTab) -> Text {
  tab.texts(css(".outlet option[value='{tab.value(choice)}']")).join("")
}

// What the sea gets over the whole calendar, and the balance's total.
fn balance(tab: BrowserTab) -> List<Text> {
  pick_month(tab, "Dec 2029")
  tab.click("Water balance")
  figures = tab.texts(css("tbody tr > :nth-child(3)"))
  tab.click("Who feels it")
  figures[5..]
}

// A place's water in May 2028, and then each headwater that it's from.
fn water_in_may(tab: BrowserTab, name: Str) -> List<Text> {
  show(tab, name, "Its water")
  pick_month(tab, "May 2028")
  tab.texts(css(".summary > strong:first-child, #sources li"))
}

// The figures for the sample with Lantern Ferry flowing into Meridian, and not into Sunder Dam.
fn expect_ferry_at_meridian(tab: BrowserTab) {
  expect lower_river_shortfalls(tab) == [370, 96, 120] and tab.count(css(".cell.is-harmed")) == 0
  expect balance(tab) == ["1,178", "9,774"]
  water = water_in_may(tab, "Cotton Flats")
  expect water[0] == "111 units" and not water.any(line => line.starts_with("Monsoon Hills"))
}

test "leading a place elsewhere moves its whole branch, and keeps its reach and the center" {
  set_time_limit(120s)
  tab = open_tab("/")
  show(tab, "Lantern Ferry", "Edit")
  expect outlet_shown(tab) == "Sunder Dam"
  before = centered(tab)
  tab.type(choice, "Meridian")
  expect centered(tab) == before
    and before.starts_with("Lantern Ferry,")
    and outlet_shown(tab) == "Meridian"
  expect (tab.value("Travel time"), tab.value("Evaporation on the way, %")) == ("1", "3")
  expect tab.is_visible("Upstream to Tea Terraces") and tab.is_visible("Downstream to Meridian")
  expect_ferry_at_meridian(tab)
}

test "leading a branch back restores the sample, and Undo, a reload and a file all keep a move" {
  set_time_limit(120s)
  tab = open_tab("/")
  lead(tab, "Lantern Ferry", "Meridian")
  tab.type(choice, "Sunder Dam")
  expect lower_river_shortfalls(tab) == [16, 41, 22] and balance(tab) == ["639", "10,081"]

  tab.click("Undo")
  expect outlet_shown(tab) == "Meridian"
  expect_ferry_at_meridian(tab)
  tab.reload()
  expect_ferry_at_meridian(tab)
  for step in ["Save", "Start over", "Replace"] { tab.click(step) }
  expect lower_river_shortfalls(tab) == [16, 41, 22]
  choose_file(tab, "moved.json", tab.downloads()[0].text())
  expect_ferry_at_meridian(tab)
}

test "a branch can join farther up the river" {
  set_time_limit(120s)
  tab = open_tab("/")
  lead(tab, "Date Oasis", "Sunder Dam")
  water = water_in_may(tab, "Sunder Dam")
  expect water[0] == "521 units"
  for headwater in ["Kestrel Glacier", "Larch Fells", "Monsoon Hills", "Blue Springs"] {
    expect water.any(line => line.starts_with(headwater))
  }

  expect lower_river_shortfalls(tab) == [0, 23, 25] and balance(tab)[0] == "608"
  _ = water_in_may(tab, "Date Oasis")
  tab.click("Downstream to Sunder Dam")
  expect centered(tab) == "Sunder Dam, June 2028"
}

test "a place that's left with nothing flowing in stays, and goes short" {
  set_time_limit(120s)
  tab = open_tab("/")
  lead(tab, "Meridian", "The sea")
  expect outlet_shown(tab) == "The sea"
  expect tab.texts(in_chart_row(tab, "Heron Delta", ".cell")) == List.filled(36, Text("20"))
  expect water_in_may(tab, "Heron Delta") == ["0 units"]
  expect balance(tab) == ["1,337", "10,081"]
}

test "a branch can flow into a headwater" {
  set_time_limit(120s)
  tab = open_tab("/")
  lead(tab, "Cider Vale", "Kestrel Glacier")
  expect water_in_may(tab, "Kestrel Glacier")
    == ["273 units", "Kestrel Glacier May 2028 190", "Larch Fells Apr 2028 83"]
  expect balance(tab)[0] == "878"
  tab.click("Every shortfall")
  expect table_rows(tab, 6).filter(row => row.starts_with("Barley Plain"))
    == ["Barley Plain|Apr 2029|70|43|27|0", "Barley Plain|May 2029|80|59|21|0"]
}

test "a withdrawal moves with its place, and is felt along the new course" {
  set_time_limit(120s)
  (tab, oasis) = (open_tab("/"), "Date Oasis")
  withdraw(tab, oasis, 10)
  expect supplied(tab, oasis) == "It gets 324 of the 360 units asked for."
  expect costs(tab, oasis).filter(line => line.ends_with("short"))
    == ["Meridian 4 short", "Heron Delta 6 short"]
  expect hatched_months(tab, "Meridian") == ["Jan 2027"]

  lead(tab, oasis, "Barley Plain")
  tab.click("Withdrawals (1)")
  expect supplied(tab, oasis) == "It gets 324 of the 360 units asked for."
  expect costs(tab, oasis) == [
    "Cotton Flats 12 short",
    "Meridian 26 short",
    "Heron Delta 3 short",
    "The basin ends 2029 with 16 fewer units stored and 17 fewer in transit.",
  ]
  expect hatched_months(tab, "Meridian") == ["Jan 2027", "Feb 2027", "Mar 2027"]
}

test "a trimmed withdrawal keeps its limits when a branch is led away, until it's trimmed again" {
  set_time_limit(120s)
  (tab, flats) = (open_tab("/"), "Cotton Flats")
  withdraw(tab, flats, 30)
  tab.click(card_button(flats, "Trim to spare water"))
  expect supplied(tab, flats) == "It gets 668 of the 668 units asked for."
  expect costs(tab, flats) == ["It takes only spare water."]
  trimmed = limits(tab, flats)

  lead(tab, "Date Oasis", "The sea")
  tab.click("Withdrawals (1)")
  expect limits(tab, flats) == trimmed
  expect supplied(tab, flats) == "It gets 668 of the 668 units asked for."
  expect costs(tab, flats).filter(line => line.ends_with("short")) == ["Heron Delta 338 short"]
  tab.click(card_button(flats, "Trim to spare water"))
  expect supplied(tab, flats) == "It gets 269 of the 269 units asked for."
}

test "Flows into lists the places upstream last, and they can't be picked" {
  tab = open_with(file_of(fork(), []))
  show(tab, "Orchard", "Edit")
  expect tab.texts(css(".outlet option")) == ["The sea", "Mill", "Port", "Spring", "Peak"]
  expect tab.texts(css(".outlet option:disabled")) == ["Peak"]
  tab.click("Center Port")
  expect tab.texts(css(".outlet option:not(:disabled)")) == ["The sea"]
}

test "Flows into picks the right one of two namesakes, whatever their ids" {
  id = each(0, 7, Int.max_value(), Int.min_value())
  var basin = Basin(steady("Source", :headwater, 50))
  for _ in 0..2 { basin.add_below(basin.sea() - 1, steady("Mill", :town, 5)) }
  file = file_of(basin, []).replace(`"id":0`, `"id":5`).replace(`"id":2`, `"id":` + "{id}")
  tab = open_with(file)
  show(tab, "Source", "Edit")
  label = "Mill (no. {if id < 1 { 1 } else { 2 }}, flowing into the sea)"
  tab.type(choice, label)
  led = kept_scenario(tab).basin
  expect outlet_shown(tab) == label
  expect led.places[led.downstream[led.find(5) else panic("no place is lost")]].id == id
}

// The page opens on the place whose id is 3, and this basin has none.
test "a mouth that stands in for the center stays centered when it's led away" {
  var basin = Basin(steady("Source", :headwater, 50))
  basin.add_below(0, steady("Port", :town, 5))
  basin.lead(0, basin.sea())
  tab = open_with(file_of(basin, []))
  tab.click("Edit")
  expect centered(tab) == "Source, May 2028"
  tab.type(choice, "Port")
  expect centered(tab) == "Source, May 2028" and outlet_shown(tab) == "Port"
}

test "undoing and redoing a branch's move keeps the center, and the panel follows the water" {
  set_time_limit(120s)
  tab = open_tab("/")
  before = water_in_may(tab, "Date Oasis") + tab.texts(css("#destinations li"))
  lead(tab, "Date Oasis", "Kestrel Glacier")
  tab.click("Its water")
  after = tab.texts(css("#destinations li"))
  expect after.any(line => line.starts_with("Ashford"))
  tab.click("Undo")
  expect centered(tab) == "Date Oasis, May 2028" and tab.is_disabled("Undo")
  expect tab.texts(css(".summary > strong:first-child, #sources li, #destinations li")) == before
  tab.click("Redo")
  expect tab.texts(css("#destinations li")) == after
}

test "two tabs can't lead two places into each other" {
  tab = open_with(file_of(fork(), []))
  show(tab, "Orchard", "Edit")
  var theirs = fork()
  theirs.lead(fixtures.spring, fixtures.orchard)
  keep_from_another_tab(tab, file_of(theirs, []), is_heard: false)
  tab.type(choice, "Spring")
  expect kept_scenario(tab).basin == theirs and outlet_shown(tab) == "Mill"
  expect tab.texts(css(".outlet option:disabled")) == ["Peak", "Spring"]
}

test "the lower half of the longest river is led into its source, under 100 withdrawals" {
  set_time_limit(120s)
  basin = hard_cases()[1].0
  withdrawals = pumps(basin, 100)
  tab = open_with(file_of(basin, withdrawals))
  tab.press_in("Center 19", "enter")
  tab.click("Edit")
  tab.type(choice, "The sea")
  tab.press_in("Center 39", "enter")
  tab.type(choice, "0")
  led = kept_scenario(tab)
  expect led.basin.places.map(place => place.id) == List.filled_by(40, at => (at + 20) % 40)
  expect led.basin.downstream == basin.downstream and led.withdrawals == withdrawals

  plain = Model(led.basin, withdrawals)
  expect balance(tab)[0] == List.filled_by(36, month => plain.to_sea(month)).sum().with_commas()
}
