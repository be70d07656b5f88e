// Steps and questions that several files' page tests share. They name a place as the page does, and
// a month as in "Jun 2027".
import test_tabs { BrowserTab, css, open_blank_tab, open_tab }
import ./rules/calendar
import ./rules/scenario { Scenario }

// The scenario that the browser keeps, and files

const storage_key = "scenario"

pub fn kept(tab: BrowserTab) -> Text? { tab.stored(:local, storage_key) }

pub fn kept_scenario(tab: BrowserTab) -> Scenario {
  scenario.read(kept(tab) else "") else panic("a sound scenario was kept")
}

// A tab that the browser has frozen doesn't hear of it.
pub fn keep_from_another_tab(tab: BrowserTab, text: Str, is_heard: Bool = true) {
  tab.store(:local, storage_key, text, is_heard: is_heard)
}

pub fn open_with(text: Str) -> BrowserTab {
  tab = open_blank_tab()
  keep_from_another_tab(tab, text)
  tab.visit("/")
  tab
}

pub fn choose_file(tab: BrowserTab, name: Str, bytes: [u8]) {
  tab.add_file(name, "application/json", bytes)
  tab.type(css("input[type=file]"), name)
}

// Fields, tables and tooltips

pub fn enter(tab: BrowserTab, field: Str, text: Str) {
  tab.type(field, text)
  tab.press_in(field, "enter")
}

pub fn table_rows(tab: BrowserTab, columns: Int) -> List<Text> {
  cells = tab.texts(css("tbody tr > *"))
  List.filled_by(cells.size / columns, row => cells[row * columns..(row + 1) * columns].join("|"))
}

// What something's tooltip would say.
pub fn tip(tab: BrowserTab, target: Str) -> Text {
  tab.attribute(target, "data-tip") else panic("it has a tooltip")
}

// The centered place and month

pub fn month_number(name: Str) -> Int {
  List.filled_by(36, month => calendar.short_name(month)).find(name) else panic("it's a month")
}

pub fn pick_month(tab: BrowserTab, name: Str) { tab.type("Month", "{month_number(name)}") }

// Centers a place, and opens one of the panel's topics, such as "Edit".
pub fn show(tab: BrowserTab, name: Str, topic: Str) {
  tab.click("Center {name}")
  tab.click(topic)
}

// This reads as "Twin Bridges, May 2028".
pub fn centered(tab: BrowserTab) -> Text { tab.texts(css(".panel h2, #month")).join(", ") }

// The chart and the map

pub fn chart_rows(tab: BrowserTab) -> List<Text> { tab.texts(css("[data-place] > .place")) }

// The chart and the map both know a place by its position, which is its row's.
fn position_of(tab: BrowserTab, name: Str) -> Int {
  chart_rows(tab).find(name) else panic("every place has a row")
}

pub fn in_chart_row(tab: BrowserTab, name: Str, selector: Str) -> Text {
  css("[data-place='{position_of(tab, name)}'] {selector}")
}

pub fn cell(tab: BrowserTab, name: Str, month: Str) -> Text {
  in_chart_row(tab, name, "[data-month='{month_number(month)}']")
}

pub fn hatched_months(tab: BrowserTab, name: Str) -> List<Text> {
  row = position_of(tab, name)
  List
    .filled_by(36, month => month)
    .filter(month => tab.count(css("[data-place='{row}'] .is-too_early[data-month='{month}']")) > 0)
    .map(month => calendar.short_name(month))
}

// What Cotton Flats, Meridian and Heron Delta are short anyway, over the whole calendar.
pub fn lower_river_shortfalls(tab: BrowserTab) -> List<Int> {
  ["Cotton Flats", "Meridian", "Heron Delta"].map(name => {
    cells = tab.texts(in_chart_row(tab, name, ".is-short"))
    cells.sum(units => units.to_int() else panic("it's under 1,000"))
  })
}

// Part of the reach that leaves a place on the map.
pub fn in_reach(tab: BrowserTab, name: Str, selector: Str) -> Text {
  css("[data-from='{position_of(tab, name)}'] {selector}")
}

// What the map says under a place's name.
pub fn figure(tab: BrowserTab, name: Str) -> Text {
  tab.texts(css("[aria-label='Center {name}'] .figure")).join("")
}

// Withdrawals

// Centers a place in the month `from`, and adds a withdrawal there. It becomes the first card.
pub fn withdraw(
  tab: BrowserTab,
  name: Str,
  amount: Int,
  from: Str = "Jan 2027",
  through: Str = "Dec 2029",
  season: Str = "All year",
) {
  tab.click("Center {name}")
  pick_month(tab, from)
  tab.click("Add a withdrawal here")
  card = ".withdrawal:first-child"
  tab.type(css("{card} label:nth-child(2) select"), through)
  tab.type(css("{card} label:nth-child(3) select"), season)
  enter(tab, css("{card} [aria-label='Units a month']"), "{amount}")
}

// The sample, with 60 taken at Cotton Flats in June 2027 alone. It has 130 and uses 55, so 15 go
// on, and with Date Oasis's 10, Meridian has 25 of the 45 it needs. In July, Heron Delta gets none
// of its 20.
pub fn open_with_june_withdrawal() -> BrowserTab {
  tab = open_tab("/")
  withdraw(tab, "Cotton Flats", 60, from: "Jun 2027", through: "Jun 2027")
  tab
}

// The steps below name a card by what follows "Withdraw at" on it.
pub fn in_card(name: Str, selector: Str) -> Text {
  css("[aria-label='Withdrawal at {name}'] {selector}")
}

pub fn card_button(name: Str, label: Str) -> Text {
  css("[aria-label='Withdrawal at {name}'] button", text: label)
}

pub fn unfold(tab: BrowserTab, name: Str, title: Str) {
  button = card_button(name, title)
  if tab.attribute(button, "aria-expanded") == "false" { tab.click(button) }
}

pub fn supplied(tab: BrowserTab, name: Str) -> Text {
  tab.texts(in_card(name, ".supplied")).join("")
}

pub fn costs(tab: BrowserTab, name: Str) -> List<Text> {
  unfold(tab, name, "What it costs")
  tab.texts(in_card(name, ":is(.costs li, .spare)"))
}

pub fn limits(tab: BrowserTab, name: Str) -> List<Int?> {
  unfold(tab, name, "Monthly limits")
  List.filled_by(36, month => {
    tab.value(in_card(name, "[aria-label='Limit for {calendar.long_name(month)}']")).to_int()
  })
}

// "Who falls short"

// Every line under that heading.
pub fn verdict(tab: BrowserTab) -> List<Text> { tab.texts(css("#verdict > :not(h3)")) }

// Just the places there, each with its total, as in "Meridian 20".
pub fn losers(tab: BrowserTab) -> List<Text> {
  tab.texts(css("#verdict .loser")).map(line => Text(line.cut_text(" short").0))
}

// The tests spell out its sentences for themselves, so that a slip in the page's doesn't pass.
pub const need_not_add_up =
  "This judges all the withdrawals together. The cards' costs needn't add up to it."

pub const nobody_short = "Nobody goes any shorter before the calendar ends."

pub fn ending(stored: Int, in_transit: Int) -> Text {
  "The basin ends 2029 with {stored.with_noun("fewer unit", "fewer units")} stored and "
    + "{in_transit.with_commas()} fewer in transit, so places may fall short later."
}
