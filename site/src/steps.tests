// Steps that several files' page tests share.
import test_tabs { BrowserTab, css, open_blank_tab }
import ./rules/calendar

pub fn open_with(kept: Str) -> BrowserTab {
  tab = open_blank_tab()
  tab.store(:local, "scenario", kept)
  tab.visit("/")
  tab
}

pub fn enter(tab: BrowserTab, field: Str, text: Str) {
  tab.type(field, text)
  tab.press_in(field, "enter")
}

pub fn choose_file(tab: BrowserTab, name: Str, bytes: [u8]) {
  tab.add_file(name, "application/json", bytes)
  tab.type(css("input[type=file]"), name)
}

pub fn withdraw(tab: BrowserTab, name: Str, amount: Int, first: Str, last: Str) {
  tab.click("Center {name}")
  tab.click("Add a withdrawal here")
  tab.type("From", first)
  tab.type("Through", last)
  enter(tab, "Units a month", "{amount}")
}

// The steps below name a card by what follows "Withdraw at" on it.
pub fn in_card(name: Str, selector: Str) -> Text {
  css("[aria-label='Withdrawal at {name}'] {selector}")
}

pub fn card_button(name: Str, label: Str) -> Text {
  css("[aria-label='Withdrawal at {name}'] button", text: label)
}

// Adds a withdrawal for the whole calendar. It becomes the first card.
pub fn propose(tab: BrowserTab, name: Str, amount: Int, season: Str = "All year") {
  tab.click("Center {name}")
  tab.type("Month", "0")
  tab.click("Add a withdrawal here")
  tab.type(css(".withdrawal:first-child label:nth-child(3) select"), season)
  enter(tab, css(".withdrawal:first-child [aria-label='Units a month']"), "{amount}")
}

pub fn unfold(tab: BrowserTab, name: Str, title: Str) {
  button = card_button(name, title)
  if tab.attribute(button, "aria-expanded") == "false" { tab.click(button) }
}

pub fn supplied(tab: BrowserTab, name: Str) -> Text {
  tab.texts(in_card(name, ".supplied")).join("")
}

pub fn costs(tab: BrowserTab, name: Str) -> List<Text> {
  unfold(tab, name, "What it costs")
  tab.texts(in_card(name, ":is(.costs li, .spare)"))
}

// Each place under "Who falls short", with its total.
pub fn losers(tab: BrowserTab) -> List<Text> {
  tab.texts(css(".loser")).map(line => Text(line.cut_text(" short").0))
}

// The limits on the one card that shows them.
pub fn limits(tab: BrowserTab) -> List<Int?> {
  List.filled_by(36, month => tab.value("Limit for {calendar.long_name(month)}").to_int())
}

// Takes 60 at Cotton Flats in June 2027 alone. It has 130 and uses 55, so 15 go on, and with Date
// Oasis's 10, Meridian has 25 of the 45 it needs. In July, Heron Delta gets none of its 20.
pub fn withdraw_for_one_month(tab: BrowserTab) {
  tab.click("Center Cotton Flats")
  tab.type("Month", "5")
  tab.click("Add a withdrawal here")
  tab.type("Through", "Jun 2027")
  enter(tab, "Units a month", "60")
}

pub fn table_rows(tab: BrowserTab, columns: Int) -> List<Text> {
  cells = tab.texts(css("tbody tr > *"))
  List.filled_by(cells.size / columns, row => cells[row * columns..(row + 1) * columns].join("|"))
}

// What the map says under a place's name.
pub fn figure(tab: BrowserTab, name: Str) -> Text {
  tab.texts(css("[aria-label='Center {name}'] .figure")).join("")
}

// The last sentence of "Who falls short".
pub fn ending(stored: Int, in_transit: Int) -> Text {
  "The basin ends 2029 with {stored.with_noun("fewer unit", "fewer units")} stored and "
    + "{in_transit.with_commas()} fewer in transit, so places may fall short later."
}
