// A zoomed map shows the place that's centered or tabbed to.
import test_tabs { BoundingBox, BrowserTab, css, open_tab, wait }
import ../rules/basin { Basin }
import ../rules/fixtures { file_of, steady }
import ../steps { open_with }

with test_tabs

const centered = "[aria-pressed=true]"
const focused = ":focus"

fn holds(outer: BoundingBox, inner: BoundingBox) -> Bool {
  outer.x <= inner.x
    and inner.x + inner.width <= outer.x + outer.width
    and outer.y <= inner.y
    and inner.y + inner.height <= outer.y + outer.height
}

fn disc(tab: BrowserTab, which: Str) -> BoundingBox {
  tab.bounding_box(css(".marker{which} .disc"))
}

fn is_on_map(tab: BrowserTab, which: Str) -> Bool {
  wait(300ms)
  holds(tab.bounding_box(css(".frame")), disc(tab, which))
}

// Each headwater flows straight into the sea, which makes the tallest map.
fn mouths(count: Int) -> Basin {
  var basin = Basin(steady("Spring 0", :headwater, 50))
  for number in 1..count {
    at = basin.add_branch(0, steady("Spring {number}", :headwater, 50))
    basin.lead(at, basin.sea())
  }

  basin
}

test "a tall basin's zoomed map follows the center downstream, and each place that's tabbed to" {
  set_time_limit(120s)
  (width, height, tributaries) = each((1366, 650, 4), (844, 390, 2))
  tab = open_tab("/")
  tab.resize(width, height)
  tab.click("Edit")
  for _ in 0..tributaries {
    tab.press_in("Center Meridian", "enter")
    for step in ["Add a place", "Tributary that joins here"] { tab.click(step) }
  }

  for step in ["Center Cotton Flats", "Zoom in", "Zoom in"] { tab.press_in(step, "enter") }
  for name in ["Meridian", "Heron Delta"] {
    tab.click("Downstream to {name}")
    expect is_on_map(tab, "[aria-label='Center {name}']")
  }

  tab.focus("Map of the basin")
  for _ in 0..16 + tributaries {
    tab.press("tab")
    expect is_on_map(tab, focused)
  }
}

test "a phone opens on the centered place, among 40 that each flow into the sea" {
  set_time_limit(120s)
  tab = open_with(file_of(mouths(40), []))
  tab.resize(390, 800)
  tab.reload()
  expect is_on_map(tab, centered)
}
