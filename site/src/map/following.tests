// A zoomed map shows the place that's centered or tabbed to.
import test_tabs { BoundingBox, BrowserTab, css, open_tab, wait }
import ../rules/basin { Basin }
import ../rules/fixtures { file_of, lone_spring, steady }
import ../rules/sample
import ../steps { cell, enter, open_with }

with test_tabs

// These three say which place's marker is meant.
const pressed = "[aria-pressed=true]"
const focused = ":focus"

fn named(name: Str) -> Text { "[aria-label='Center {name}']" }

fn holds(outer: BoundingBox, inner: BoundingBox) -> Bool {
  outer.x <= inner.x
    and inner.x + inner.width <= outer.x + outer.width
    and outer.y <= inner.y
    and inner.y + inner.height <= outer.y + outer.height
}

fn disc(tab: BrowserTab, which: Str) -> BoundingBox {
  tab.bounding_box(css(".marker{which} .disc"))
}

// All of its disc is in the frame, and none is under the zoom buttons.
fn is_in_view(tab: BrowserTab, which: Str) -> Bool {
  wait(300ms)
  place = disc(tab, which)
  holds(tab.bounding_box(css(".frame")), place)
    and not place.overlaps(tab.bounding_box(css(".zoomable-buttons")))
}

// Each headwater flows straight into the sea, which makes the tallest map.
fn mouths(count: Int) -> Basin {
  var basin = Basin(steady("Spring 0", :headwater, 50))
  for number in 1..count {
    at = basin.add_branch(0, steady("Spring {number}", :headwater, 50))
    basin.lead(at, basin.sea())
  }

  basin
}

test "a tall basin's zoomed map follows the center downstream, and each place that's tabbed to" {
  set_time_limit(120s)
  (width, height, tributaries) = each((1366, 650, 4), (844, 390, 2))
  tab = open_tab("/")
  tab.resize(width, height)
  tab.click("Edit")
  for _ in 0..tributaries {
    tab.press_in("Center Meridian", "enter")
    for step in ["Add a place", "Tributary that joins here"] { tab.click(step) }
  }

  for step in ["Center Cotton Flats", "Zoom in", "Zoom in"] { tab.press_in(step, "enter") }
  for name in ["Meridian", "Heron Delta"] {
    tab.click("Downstream to {name}")
    expect is_in_view(tab, named(name))
  }

  tab.focus("Map of the basin")
  for _ in 0..16 + tributaries {
    tab.press("tab")
    expect is_in_view(tab, focused)
  }
}

test "a phone opens on the centered place, among 40 that each flow into the sea" {
  set_time_limit(120s)
  tab = open_with(file_of(mouths(40), []))
  tab.resize(390, 800)
  tab.reload()
  expect is_in_view(tab, pressed)
}

// The chart's cell centers a place without touching the map or the focus.
fn center_from_chart(tab: BrowserTab, name: Str) {
  tab.fire_event(cell(tab, name, "May 2028"), "click")
}

// The tallest and the widest that a basin can be, and one between.
fn shapes() -> List<Basin> {
  var chain = lone_spring()
  for at in 0..39 { chain.add_below(at, steady("Town {at}", :town, 1)) }
  var comb = mouths(6)
  for at in 0..12 { comb.add_below(at, steady("Town {at}", :town, 1)) }
  [mouths(40), chain, comb]
}

const windows: List<(Int, Int)> = [(390, 800), (844, 390), (1366, 650)]

test "whatever the shape, the window and the zoom, the map shows each place that's centered" {
  set_time_limit(5m)
  basin = shapes()[each(0..3)]
  last = basin.places.size - 1
  tab = open_with(file_of(basin, []))
  for (width, height) in windows {
    tab.resize(width, height)
    expect is_in_view(tab, pressed)
    tab.reload()
    expect is_in_view(tab, pressed)
    for zoom in ["Show all", "Zoom in", "Zoom in", "Zoom in"] {
      tab.press_in(zoom, "enter")
      for at in [0, last / 2, last - 1, last] {
        center_from_chart(tab, basin.places[at].name)
        expect is_in_view(tab, pressed)
      }
    }
  }
}

test "a map that's panned away stays there, until the same place is centered again" {
  set_time_limit(120s)
  tab = open_tab("/")
  for _ in 0..3 { tab.press_in("Zoom in", "enter") }
  center_from_chart(tab, "Kestrel Glacier")
  tab.focus("Map of the basin")
  for _ in 0..10 { tab.press("right") }
  for step in ["Next month", "Add a withdrawal here"] { tab.click(step) }
  expect not is_in_view(tab, pressed)
  center_from_chart(tab, "Kestrel Glacier")
  expect is_in_view(tab, pressed)
}

test "each place is in the frame and in the window as it takes the focus, even while Tab is held" {
  set_time_limit(5m)
  (basin, (width, height)) = (shapes()[each(0..3)], windows[each(0..3)])
  tab = open_with(file_of(basin, []))
  tab.resize(width, height)
  for _ in 0..2 { tab.press_in("Zoom in", "enter") }
  window = BoundingBox { x: 0.0, y: 0.0, width: F64(width), height: F64(height) }
  tab.focus("Map of the basin")
  tab.key_down("tab")
  for at in 0..basin.places.size {
    if at > 0 { tab.key_repeat("tab") }
    expect is_in_view(tab, focused) and holds(window, disc(tab, focused))
  }
}

test "a focus that only returns to a place leaves the map where it was panned to" {
  set_time_limit(120s)
  tab = open_tab("/")
  for _ in 0..3 { tab.press_in("Zoom in", "enter") }
  tab.press_in("Map of the basin", "tab")
  expect is_in_view(tab, focused)
  tab.scroll_by("Map of the basin", 900, 0)
  tab.fire_event("Center Kestrel Glacier", "focus")
  expect not is_in_view(tab, focused)
}

test "a drag goes on from where the map was brought to, without a jump" {
  set_time_limit(120s)
  tab = open_with(file_of(mouths(8), []))
  tab.press_in("Zoom in", "enter")
  center_from_chart(tab, "Spring 0")
  expect is_in_view(tab, pressed)
  before = disc(tab, pressed)
  tab.point_at("Map of the basin", 20, 100)
  tab.pointer_down()
  tab.point_at("Map of the basin", 20, 130)
  after = disc(tab, pressed)
  expect (after.x - before.x).abs() < 1.0 and (after.y - before.y - 30.0).abs() < 1.0
}

test "a zoomed map shows each place as it's tabbed to, forward and back" {
  set_time_limit(120s)
  tab = open_tab("/")
  for _ in 0..2 { tab.press_in("Zoom in", "enter") }
  tab.focus("Center Kestrel Glacier")
  for key in ["tab", "shift+tab"] {
    for _ in 1..sample.basin().places.size {
      tab.press(key)
      expect is_in_view(tab, focused)
    }
  }
}

// Heron Delta goes from the coast to the far end of the map, though it's still first in the basin.
test "a phone's map keeps the center in view when its reach is led elsewhere" {
  set_time_limit(120s)
  tab = open_tab("/")
  tab.resize(390, 800)
  tab.reload()
  tab.click("Edit")
  for (name, outlet) in [("Meridian", "The sea"), ("Heron Delta", "Kestrel Glacier")] {
    tab.press_in("Center {name}", "enter")
    tab.type("Flows into", outlet)
    expect is_in_view(tab, named(name))
  }
}

test "an edit that moves nothing leaves the map where it was" {
  set_time_limit(120s)
  tab = open_tab("/")
  tab.resize(390, 800)
  tab.reload()
  tab.click("Edit")
  tab.press_in("Center Meridian", "tab")
  enter(tab, "April", "30")
  wait(1s)
  expect is_in_view(tab, named("Heron Delta"))
}
