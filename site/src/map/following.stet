// The map's frame, which zooms and pans, and follows whichever place is centered or tabbed to. A
// place is in view when all of its disc is in the frame, and clear of the zoom buttons. That also
// rests on the rules in following.css.
import browser
import page
import extra/gestures { Motion }
import extra/zoomable { Zoom, Zoomable }
import extra/zoomable/zoom { Extent }
import ../state/center
import ./layout { Layout }

// The whole basin is too small to read on a phone.
var zoom = Zoom(scale: if Window.size().0 < 700 { 2.6 } else { 1.0 })

pub view Frame(layout: Layout, children: view()) {
  task follow_center {
    restart on center.at, center.times_centered, layout

    await next_draw()
    bring_into_view(layout, center.at)
  }

  <div id="map-frame" class="frame" style.--shape={layout.width / layout.height}>
    <Zoomable label="Map of the basin" zoom={edit @zoom} fills={true}>children()</Zoomable>
  </div>
}

// The place at `at` has taken the focus.
pub fn follow_focus(layout: Layout, at: Int, focus: BasicEvent) {
  if not is_from_keyboard(focus) { return }
  bring_into_view(layout, at)
  Window.scroll_into_view("map-frame")
}

// This leaves out the focus that a press gives, or the map would move from under the pointer. It
// also leaves out the focus that returns with the window, which comes from no other element.
fn is_from_keyboard(focus: BasicEvent) -> Bool {
  page.exists(".marker:focus-visible")
    and browser.event_of(focus.handle)?.as<FocusEvent>()?.related_target is not none
}

fn bring_into_view(layout: Layout, at: Int) {
  if @zoom.scale == 1.0 { return }
  frame = page.rect("#map-frame") else return
  picture = page.rect("#map-frame .zoomable-fit") else return
  point = layout.points[at]
  @zoom = Zoom(scale: @zoom.scale, x: point.x / layout.width, y: point.y / layout.height)

  // A motion of nothing stops at the edges as a drag does, so the next drag won't jump.
  (across, down) = (Extent(frame.width, picture.width), Extent(frame.height, picture.height))
  @zoom.follow(Motion { x: 0.0, y: 0.0 }, across, down, @zoom.scale)
}
