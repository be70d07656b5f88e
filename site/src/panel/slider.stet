// A slider that a finger can scroll the page from. The browser's own moves as soon as a finger
// lands on it, before it's known whether that's a tap, a drag or a scroll.
//
// It only sends each number that's meant, and says when it's let go. What that makes a step to undo
// is up to state/history.stet.

type Finger =
  | away
  // The number under it waits for it to lift, or to move along the slider.
  | landed(under: Int?)
  | dragging(from: Int)
  | scrolling

pub view Slider(number: Int, on.slide: Int, on.let_go, ...input) {
  var finger = Finger.away

  fn move_to(next: Int) {
    match @finger {
      :away | :dragging(_) => on.slide(next)
      :landed(none) => @finger = :landed(next)
      :landed(some(_)) => {
        @finger = :dragging(number)
        on.slide(next)
      }
      :scrolling => {}
    }
  }

  fn lift() {
    if @finger is :landed(some(tapped)) { on.slide(tapped) }
    @finger = :away
    on.let_go()
  }

  // A slanting swipe may begin as a drag, and it goes on moving the slider while it scrolls.
  fn give_way_to_scroll() {
    if @finger is :dragging(from) { on.slide(from) }
    @finger = :scrolling
    on.let_go()
  }

  <input
    type="range"
    value={number}
    on.pointerdown={@finger = if event.touch or event.pen { :landed(none) } else { :away }}
    on.input={move_to(value)}
    on.change={on.let_go()}
    on.pointerup={lift()}
    on.pointercancel={if @finger != :away { give_way_to_scroll() }}
    on.touchend={@finger = :away}
    on.touchcancel={@finger = :away}
    ...
  />
}
