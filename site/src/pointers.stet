// Where the mouse and a finger send her, in play and after a pause.
import page
import ./session
import ./stage

type Point = (F64, F64)

// This is all that's remembered of the mouse.
data Mouse {
  // This is where in the window it was last seen.
  seen_at: Point? = none,
  was_on_paper: Bool = false,
  // This is where on the stamp its last move of this pause ended, if that was over the paper.
  moved_in_pause_to: Point? = none,
}

var mouse = Mouse {}

// After a pause she goes on to wherever the mouse or a finger was sending her. But if that was the
// mouse, and it has since moved to somewhere over the paper, she heads there instead.
pub fn resume() {
  (x, y) = @mouse.moved_in_pause_to.take() else return
  if session.follows_mouse { session.point_at(x, y) }
}

// This goes around the pad, and the pause's dialog that covers it, so it sees the mouse over both.
pub view MouseWatcher(children: view(), ...div) {
  <div
    ...
    on.pointerenter={note_move(event)}
    on.pointermove={note_move(event)}
    on.pointerleave={note_move(event)}
  >
    children()
  </div>
}

fn note_move(event: PointerEvent) {
  if event.touch or not has_moved(event) { return }
  @mouse.seen_at = (event.client_x, event.client_y)
  if not session.is_paused { return }

  place = find_on_pad(event)
  @mouse.moved_in_pause_to = if place.is_on_paper() { place.on_stamp() } else { none }
}

// The browser also reports a resting mouse when something moves under it, as when a thump shakes
// the paper. The pad hears each move before the watcher does, so both can ask this.
fn has_moved(event: PointerEvent) -> Bool { @mouse.seen_at != (event.client_x, event.client_y) }

// The pad covers the stamp and the paper around it. She goes to the mouse. A finger would hide her
// face, so it drags her from wherever it lands.
pub view Pad() {
  // This is where on the stamp each finger that's down was last seen.
  var fingers = Map<Int, Point>()

  fn follow(event: PointerEvent) {
    if not event.touch { return follow_mouse(event) }
    (x, y) = heard_on_pad(event).on_stamp()
    if @fingers.get(event.id) is some(last) { session.drag_by(x - last.0, y - last.1) }
    @fingers[event.id] = (x, y)
  }

  fn let_go(event: PointerEvent) { _ = @fingers.swap_remove(event.id) }

  <div
    class="pad"
    on.pointerdown={
      let_go(event)
      follow(event)
    }
    on.pointerenter={if not event.touch { @mouse.was_on_paper = true }}
    on.pointermove={follow(event)}
    on.pointerleave={if not event.touch { see_mouse_off(event) }}
    on.pointerup={let_go(event)}
    on.pointercancel={let_go(event)}
  ></div>
}

// Its first move off the paper counts too. With a button down, the pad hears later ones as well.
fn follow_mouse(event: PointerEvent) {
  place = heard_on_pad(event)
  (x, y) = place.on_stamp()
  if place.is_on_paper() or @mouse.was_on_paper { session.point_at(x, y) }
  @mouse.was_on_paper = place.is_on_paper()
}

fn see_mouse_off(event: PointerEvent) {
  if @mouse.was_on_paper and has_moved(event) { follow_mouse(event) }
  @mouse.was_on_paper = false
}

// Where a pointer is from the pad's top left corner, and how large the pad is, all in pixels.
data PadPlace { x: F64, y: F64, width: F64, height: F64 }

// The pad's own events are measured from it already.
fn heard_on_pad(event: PointerEvent) -> PadPlace {
  PadPlace { x: event.x, y: event.y, width: event.width, height: event.height }
}

fn find_on_pad(event: PointerEvent) -> PadPlace {
  pad = page.rect(".pad") else panic("the desk has no pad")
  (x, y) = (event.client_x - pad.x, event.client_y - pad.y)
  PadPlace { x, y, width: pad.width, height: pad.height }
}

fn PadPlace.is_on_paper(self) -> Bool { 0.0 <= @x < @width and 0.0 <= @y < @height }

// This is in whole units, so that the steps of a slow drag add up with nothing lost to rounding.
fn PadPlace.on_stamp(self) -> Point {
  scale = F64(stage.width) / @width
  ((@x * scale).round() - F64(stage.border), (@y * scale).round() - F64(stage.border))
}
