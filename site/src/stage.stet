// The stamp while the game is on.
import page
import ./art/duchess { Expression, Figure }
import ./art/portrait { Portrait }
import ./art/postmarks { Ink }
import ./art/stamp { Stamp }
import ./attack { Attack }
import ./collector { Applause, Gold }
import ./rules/envelope
import ./rules/frame
import ./session

// This much of the envelope shows around the stamp.
const border = 40
const width = frame.stamp_width + 2 * border
pub const view_box = "{-border} {-border} {width} {frame.stamp_height + 2 * border}"

live phase = session.journey.phase

live is_under_outline = @phase == :falling
  and session.journey.volley.marks.any(mark => mark.touches(session.journey.head))

live is_in_ink = envelope.is_in_ink(session.journey.letter.postmarks, session.journey.head)
live her_place = "translate({session.head_x} {session.head_y})"

pub live expression = current_expression()

fn current_expression() -> Expression {
  if @phase == :lifting and session.journey.outcome.cost > 0 { return :wincing }
  if @is_under_outline { return :alarmed }
  if @is_in_ink and @phase is :stalking | :falling { return :queasy }
  portrait.expression_of(session.journey.face.mood())
}

// She looks where she's going, and up at anything that's about to come down.
pub live gaze =
  (2 * session.speed_across.sign(), if @phase is :stalking | :falling { -2 } else { 0 })

// The layers are separate pictures, so that the browser needn't repaint the ink when she moves.
pub view Stage() {
  <div
    class="stage"
    class.thump={@phase == :lifting}
    role="img"
    aria-label="The duchess on her stamp"
  >
    <svg viewBox={view_box}><Stamp/></svg>
    <svg viewBox={view_box}>
      <g clip-path="url(#picture)">
        <g transform={@her_place}><Figure lean={2 * session.speed_across}/></g>
      </g>
    </svg>
    <svg viewBox={view_box}><Ink postmarks={session.journey.letter.postmarks}/></svg>
    <svg viewBox={view_box}>
      <g class="head" transform={@her_place}>
        <Portrait face={session.journey.face} expression={@expression} gaze={@gaze}/>
        if @is_under_outline or @is_in_ink { <circle class="peril" r={frame.head_radius}/> }
      </g>
      <Gold/>
      <Attack/>
      // This comes last, so that a rising stamper passes behind it.
      if session.journey.standing == :won and session.applause_left > 0 { <Applause/> }
    </svg>
    <PointerPad/>
  </div>
}

// She goes to the mouse. A finger would hide her face, so it drags her from wherever it lands.
view PointerPad() {
  // This is where each finger that's down was last seen.
  var fingers = Map<Int, (F64, F64)>()

  // This is where in the window the mouse was last seen, if that was over the paper.
  var mouse: (F64, F64)? = none

  // Its first move off the paper counts too. With a button down, the pad hears later ones as well.
  fn follow_mouse(event: PointerEvent) {
    is_over = is_on_paper(event)
    (x, y) = on_stamp(event)
    if is_over or @mouse is not none { session.point_at(x, y) }
    @mouse = if is_over { in_window(event) } else { none }
  }

  // It also leaves without being flicked, if a thump shakes the paper or a pause covers it.
  fn see_mouse_off(event: PointerEvent) {
    if @mouse is some(last) and last != in_window(event) and not session.is_paused {
      follow_mouse(event)
    }

    @mouse = none
  }

  fn follow(event: PointerEvent) {
    if not event.touch { return follow_mouse(event) }
    (x, y) = on_stamp(event)
    if @fingers.get(event.id) is some(last) { session.drag_by(x - last.0, y - last.1) }
    @fingers[event.id] = (x, y)
  }

  fn let_go(event: PointerEvent) { _ = @fingers.swap_remove(event.id) }

  <div
    class="pad"
    on.pointerdown={
      let_go(event)
      follow(event)
    }
    on.pointerenter={if not event.touch { @mouse = in_window(event) }}
    on.pointermove={follow(event)}
    on.pointerleave={if not event.touch { see_mouse_off(event) }}
    on.pointerup={let_go(event)}
    on.pointercancel={let_go(event)}
  ></div>
}

// This is where in the window the mouse was last seen while it steered, on the paper or off it.
var last_mouse: (F64, F64)? = none

// A pause's dialog covers the pad, so the desk watches the mouse for it. The browser also reports a
// resting mouse when something moves under it, and that mustn't count.
pub fn watch_mouse(event: PointerEvent) {
  if event.touch or not session.follows_mouse or @last_mouse == in_window(event) { return }
  @last_mouse = in_window(event)
  if not session.is_paused { return }

  pad = page.rect(".pad") else panic("the desk has no pad")
  on_pad = PointerEvent {
    x: event.client_x - pad.x,
    y: event.client_y - pad.y,
    width: pad.width,
    height: pad.height,
  }

  session.move_mouse_in_pause(if is_on_paper(on_pad) { on_stamp(on_pad) } else { none })
}

fn is_on_paper(event: PointerEvent) -> Bool {
  0.0 <= event.x < event.width and 0.0 <= event.y < event.height
}

fn in_window(event: PointerEvent) -> (F64, F64) { (event.client_x, event.client_y) }

// This is in whole units, so that the steps of a slow drag add up with nothing lost to rounding.
fn on_stamp(event: PointerEvent) -> (F64, F64) {
  scale = F64(width) / event.width
  ((event.x * scale).round() - F64(border), (event.y * scale).round() - F64(border))
}
