// The stamp while the game is on.
import ./art/duchess { Expression, Figure }
import ./art/portrait { Portrait }
import ./art/postmarks { Ink }
import ./art/stamp { Stamp }
import ./attack { Attack }
import ./collector { Applause, Gold }
import ./pointers { Pad }
import ./rules/envelope
import ./rules/frame
import ./session

// This much of the envelope shows around the stamp.
pub const border = 40
pub const width = frame.stamp_width + 2 * border
pub const view_box = "{-border} {-border} {width} {frame.stamp_height + 2 * border}"

live phase = session.journey.phase

live is_under_outline = @phase == :falling
  and session.journey.volley.marks.any(mark => mark.touches(session.journey.head))

live is_in_ink = envelope.is_in_ink(session.journey.letter.postmarks, session.journey.head)
live her_place = "translate({session.head_x} {session.head_y})"

pub live expression = current_expression()

fn current_expression() -> Expression {
  if @phase == :lifting and session.journey.outcome.cost > 0 { return :wincing }
  if @is_under_outline { return :alarmed }
  if @is_in_ink and @phase is :stalking | :falling { return :queasy }
  portrait.expression_of(session.journey.face.mood())
}

// She looks where she's going, and up at anything that's about to come down.
pub live gaze =
  (2 * session.speed_across.sign(), if @phase is :stalking | :falling { -2 } else { 0 })

// The layers are separate pictures, so that the browser needn't repaint the ink when she moves.
pub view Stage() {
  <div
    class="stage"
    class.thump={@phase == :lifting}
    role="img"
    aria-label="The duchess on her stamp"
  >
    <svg viewBox={view_box}><Stamp/></svg>
    <svg viewBox={view_box}>
      <g clip-path="url(#picture)">
        <g transform={@her_place}><Figure lean={2 * session.speed_across}/></g>
      </g>
    </svg>
    <svg viewBox={view_box}><Ink postmarks={session.journey.letter.postmarks}/></svg>
    <svg viewBox={view_box}>
      <g class="head" transform={@her_place}>
        <Portrait face={session.journey.face} expression={@expression} gaze={@gaze}/>
        if @is_under_outline or @is_in_ink { <circle class="peril" r={frame.head_radius}/> }
      </g>
      <Gold/>
      <Attack/>
      // This comes last, so that a rising stamper passes behind it.
      if session.journey.standing == :won and session.applause_left > 0 { <Applause/> }
    </svg>
    <Pad/>
  </div>
}
