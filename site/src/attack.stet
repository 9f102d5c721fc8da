// What comes at her in a round: first a shadow, then the outlines, and then the stampers.
import ./art/postmarks { Footprint, placement }
import ./art/tools { Stamper }
import ./rules/frame { Spot }
import ./rules/game
import ./rules/marks { Mark }
import ./saved
import ./session

pub view Attack() {
  match session.journey.phase {
    :stalking => <Stalker/>
    :falling => {
      <Stampers height={falling_height()}/>
      <Outlines/>
    }
    :lifting => <Stampers height={lifting_height()}/>
    else => {}
  }
}

const hovering_height = 130.0

// A stamper drops from out of sight at the last moment, but the clerk holds his just above her.
fn falling_height() -> F64 {
  if session.journey.is_clerk_here() { return min(hovering_height, 35.0 * session.time_left) }
  70.0 * session.time_left
}

// It presses for a few ticks, and then speeds away.
fn lifting_height() -> F64 {
  4.0 * max(0.0, F64(game.lifting_ticks - 5) - session.time_left).powi(2)
}

view Stampers(height: F64) {
  for i, mark in session.journey.volley.marks key i {
    <Stamper mark={mark} height={height} is_held={session.journey.is_clerk_here()}/>
  }
}

// The shadow of the next die closes in on her.
view Stalker() {
  live die = session.journey.dies()[0]
  live remoteness = (session.time_left / F64(session.journey.shadow_ticks)).powi(2)

  <g class="stalker" transform="translate({session.head_x} {session.head_y})">
    <Footprint
      die={@die}
      opacity={0.3 * (1.0 - @remoteness)}
      transform="translate(0 {-160.0 * @remoteness}) rotate({40.0 * @remoteness}) scale({1.0 + 1.5 * @remoteness})"
    />
    if session.journey.is_clerk_here() {
      <Stamper
        mark={Mark { die: @die, x: 0, y: 0 }}
        height={hovering_height + 500.0 * @remoteness}
        is_held={true}
      />
    }
  </g>
}

// Each outline fills from its middle, and the mark lands when it's full.
view Outlines() {
  volley = session.journey.volley
  progress = 1.0 - F64(session.journey.ticks_left) / F64(volley.warning)

  if saved.shows_ring { <Ring at={volley.ring}/> }
  <g>
    for i, mark in volley.marks key i {
      <g class="outline" transform={placement(mark)}>
        <Footprint die={mark.die} class="halo"/>
        <Footprint die={mark.die} class="edge"/>
        <Footprint die={mark.die} class="filling" transform="scale({progress})"/>
      </g>
    }
  </g>
}

// A short dodge puts the ring over her pale wig, and a long one over ink. So it's bright, with a
// dark edge.
view Ring(at: Spot) {
  <circle class="ring-edge" cx={at.x} cy={at.y} r={frame.head_radius + 5}/>
  <circle class="ring" cx={at.x} cy={at.y} r={frame.head_radius + 5}/>
}
