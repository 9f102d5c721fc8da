// The collector's note, which says what he wants here and how that turned out, and his gold.
import ./art/gold { Seal, Sparks, Target, Wreath }
import ./rules/appraisal
import ./rules/commission { Kind, Standing }
import ./session

pub view Commission() {
  live kind = session.journey.wanted()
  live standing = session.journey.standing

  <section
    class="sheet commission"
    class.won={@standing == :won}
    class.over={@standing is :missed | :withdrawn}
    aria-label="The commission"
  >
    if @standing == :won {
      <svg viewBox="-23 -23 46 46" aria-hidden="true"><Seal/></svg>
    }
    <p role="status">
      <b>"{title(@kind)}{ending(@standing)}"</b>
      " "
      <span>{advice(@kind, @standing)}</span>
    </p>
  </section>
}

pub table title(kind: Kind) -> Str {
  :bulls_eye   => "Bull’s-eye"
  :pose        => "Pose"
  :obliterator => "Obliterator"
}

table ending(standing: Standing) -> Str {
  :won       => " won!"
  :missed    => " missed."
  :withdrawn => " withdrawn."
  else       => ":"
}

fn advice(kind: Kind, standing: Standing) -> Text {
  match (standing, kind) {
    (:won, _) => "The collector adds {appraisal.commission_fee} crowns."
    (:missed, _) => "That costs her nothing."
    (:withdrawn, _) => "There was no fair place for the gold."
    (_, :bulls_eye) => "Lure the date circle onto the gold target, then dodge."
    (_, :pose) => "Have her face in the gold wreath at the first thump."
    (_, :obliterator) => "Waste ink so the clerk returns, then dodge his first try."
  }
}

pub view Gold() {
  match session.journey.standing {
    :target(at) => <g class="gold" transform="translate({at.x} {at.y})"><Target/></g>
    :wreath(at) => <g class="gold" transform="translate({at.x} {at.y})"><Wreath/></g>
    else => {}
  }
}

// Sparks burst from her face, and fade.
pub view Applause() {
  live to_go = F64(session.applause_left) / F64(session.applause_ticks)
  live spread = 1.0 - @to_go * @to_go

  <g
    class="applause"
    transform="translate({session.head_x} {session.head_y})"
    opacity={min(1.0, 3.0 * @to_go)}
  >
    <g transform="scale({0.6 + 0.9 * @spread}) rotate({25.0 * @spread})"><Sparks/></g>
    <text class="fee" y={-50.0 - 30.0 * @spread}>"+{appraisal.commission_fee}"</text>
  </g>
}
