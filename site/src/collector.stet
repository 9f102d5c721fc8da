// The collector's note, which says what he wants here and how that turned out, and his gold.
import ./art/gold { Target, Wreath }
import ./rules/appraisal
import ./rules/commission { Kind, Standing }
import ./session

pub view Commission() {
  live kind = session.journey.wanted()
  live standing = session.journey.standing

  <section
    class="sheet commission"
    class.won={@standing == :won}
    class.over={@standing is :missed | :withdrawn}
    aria-label="The commission"
  >
    <p role="status">
      <b>"{title(@kind)}{ending(@standing)}"</b>
      " "
      <span>{advice(@kind, @standing)}</span>
    </p>
  </section>
}

pub table title(kind: Kind) -> Str {
  :bulls_eye   => "Bull’s-eye"
  :pose        => "Pose"
  :obliterator => "Obliterator"
}

table ending(standing: Standing) -> Str {
  :won       => " won!"
  :missed    => " missed."
  :withdrawn => " withdrawn."
  else       => ":"
}

fn advice(kind: Kind, standing: Standing) -> Text {
  match (standing, kind) {
    (:won, _) => "The collector adds {appraisal.commission_fee} crowns."
    (:missed, _) => "That costs her nothing."
    (:withdrawn, _) => "There was no fair place for the gold."
    (_, :bulls_eye) => "Lure the date circle onto the gold target, then dodge."
    (_, :pose) => "Have her face in the gold wreath at the first thump."
    (_, :obliterator) => "Waste ink so the clerk returns, then dodge his first try."
  }
}

pub view Gold() {
  match session.journey.standing {
    :target(at) => <g class="gold" transform="translate({at.x} {at.y})"><Target/></g>
    :wreath(at) => <g class="gold" transform="translate({at.x} {at.y})"><Wreath/></g>
    else => {}
  }
}
