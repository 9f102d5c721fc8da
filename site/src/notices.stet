// The slips of paper that announce each office, and its verdict on the ink.
import ./collector
import ./rules/game { Game }
import ./session
import ./world

pub view Notices() {
  journey = session.journey

  <div class="notices" role="status">
    if journey.phase == :arriving {
      calendar = journey.letter.calendar()
      <p class="notice arrival">
        <span class="heading">
          <b>{world.place(journey.letter.office).title}</b>
          if calendar == :sulk_time { " " <i>"Sulk Time, five days behind"</i> }
        </span>
        <span>"{world.date(journey.letter.day, calendar)} · {journey.quota()}% must be inked"</span>
        <span class="wanted">
          "The collector’s commission: {collector.title(journey.wanted())}"
        </span>
      </p>
    } else if journey.phase == :inspecting {
      <p class="notice verdict" class.short={journey.is_short()}>
        <b>{verdict(journey)}</b>
        <span>"{journey.inked}% inked, and {journey.quota()}% required"</span>
      </p>
    }
  </div>
}

fn verdict(journey: Game) -> Str {
  if not journey.is_short() { return "Passed" }
  if not journey.needs_clerk() { return "“Oh, just send it on.”" }
  match journey.clerk_tries {
    0 => "“I’ll do it myself!”"
    1 => "“Hold still, madam!”"
    else => "“This is my tea break!”"
  }
}
