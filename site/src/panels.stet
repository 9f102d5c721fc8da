// What's on the desk around the stamp.
import ./art/chart { Chart }
import ./art/duchess { Expression, Figure }
import ./art/portrait { Portrait }
import ./art/tools { Clerk, Temper }
import ./remarks
import ./rules/face { Face }
import ./rules/route
import ./session
import ./stage
import ./world { Place }

pub view Itinerary() {
  live letter = session.journey.letter

  <section class="sheet panel itinerary" aria-label="The route">
    <p class="kicker">"Office {@letter.office + 1} of {Place.all.size}"</p>
    <Chart office={@letter.office}/>
    <ol>
      for office, place in Place.all key office {
        <li aria-current={if office == @letter.office { "step" }}>
          <span class="dot" style.background-color={place.ink}></span>
          <span>{place.title}</span>
          if day_at(office) is some(day) {
            <time>{world.date(day, route.calendar_at(office), pattern: "%-d %b")}</time>
          }
        </li>
      }
    </ol>
  </section>
}

fn day_at(office: Int) -> Int? {
  if office == session.journey.letter.office { return session.journey.letter.day }
  session.journey.visits.get(office)?.day
}

pub view Mirror() {
  live poise = session.journey.face.poise

  <section class="sheet panel mirror" aria-label="Her mirror">
    <div class="likeness">
      <Reflection
        face={session.journey.face}
        expression={stage.expression}
        gaze={stage.gaze}
        lean={session.speed_across}
      />
    </div>
    <q>{remarks.latest(session.journey)}</q>
    <div class="reading poise">
      <p>"Poise " <b>{@poise}</b></p>
      <div class="bar"><div class="level" style.width="{@poise}%"></div></div>
    </div>
  </section>
}

pub view Reflection(face: Face, expression: Expression, gaze: (Int, Int) = (0, 0), lean: Int = 0) {
  <svg class="reflection" viewBox="-70 -88 140 164" aria-hidden="true">
    <Figure lean={lean}/>
    <Portrait face={face} expression={expression} gaze={gaze}/>
  </svg>
}

// The gauge is full at this percentage, which is more than any office asks for.
const full_gauge = 60

pub view InkGauge() {
  live inked = session.journey.inked
  live quota = session.journey.quota()

  <section
    class="sheet panel gauge"
    class.enough={not session.journey.is_short()}
    aria-label="The ink"
  >
    <svg viewBox="-60 -62 120 120" aria-hidden="true"><Clerk temper={temper()}/></svg>
    <div class="reading">
      <p>"Stamp inked " <b>"{@inked}%"</b></p>
      <div class="bar">
        <div class="level" style.width="{min(100, @inked * 100 / full_gauge)}%"></div>
        <div class="quota" style.left="{@quota * 100 / full_gauge}%"></div>
      </div>
      <small>"The clerk wants {@quota}%."</small>
    </div>
  </section>
}

fn temper() -> Temper {
  if not session.journey.is_short() { return :dozing }
  if session.journey.is_clerk_here() or session.journey.phase == :inspecting {
    :irate
  } else {
    :suspicious
  }
}
