import ./notices { Notices }
import ./panels { InkGauge, Itinerary, Mirror }
import ./session
import ./stage { Stage }
import ./steering
import ./title { Title }

view Page() {
  <main class="light" on.keydown={press(event)} on.keyup={session.release_key(event.code)}>
    match session.screen {
      :title | :delivered => <Title/>
      :playing => <Desk/>
    }
  </main>
}

view Desk() {
  <div class="desk">
    <Itinerary/>
    <div class="blotter">
      <Stage/>
      <Notices/>
    </div>
    <Mirror/>
    <InkGauge/>
  </div>
}

fn press(event: KeyEvent) {
  if session.screen != :playing or event.ctrl or event.meta or event.alt { return }
  if steering.direction_of(event.code) is none { return }
  event.prevent_default()
  session.press_key(event.code)
}
