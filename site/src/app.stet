import ./collector { Commission }
import ./ending { Ending }
import ./notices { Notices }
import ./panels { InkGauge, Itinerary, Mirror }
import ./pause { Pause }
import ./pointers { MouseWatcher }
import ./rules/game { Game }
import ./session
import ./stage { Stage }
import ./steering
import ./title { Title }

// Only a frame moves the game on, so no handler can get around the limit on what one may play.
claim never uses Game.tick except [session.play_frame]

view Page() {
  <main class="light" on.keydown={press(event)} on.keyup={session.release_key(event.code)}>
    match session.screen {
      :title => <Title/>
      :playing => <Desk/>
      :delivered(kept) => <Ending kept={kept}/>
    }
  </main>
}

view Desk() {
  <MouseWatcher class="desk">
    <Itinerary/>
    <div class="blotter">
      <Stage/>
      <Notices/>
    </div>
    <Commission/>
    <Mirror/>
    <InkGauge/>
    <Pause/>
  </MouseWatcher>
}

fn press(event: KeyEvent) {
  if session.screen != :playing or event.ctrl or event.meta or event.alt { return }
  if pause.swallow_repeat(event) { return }
  if pause.is_pause_key(event) {
    event.prevent_default()
    session.pause()
  } else if steering.direction_of(event.code) is not none {
    event.prevent_default()
    session.press_key(event.code)
  }
}
