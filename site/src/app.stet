import ./collector { Commission }
import ./ending { Ending }
import ./keyboard
import ./notices { Notices }
import ./panels { InkGauge, Itinerary, Mirror }
import ./pause { Pause }
import ./pointers { MouseWatcher }
import ./rules/game { Game }
import ./session
import ./stage { Stage }
import ./title { Title }

// Only a frame moves the game on, so no handler can get around the limit on what one may play.
claim never uses Game.tick except [session.play_frame]

view Page() {
  <main class="light" on.keydown={keyboard.press(event)} on.keyup={session.release_key(event.code)}>
    match session.screen {
      :title => <Title/>
      :playing => <Desk/>
      :delivered(kept) => <Ending kept={kept}/>
    }
  </main>
}

view Desk() {
  <MouseWatcher class="desk">
    <Itinerary/>
    <div class="blotter">
      <Stage/>
      <Notices/>
    </div>
    <Commission/>
    <Mirror/>
    <InkGauge/>
    <Pause/>
  </MouseWatcher>
}
