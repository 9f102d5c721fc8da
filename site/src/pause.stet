// The pause button, and the options behind it.
import icons { Icon }
import widgets/dialog
import ./keyboard
import ./saved
import ./session

pub view Pause() {
  <div class="pause">
    <button on.click={session.pause()}><Icon name={icons.pause}/>"Pause"</button>
    <p>
      "Lure the shadow onto fresh paper, and then get her face clear of the red outline and the ink."
    </p>
  </div>
  if session.is_paused { <Options/> }
}

view Options() {
  <dialog.Dialog
    aria-label="Paused"
    on.close={session.resume()}
    on.keydown={if keyboard.is_unwanted_repeat(event) { event.prevent_default() }}
  >
    <div class="stack">
      <h2>"Her Grace is powdering her nose"</h2>
      <label>
        <input
          type="checkbox"
          role="switch"
          checked={saved.has_sound}
          on.change={saved.set_sound(checked)}
        />
        "Sound"
      </label>
      <label>
        <input
          type="checkbox"
          role="switch"
          checked={saved.shows_ring}
          on.change={saved.set_shows_ring(checked)}
        />
        "Ring a safe spot in green"
      </label>
      <div class="row">
        <button class="primary" autofocus on.click={session.resume()}>"Carry on"</button>
        <button on.click={session.start()}>"Start again"</button>
      </div>
    </div>
  </dialog.Dialog>
}
