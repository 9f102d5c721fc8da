// The pause button, and the options behind it.
import icons { Icon }
import unicode
import widgets/dialog
import widgets/shortcuts
import ./saved
import ./session

pub view Pause() {
  <div class="pause">
    <button on.click={session.pause()}><Icon name={icons.pause}/>"Pause"</button>
    <p>
      "Lure the shadow onto fresh paper, and then get her face clear of the red outline and the ink."
    </p>
  </div>
  if session.is_paused { <Options/> }
}

// A layout in another alphabet has no p, so the key in P's usual place stands in for it.
pub fn is_pause_key(event: KeyEvent) -> Bool {
  if event.ctrl or event.alt or event.meta { return false }
  shortcuts.keys_of(event) is some("p" | "shift+p" | "escape")
    or event.code == "KeyP" and has_other_alphabet(event.key)
}

fn has_other_alphabet(typed: Str) -> Bool {
  for c in typed.chars {
    if unicode.is_letter(c) and unicode.script(c) is not :latin | :common { return true }
  }

  false
}

// Escape and Enter can each both begin a pause and end one, so their repeats would flick it on and
// off. This returns true if the event was one of those.
pub fn swallow_repeat(event: KeyEvent) -> Bool {
  is_unwanted = event.repeat and event.key is "Escape" | "Enter"
  if is_unwanted { event.prevent_default() }
  is_unwanted
}

view Options() {
  <dialog.Dialog
    aria-label="Paused"
    on.close={session.resume()}
    on.keydown={_ = swallow_repeat(event)}
  >
    <div class="stack">
      <h2>"Her Grace is powdering her nose"</h2>
      <label>
        <input
          type="checkbox"
          role="switch"
          checked={saved.has_sound}
          on.change={saved.set_sound(checked)}
        />
        "Sound"
      </label>
      <label>
        <input
          type="checkbox"
          role="switch"
          checked={saved.shows_refuge}
          on.change={saved.set_shows_refuge(checked)}
        />
        "Ring a safe spot in green"
      </label>
      <div class="row">
        <button class="primary" autofocus on.click={session.resume()}>"Carry on"</button>
        <button on.click={session.start()}>"Start again"</button>
      </div>
    </div>
  </dialog.Dialog>
}
