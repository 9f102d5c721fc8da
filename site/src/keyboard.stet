// What a key does when it goes down.
import unicode
import widgets/shortcuts
import ./session
import ./steering

pub fn press(event: KeyEvent) {
  if session.screen != :playing { return }
  meaning = meaning_of(event) else return
  event.prevent_default()
  match meaning {
    :pause => session.pause()
    :steer => session.press_key(event.code)
    :unwanted_repeat => {}
  }
}

type Meaning = pause | steer | unwanted_repeat

// This is none for a key that's left to the browser, as any is with Ctrl, Alt or Command.
fn meaning_of(event: KeyEvent) -> Meaning? {
  if event.ctrl or event.alt or event.meta { return none }
  if is_unwanted_repeat(event) { return :unwanted_repeat }
  if is_pause_key(event) { return :pause }
  if steering.direction_of(event.code) is not none { return :steer }
  none
}

// Escape and Enter can each both begin a pause and end one, so their repeats would flick it on and
// off.
pub fn is_unwanted_repeat(event: KeyEvent) -> Bool {
  event.repeat and event.key is "Escape" | "Enter"
}

// A layout in another alphabet has no p, so the key in P's usual place stands in for it.
fn is_pause_key(event: KeyEvent) -> Bool {
  shortcuts.keys_of(event) is some("p" | "shift+p" | "escape")
    or event.code == "KeyP" and has_other_alphabet(event.key)
}

fn has_other_alphabet(typed: Str) -> Bool {
  for c in typed.chars {
    if unicode.is_letter(c) and unicode.script(c) is not :latin | :common { return true }
  }

  false
}
