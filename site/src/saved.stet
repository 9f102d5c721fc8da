// What the browser remembers between visits.
import json { Json }
import storage

data Saved { has_sound: Bool = true, shows_refuge: Bool = true }
Saved is Json

live slot = storage.slot("dodging-the-postmark", Saved {})

pub live has_sound = @slot.value.has_sound
pub live shows_refuge = @slot.value.shows_refuge

pub fn set_sound(is_on: Bool) { @slot.change(it => it.has_sound = is_on) }
pub fn set_shows_refuge(is_on: Bool) { @slot.change(it => it.shows_refuge = is_on) }
