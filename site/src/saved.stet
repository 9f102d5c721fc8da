// What the browser remembers between visits.
import json { Json }
import storage
import ./rules/keepsake { Keepsake }

// Browsers have stored `shows_ring` as `shows_refuge`, so here it keeps that name.
data Saved { has_sound: Bool = true, shows_refuge: Bool = true, best_offer: Int = 0 }
Saved is Json

live slot = storage.slot("dodging-the-postmark", Saved {})
live envelope_slot = storage.slot<Keepsake?>("dodging-the-postmark-envelope", none)

pub live has_sound = @slot.value.has_sound
pub live shows_ring = @slot.value.shows_refuge
pub live best_offer = @slot.value.best_offer
pub live last_envelope = @envelope_slot.value

pub fn set_sound(is_on: Bool) { @slot.change(it => it.has_sound = is_on) }
pub fn set_shows_ring(is_on: Bool) { @slot.change(it => it.shows_refuge = is_on) }

pub fn record_offer(crowns: Int) {
  @slot.change(it => it.best_offer = max(it.best_offer, crowns))
}

pub fn keep_envelope(take kept: Keepsake) { @envelope_slot.set(kept) }
