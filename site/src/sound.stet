// A few synthesized noises, one for each turn that the game takes.
import browser
import ./rules/game { Game }
import ./saved

var audio: AudioContext? = none

// A browser only allows sound after a click or a key press, so this is called from one.
pub fn wake() {
  if @audio is none and saved.has_sound and window.supports("AudioContext") {
    @audio = AudioContext()
  }
}

// Plays the noise for the phase that has just begun.
pub fn announce(journey: Game) {
  match journey.phase {
    :arriving => tune([392.0, 523.3, 659.3])
    :stalking => return
    :falling => tone(500.0, 900.0, 0.09, loudness: 0.08)
    :lifting => {
      tone(190.0, 35.0, 0.22, loudness: 0.6)
      if journey.outcome.cost > 0 { tone(800.0, 1500.0, 0.3, delay: 0.08) }
      if journey.outcome == :close_shave { tone(1568.0, 1568.0, 0.25, delay: 0.1, loudness: 0.05) }
    }
    :inspecting if journey.is_short() => tune([196.0, 185.0, 138.6])
    :inspecting => tune([784.0, 1046.5])
    :delivered => tune([523.3, 659.3, 784.0, 659.3, 1046.5])
  }
}

// This follows the thump that wins a commission.
pub fn fanfare() { tune([784.0, 1046.5, 1318.5, 1568.0, 2093.0], delay: 0.15) }

fn tune(pitches: [F64], delay: F64 = 0.0) {
  for i, pitch in pitches { tone(pitch, pitch, 0.35, delay: delay + 0.13 * F64(i)) }
}

// The pitch glides between two frequencies as the note dies away.
fn tone(from: F64, to: F64, seconds: F64, delay: F64 = 0.0, loudness: F64 = 0.14) {
  if not saved.has_sound { return }
  context = @audio else return
  start = context.current_time + delay
  voice = OscillatorNode(context, type: :triangle)
  voice.frequency.set_value_at_time(from, start)
  voice.frequency.exponential_ramp_to_value_at_time(to, start + seconds)
  volume = GainNode(context)
  volume.gain.set_value_at_time(loudness, start)
  volume.gain.exponential_ramp_to_value_at_time(0.001, start + seconds)
  voice.connect(volume)
  volume.connect(context.destination)
  voice.start(start)
  voice.stop(start + seconds)
}
