// A few sounds, which are made on the spot from plain tones.
import browser
import storage
import ./turn { Play }

live setting = storage.slot("sound", true)

pub live is_on = @setting.value

pub fn toggle() { @setting.set(not @is_on) }

// A browser allows sound only after a click or a key press, so this is made for the first tone.
var audio: AudioContext? = none

pub fn kick() { tone(170.0, 0.14, slides_to: 50.0) }

pub fn whistle() {
  tone(2_100.0, 0.15)
  tone(2_100.0, 0.6, delay: 0.2)
}

// Good news for the player goes up in pitch, and bad news goes down.
pub fn landing(play: Play) {
  if play.scorer() is some(team) {
    tune(
      if team == :home {
        [392.0, 523.0, 659.0, 784.0, 1_047.0]
      } else {
        [392.0, 370.0, 349.0, 330.0, 262.0]
      }
    )
  } else if play.outcome() is :passed(_) {
    tone(240.0, 0.08, slides_to: 120.0)
  } else {
    tune(if play.turn.team == :away { [440.0, 659.0] } else { [294.0, 208.0] })
  }
}

fn tune(pitches: [F64]) {
  for beat, pitch in pitches { tone(pitch, 0.35, delay: F64(beat) * 0.12) }
}

fn tone(pitch: F64, seconds: F64, delay: F64 = 0.0, slides_to: F64? = none) {
  if not @is_on { return }
  if @audio is none and window.supports("AudioContext") { @audio = AudioContext() }
  context = @audio else return
  start = context.current_time + delay
  oscillator = OscillatorNode(context, type: :triangle)
  oscillator.frequency.set_value_at_time(F32(pitch), start)
  oscillator.frequency.exponential_ramp_to_value_at_time(F32(slides_to else pitch), start + seconds)
  volume = GainNode(context)
  volume.gain.set_value_at_time(0.15, start)
  volume.gain.exponential_ramp_to_value_at_time(0.001, start + seconds)
  oscillator.connect(volume)
  volume.connect(context.destination)
  oscillator.start(start)
  oscillator.stop(start + seconds)
}
