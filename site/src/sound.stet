// The sounds: a note for each tap, a groan as the pole bends, and the judge's verdict.
import browser
import storage
import ./game
import ./rules/approach { plant_mark }
import ./rules/prompts

live setting = storage.slot("vault-muted", false)
pub live is_muted = @setting.value

pub fn toggle() { @setting.set(not @is_muted) }

// A browser allows sound only after a click or a key press, so this is made for the first note.
var audio: AudioContext? = none

// Good taps climb a major scale, in hertz.
const scale: List<F64> = [392.0, 440.0, 493.9, 523.3, 587.3, 659.3, 784.0]

live is_live = game.mode == :vaulting
live latest_tap = game.shown.approach.taps.find_last_where(tap => tap is not none)
live prompt = prompts.prompt(game.shown)

task sound_taps {
  run while @is_live
  restart on @latest_tap

  // A retry starts in mid-run, after some taps that she hasn't seen.
  if game.retry?.start_tick == game.shown.ticks { return }
  mark = @latest_tap else return
  if game.shown.approach.taps[mark]?.is_good() != true { return play(150.0, 110.0, 0.12) }
  play(scale[mark], scale[mark], if mark == plant_mark { 0.4 } else { 0.16 })
}

task sound_stages {
  run while @is_live
  restart on @prompt

  match @prompt {
    :hang => play(190.0, 70.0, 1.4)
    :ride => play(110.0, 440.0, 1.0)
    :cleared => for i, pitch in [523.3, 659.3, 784.0, 1046.5] {
      play(pitch, pitch, 0.7, delay: F64(i) * 0.09)
    }
    :missed => play(220.0, 120.0, 0.5)
    else => {}
  }
}

fn play(from: F64, to: F64, seconds: F64, delay: F64 = 0.0) {
  if not @is_muted { Speaker.play(from, to, seconds, delay) }
}

// It's a port so that a test can listen.
pub port Speaker {
  // A tone that slides from one pitch to another as it fades.
  play(from: F64, to: F64, seconds: F64, delay: F64)
}

pub data BrowserSpeaker {}

pub BrowserSpeaker is Speaker {
  fn play(self, from: F64, to: F64, seconds: F64, delay: F64) {
    if sound.audio is none and window.supports("AudioContext") { sound.audio = AudioContext() }
    context = sound.audio else return
    start = context.current_time + delay
    tone = OscillatorNode(context, type: :triangle)
    tone.frequency.set_value_at_time(from, start)
    tone.frequency.exponential_ramp_to_value_at_time(to, start + seconds)
    volume = GainNode(context)
    volume.gain.set_value_at_time(0.18, start)
    volume.gain.exponential_ramp_to_value_at_time(0.002, start + seconds)
    tone.connect(volume)
    volume.connect(context.destination)
    tone.start(start)
    tone.stop(start + seconds)
  }
}
