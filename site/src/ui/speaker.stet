// Makes the page's sound, out of one sine wave for each note.
import browser
import ../drum/pitch
import ../game/voice { Note }

// Each call replaces whatever was sounding.
pub port Speaker {
  // Sounds the notes together, and lets them die away.
  strike(notes: [Note])

  // Holds the notes softly. If some are being held already, they slide to the new pitches.
  hum(notes: [Note])

  // This is like `hum`, but loud enough to tune by.
  hold(notes: [Note])

  hush()
}

const strike_volume = 0.7
const hum_volume = 0.16
const hold_volume = 0.4

// These are in seconds. Each is the time in which about two thirds of a change happens.
const attack_time = 0.001
const glide_time = 0.02
const thump_time = 0.04
const lowest_ring_time = 0.6

data Wave { oscillator: OscillatorNode, level: GainNode }

var audio: AudioContext? = none
var waves: List<Wave> = []
var is_humming = false

pub data WebAudioSpeaker {}

pub WebAudioSpeaker is Speaker {
  fn strike(self, notes: [Note]) { strike_waves(notes) }
  fn hum(self, notes: [Note]) { hold_waves(notes, hum_volume) }
  fn hold(self, notes: [Note]) { hold_waves(notes, hold_volume) }
  fn hush(self) { fade_out() }
}

fn strike_waves(notes: [Note]) {
  context = wake() else return
  fade_out()
  @waves = notes.map(note => start_wave(context, note))

  // The sound drops quickly just after the blow, and then the higher tones die away sooner.
  now = context.current_time
  for i, wave in @waves {
    peak = strike_volume * notes[i].volume
    ring_time = lowest_ring_time / (1.0 + 0.15 * F64(i))
    wave.level.gain.set_target_at_time(peak, now, attack_time)
    wave.level.gain.set_target_at_time(0.5 * peak, now + 12.0 * attack_time, thump_time)
    wave.level.gain.set_target_at_time(0.0, now + 2.0 * thump_time, ring_time)
    wave.oscillator.stop(now + 9.0 * ring_time)
  }
}

fn hold_waves(notes: [Note], volume: F64) {
  context = wake() else return
  if not @is_humming or @waves.size != notes.size {
    fade_out()
    @waves = notes.map(note => start_wave(context, note))
    @is_humming = true
  }

  now = context.current_time
  for i, wave in @waves {
    wave.oscillator.frequency.set_target_at_time(pitch.hertz(notes[i].pitch), now, glide_time)
    wave.level.gain.set_target_at_time(volume * notes[i].volume, now, glide_time)
  }
}

// A browser allows sound only after a press, so the context is made for the first note.
fn wake() -> AudioContext? {
  if @audio is none and window.supports("AudioContext") { @audio = AudioContext() }
  @audio
}

// A phone keeps the context suspended until a finger is lifted, and suspends it again for a call.
task resume_after_presses {
  loop {
    await Window.wait_for(["pointerup", "keyup"])
    if @audio is some(context) and context.state != :running { resume(context) }
  }
}

action resume(context: AudioContext) {
  overlap if running

  await context.resume() catch _ {}
}

// Stopping a wave all at once would click.
fn fade_out() {
  now = @audio?.current_time else return
  for wave in @waves {
    wave.level.gain.cancel_scheduled_values(now)
    wave.level.gain.set_target_at_time(0.0, now, glide_time)
    wave.oscillator.stop(now + 9.0 * glide_time)
  }

  @waves.clear()
  @is_humming = false
}

fn start_wave(context: AudioContext, note: Note) -> Wave {
  oscillator = OscillatorNode(context, frequency: pitch.hertz(note.pitch))
  level = GainNode(context, gain: 0.0)
  oscillator.connect(level)
  level.connect(context.destination)
  oscillator.start(context.current_time)
  Wave { oscillator, level }
}
