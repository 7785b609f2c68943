// Decides what's heard, and when.
import ../drum/point { Point }
import ../game/voice { Singer }
import ./session
import ./speaker { Speaker }

const chord_time = 1300ms
const tone_time = 650ms

// `tone` is none if they're all sounding together.
pub data Sound { singer: Singer, tone: Int?, strengths: List<F64> }

pub var is_muted = false
pub var sounding: Sound? = none

live tone_count = session.readings.size

// The board shows whatever the player's drum is sounding, and otherwise the tone that they chose.
var chosen_tone = 1
pub live watched = min(@chosen_tone, @tone_count - 1)

pub live shown_strengths = match @sounding {
  some(sound) if sound.singer == :yours => sound.strengths
  else => voice.one_tone(@tone_count, @watched)
}

pub fn is_sounding(singer: Singer, tone: Int) -> Bool {
  @sounding is some(sound) and sound.singer == singer and (sound.tone else tone) == tone
}

pub fn toggle_mute() {
  @is_muted = not @is_muted
  Speaker.hush()
}

// Strikes a drum, and then plays its tones one at a time.
pub fn recite(singer: Singer) {
  play([together(singer)] + List.filled_by(@tone_count, tone => alone(singer, tone)))
}

pub fn compare() { play([together(:yours), together(:mystery)]) }

pub fn play_tone(singer: Singer, tone: Int) {
  if singer == :yours { @chosen_tone = tone }
  play([alone(singer, tone)])
}

pub fn tap(spot: Point) {
  play([
    Sound { singer: :yours, tone: none, strengths: voice.tap(@tone_count, session.drum, spot) },
  ])
}

fn together(singer: Singer) -> Sound {
  Sound { singer, tone: none, strengths: voice.even_strike(@tone_count) }
}

fn alone(singer: Singer, tone: Int) -> Sound {
  Sound { singer, tone, strengths: voice.one_tone(@tone_count, tone) }
}

action play(sounds: List<Sound>) {
  restart if running

  for sound in sounds {
    @sounding = sound
    if not @is_muted {
      Speaker.strike(voice.chord(session.readings, sound.singer, sound.strengths))
    }

    await sleep(if sound.tone is none { chord_time } else { tone_time })
  }

  @sounding = none
}

live is_being_shaped = session.bench.gesture is :tugging(_, _, _) | :sizing
var followed_puzzle = ""

// A change to the drum cuts off whatever was sounding, so an old outline is never heard. The drum
// hums while it's being shaped, and rings once when it has its new shape.
task follow_drum {
  restart on session.readings, @is_being_shaped

  play.stop()
  @sounding = none
  if @followed_puzzle != session.puzzle.name {
    @followed_puzzle = session.puzzle.name
    Speaker.hush()
  } else if not @is_being_shaped {
    play([together(:yours)])
  } else if not @is_muted {
    Speaker.hum(voice.chord(session.readings, :yours, voice.even_strike(@tone_count)))
  }
}
