// Decides what's heard, and when.
import ../drum/point { Point }
import ../game/score { Reading }
import ../game/voice { Note, Singer }
import ./session
import ./speaker { Speaker }
import ./winning

const chord_time = 1300ms
const tone_time = 650ms

// `tone` is none if they're all sounding together.
pub data Sound { singer: Singer, tone: Int?, strengths: List<F64> }

pub var is_muted = false
pub var sounding: Sound? = none

// The tone that's being held Together with the mystery's.
pub var paired_tone: Int? = none

// The drum has just come from storage, and not from the player's hand.
var is_newly_loaded = false

live tone_count = session.readings.size

// The board shows whatever the player's drum is sounding, and otherwise the tone that they chose.
var chosen_tone = 1
pub live watched = min(@chosen_tone, @tone_count - 1)

pub live shown_strengths = match @sounding {
  some(sound) if sound.singer == :yours => sound.strengths
  else => voice.one_tone(@tone_count, @watched)
}

pub fn is_sounding(singer: Singer, tone: Int) -> Bool {
  @sounding is some(sound) and sound.singer == singer and (sound.tone else tone) == tone
}

pub fn toggle_mute() {
  @is_muted = not @is_muted
  Speaker.hush()
  sound_pair()
}

pub fn toggle_pair(tone: Int) {
  if @paired_tone == tone { return unpair() }
  @chosen_tone = tone
  @paired_tone = tone
}

fn unpair() { @paired_tone = none }

// Strikes a drum, and then plays its tones one at a time.
pub fn recite(singer: Singer) {
  play([all_at_once(singer)] + List.filled_by(@tone_count, tone => alone(singer, tone)))
}

pub fn compare() { play([all_at_once(:yours), all_at_once(:mystery)]) }

pub fn play_tone(singer: Singer, tone: Int) {
  if singer == :yours { @chosen_tone = tone }
  play([alone(singer, tone)])
}

pub fn tap(spot: Point) {
  play([
    Sound { singer: :yours, tone: none, strengths: voice.tap(@tone_count, session.drum, spot) },
  ])
}

fn all_at_once(singer: Singer) -> Sound {
  Sound { singer, tone: none, strengths: voice.even_strike(@tone_count) }
}

fn alone(singer: Singer, tone: Int) -> Sound {
  Sound { singer, tone, strengths: voice.one_tone(@tone_count, tone) }
}

spec fn are_scored(notes: [Note], readings: [Reading], singer: Singer) -> Bool {
  notes.map(note => note.pitch)
    == readings.map(reading => if singer == :yours { reading.pitch } else { reading.wanted })
}

// The speaker gets exactly the pitches that are being scored at that moment.
pub fn sound_chord(sound: Sound, is_held: Bool = false) {
  claim before Speaker.strike(notes) { are_scored(notes, session.readings, sound.singer) }
  claim before Speaker.hum(notes) { are_scored(notes, session.readings, sound.singer) }

  if @is_muted { return }
  chord = voice.chord(session.readings, sound.singer, sound.strengths)
  if is_held { Speaker.hum(chord) } else { Speaker.strike(chord) }
}

// The speaker gets exactly the two pitches that are being scored for that tone at that moment.
pub fn sound_pair() {
  claim before Speaker.hold(notes) {
    @paired_tone is some(tone)
      and notes.map(note => note.pitch)
        == [session.readings[tone].pitch, session.readings[tone].wanted]
  }

  if @is_muted { return }
  if @paired_tone is some(tone) { Speaker.hold(voice.pair(session.readings[tone])) }
}

action play(sounds: List<Sound>) {
  restart if running

  unpair()
  for sound in sounds {
    @sounding = sound
    sound_chord(sound)
    await sleep(if sound.tone is none { chord_time } else { tone_time })
  }

  @sounding = none
}

fn stop_playing() {
  play.stop()
  @sounding = none
}

// Call this on putting a drum from storage on the bench, so that it doesn't ring.
pub fn follow_quietly() {
  @is_newly_loaded = true
  follow_drum.restart()
}

// This comes before the tasks that sound a pair, since the next puzzle may list fewer tones.
task follow_puzzle {
  restart on session.puzzle.name, session.way

  unpair()
  follow_quietly()
}

// Each pair starts afresh, so that the last one doesn't slide to it through pitches of neither.
task follow_pair {
  restart on @paired_tone

  // A sound that ends a pair has taken its place already.
  if @paired_tone is none and @sounding is not none { return }
  stop_playing()
  Speaker.hush()
  sound_pair()
}

live is_being_shaped = session.bench.gesture is :tugging(_, _, _) | :sizing | :nudging

// A change to the drum cuts off whatever was sounding, so an old outline is never heard. The drum
// hums while it's being shaped, and rings once when it has its new shape. One that's only been
// loaded keeps quiet. A pair that's being held takes the place of all that, and follows the drum.
task follow_drum {
  restart on session.readings, @is_being_shaped

  stop_playing()
  was_loaded = replace(edit @is_newly_loaded, false)
  if @paired_tone is not none {
    sound_pair()
  } else if was_loaded {
    Speaker.hush()
  } else if not @is_being_shaped {
    play([all_at_once(:yours)])
  } else {
    sound_chord(all_at_once(:yours), is_held: true)
  }
}

// This comes after `follow_drum`, so that a winning move that was made with a pair held doesn't
// ring.
task end_pair_at_unveiling {
  run while winning.is_unveiling

  unpair()
}
