// The list of tones, each on a gauge that has its target in the middle, unless it's played by ear.
import icons { Icon }
import ../drum/pitch
import ../game/score { Reading }
import ./by_ear { Answer }
import ./gauge { Gauge }
import ./player
import ./session
import ./skins { ModePicture }
import ./together { TogetherButton }

fn in_hertz(cents: Int) -> Text { "{pitch.hertz(cents).to_fixed(0)} Hz" }

fn describe(reading: Reading) -> Text {
  match reading.verdict {
    :low => "{-reading.gap()} cents low"
    :in_tune => "In tune"
    :high => "{reading.gap()} cents high"
  }
}

pub view Tones() {
  live in_tune = session.readings.count(reading => reading.verdict == :in_tune)

  <section class="tones" aria-label="Tones">
    <header>
      <h2>"Your tones"</h2>
      if not session.is_by_ear {
        <p role="status" class="tally">"{@in_tune} of {session.readings.size} in tune"</p>
      }
      <button on.click={player.recite(:yours)}><Icon name={icons.drum}/>"Hear yours"</button>
    </header>
    <ol>
      if session.is_by_ear {
        for tone in 0..session.readings.size { <ToneByEar tone={tone}/> }
      } else {
        for i, reading in session.readings key i { <Tone tone={i} reading={reading}/> }
      }
    </ol>
    <p class="goal">
      if session.is_by_ear {
        "Bring every tone within {session.target.tolerance} hundredths of a semitone of the mystery's, and then check your drum."
      } else {
        "Slide every bead into its notch, within {session.target.tolerance} cents of the mystery's tone. 100 cents make a semitone."
      }
    </p>
    <p class="throb">
      "Together holds a tone of yours with the mystery's. Listen for a throb, which slows as the two come closer, and stops when they're the same."
    </p>
  </section>
}

view Tone(tone: Int, reading: Reading) {
  <li class.in-tune={reading.verdict == :in_tune}>
    <YourTone tone={tone}/>
    <span class="yours">{in_hertz(reading.pitch)}</span>
    <span class="verdict">{describe(reading)}</span>
    <Gauge reading={reading}/>
    <MysteryTone tone={tone} hertz={in_hertz(reading.wanted)}/>
    <BothTones tone={tone}/>
  </li>
}

// This is given no reading, so that it has none to give away.
view ToneByEar(tone: Int) {
  <li class="by-ear">
    <YourTone tone={tone}/>
    <Answer tone={tone}/>
    <MysteryTone tone={tone}/>
    <BothTones tone={tone}/>
  </li>
}

view YourTone(tone: Int) {
  <button
    class="plain mode"
    class.sounding={player.is_sounding(:yours, tone)}
    aria-label="Your tone {tone + 1}"
    aria-pressed={player.watched == tone}
    on.click={player.play_tone(:yours, tone)}
  >
    <small>"{tone + 1}"</small>
    <ModePicture tone={tone}/>
  </button>
}

view MysteryTone(tone: Int, hertz: Text? = none) {
  <button
    class="small wanted"
    class.sounding={player.is_sounding(:mystery, tone)}
    aria-label="The mystery's tone {tone + 1}{if hertz is some(known) { ", {known}" } else { "" }}"
    on.click={player.play_tone(:mystery, tone)}
  >
    <Icon name={icons.ear}/>{hertz else "Mystery"}
  </button>
}

view BothTones(tone: Int) {
  <TogetherButton tone={tone}><Icon name={icons.audio_waveform}/>"Together"</TogetherButton>
}
