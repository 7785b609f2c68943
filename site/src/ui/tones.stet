// The list of tones, each on a gauge that has its target in the middle.
import icons { Icon }
import ../drum/pitch
import ../game/score { Reading }
import ./player
import ./session
import ./skins { ModePicture }

// A gauge shows gaps up to an octave, and magnifies those that are under `fine_gap` cents.
const widest_gap = 1200.0
const fine_gap = 50.0

// How far from a gauge's middle a gap is drawn, as a percentage of the gauge's width.
fn gauge_offset(cents: Int) -> F64 {
  50.0 * ((F64(cents) / fine_gap).asinh() / (widest_gap / fine_gap).asinh()).clamp(-1.0, 1.0)
}

fn in_hertz(cents: Int) -> Text { "{pitch.hertz(cents).to_fixed(0)} Hz" }

fn describe(reading: Reading) -> Text {
  match reading.verdict {
    :low => "{-reading.gap()} cents low"
    :in_tune => "In tune"
    :high => "{reading.gap()} cents high"
  }
}

pub view Tones() {
  live in_tune = session.readings.count(reading => reading.verdict == :in_tune)

  <section class="tones" aria-label="Tones">
    <header>
      <h2>"Your tones"</h2>
      <p role="status" class="tally">"{@in_tune} of {session.readings.size} in tune"</p>
      <button on.click={player.recite(:yours)}><Icon name={icons.drum}/>"Hear yours"</button>
    </header>
    <ol>
      for i, reading in session.readings key i { <Tone tone={i} reading={reading}/> }
    </ol>
    <p class="goal">
      "Slide every bead into its notch, within {session.target.tolerance} cents of the mystery's tone. 100 cents make a semitone."
    </p>
  </section>
}

view Tone(tone: Int, reading: Reading) {
  <li class.in-tune={reading.verdict == :in_tune}>
    <button
      class="plain mode"
      class.sounding={player.is_sounding(:yours, tone)}
      aria-label="Your tone {tone + 1}"
      aria-pressed={player.watched == tone}
      on.click={player.play_tone(:yours, tone)}
    >
      <ModePicture tone={tone}/>
      <small>"{tone + 1}"</small>
    </button>
    <span class="yours">{in_hertz(reading.pitch)}</span>
    <span class="verdict">{describe(reading)}</span>
    <div class="gauge" aria-hidden="true">
      <div class="notch" style.width="{2.0 * gauge_offset(session.target.tolerance)}%"></div>
      <div class="bead" style.left="{50.0 + gauge_offset(reading.gap())}%"></div>
    </div>
    <button
      class="small wanted"
      class.sounding={player.is_sounding(:mystery, tone)}
      aria-label="The mystery's tone {tone + 1}, {in_hertz(reading.wanted)}"
      on.click={player.play_tone(:mystery, tone)}
    >
      <Icon name={icons.ear}/>{in_hertz(reading.wanted)}
    </button>
  </li>
}
