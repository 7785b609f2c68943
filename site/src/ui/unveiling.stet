// The dialog in which a mystery drum is first shown, beside the drum that matched it.
import icons { Icon }
import widgets/dialog { Dialog }
import ../drum/drum { Drum }
import ../drum/pitch
import ../game/mysteries { other_twin }
import ../game/puzzle { Puzzle }
import ./player
import ./pottery { Portrait }
import ./session
import ./winning

pub view Unveiling() {
  <Dialog class="unveiling" aria-label="A match" on.close={winning.close_unveiling()}>
    <p class="banner">"The two drums agree"</p>
    <h2>"It was {session.puzzle.title}"</h2>
    if session.is_by_ear {
      <p class="by-ear">"Matched by ear in {winning.checks.count.with_noun("check", "checks")}"</p>
    }
    <div class="drums">
      <Exhibit drum={session.drum} label="Your drum"/>
      <Exhibit drum={session.puzzle.hidden} label="The mystery"/>
      if session.puzzle.mystery == :twins { <Exhibit drum={other_twin()} label="Its twin"/> }
    </div>
    <p class="lesson">{session.puzzle.lesson}</p>
    <div class="choices">
      <button on.click={player.compare()}><Icon name={icons.ear}/>"Hear both"</button>
      <button on.click={winning.close_unveiling()}>"Keep shaping"</button>
      if session.puzzle.mystery?.next() is some(next) {
        <button class="primary" autofocus on.click={session.choose(Puzzle.from_shelf(next))}>
          "Next mystery"
        </button>
      }
    </div>
  </Dialog>
}

view Exhibit(drum: Drum, label: Str) {
  tones = drum.modes[..session.readings.size].map(mode => pitch.hertz(mode.pitch).to_fixed(0))

  <figure>
    <Portrait outline={drum.outline}/>
    <figcaption><strong>{label}</strong><small>"{tones.join(" · ")} Hz"</small></figcaption>
  </figure>
}
