// A bead on a line, which sits in the notch in the middle when its tone is in tune.
import ../game/score { Reading }
import ./session

// A gauge shows gaps up to an octave, and magnifies those that are under `fine_gap` cents.
const widest_gap = 1200.0
const fine_gap = 50.0

// How far from a gauge's middle a gap is drawn, as a percentage of the gauge's width.
fn gauge_offset(cents: Int) -> F64 {
  50.0 * ((F64(cents) / fine_gap).asinh() / (widest_gap / fine_gap).asinh()).clamp(-1.0, 1.0)
}

pub view Gauge(reading: Reading) {
  <div class="gauge" class.in-tune={reading.verdict == :in_tune} aria-hidden="true">
    <div class="notch" style.width="{2.0 * gauge_offset(session.target.tolerance)}%"></div>
    <div class="bead" style.left="{50.0 + gauge_offset(reading.gap())}%"></div>
  </div>
}

// On a phone the list of tones is out of sight during a drag, so these stay in view with the board.
pub view GaugeStrip() {
  <div class="gauge-strip" aria-hidden="true">
    for i, reading in session.readings key i {
      <div class="numbered">"{i + 1}" <Gauge reading={reading}/></div>
    }
  </div>
}
