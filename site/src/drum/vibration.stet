// Works out the lowest ways in which a skin can vibrate. Every tone on the page comes from here.
import ../algebra/cholesky { Row }
import ../algebra/inertia
import ../algebra/subspace
import ./pitch
import ./skin { Skin }
import ./surface { Surface }

pub const mode_count = 6

// This stands for how tight and how light the skin is. It's chosen so that a drum of middling size
// is high enough for a small speaker to play.
const hertz_per_wavenumber = 1098.5

// One way of vibrating. Its surface has a height of 1 or -1 where it moves most.
pub data Mode { pitch: Int, surface: Surface }

// The lowest comes first.
pub fn modes_of(skin: Skin) -> List<Mode> {
  claim result.size == mode_count

  matrix = stiffness_matrix(skin)
  estimate = subspace.smallest_eigenpairs(matrix, mode_count)
  var modes = estimate.pairs.map(pair => Mode {
    pitch: pitch.nearest_to(hertz_per_wavenumber * pair.value.sqrt()),
    surface: surface_of(skin, pair.vector),
  })

  // An estimate can only be too high, and then there are too many tones under it.
  if not estimate.is_sure {
    for rank, edit mode in modes {
      while tones_under(mode.pitch, matrix) > rank { mode.pitch -= 1 }
    }
  }

  modes
}

// How many of the skin's tones would be rounded to a lower pitch than this.
fn tones_under(cents: Int, matrix: [Row]) -> Int {
  wavenumber = pitch.hertz(cents) * pitch.ratio(-0.5) / hertz_per_wavenumber
  inertia.count_under(matrix, wavenumber * wavenumber)
}

// Multiplying the knots' heights by this gives the force that pulls each one back.
fn stiffness_matrix(skin: Skin) -> List<Row> {
  var rows = List<Row>()
  for i, knot in skin.knots { rows.push(Row { first: i, entries: [knot.stiffness()] }) }
  for thread in skin.threads { rows[thread.to].set(thread.from, -1.0) }
  rows
}

fn surface_of(skin: Skin, heights: [F64]) -> Surface {
  var peak = 0.0, lean = 0.0
  for i, knot in skin.knots {
    peak = max(peak, heights[i].abs())
    lean += heights[i] * (F64(2 * knot.node.column + knot.node.row) / -16.0).exp()
  }

  // A mode is as good upside down. Having it rise toward the top left stops its picture from
  // flickering while the rim is dragged.
  var surface = Surface.flat()
  for i, knot in skin.knots { surface.set(knot.node, heights[i] / peak.copysign(lean)) }
  surface
}
