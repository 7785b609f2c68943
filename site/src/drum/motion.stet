// The skin's movement in slow motion, and the sand that it shakes onto its still lines.
import math { tau }
import random { Rng }
import ./drum { Drum }
import ./outline { board_size }
import ./pitch
import ./point { Point }
import ./surface { Surface }
import ./vibration { mode_count }

const slowdown = 450.0
const grain_count = 1500

// These are all per second, and the distances are for a place where the skin moves most.
const easing_rate = 12.0
const sand_drift = 420.0
const sand_scatter = 110.0
const sprinkling_rate = 0.2

// How widely one mode is swinging, and how far through its swing it is, in turns.
data Swing { width: F64 = 0.0, phase: F64 = 0.0 }

pub type Motion { swings: List<Swing>, pub readonly sand: List<Point>, rng: Rng }

pub fn Motion.new() -> Motion {
  Motion {
    swings: List.filled(mode_count, Swing {}),
    sand: List.filled(grain_count, Point {}),
    rng: random.new(1),
  }
}

// The skin as it is at this moment.
pub fn Motion.surface(self, drum: Drum) -> Surface {
  mixture(drum, @swings.map(swing => swing.width * (tau * swing.phase).cos()))
}

pub fn mixture(drum: Drum, amounts: [F64]) -> Surface {
  var surface = Surface.flat()
  for i, amount in amounts { surface.add(drum.modes[i].surface, amount) }
  surface
}

// `strengths` says how widely the lowest modes should swing. The rest die away.
pub fn Motion.advance(edit self, drum: Drum, strengths: [F64], seconds: F64) {
  for i, edit swing in @swings {
    wanted = strengths.get(i) else 0.0
    swing.width = wanted + (swing.width - wanted) * (-easing_rate * seconds).exp()
    swing.phase += pitch.hertz(drum.modes[i].pitch) / slowdown * seconds
  }

  widest = mixture(drum, @swings.map(swing => swing.width))
  for edit grain in @sand {
    // The rim is still too, and would end up with all the sand unless some were thrown back.
    is_at_rim = drum.modes[0].surface.height_at(grain) < 0.05
    if not drum.has_skin_at(grain) or (is_at_rim and @rng.float() < sprinkling_rate * seconds) {
      grain = Point(@rng.float(), @rng.float()) * board_size
    } else {
      grain += hop(grain, widest, seconds, edit @rng)
    }
  }
}

// A grain bounces about wherever the skin moves, and drifts toward where it moves less.
fn hop(grain: Point, widest: Surface, seconds: F64, edit rng: Rng) -> Point {
  height = widest.height_at(grain)
  slope = widest.slope_at(grain)
  drift = slope * (-height / max(slope.length(), 1e-6))
  bounce = Point(rng.float() - 0.5, rng.float() - 0.5) * (2.0 * height.abs() + 0.25)
  drift * (sand_drift * seconds) + bounce * (sand_scatter * seconds.sqrt())
}
