// Suggests a move. Like the player, it knows the mystery's tones and not its shape.
import ../drum/drum { Drum }
import ../drum/grid
import ../drum/outline { Outline, on_board }
import ../drum/pitch
import ../drum/point { Point }
import ../drum/shaping { Touch }
import ../drum/surface { Surface }
import ./score { Target }

const longest_tug = 150.0

// This many of the tugs that look best are tried in earnest.
const shortlist_size = 8

// A tone rises by this many cents times the share by which its mode's stiffness rises.
const cents_per_stiffness = 865.6

pub type Hint = tug(held: Int, touch: Touch, to: Point) | scale(exact_size: F64)

pub fn Hint.applied_to(self, outline: Outline) -> Outline {
  match self {
    :tug(held, touch, to) => shaping.tugged(outline, held, touch, to - outline.at(held))
    :scale(exact_size) => shaping.scaled(outline, exact_size)
  }
}

// Returns none if no move that it tries is any help.
pub fn suggest(drum: Drum, target: Target) -> Hint? {
  claim if result is some(hint) { helps(hint, drum, target) }

  var best: Hint? = none, least = miss(drum, target)
  for hint in candidates(drum, target) {
    after = miss_after(hint, drum, target) else continue
    if after < least { (best, least) = (hint, after) }
  }

  best
}

// The hint leads to an outline that's accepted, and whose tones are closer on the whole.
spec fn helps(hint: Hint, drum: Drum, target: Target) -> Bool {
  Drum.of(hint.applied_to(drum.outline)) returns changed
    and squared_gaps(changed, target) < squared_gaps(drum, target)
}

spec fn squared_gaps(drum: Drum, target: Target) -> Int {
  range_list(0, target.pitches.size).sum(i => {
    (drum.modes[i].pitch - target.pitches[i]) * (drum.modes[i].pitch - target.pitches[i])
  })
}

fn miss(drum: Drum, target: Target) -> Int {
  claim result == squared_gaps(drum, target)

  target.readings(drum).sum(reading => reading.gap() * reading.gap())
}

fn miss_after(hint: Hint, drum: Drum, target: Target) -> Int? {
  changed = Drum.of(hint.applied_to(drum.outline)) catch _ { return none }
  miss(changed, target)
}

// `gain` is by how much the hint is expected to lessen the miss.
data Guess { hint: Hint, gain: F64 }

fn candidates(drum: Drum, target: Target) -> List<Hint> {
  outline = drum.outline
  gaps = target.readings(drum).map(reading => F64(reading.gap()))
  pulls = drum.modes[..gaps.size].map(mode => pulls_on_rim(outline, mode.surface))

  var guesses = List<Guess>()
  for touch in Touch.all {
    for held in 0..outline.points.size by 3 {
      for limit in [longest_tug, longest_tug / 3.0] {
        guesses.push(best_tug(outline, held, touch, pulls, gaps, limit))
      }
    }
  }

  guesses.sort_with((a, b) => a.gain > b.gain)
  guesses.truncate(shortlist_size)
  mean_gap = gaps.sum() / F64(gaps.size)
  guesses.map(guess => guess.hint) + [Hint.scale(outline.exact_size() * pitch.ratio(mean_gap))]
}

// Supposes that each tone moves in proportion to the tug, and finds the best length for it.
fn best_tug(
  outline: Outline,
  held: Int,
  touch: Touch,
  pulls: [List<Point>],
  gaps: [F64],
  limit: F64,
) -> Guess {
  shares = shaping.shares_of_tug(outline, held, touch)
  outward = outline.outward(held)
  var agreement = 0.0, strength = 1e-9
  for tone, gap in gaps {
    var drop = 0.0
    for i, share in shares { drop += share * pulls[tone][i].dot(outward) }
    agreement += drop * gap
    strength += drop * drop
  }

  to = on_board(outline.at(held) + outward * (agreement / strength).clamp(-limit, limit))
  length = (to - outline.at(held)).dot(outward)
  Guess { hint: :tug(held, touch, to), gain: length * (2.0 * agreement - length * strength) }
}

// How many cents a tone falls for each unit that each point of the rim is moved outward. By
// Hadamard's formula, that goes with the square of the skin's slope beside the point.
fn pulls_on_rim(outline: Outline, surface: Surface) -> List<Point> {
  step = grid.spacing
  stiffness = grid.nodes().sum(node => {
    (surface.slope_at(node.position() + step / 2.0).length() * step).powi(2)
  })

  List.filled_by(outline.points.size, i => {
    outward = outline.outward(i)
    slope = surface.height_at(outline.at(i) - outward * step) / step
    rim_length = outline.at(i - 1).distance_to(outline.at(i + 1)) / 2.0
    outward * (cents_per_stiffness * slope * slope * rim_length / stiffness)
  })
}
