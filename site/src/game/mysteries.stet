// The hidden drums, from the easiest to the hardest.
import math { pi }
import ../drum/drum { Drum }
import ../drum/outline { Outline, board_center }
import ../drum/point { Point }
import ../drum/shaping { smoothed }
import ./score { Target, ToneCount }

pub table Mystery | numeral: Str | title: Str   | tone_count: ToneCount | tolerance: Size {
  egg             | "I"          | "the Egg"    | 3                     | 40
  seed            | "II"         | "the Seed"   | 3                     | 30
  gourd           | "III"        | "the Gourd"  | 4                     | 30
  shard           | "IV"         | "the Shard"  | 4                     | 25
  clover          | "V"          | "the Clover" | 5                     | 25
  moon            | "VI"         | "the Moon"   | 5                     | 20
  fish            | "VII"        | "the Fish"   | 6                     | 20
  twins           | "VIII"       | "the Twins"  | 6                     | 15
}

pub table clue(mystery: Mystery) -> Str {
  :egg    => "A little larger than the round drum, and longer than it's wide."
  :seed   => "Small and slender, with its tones close together."
  :gourd  => "Two chambers, whose two low tones are close neighbors."
  :shard  => "Three straight sides, and one of them is short."
  :clover => "Two of its tones are one and the same, yet it's far from round."
  :moon   => "Long, thin and bent. Can you hear the bend at all?"
  :fish   => "A plump body, and a tail with a voice of its own."
  :twins  => "Seven triangles, and a famous question."
}

// What the player is told once they've matched it.
pub table lesson(mystery: Mystery) -> Str {
  :egg    => "A round drum's second and third tones are the same: one rocks it lengthwise and one sideways. Stretch it, and they part."
  :seed   => "A narrow drum's pitch is set mostly by its width. Each extra ripple along its length adds only a little."
  :gourd  => "The two chambers can rise together or take turns. The tighter the waist, the less it matters which, and the closer those two tones come."
  :shard  => "Low tones hardly reach into a sharp corner, so you can round one off and barely hear it."
  :clover => "With three equal leaves, a drum rocks as easily in one direction as in another, just as a round one does. So its second and third tones stay together."
  :moon   => "A bend makes little difference to the tones. A straight drum that tapers in the same way sounds much the same."
  :fish   => "Behind a narrow neck, a lobe keeps a tone to itself. You can tune that one and leave the rest almost alone."
  :twins  => "In 1966 Mark Kac asked whether one can hear the shape of a drum. In 1992 Gordon, Webb and Wolpert showed that one can't: the mystery and its twin share every tone."
}

pub fn Mystery.drum(self) -> Drum { drum_of(@outline()) }
pub fn Mystery.target(self) -> Target { Target.of(@drum(), @tone_count, @tolerance) }
pub fn Mystery.next(self) -> Mystery? { Mystery.all.get(Int(self) + 1) }

// The drum that the player is given to reshape.
pub fn round_drum() -> Drum { drum_of(Outline.circle(300.0)) }

// This has a different shape from the last mystery, and the same tones.
pub fn other_twin() -> Drum {
  drum_of(corners(150.0, [(-1, -3), (-3, -1), (-3, 1), (1, 1), (1, 3), (3, 1), (1, -1), (-1, -1)]))
}

pub fn Mystery.outline(self) -> Outline {
  match self {
    :egg => oval(385.0, 305.0, taper: 0.12)
    :seed => oval(330.0, 165.0, taper: 0.25)
    :gourd =>
      Outline.around_center(angle => 268.0 + 165.0 * (2.0 * angle).cos() + 10.0 * angle.cos())
    :shard => smoothed(corners(50.0, [(-8, -5), (9, -1), (-6, 6)]))
    :clover => Outline.around_center(angle => 295.0 - 135.0 * (3.0 * angle).sin())
    :moon => crescent()
    :fish => smoothed(
      corners(50.0, [
        (-9, 0), (-6, -4), (-2, -5), (1, -4), (4, -1), (9, -5),
        (9, 5), (4, 1), (1, 4), (-2, 5), (-6, 4),
      ]),
      passes: 8,
    )
    :twins =>
      corners(150.0, [(-3, -3), (-3, -1), (1, 3), (1, 1), (3, 1), (1, -1), (-1, -1), (-1, -3)])
  }
}

// `taper` makes the right end narrower than the left.
fn oval(half_length: F64, half_width: F64, taper: F64 = 0.0) -> Outline {
  Outline.around_center(angle => {
    width = half_width * (1.0 - taper * angle.cos())
    1.0 / (angle.cos() / half_length).hypot(angle.sin() / width)
  })
}

fn crescent() -> Outline {
  var outside = List<Point>(), inside = List<Point>()
  for step in -20..=20 {
    along = F64(step) / 20.0
    direction = Point.at_angle(pi * (0.9 + 0.62 * along))
    outside.push(board_center + direction * 420.0)
    inside.push(board_center + direction * (140.0 + 215.0 * along * along))
  }

  smoothed(Outline.through(outside + inside.reversed()), passes: 4)
}

// The corners are counted in steps of `unit` from the middle of the board.
fn corners(unit: F64, places: [(Int, Int)]) -> Outline {
  Outline.through(places.map(((x, y)) => board_center + Point(F64(x), F64(y)) * unit))
}

fn drum_of(outline: Outline) -> Drum {
  Drum.of(outline) catch _ { panic("every outline in this file is one patch") }
}
