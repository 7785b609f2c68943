// Outlines that several files' tests use.
import random { Rng }
import ./grid { Node }
import ./outline { Outline }
import ./point { Point }

pub fn polygon(corners: [(Int, Int)]) -> Outline {
  Outline.through(corners.map(((x, y)) => Point(F64(x), F64(y))))
}

pub fn rectangle(left: Int, top: Int, width: Int, height: Int) -> Outline {
  polygon([(left, top), (left + width, top), (left + width, top + height), (left, top + height)])
}

pub const figure_of_eight: List<(Int, Int)> = [(100, 300), (900, 700), (900, 300), (100, 700)]

pub fn bow_tie() -> Outline { polygon(figure_of_eight) }

// A large room and a small one, joined by a level passage between those two heights.
pub fn two_rooms(top: Int, bottom: Int) -> Outline {
  polygon([
    (100, 300), (500, 300), (500, top), (600, top), (600, 475), (675, 475),
    (675, 550), (600, 550), (600, bottom), (500, bottom), (500, 700), (100, 700),
  ])
}

pub fn flower(petals: Int) -> Outline {
  Outline.around_center(angle => 260.0 + 190.0 * (F64(petals) * angle).cos())
}

// The teeth stand side by side on a back, with a slit between each two.
pub fn comb(tooth_width: Int, tooth_lengths: [Int]) -> Outline {
  var corners: List<(Int, Int)> = [(55, 910)]
  for i, length in tooth_lengths {
    (left, right) = (55 + tooth_width * i, 53 + tooth_width * (i + 1))
    corners.extend([(left, 890), (left, 890 - length), (right, 890 - length), (right, 890)])
  }

  polygon(corners + [(53 + tooth_width * tooth_lengths.size, 910)])
}

// Eight thin corridors of sixteen rooms, which are all alike but for one that's a little taller.
pub fn hotel(tall_room: Int, extra_height: Int) -> Outline {
  var corners: List<(Int, Int)> = [(73, 123)]
  for floor in 0..8 {
    y = 123 + 100 * floor
    corners.push((77, y))
    for door in 0..16 {
      x = 105 + 50 * door
      top = y - 70 - if 16 * floor + door == tall_room { extra_height } else { 0 }
      corners.extend([(x, y), (x, top), (x + 44, top), (x + 44, y)])
    }

    corners.extend([(920, y), (920, y + 4), (77, y + 4)])
  }

  polygon(corners + [(73, 827)])
}

// This is mostly on a line of the grid, or just off one.
fn awkward_coordinate(edit rng: Rng, cells: Int) -> F64 {
  offsets = [0.0, 0.0, 0.25, -0.25, 25.0 * rng.float()]
  25.0 * F64(rng.below(cells + 1)) + offsets[rng.below(offsets.size)]
}

// This has slits, spikes and overhangs, and doesn't meet itself. It's about `cells` wide.
pub fn jagged_outline(seed: u64, cells: Int) -> Outline {
  var rng = random.new(seed), points = List<Point>()
  start = Node { column: 2 + rng.below(37 - cells), row: 2 + rng.below(37 - cells) }.position()
  for _ in 0..60 {
    at = rng.below(points.size + 1)
    points.insert(
      at,
      start + Point(awkward_coordinate(edit rng, cells), awkward_coordinate(edit rng, cells)),
    )
    if Outline.through(points).meets_itself() { points.remove(at) }
  }

  Outline.through(points)
}
