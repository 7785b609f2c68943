import ./shapes { bow_tie, polygon, rectangle, two_rooms }

expect Drum.of(bow_tie()) fails :crossed
expect Drum.of(polygon([])) fails :too_small
expect Drum.of(polygon([(100, 100), (900, 900)])) fails :too_small

// This doubles back on itself, but all three of its edges are neighbors.
expect Drum.of(polygon([(100, 100), (900, 900), (500, 500)])) fails :too_small

test "a drum needs forty knots" {
  expect Drum.of(rectangle(100, 100, 14 * 25, 4 * 25)) fails :too_small
  expect Drum.of(rectangle(100, 100, 11 * 25, 5 * 25)).modes.size == 6
}

test "a scrap doesn't count toward the forty knots" {
  thirty_nine_and_one = polygon([
    (150, 450), (500, 450), (500, 505), (610, 505), (610, 490), (640, 490),
    (640, 522), (610, 522), (610, 520), (500, 520), (500, 550), (150, 550),
  ])
  expect Skin.inside(thirty_nine_and_one).knots.size == 40
  expect Drum.of(thirty_nine_and_one) fails :too_small
}

test "a rim can't be of any length" {
  rim = List.filled_by(601, i => Point(500.0, 500.0) + Point.at_angle(F64(i) / 100.0) * 400.0)
  expect Drum.of(Outline.through(rim)) fails :too_long
}

test "a loop that's too small to hold a knot is still a second patch" {
  looped = polygon([(100, 105), (615, 105), (615, 102), (610, 102), (610, 600), (100, 600)])
  expect Drum.of(looped) fails :crossed
}

const small_room = [
  Point(625.0, 500.0), Point(650.0, 500.0), Point(625.0, 525.0), Point(650.0, 525.0),
]

test "a waist is refused once no thread passes through it" {
  expect Drum.of(two_rooms(495, 510)).modes.size == 6
  expect Drum.of(two_rooms(505, 520)) fails :pinched_off(places) and places == small_room
}

// A spike along one of the grid's diagonals, from the top of a room at the height 300. It holds a
// knot in each row, and no thread.
fn spike(x: Int) -> List<Point> {
  polygon([(x + 5, 300), (x + 7, 290), (x + 200, 100), (x + 10, 300)]).points
}

// Puts 15 spikes of 7 scraps on the first edge, which has to run from (100, 300) to (500, 300).
fn with_spikes(outline: Outline) -> Outline {
  spikes = List.filled_by(15, i => 125 + 25 * i).flat_map(spike)
  Outline.through(outline.points[..1] + spikes + outline.points[1..])
}

test "any number of scraps leave the tones and the movements as they were, and the rim as it is" {
  plain = rectangle(100, 300, 400, 300)
  spiky = with_spikes(plain)
  expect Skin.inside(spiky).knots.size == Skin.inside(plain).knots.size + 15 * 7

  drum = Drum.of(spiky)
  expect drum.outline == spiky and drum.modes == Drum.of(plain).modes
}

test "scraps get no red dots, and don't hide a second patch" {
  expect Drum.of(with_spikes(two_rooms(505, 520))) fails :pinched_off(places)
    and places == small_room
}

test "any lumpy drum has rising tones, and none is deeper than a circle of its area" (
  lumps: [i8; 4],
) {
  outline = Outline.around_center(angle => {
    var radius = 150.0
    for i, lump in lumps {
      radius += F64(lump) / 10.0 * (F64(i + 2) * angle + F64(i)).cos()
    }

    radius
  })

  pitches = Drum.of(outline).modes.map(mode => mode.pitch)
  expect pitches == pitches.sorted()

  // That's a theorem of Faber and Krahn, which the coarse grid blurs by a few cents.
  expect pitches[0] >= Drum.of(Outline.circle(outline.exact_size() / 2.0)).modes[0].pitch - 5
}
