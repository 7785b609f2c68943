import math { tau }
import ./drum { Drum }
import ./outline { board_center }
import ./shapes { polygon, rectangle }

test "a tug moves the held point all the way, its neighbors less, and the far side not at all" {
  circle = Outline.circle(300.0)
  pulled = tugged(circle, 0, :thumb, Point(40.0, 0.0))
  expect pulled.at(0) == Point(840.0, 500.0)

  // The eighth point is 126 along the rim, in either direction.
  for i in [8, -8] {
    expect (pulled.at(i) - circle.at(i)).distance_to(Point(24.5, 0.0)) < 0.3
  }

  expect pulled.points[18..103] == circle.points[18..103]
}

test "a long tug leaves no long edges" {
  pulled = tugged(Outline.circle(150.0), 0, :finger, Point(300.0, 0.0))
  for i, point in pulled.points { expect point.distance_to(pulled.at(i + 1)) < 24.5 }
}

test "scaling keeps the shape, and keeps it on the board" {
  tile = rectangle(100, 100, 300, 200)
  expect scaled(tile, tile.exact_size() / 2.0) == rectangle(175, 150, 150, 100)
  expect scaled(tile, tile.exact_size() * 2.0) == rectangle(50, 50, 600, 400)
  expect scaled(tile, tile.exact_size() * 9.0) == rectangle(50, 50, 900, 600)
}

// Rounding moves a thin outline's size the most, and above all if its sides are long and level.
test "an outline takes exactly the size that's asked for, or else fills the board" (
  length: u8,
  width: u8,
  is_drawn: Bool,
  is_bent: Bool,
) {
  (right, bottom) = (400 + 2 * Int(length), 112 + Int(width) / 4)
  corners = if is_bent {
    polygon([(60, 100), (right, 100), (right, bottom), (75, bottom), (75, 700), (60, 700)])
  } else {
    polygon([(60, 100), (right, 100), (right, bottom + 20), (60, bottom + 20)])
  }

  first = if is_drawn { smoothed(corners) } else { corners }
  (middle, extent) = first.square_around()
  for size in first.size() - 20..first.size() + 20 {
    sized = at_size(first, size)
    scale = min(F64(size) / first.exact_size(), 900.0 / extent)
    expect sized.exact_size().is_near(scale * first.exact_size(), 1.0)
    if F64(size) / first.exact_size() <= 900.0 / extent {
      expect sized.exact_size().is_near(F64(size), 0.5)
    }

    if size == first.size() { continue }

    // The drum may have been moved, to keep it on the board.
    shift = sized.square_around().0 - middle * scale
    for i, point in first.points { expect sized.at(i).distance_to(point * scale + shift) <= 0.5 }
  }
}

test "a circle drawn by hand is closed, whether it stops short or runs on" {
  turns = each(0.93, 1.0, 1.01, 1.15)
  stroke = List.filled_by(100, i => {
    angle = turns * tau * F64(i) / 99.0
    board_center + Point.at_angle(angle) * (300.0 + 6.0 * (angle * 7.3).sin())
  })

  expect Drum.of(from_stroke(stroke)).outline.exact_size().is_near(600.0, 6.0)
}

test "a quick stroke of few points keeps its first and last corners" {
  corners = polygon([(100, 100), (500, 200), (900, 200), (900, 700), (500, 700), (100, 900)])
  expect from_stroke(corners.points).exact_size().is_near(corners.exact_size(), 3.0)
}

test "a figure of eight keeps its crossing" {
  stroke = List.filled_by(100, i => {
    angle = tau * F64(i) / 100.0
    board_center + Point(350.0 * angle.cos(), 150.0 * (2.0 * angle).sin())
  })

  expect Drum.of(from_stroke(stroke)) fails :crossed
}

test "a figure of eight is refused, though it's begun on its small loop and stops just short" {
  eight = polygon([(850, 510), (850, 600), (100, 200), (100, 800), (850, 400), (850, 490)])
  expect Drum.of(from_stroke(eight.points)) fails :crossed
}

test "a chamber is kept, though the stroke's ends are further apart than its neck is wide" {
  flask = polygon([
    (900, 460), (900, 380), (700, 380), (700, 470), (600, 470), (600, 200), (100, 200),
    (100, 800), (600, 800), (600, 530), (700, 530), (700, 620), (900, 620), (900, 540),
  ])
  expect Drum.of(from_stroke(flask.points)).has_skin_at(Point(800.0, 500.0))
}

test "a flick at the end of a stroke is left out" {
  flicked = polygon([(300, 200), (800, 200), (800, 800), (330, 800), (330, 180), (100, 60)])
  expect Drum.of(from_stroke(flicked.points)).outline.bounds().0.x > 300.0
}

test "a sharp tip whose sides cross in a sliver is tidied, as crossed ends are" {
  tip = polygon([(515, 100), (400, 900), (600, 900), (485, 100)])
  expect Drum.of(from_stroke(tip.points)) succeeds
}

// Goes round a figure from the point `start`, as a hand does. It runs on by `extra` points, or
// stops that many short, and has wandered off by `drift` when it ends.
fn traced(figure: Outline, start: Int, extra: Int, drift: Point) -> List<Point> {
  count = figure.points.size + extra
  List.filled_by(count + 1, i => figure.at(start + i) + drift * (F64(i) / F64(count)))
}

// A body, and a chamber that's `length` long. The neck's two sides cross if its width is negative.
fn body_and_chamber(neck: Int, length: Int) -> Outline {
  (top, bottom) = (500 - neck / 2, 500 + neck / 2)
  smoothed(polygon([
    (100, 150), (500, 150), (500, 440), (620, top), (680, 400), (680 + length, 400),
    (680 + length, 600), (680, 600), (620, bottom), (500, 560), (500, 850), (100, 850),
  ]))
}

test "a last loop is kept, though the stroke began beside it and stops well short" {
  stroke = traced(body_and_chamber(-80, 119), 105, -5, Point(5.75, 14.25))
  expect from_stroke(stroke).bounds().1.x > 790.0
}

test "a drawing is the figure that was traced, wherever the hand begins and ends" (
  is_eight: Bool,
  first_start: u8,
  length: u8,
  extra: u8,
  right: i8,
  down: i8,
) {
  set_time_limit(120s)
  figure = body_and_chamber(if is_eight { -80 } else { 70 }, 100 + Int(length) / 2)
  drift = Point(F64(right), F64(down)) / 8.0
  for start in Int(first_start % 35)..figure.points.size by 35 {
    drawing = from_stroke(traced(figure, start, Int(extra % 24) - 5, drift))
    expect drawing.meets_itself() == is_eight
    for point in figure.points {
      expect drawing.at(drawing.nearest_to(point)).distance_to(point) < 70.0
    }
  }
}

test "any scribble gives a drum or a refusal" (places: List<(u8, u8)>) {
  stroke = places.map(((x, y)) => Point(F64(x), F64(y)) * 2.0)
  drum = Drum.of(from_stroke(stroke)) catch _ { return }
  expect drum.modes[0].pitch <= drum.modes[1].pitch
}

// These two check the tips that the page gives.
test "pinching a waist draws the two lowest tones together" {
  dented = tugged(Outline.circle(300.0), 0, :thumb, Point(-200.0, 0.0))
  waisted =
    Drum.of(tugged(dented, dented.nearest_to(Point(200.0, 500.0)), :thumb, Point(200.0, 0.0)))

  // In a circle, they're 806 cents apart.
  expect waisted.modes[1].pitch - waisted.modes[0].pitch < 400
}

test "a lobe lowers most the tone that moves most beside it" {
  round = Drum.of(Outline.circle(300.0))
  lobed = Drum.of(tugged(round.outline, 0, :thumb, Point(100.0, 0.0)))
  beside = Point(750.0, 500.0)
  expect lobed.modes[1].surface.height_at(beside).abs()
    > lobed.modes[2].surface.height_at(beside).abs()
  expect round.modes[1].pitch - lobed.modes[1].pitch
    > 3 * (round.modes[2].pitch - lobed.modes[2].pitch)
}

fn drawn(corners: [(Int, Int)]) -> Outline {
  points = polygon(corners).points
  from_stroke(points + [points[0]])
}

test "a drawn triangle is a drum at every size, wherever its corners fall on the grid" {
  set_time_limit(120s)
  triangle = drawn([(520, 890), (180, 520), (640, 130)])
  for size in 200..=520 { expect Drum.of(scaled(triangle, F64(size))) succeeds }
}

test "a drawn star is a drum, though two of its tips are scraps" {
  star = drawn([
    (371, 481), (256, 260), (479, 372), (653, 194), (615, 440),
    (838, 551), (593, 591), (556, 838), (442, 616), (196, 657),
  ])
  expect Drum.of(star).outline == star
}

test "a drawn triangle or star is a drum, however it's placed and turned" (
  turn: u8,
  right: i8,
  down: i8,
  is_star: Bool,
) {
  middle = board_center + Point(F64(right), F64(down)) / 2.0
  count = if is_star { 10 } else { 3 }
  stroke = List.filled_by(count + 1, i => {
    radius = if is_star and i % 2 == 0 { 130.0 } else { 340.0 }
    middle + Point.at_angle(F64(turn) + tau * F64(i) / F64(count)) * radius
  })

  expect Drum.of(from_stroke(stroke)) succeeds
}
