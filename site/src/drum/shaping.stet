// The ways of working the clay: tugging the rim, resizing the drum, and drawing a new outline.
import ./outline { Outline, board_size, margin }
import ./point { Point }

// An outline's points are kept about this far apart, so that it looks smooth and bends anywhere.
const shortest_edge = 6.0
const usual_edge = 15.0
const longest_edge = 24.0

// A stroke that passes this close to its first point has come back to it.
const near_start = 90.0

// Where a stroke's two ends are closer than this, there's hardly room for skin between them.
const seam_width = 40.0

// This is just over the furthest that rounding to quarters can move a point.
const easing = 0.18

// `reach` is how much of the rim follows a tug, on each side of the point that's held.
pub table Touch | label: Str | reach: F64 {
  finger        | "Finger"   | 140.0
  thumb         | "Thumb"    | 270.0
  palm          | "Palm"     | 480.0
}

// How far each of the outline's points follows a tug at the point `held`, from 0 to 1.
pub fn shares_of_tug(outline: Outline, held: Int, touch: Touch) -> List<F64> {
  distances = distances_along(outline)
  perimeter = distances[outline.points.size]
  reach = min(touch.reach, perimeter / 3.0)
  List.filled_by(outline.points.size, i => {
    apart = (distances[i] - distances[held]).abs()
    nearness = max(1.0 - (min(apart, perimeter - apart) / reach).powi(2), 0.0)
    nearness * nearness
  })
}

pub fn tugged(outline: Outline, held: Int, touch: Touch, shift: Point) -> Outline {
  shares = shares_of_tug(outline, held, touch)
  evened(Outline.through(List.filled_by(shares.size, i => outline.points[i] + shift * shares[i])))
}

// Adds points where the rim has been stretched, and drops some where it has been bunched up.
fn evened(outline: Outline) -> Outline {
  var points = List<Point>()
  for i, from in outline.points {
    is_crowded = points.last() is some(last) and last.distance_to(from) < shortest_edge
    if not is_crowded { points.push(from) }
    points.extend(points_between(from, outline.at(i + 1), longest_edge))
  }

  Outline.through(points)
}

// The fewest evenly spaced points that leave no gap wider than `gap`.
fn points_between(from: Point, to: Point, gap: F64) -> List<Point> {
  pieces = (from.distance_to(to) / gap).ceil().to_int_clamped(low: 1)
  List.filled_by(pieces - 1, i => from.toward(to, F64(i + 1) / F64(pieces)))
}

// Keeps the shape, and gives it about that size, or else the largest that fits on the board. A hint
// uses this, since it aims between whole sizes, and needn't mind that rounding the points may miss.
pub fn scaled(outline: Outline, exact_size: F64) -> Outline {
  Outline.through(scaled_points(outline, exact_size))
}

// The Size slider needs this in place of `scaled`, since it shows the size that comes out, and an
// arrow would stick if that were missed. At its own size, this gives the very outline.
pub fn at_size(outline: Outline, size: Int) -> Outline {
  if size == outline.size() { return outline }

  // Rounding the points can put a thin drum's size out, so they're eased until it's right.
  goal = min(size, largest_exact_size(outline).round().to_int_clamped())
  var points = scaled_points(outline, F64(size)), sized = Outline.through(points)
  for i in 0..points.size {
    if sized.size() == goal { break }
    points[i] += outline.outward(i) * easing.copysign(F64(goal) - sized.exact_size())
    sized = Outline.through(points)
  }

  sized
}

// The size at which an outline fills the board.
pub fn largest_exact_size(outline: Outline) -> F64 { outline.exact_size() * largest_scale(outline) }

fn largest_scale(outline: Outline) -> F64 {
  (board_size - 2.0 * margin) / outline.square_around().1
}

// These aren't rounded yet.
fn scaled_points(outline: Outline, exact_size: F64) -> List<Point> {
  (low, high) = outline.bounds()
  extent = high - low
  scale = min(exact_size / outline.exact_size(), largest_scale(outline))
  middle = low.toward(high, 0.5)
  new_middle = Point(fitted(middle.x, extent.x * scale), fitted(middle.y, extent.y * scale))
  outline.points.map(point => new_middle + (point - middle) * scale)
}

// Moves the middle of something this wide just enough to keep it all on the board.
fn fitted(middle: F64, width: F64) -> F64 {
  max(min(middle, board_size - margin - width / 2.0), margin + width / 2.0)
}

// Closes a line that was drawn by hand, and smooths out the hand's wobbles.
pub fn from_stroke(stroke: [Point]) -> Outline {
  var line = List<Point>()
  for point in stroke {
    if line.last() is some(last) { line.extend(points_between(last, point, shortest_edge)) }
    line.push(point)
  }

  smoothed(Outline.through(without_overshoot(line)), passes: 4)
}

// A hand often runs on past where it started, which would cross the line. So if the last fifth of a
// stroke comes back to its start, this cuts it where its two ends are closest along their seam. A
// close place that's beyond the seam is a neck or a crossing, and is part of the drawing.
fn without_overshoot(stroke: [Point]) -> [Point] {
  fifth = stroke.size / 5
  last_fifth = stroke.size - fifth
  (opening, closing) = (stroke[..fifth], stroke[last_fifth..])
  back = closing.find_last_where(point => is_near_start(point, opening)) else return stroke
  if is_another_loop(closing[back..], opening) { return stroke }

  seam_end = opening.find_where(point => is_off_seam(point, opening, closing)) else fifth
  seam_start = closing[..back].find_last_where(point => is_off_seam(point, opening, opening)) else 0

  var start = 0, end = stroke.size - 1
  for i in 0..seam_end {
    for j in last_fifth + seam_start..stroke.size {
      if stroke[i].distance_to(stroke[j]) < stroke[start].distance_to(stroke[end]) {
        (start, end) = (i, j)
      }
    }
  }

  // Those two points may themselves be just past the crossing.
  stroke[start + 1..end]
}

fn is_near_start(point: Point, opening: [Point]) -> Bool {
  point.distance_to(opening[0]) < near_start
}

// The seam is what's near a stroke's first point, and as far from there as its ends run together.
fn is_off_seam(point: Point, opening: [Point], other_end: [Point]) -> Bool {
  not is_near_start(point, opening)
    and other_end.all(other => point.distance_to(other) >= seam_width)
}

// A hand that runs on retraces the line or flicks away. One that swings out and turns back has
// drawn something.
fn is_another_loop(tail: [Point], opening: [Point]) -> Bool {
  reach = tail[tail.size - 1].distance_to(opening[0]) + seam_width
  tail.any(point => {
    point.distance_to(opening[0]) > reach
      and opening.all(other => point.distance_to(other) >= near_start)
  })
}

// Spaces the points evenly, and rounds off the corners a little more with each pass.
pub fn smoothed(outline: Outline, passes: Int = 1) -> Outline {
  var smooth = respaced(outline)
  for _ in 0..passes {
    smooth = Outline.through(List.filled_by(smooth.points.size, i => {
      (smooth.at(i - 1) + smooth.at(i) * 2.0 + smooth.at(i + 1)) / 4.0
    }))
  }

  smooth
}

fn respaced(outline: Outline) -> Outline {
  distances = distances_along(outline)
  perimeter = distances[outline.points.size]
  count = (perimeter / usual_edge).to_int_clamped(low: 0)
  Outline.through(List.filled_by(count, i => {
    distance = perimeter * F64(i) / F64(count)
    edge = distances.partition_point(start => start <= distance) - 1
    share = (distance - distances[edge]) / (distances[edge + 1] - distances[edge])
    outline.at(edge).toward(outline.at(edge + 1), share)
  }))
}

// How far along the rim each point is from the first, and then the whole way round.
fn distances_along(outline: Outline) -> List<F64> {
  var distances: List<F64> = [0.0]
  for i, point in outline.points {
    distances.push(distances[i] + point.distance_to(outline.at(i + 1)))
  }

  distances
}
