// The closed line that a drum's rim follows.
import math { pi, tau }
import ./edges { Corner, Edge, share_a_point }
import ./point { Point }

pub const board_size = 1000.0
pub const board_center = Point(board_size / 2.0, board_size / 2.0)

// An outline stays this far from the board's edges, which leaves room for the clay around it.
pub const margin = 50.0

// Coordinates are whole quarters. That makes the test for crossings exact, and lets an outline be
// written down and read back with no change.
pub const steps_per_unit = 4.0

// The last point is joined to the first, so an outline can't be left open.
pub type Outline { pub readonly points: List<Point> }

// Moves each point onto the board, and leaves out any that repeats the one before.
pub fn Outline.through(points: [Point]) -> Outline {
  var kept = List<Point>()
  for point in points.map(on_board) {
    if kept.last() != point { kept.push(point) }
  }

  if kept.size > 1 and kept.first() == kept.last() { kept.truncate(kept.size - 1) }
  Outline { points: kept }
}

// Goes once round the middle of the board, at the distance that `radius_at` gives for each angle.
pub fn Outline.around_center(radius_at: fn(F64) -> F64) -> Outline {
  count = 120
  angles = List.filled_by(count, i => tau * F64(i) / F64(count))
  Outline.through(angles.map(angle => board_center + Point.at_angle(angle) * radius_at(angle)))
}

pub fn Outline.circle(radius: F64) -> Outline { Outline.around_center(_ => radius) }

// The nearest place that an outline can pass through.
pub fn on_board(point: Point) -> Point { Point(snapped(point.x), snapped(point.y)) }

fn snapped(coordinate: F64) -> F64 {
  (coordinate.clamp(margin, board_size - margin) * steps_per_unit).round() / steps_per_unit
}

// Counts round and round, so the index may be negative or past the end.
pub fn Outline.at(self, index: Int) -> Point { @points[index.floor_mod(@points.size)] }

// The index of the point that's nearest to `place`.
pub fn Outline.nearest_to(self, place: Point) -> Int {
  var nearest = 0
  for i, point in @points {
    if point.distance_to(place) < @points[nearest].distance_to(place) { nearest = i }
  }

  nearest
}

// The top left and bottom right corners of the smallest box around it.
pub fn Outline.bounds(self) -> (Point, Point) {
  var low = Point(board_size, board_size), high = Point {}
  for point in @points {
    low = Point(min(low.x, point.x), min(low.y, point.y))
    high = Point(max(high.x, point.x), max(high.y, point.y))
  }

  (low, high)
}

// The middle and the width of the smallest square around it.
pub fn Outline.square_around(self) -> (Point, F64) {
  (low, high) = @bounds()
  (low.toward(high, 0.5), max(high.x - low.x, high.y - low.y))
}

// This is positive if the outline runs clockwise on the screen.
fn Outline.signed_area(self) -> F64 {
  var doubled = 0.0
  for i, point in @points { doubled += point.cross(@at(i + 1)) }
  doubled / 2.0
}

// A drum's size is the diameter of a circle that has the same area.
pub fn Outline.exact_size(self) -> F64 { 2.0 * (@signed_area().abs() / pi).sqrt() }

// In whole units, as Size shows it. A plain `size` is always this whole number.
pub fn Outline.size(self) -> Int { @exact_size().round().to_int_clamped() }

// The direction that leads straight out of the drum at one of the points, with a length of 1.
pub fn Outline.outward(self, index: Int) -> Point {
  along = @at(index + 1) - @at(index - 1)
  quarter_turn = (pi / 2.0).copysign(@signed_area())
  Point.at_angle(along.y.atan2(along.x) - quarter_turn)
}

// Its points, counted in whole quarters.
pub fn Outline.corners(self) -> List<Corner> {
  @points.map(point => Corner { x: in_steps(point.x), y: in_steps(point.y) })
}

fn in_steps(coordinate: F64) -> u16 {
  u16((coordinate * steps_per_unit).to_int() else panic("it's on the board"))
}

// Whether the line crosses or touches itself.
pub fn Outline.meets_itself(self) -> Bool {
  claim result == not is_simple(@corners())

  has_meeting(@corners())
}

// No two edges have a point in common, unless one comes just after the other.
spec fn is_simple(corners: [Corner]) -> Bool {
  every later in 0..corners.size {
    every earlier in 0..later { are_clear(corners, earlier, later) }
  }
}

spec fn are_clear(corners: [Corner], a: Int, b: Int) -> Bool {
  require 0 <= a < b < corners.size

  next(corners, a) == b
    or next(corners, b) == a
    or not share_a_point(edge_from(corners, a), edge_from(corners, b))
}

spec fn next(corners: [Corner], index: Int) -> Int {
  if index + 1 == corners.size { 0 } else { index + 1 }
}

spec fn edge_from(corners: [Corner], index: Int) -> Edge {
  require 0 <= index < corners.size

  Edge { from: corners[index], to: corners[next(corners, index)] }
}

fn has_meeting(corners: [Corner]) -> Bool {
  claim result == not is_simple(corners)

  count = corners.size
  sides = List.filled_by(count, i => Edge { from: corners[i], to: corners[(i + 1) % count] })
  for later in 2..count {
    invariant every b in 0..min(later, count) {
      every a in 0..b { are_clear(corners, a, b) }
    }

    // The last edge is a neighbor of the first, so those two share a point by right.
    first = if later == count - 1 { 1 } else { 0 }
    for earlier in first..later - 1 {
      invariant every a in 0..earlier { are_clear(corners, a, later) }

      if sides[earlier].meets(sides[later]) { return true }
    }
  }

  false
}
