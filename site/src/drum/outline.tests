import ./shapes { bow_tie, polygon, rectangle }

test "points are moved onto the board, and repeats are left out" {
  outline = polygon([(-40, 100), (10, 100), (2000, 100), (500, 600), (50, 100)])
  expect outline.points == [Point(50.0, 100.0), Point(950.0, 100.0), Point(500.0, 600.0)]
}

expect on_board(Point(100.3, 200.9)) == Point(100.25, 201.0)
expect Outline.circle(300.0).exact_size().is_near(600.0, 0.5)

test "outward is the same whichever way the outline runs" {
  clockwise = Outline.circle(300.0)
  backward = Outline.through(clockwise.points.reversed())
  expect clockwise.outward(0).distance_to(Point(1.0, 0.0)) < 1e-9
  expect backward.outward(-1).distance_to(Point(1.0, 0.0)) < 1e-9
}

test "a line meets itself where it crosses or touches, and not where it only comes close" {
  expect bow_tie().meets_itself()
  expect polygon([(100, 100), (900, 100), (900, 500), (500, 100), (100, 500)]).meets_itself()
  expect not polygon([(100, 100), (900, 100), (900, 500), (500, 101), (100, 500)]).meets_itself()
  expect not rectangle(100, 100, 500, 300).meets_itself()
  expect not Outline.circle(300.0).meets_itself()
  expect not polygon([]).meets_itself()
}

test "edges that lie along one straight line don't meet" {
  expect not polygon([(100, 100), (200, 100), (300, 100), (400, 100), (400, 400)]).meets_itself()
}

test "a crossing is found wherever the outline starts" {
  start = each(0..4)
  expect Outline.through(List.filled_by(4, i => bow_tie().at(start + i))).meets_itself()
}

test "every coordinate on the board is a whole number of quarters" {
  for steps in 200..=3800 {
    outline = Outline.through([Point(F64(steps) / 4.0 + 0.1, F64(4000 - steps) / 4.0 - 0.1)])
    expect outline.corners() == [Corner { x: u16(steps), y: u16(4000 - steps) }]
  }
}

// One of nine places, in three rows of three.
type Peg = Int where 0 <= it < 9

// Walks once round. Edges between pegs can only meet at a whole 120th of the way along.
fn passes_a_place_twice(pegs: [Peg]) -> Bool {
  var passed = Set<(Int, Int)>()
  for i, from in pegs {
    to = pegs[(i + 1) % pegs.size]
    for step in 0..120 {
      passed.add((from % 3 * (120 - step) + to % 3 * step, from / 3 * (120 - step) + to / 3 * step))
    }
  }

  passed.size < 120 * pegs.size
}

test "a line round four pegs meets itself just when a walk along it passes a place twice" {
  set_time_limit(120s)
  for number in 0..9.pow(4) {
    pegs = List.filled_by(4, i => Peg(number / 9.pow(i) % 9))
    is_tangled = passes_a_place_twice(pegs)
    for gap in [0.25, 450.0] {
      outline = Outline.through(
        pegs.map(peg => Point(950.0, 950.0) - Point(F64(peg % 3), F64(peg / 3)) * gap)
      )
      if outline.points.size == 4 { expect outline.meets_itself() == is_tangled }
    }
  }
}
