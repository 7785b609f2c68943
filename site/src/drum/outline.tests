import ./shapes { bow_tie, polygon, rectangle }

test "points are moved onto the board, and repeats are left out" {
  outline = polygon([(-40, 100), (10, 100), (2000, 100), (500, 600), (50, 100)])
  expect outline.points == [Point(50.0, 100.0), Point(950.0, 100.0), Point(500.0, 600.0)]
}

expect on_board(Point(100.3, 200.9)) == Point(100.25, 201.0)
expect Outline.circle(300.0).span().is_near(600.0, 0.5)

test "outward is the same whichever way the outline runs" {
  clockwise = Outline.circle(300.0)
  backward = Outline.through(clockwise.points.reversed())
  expect clockwise.outward(0).distance_to(Point(1.0, 0.0)) < 1e-9
  expect backward.outward(-1).distance_to(Point(1.0, 0.0)) < 1e-9
}

test "a line meets itself where it crosses or touches, and not where it only comes close" {
  expect bow_tie().meets_itself()
  expect polygon([(100, 100), (900, 100), (900, 500), (500, 100), (100, 500)]).meets_itself()
  expect not polygon([(100, 100), (900, 100), (900, 500), (500, 101), (100, 500)]).meets_itself()
  expect not rectangle(100, 100, 500, 300).meets_itself()
  expect not Outline.circle(300.0).meets_itself()
  expect not polygon([]).meets_itself()
}

test "edges that lie along one straight line don't meet" {
  expect not polygon([(100, 100), (200, 100), (300, 100), (400, 100), (400, 400)]).meets_itself()
}

test "a crossing is found wherever the outline starts" {
  start = each(0..4)
  expect Outline.through(List.filled_by(4, i => bow_tie().at(start + i))).meets_itself()
}
