import ./shapes { polygon, rectangle }

test "the nodes inside an outline are knots, and those on it aren't" {
  skin = Skin.inside(rectangle(100, 200, 100, 75))
  places = skin.knots.map(knot => (knot.node.column, knot.node.row))
  expect places == [(5, 9), (6, 9), (7, 9), (5, 10), (6, 10), (7, 10)]
  expect skin.knots.all(knot => knot.stiffness() == 4.0)

  ends = skin.threads.map(thread => (thread.from, thread.to))
  expect ends.sorted() == [(0, 1), (0, 3), (1, 2), (1, 4), (2, 5), (3, 4), (4, 5)]
}

test "a thread that's cut to a fifth of its length is five times as stiff" {
  expect Skin.inside(rectangle(120, 100, 30, 50)).knots.map(knot => knot.stiffness()) == [8.0]
}

test "a slit that's narrower than the grid still cuts the threads that it crosses" {
  slit = polygon([
    (100, 100), (135, 100), (135, 160), (140, 160), (140, 100), (175, 100), (175, 200), (100, 200),
  ])
  skin = Skin.inside(slit)
  expect skin.knots.size == 6
  expect skin.threads.filter(thread => thread.to == thread.from + 1) == [Thread { from: 4, to: 5 }]
}
