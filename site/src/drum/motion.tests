import ./shapes { rectangle }

test "sand gathers on the still line across a rectangle's second mode" {
  drum = Drum.of(rectangle(100, 100, 600, 400))
  var motion = Motion()
  for _ in 0..100 { motion.advance(drum, [0.0, 1.0], 0.05) }

  clear_of_rim = motion.sand.filter(grain => 150.0 < grain.x < 650.0 and 150.0 < grain.y < 450.0)
  on_line = clear_of_rim.count(grain => grain.x.is_near(400.0, 20.0))
  expect on_line > 200 and on_line * 10 > clear_of_rim.size * 7
}

test "a mode turns upside down in half of its slowed period" {
  drum = Drum.of(rectangle(100, 100, 600, 400))
  var motion = Motion()
  motion.advance(drum, [1.0], slowdown / pitch.hertz(drum.modes[0].pitch) / 2.0)
  expect motion.surface(drum).height_at(Point(400.0, 300.0)).is_near(-1.0, 0.001)
}
