// The round drum at another size, for other files' tests.
pub fn round_drum_at(size: Int) -> Drum { Drum.of(shaping.scaled(round_drum().outline, F64(size))) }

test "no mystery is matched by the round drum, or by another mystery" {
  drums = Mystery.all.map(mystery => mystery.drum()) + [round_drum()]
  for mystery in Mystery.all {
    target = mystery.target()
    expect drums.count(drum => target.is_matched_by(drum)) == 1
  }
}

test "the twins of Gordon, Webb and Wolpert have the same tones, to the cent" {
  expect Target.of(Mystery.twins.drum(), 6, 0).is_matched_by(other_twin())
}

test "the twins aren't one shape turned or mirrored, since their longest sides differ" {
  longest = [Mystery.twins.outline(), other_twin().outline].map(outline => {
    var length = 0.0
    for i, point in outline.points { length = max(length, point.distance_to(outline.at(i + 1))) }
    length.round()
  })

  expect longest == [849.0, 600.0]
}

expect Mystery.egg.next() == :seed
expect Mystery.twins.next() is none
