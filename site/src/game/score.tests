import ../drum/shapes { rectangle }

fn tile() -> Drum { Drum.of(rectangle(100, 100, 500, 300)) }

test "one tone that's a cent past the tolerance spoils the match" {
  (tone, direction) = (each(0..4), each(-1, 1))
  var target = Target.of(tile(), 4, 20)
  target.pitches[tone] += 20 * direction
  expect target.is_matched_by(tile())

  target.pitches[tone] += direction
  expect not target.is_matched_by(tile())
  expect target.readings(tile())[tone].verdict == if direction > 0 { :low } else { :high }
}

test "a drum that's turned and moved still matches" {
  expect Target.of(tile(), 6, 2).is_matched_by(Drum.of(rectangle(410, 333, 300, 500)))
}

test "tones that aren't listed don't count" {
  square = Drum.of(rectangle(100, 100, 364, 364))
  expect Target.of(tile(), 1, 5).is_matched_by(square)
  expect not Target.of(tile(), 2, 5).is_matched_by(square)
}
