import ../drum/shapes { rectangle }
import ./mysteries { round_drum, round_drum_at }
import ./puzzle { Puzzle }

fn five(verdict: Verdict) -> List<Verdict> { List.filled(5, verdict) }

test "checks are counted up to the first that's all in tune, and later ones only answer" {
  target = Puzzle.from_friend(round_drum_at(500)).target
  steps: List<(Int, Verdict, Int, Bool)> = [
    (600, :low, 1, false), (400, :high, 2, false), (510, :low, 3, false),
    (505, :in_tune, 4, true), (400, :high, 4, false), (500, :in_tune, 4, false),
  ]

  var checks = Checks()
  for (size, verdict, count, wins) in steps {
    drum = round_drum_at(size)
    expect checks.answer(drum, target) is none
    expect checks.record(drum, target) == wins
    expect checks.answer(drum, target) == five(verdict) and checks.count == count
  }

  expect checks.is_won
}

test "a drum with the same tones in another place hasn't been checked" {
  (checked, moved) =
    (Drum.of(rectangle(100, 100, 500, 300)), Drum.of(rectangle(125, 100, 500, 300)))
  target = Target.of(round_drum(), 3, 40)
  expect target.readings(moved) == target.readings(checked)

  var checks = Checks()
  _ = checks.record(checked, target)
  expect checks.answer(checked, target) is not none and checks.answer(moved, target) is none
}
