import ./mysteries { Mystery, round_drum }

test "a tap in the middle of a round drum wakes only its first and sixth tones" {
  readings = Mystery.twins.target().readings(round_drum())
  notes = chord(readings, :yours, tap(6, round_drum(), Point(500.0, 500.0)))
  expect notes.map(note => note.volume.round_to(2)) == [0.5, 0.0, 0.0, 0.0, 0.0, 0.5]
}
