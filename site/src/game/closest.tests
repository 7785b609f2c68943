import ../drum/point { Point }
import ../drum/shapes { rectangle }
import ../drum/shaping { Touch }
import ./bench { Bench }
import ./mysteries { round_drum_at }

test "a drum is as far off as its worst listed tone, high or low" {
  egg = Puzzle.from_shelf(:egg).target
  for (size, cents) in [(600, 306), (680, 99), (400, 1001), (640, 194), (658, 147), (800, 379)] {
    expect egg.distance_to(round_drum_at(size)) == cents
  }

  gift = Puzzle.from_friend(round_drum_at(500)).target
  expect [520, 500, 481].map(size => gift.distance_to(round_drum_at(size))) == [67, 0, 67]
}

test "of two drums that are equally close, the earlier is kept" {
  (earlier, later) = each((520, 481), (481, 520))
  gift = Puzzle.from_friend(round_drum_at(500))
  var closest = ClosestDrums()
  for size in [600, earlier, later, 400] { closest.offer(gift, round_drum_at(size)) }
  expect closest.get(gift) == round_drum_at(earlier)
}

test "a drum that can't be read gives way to any other, and other puzzles keep theirs" {
  (egg, seed) = (Puzzle.from_shelf(:egg), Puzzle.from_shelf(:seed))
  var closest = ClosestDrums()
  closest.offer(seed, round_drum_at(500))
  expect closest.get(egg) is none

  closest.codes["egg"] = "AAAA"
  expect closest.get(egg) is none
  closest.offer(egg, round_drum_at(200))
  expect closest.get(egg) == round_drum_at(200) and closest.get(seed) == round_drum_at(500)
}

// The model keeps every drum, and picks the first whose worst tone is the least far off.
test "the closest of any run of tugs comes back from a save exactly" (tugs: [(u8, u8, Touch); 3]) {
  set_time_limit(120s)
  puzzle = Puzzle.from_shelf(:gourd)
  var bench = Bench(Drum.of(rectangle(200, 300, 600, 400)))
  var closest = ClosestDrums(), drums = List<Drum>()
  for (along, reach, touch) in tugs {
    grip = bench.drum.outline.at(along)
    bench.start_tug(grip, touch)
    bench.move_to(grip + Point.at_angle(F64(along)) * F64(reach))
    bench.finish()
    closest.offer(puzzle, bench.drum)
    drums.push(bench.drum)
  }

  offs = drums.map(drum => {
    gaps = List.filled_by(4, i => (drum.modes[i].pitch - puzzle.hidden.modes[i].pitch).abs())
    gaps.sorted()[3]
  })

  first_best = offs.find(offs.sorted()[0]) else panic("it's one of them")
  expect json.decode<ClosestDrums>(json.encode(closest)).get(puzzle) == drums[first_best]
}
