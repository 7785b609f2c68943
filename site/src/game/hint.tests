import ../drum/shapes { polygon }
import ./mysteries { Mystery, round_drum }

fn hints_win(mystery: Mystery, start: Drum, hint_count: Int) -> Bool {
  target = mystery.target()
  var drum = start
  for _ in 0..hint_count {
    hint = suggest(drum, target) else return false
    drum = Drum.of(hint.applied_to(drum.outline))
    if target.is_matched_by(drum) { return true }
  }

  false
}

test "the first six mysteries can be won from the round drum by following hints" {
  set_time_limit(120s)
  expect hints_win(Mystery.all[each(0..6)], round_drum(), 20)
}

test "the last two can be won from a rough sketch" {
  set_time_limit(120s)
  fish = polygon([
    (80, 500), (300, 270), (520, 290), (690, 440), (930, 280),
    (930, 740), (690, 560), (520, 720), (300, 740),
  ])
  twin = polygon([
    (70, 70), (60, 360), (640, 920), (660, 660), (920, 640), (640, 340), (360, 340), (340, 60),
  ])
  expect hints_win(:fish, Drum.of(shaping.smoothed(fish)), 12)
  expect hints_win(:twins, Drum.of(shaping.smoothed(twin)), 12)
}

test "a drum of the right shape and the wrong size is told its size" {
  target = Target.of(Drum.of(Outline.circle(200.0)), 3, 10)
  expect suggest(round_drum(), target) is some(:scale(exact_size))
    and exact_size.is_near(400.0, 2.0)
}

test "there's no hint for a drum that's exactly right" {
  expect suggest(round_drum(), Target.of(round_drum(), 6, 10)) is none
}

test "moving a circle's whole rim out by 1 in 300 is expected to lower it by about 5.8 cents" {
  drum = round_drum()
  expect pulls_on_rim(drum.outline, drum.modes[0].surface)
    .sum(pull => pull.length())
    .is_near(5.8, 0.6)
}
