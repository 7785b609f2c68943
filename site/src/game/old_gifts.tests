import ../drum/shapes { flower }

test "the nearest old name is chosen, and never one that's too low, far too high or not a gift's" {
  hidden = Drum.of(flower(12))
  exact = "gift 8010 8757 8757 8809 8809 8809"
  near = "gift 8010 8757 8757 8809 8809 8829"
  others: List<Text> = [
    "egg",
    "gift 8010",
    "gift 8009 8757 8757 8809 8809 8809",
    "gift 8010 8757 8757 8809 8809 8830",
  ]
  expect name_of(hidden) == exact
  expect nearest_name(hidden, others) is none
  expect nearest_name(hidden, others + [near]) == near
  expect nearest_name(hidden, [near, exact]) == exact
}

test "a drum is carried over from a near name, a match from an exact one, and newer work stays" {
  gift = Puzzle.from_friend(Drum.of(flower(12)))
  (last_pitch, is_solved) = each((8809, true), (8810, false))
  old_name = "gift 8010 8757 8757 8809 8809 {last_pitch}"
  var drums = Map<Text, Text>(), solved: List<Text> = [old_name]
  drums[old_name] = "older"
  carry_over(gift, edit drums, edit solved)
  expect drums.get(gift.name) == "older" and solved.has(gift.name) == is_solved

  drums[gift.name] = "newer"
  carry_over(gift, edit drums, edit solved)
  expect drums.get(gift.name) == "newer"
}
