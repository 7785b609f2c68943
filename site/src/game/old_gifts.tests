import ../drum/shapes { flower }

test "the nearest old name is chosen, and never one that's too low, far too high or not a gift's" {
  hidden = Drum.of(flower(12))
  exact = "gift 8010 8757 8757 8809 8809 8809"
  near = "gift 8010 8757 8757 8809 8809 8829"
  others: List<Text> = [
    "egg",
    "gift 8010",
    "gift 8009 8757 8757 8809 8809 8809",
    "gift 8010 8757 8757 8809 8809 8830",
  ]
  expect name_of(hidden) == exact
  expect nearest_name(hidden, others) is none
  expect nearest_name(hidden, others + [near]) == near
  expect nearest_name(hidden, [near, exact]) == exact
}
