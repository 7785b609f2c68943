const beads = 30

fn equal_strings(count: Size) -> List<Row> {
  List.filled_by(count * beads, i => {
    if i % beads == 0 { return Row { first: i, entries: [2.0] } }
    Row { first: i - 1, entries: [-1.0, 2.0] }
  })
}

fn textbook_value(bulges: Int) -> F64 { 2.0 - 2.0 * (math.pi * F64(bulges) / F64(beads + 1)).cos() }

test "two equal strings of beads have each of their textbook values twice" {
  estimate = smallest_eigenpairs(equal_strings(2), 6)
  expect estimate.is_sure
  for i, pair in estimate.pairs { expect pair.value.is_near(textbook_value(i / 2 + 1), 1e-6) }
}

test "it isn't sure if it runs out of rounds, and its values are then too large" {
  estimate = smallest_eigenpairs(equal_strings(2), 6, rounds: 2)
  expect not estimate.is_sure
  for i, pair in estimate.pairs { expect pair.value > textbook_value(i / 2 + 1) }
}

test "it isn't sure if there are more equal values than guesses" {
  expect not smallest_eigenpairs(equal_strings(12), 6).is_sure
}
