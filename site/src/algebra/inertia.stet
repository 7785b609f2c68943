// Counts a symmetric matrix's eigenvalues without finding them, so close ones can't be missed.
import ./cholesky { Row }

// Takes `bound` off the diagonal, and eliminates. By Sylvester's law of inertia, that gives one
// negative pivot for each eigenvalue that's under the bound.
export fn count_under(matrix: [Row], bound: F64) -> Size {
  var multipliers = List<Row>(), pivots = List<F64>()
  for row in matrix {
    var entries = eliminated(row, multipliers), pivot = row.diagonal() - bound
    for i, edit entry in entries {
      multiplier = entry / pivots[row.first + i]
      pivot -= entry * multiplier
      entry = multiplier
    }

    multipliers.push(Row { first: row.first, entries })
    pivots.push(pivot)
  }

  pivots.count(pivot => pivot < 0.0)
}

// Each entry before the row's diagonal, as it is when its turn comes to be cleared.
fn eliminated(row: Row, above: [Row]) -> List<F64> {
  var entries = List<F64>()
  for column in row.first..above.size {
    other = above[column]
    var rest = row.entries[column - row.first]
    for k in max(row.first, other.first)..column {
      rest -= entries[k - row.first] * other.entries[k - other.first]
    }

    entries.push(rest)
  }

  entries
}

test "four beads in a ring have the values 1, 3, 3 and 5" {
  ring = [
    Row { first: 0, entries: [3.0] },
    Row { first: 0, entries: [-1.0, 3.0] },
    Row { first: 1, entries: [-1.0, 3.0] },
    Row { first: 0, entries: [-1.0, 0.0, -1.0, 3.0] },
  ]
  expect [0.99, 1.01, 2.99, 3.01, 4.99, 5.01].map(bound => count_under(ring, bound))
    == [0, 1, 1, 3, 3, 4]
}
