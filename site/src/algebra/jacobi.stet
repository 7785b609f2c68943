// Finds all the eigenvalues of a small symmetric matrix, by turning it until it's diagonal.

pub data Eigenpair { value: F64, vector: List<F64> }

const max_sweeps = 30

// An entry that's this small beside the diagonal is left alone.
const negligible = 1e-12

// The largest value comes first, and each vector has a length of 1.
pub fn eigenpairs(take matrix: List<List<F64>>) -> List<Eigenpair> {
  size = matrix.size
  var axes = List.filled_by(size, i => List.filled_by(size, k => if i == k { 1.0 } else { 0.0 }))
  for _ in 0..max_sweeps {
    if not sweep(edit matrix, edit axes) { break }
  }

  var pairs = List.filled_by(size, i => Eigenpair { value: matrix[i][i], vector: axes[i] })
  pairs.sort_with((a, b) => a.value > b.value)
  pairs
}

// Clears each entry that's off the diagonal in turn. Returns false if they were all clear already.
fn sweep(edit matrix: List<List<F64>>, edit axes: List<List<F64>>) -> Bool {
  var has_turned = false
  for q in 0..matrix.size {
    for p in 0..q {
      if matrix[p][q].abs() <= negligible * (matrix[p][p].abs() + matrix[q][q].abs()) { continue }

      angle = (2.0 * matrix[p][q] / (matrix[q][q] - matrix[p][p])).atan() / 2.0
      turn = Turn { cos: angle.cos(), sin: angle.sin() }
      turn.rows(edit axes, p, q)
      turn.rows(edit matrix, p, q)
      for edit row in matrix { (row[p], row[q]) = turn.pair(row[p], row[q]) }
      has_turned = true
    }
  }

  has_turned
}

data Turn { cos: F64, sin: F64 }

fn Turn.pair(self, a: F64, b: F64) -> (F64, F64) { (@cos * a - @sin * b, @sin * a + @cos * b) }

fn Turn.rows(self, edit matrix: List<List<F64>>, p: Int, q: Int) {
  for k in 0..matrix.size {
    (matrix[p][k], matrix[q][k]) = @pair(matrix[p][k], matrix[q][k])
  }
}

test "three beads on a string have their textbook vibrations" {
  pairs = eigenpairs([[2.0, -1.0, 0.0], [-1.0, 2.0, -1.0], [0.0, -1.0, 2.0]])
  expect pairs.map(pair => pair.value.round_to(6)) == [3.414214, 2.0, 0.585786]
  expect pairs[2].vector.map(entry => entry.abs().round_to(6)) == [0.5, 0.707107, 0.5]
}
