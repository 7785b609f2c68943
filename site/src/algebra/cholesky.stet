// Solves equations whose matrix is symmetric and positive definite, with its entries near the
// diagonal.
import math

// A row of a matrix's lower half. It runs from the column `first` up to and including the diagonal.
pub data Row { first: Size, entries: List<F64> }

// Lengthens the row with zeros if it doesn't reach back to that column.
pub fn Row.set(edit self, column: Size, entry: F64) {
  if column < @first {
    @entries = List.filled(@first - column, 0.0) + @entries
    @first = column
  }

  @entries[column - @first] = entry
}

// The triangular matrix that, times its own transpose, gives the matrix that it was made from.
pub type Factor { rows: List<Row> }

pub fn Factor.of(matrix: [Row]) -> Factor {
  var rows = List<Row>()
  for row in matrix { rows.push(factored(row, rows)) }
  Factor { rows }
}

fn factored(row: Row, above: [Row]) -> Row {
  var entries = List<F64>()
  for column in row.first..above.size {
    other = above[column]
    var rest = row.entries[column - row.first]
    for k in max(row.first, other.first)..column {
      rest -= entries[k - row.first] * other.entries[k - other.first]
    }

    entries.push(rest / other.diagonal())
  }

  entries.push((row.diagonal() - math.dot(entries, entries)).sqrt())
  Row { first: row.first, entries }
}

pub fn Row.diagonal(self) -> F64 { @entries[@entries.size - 1] }

// Returns the vector that the matrix turns into `target`.
pub fn Factor.solve(self, target: [F64]) -> List<F64> {
  var answer = List<F64>()
  for i, row in @rows {
    var rest = target[i]
    for k in row.first..i { rest -= row.entries[k - row.first] * answer[k] }
    answer.push(rest / row.diagonal())
  }

  for i, row in reverse @rows {
    value = answer[i] / row.diagonal()
    answer[i] = value
    for k in row.first..i { answer[k] -= row.entries[k - row.first] * value }
  }

  answer
}

test "a matrix whose rows start in different columns is solved" {
  factor = Factor.of([
    Row { first: 0, entries: [4.0] },
    Row { first: 1, entries: [5.0] },
    Row { first: 0, entries: [-1.0, 2.0, 6.0] },
    Row { first: 1, entries: [1.0, -2.0, 7.0] },
  ])
  answer = factor.solve([1.0, 20.0, 13.0, 24.0])
  expect answer.map(value => value.round_to(9)) == [1.0, 2.0, 3.0, 4.0]
}
