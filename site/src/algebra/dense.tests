// A slow way to find a symmetric matrix's eigenvalues, to check the fast one by. It makes no
// guesses and shares no code with that, and values that lie close together are no harder for it.
import math

// The values have to be between 0 and 1000. The smallest comes first.
pub fn smallest_eigenvalues(take matrix: List<List<F64>>, count: Size) -> List<F64> {
  for last in reverse 2..matrix.size { clear_row(edit matrix, last) }
  List.filled_by(count, rank => {
    var low = 0.0, high = 1000.0
    for _ in 0..60 {
      middle = (low + high) / 2.0
      if sturm_count(matrix, middle) > rank { high = middle } else { low = middle }
    }

    low
  })
}

// Householder's reflection keeps the eigenvalues, and leaves a row with just one entry to the left
// of its diagonal. The rows below have to be like that already.
fn clear_row(edit matrix: List<List<F64>>, last: Int) {
  var normal: List<F64> = copy matrix[last][..last]
  beside = -math.dot(normal, normal).sqrt().copysign(normal[last - 1])
  if beside.abs() < 1e-100 { return }

  matrix[last][last - 1] = beside
  normal[last - 1] -= beside
  scale = 2.0 / math.dot(normal, normal)
  image = matrix[..last].map(row => scale * math.dot(row[..last], normal))
  overlap = scale * math.dot(image, normal) / 2.0
  change = List.filled_by(last, i => image[i] - overlap * normal[i])
  for i in 0..last {
    for k, edit entry in matrix[i][..last] {
      entry -= normal[i] * change[k] + change[i] * normal[k]
    }
  }
}

// How many eigenvalues are under `bound`, going by the diagonal and the entries beside it.
fn sturm_count(matrix: [List<F64>], bound: F64) -> Int {
  var count = 0, ratio = 1.0
  for i, row in matrix {
    ratio = row[i] - bound - if i == 0 { 0.0 } else { row[i - 1] * row[i - 1] / ratio }
    if ratio < 0.0 { count += 1 }
  }

  count
}

test "four beads in a ring have their textbook values" {
  ring = List.filled_by(4, i => List.filled_by(4, k => [3.0, -1.0, 0.0, -1.0][(i - k).abs()]))
  expect smallest_eigenvalues(ring, 4).map(value => value.round_to(9)) == [1.0, 3.0, 3.0, 5.0]
}
