// Finds the smallest eigenvalues of a large matrix, by subspace iteration. Solving the matrix's
// equations magnifies those eigenvectors most, so a few random guesses that are solved again and
// again, and kept at right angles to each other, settle on them.
import math
import random
import ./cholesky { Factor, Row }
import ./jacobi { Eigenpair }

// More guesses than are wanted make the wanted ones settle sooner.
const spare_guesses = 5

// A plump drum settles in about ten rounds, and a long thin one in about fifty. One with many
// rooms that are nearly alike can use them all.
const max_rounds = 300
const tolerance = 1e-6

// Unless the last spare's value is this many times the last wanted one, there may be more close
// values than guesses. A blend of those can seem to have settled, and hide a smaller one.
const clear_gap = 1.2

// The smallest value comes first, and each vector has a length of 1. If it isn't sure, the values
// may be too large, but they're never too small.
pub data Estimate { pairs: List<Eigenpair>, is_sure: Bool }

export fn smallest_eigenpairs(matrix: [Row], count: Size, rounds: Size = max_rounds) -> Estimate {
  require count + spare_guesses <= matrix.size

  factor = Factor.of(matrix)
  var guesses = orthonormal(random_vectors(count + spare_guesses, matrix.size))
  var magnified = List<Eigenpair>()
  for _ in 0..rounds {
    magnified = magnify(factor, guesses)
    guesses = orthonormal(magnified.map(pair => pair.vector))
    if magnified[..count].all(has_settled) { break }
  }

  is_clear = magnified[count - 1].value >= clear_gap * magnified[magnified.size - 1].value
  Estimate {
    pairs: List.filled_by(count, i => Eigenpair {
      value: 1.0 / magnified[i].value,
      vector: guesses[i],
    }),
    is_sure: is_clear and magnified[..count].all(has_settled),
  }
}

// The seed is fixed, so that one matrix always gets exactly the same answer.
fn random_vectors(count: Size, size: Size) -> List<List<F64>> {
  var rng = random.new(1)
  List.filled_by(count, _ => List.filled_by(size, _ => rng.float() - 0.5))
}

// Solves for each guess, and mixes the answers to be as near to eigenvectors as they can be. Each
// value is how much its vector has grown in the direction that it had before.
fn magnify(factor: Factor, guesses: [List<F64>]) -> List<Eigenpair> {
  answers = guesses.map(guess => factor.solve(guess))
  overlaps = guesses.map(guess => answers.map(answer => math.dot(guess, answer)))
  jacobi.eigenpairs(overlaps).map(mix => {
    var vector = List.filled(guesses[0].size, 0.0)
    for i, answer in answers { add_scaled(edit vector, answer, mix.vector[i]) }
    Eigenpair { value: mix.value, vector }
  })
}

// A true eigenvector grows only in the direction that it had before.
fn has_settled(pair: Eigenpair) -> Bool { length(pair.vector) / pair.value < 1.0 + tolerance }

fn orthonormal(take vectors: List<List<F64>>) -> List<List<F64>> {
  var done = List<List<F64>>()
  for original in take vectors {
    var vector = original
    for other in done { add_scaled(edit vector, other, -math.dot(vector, other)) }
    scale = 1.0 / length(vector)
    for edit entry in vector { entry *= scale }
    done.push(vector)
  }

  done
}

fn length(vector: [F64]) -> F64 { math.dot(vector, vector).sqrt() }

fn add_scaled(edit sum: [F64], vector: [F64], scale: F64) {
  for i, entry in vector { sum[i] += entry * scale }
}
