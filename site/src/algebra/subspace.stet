// Finds the smallest eigenvalues of a large matrix, by subspace iteration. Solving the matrix's
// equations magnifies those eigenvectors most, so a few random guesses that are solved again and
// again, and kept at right angles to each other, settle on them.
import math
import random
import ./cholesky { Factor, Row }
import ./jacobi { Eigenpair }

// More guesses than are wanted make the wanted ones settle sooner.
const spare_guesses = 5

// A plump drum settles in about ten rounds, and a long thin one in about fifty.
const max_rounds = 300
const tolerance = 1e-6

// The smallest value comes first, and each vector has a length of 1.
export fn smallest_eigenpairs(matrix: [Row], count: Size) -> List<Eigenpair> {
  require count + spare_guesses <= matrix.size

  factor = Factor.of(matrix)
  var guesses = orthonormal(random_vectors(count + spare_guesses, matrix.size))
  var magnified = List<Eigenpair>()
  for _ in 0..max_rounds {
    magnified = magnify(factor, guesses)
    guesses = orthonormal(magnified.map(pair => pair.vector))
    if magnified[..count].all(has_settled) { break }
  }

  List.filled_by(count, i => Eigenpair { value: 1.0 / magnified[i].value, vector: guesses[i] })
}

// The seed is fixed, so that one matrix always gets exactly the same answer.
fn random_vectors(count: Size, size: Size) -> List<List<F64>> {
  var rng = random.new(1)
  List.filled_by(count, _ => List.filled_by(size, _ => rng.float() - 0.5))
}

// Solves for each guess, and mixes the answers to be as near to eigenvectors as they can be. Each
// value is how much its vector has grown in the direction that it had before.
fn magnify(factor: Factor, guesses: [List<F64>]) -> List<Eigenpair> {
  answers = guesses.map(guess => factor.solve(guess))
  overlaps = guesses.map(guess => answers.map(answer => math.dot(guess, answer)))
  jacobi.eigenpairs(overlaps).map(mix => {
    var vector = List.filled(guesses[0].size, 0.0)
    for i, answer in answers { add_scaled(edit vector, answer, mix.vector[i]) }
    Eigenpair { value: mix.value, vector }
  })
}

// A true eigenvector grows only in the direction that it had before.
fn has_settled(pair: Eigenpair) -> Bool { length(pair.vector) / pair.value < 1.0 + tolerance }

fn orthonormal(take vectors: List<List<F64>>) -> List<List<F64>> {
  var done = List<List<F64>>()
  for original in take vectors {
    var vector = original
    for other in done { add_scaled(edit vector, other, -math.dot(vector, other)) }
    scale = 1.0 / length(vector)
    for edit entry in vector { entry *= scale }
    done.push(vector)
  }

  done
}

fn length(vector: [F64]) -> F64 { math.dot(vector, vector).sqrt() }

fn add_scaled(edit sum: [F64], vector: [F64], scale: F64) {
  for i, entry in vector { sum[i] += entry * scale }
}

test "two equal strings of beads have each of their textbook values twice" {
  beads = 30
  matrix = List.filled_by(2 * beads, i => {
    if i % beads == 0 { return Row { first: i, entries: [2.0] } }
    Row { first: i - 1, entries: [-1.0, 2.0] }
  })

  for i, pair in smallest_eigenpairs(matrix, 6) {
    expect pair.value.is_near(2.0 - 2.0 * (math.pi * F64(i / 2 + 1) / F64(beads + 1)).cos(), 1e-6)
  }
}
