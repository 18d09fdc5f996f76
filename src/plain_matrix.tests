// Slow and obvious matrix arithmetic, which the vector kernels are tested against.
import random
import ./matrix { Matrix, Term }

// Sizes from a part of one tile to more than four.
pub type Side = Int where 1 <= it <= 35

pub fn product(left: Matrix, right: Matrix) -> Matrix {
  Matrix.filled_by(left.height, right.width, (row, column) => {
    var sum = 0.0
    for k in 0..left.width { sum += left.at(row, k) * right.at(k, column) }
    sum
  })
}

// Each matrix has its own share of zeros, since the kernels skip those.
pub fn random_matrix(edit rng: random.Rng, height: Size, width: Size) -> Matrix {
  density = 1.5 * rng.float()
  Matrix.filled_by(height, width, (_, _) => {
    if rng.float() < density { 2.0 * rng.float() - 1.0 } else { 0.0 }
  })
}

pub fn upper_triangle(full: Matrix) -> Matrix {
  Matrix.filled_by(full.height, full.width, (row, column) => {
    if row <= column { full.at(row, column) } else { 0.0 }
  })
}

pub fn expect_near(actual: Matrix, expected: Matrix, tolerance: F64) {
  expect (actual.height, actual.width) == (expected.height, expected.width)
  for row in 0..actual.height {
    for column in 0..actual.width {
      expect actual.at(row, column).is_near(expected.at(row, column), tolerance)
    }
  }
}

// The covariance that these rows are a factor of.
pub fn squared(rows: Matrix) -> Matrix { product(rows.transposed(), rows) }

pub fn row_of(terms: [Term], width: Size) -> Matrix {
  var row = Matrix.zeros(1, width)
  for term in terms { row.add(0, term.index, term.weight) }
  row
}

// The textbook's gain, Phᵀ / (hPhᵀ + σ²), as a column.
pub fn kalman_gain(covariance: Matrix, seen: Matrix, sigma: F64) -> Matrix {
  cross = product(covariance, seen.transposed())
  cross.scaled(1.0 / (product(seen, cross).at(0, 0) + sigma * sigma))
}

pub fn random_terms(edit rng: random.Rng, size: Size) -> List<Term> {
  List.filled_by(1 + rng.below(3), _ => Term { index: rng.below(size), weight: rng.normal() })
}
