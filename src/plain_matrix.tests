// Slow and obvious matrix arithmetic, which the vector kernels are tested against.
import random
import ./matrix { Matrix }

// Sizes on both sides of one strip and of two.
pub type Side = Int where 1 <= it <= 35

pub fn product(left: Matrix, right: Matrix) -> Matrix {
  Matrix.filled_by(left.height, right.width, (row, column) => {
    var sum = 0.0
    for k in 0..left.width { sum += left.at(row, k) * right.at(k, column) }
    sum
  })
}

// Each matrix has its own share of zeros, since the kernels skip those.
pub fn random_matrix(edit rng: random.Rng, height: Size, width: Size) -> Matrix {
  density = 1.5 * rng.float()
  Matrix.filled_by(height, width, (_, _) => {
    if rng.float() < density { 2.0 * rng.float() - 1.0 } else { 0.0 }
  })
}

pub fn upper_triangle(full: Matrix) -> Matrix {
  Matrix.filled_by(full.height, full.width, (row, column) => {
    if row <= column { full.at(row, column) } else { 0.0 }
  })
}

pub fn expect_near(actual: Matrix, expected: Matrix, tolerance: F64) {
  expect (actual.height, actual.width) == (expected.height, expected.width)
  for row in 0..actual.height {
    for column in 0..actual.width {
      expect actual.at(row, column).is_near(expected.at(row, column), tolerance)
    }
  }
}
