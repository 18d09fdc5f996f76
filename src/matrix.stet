// Matrices, laid out for vector instructions.
//
// A matrix is cut into strips of 16 columns, and each strip is stored row by row. A kernel runs
// down one strip through consecutive memory, and keeps its running totals in registers.
part root

import math

// Four AVX2 vectors, so that a running total has four independent chains of additions.
const lanes = 16

type Lanes = [F64; lanes]

// An entry that's smaller than this counts as zero, since its square would be close to underflow.
const negligible = 1e-140

// The last strip is padded with zeros.
pub type Matrix { pub readonly height: Size, pub readonly width: Size, strips: List<List<Lanes>> }

pub fn Matrix.zeros(height: Size, width: Size) -> Matrix {
  strip = List.filled(height, [0.0; lanes])
  Matrix { height, width, strips: List.filled(width.ceil_div(lanes), strip) }
}

pub fn Matrix.filled_by(height: Size, width: Size, entry: fn(Size, Size) -> F64) -> Matrix {
  var matrix = Matrix.zeros(height, width)
  for row in 0..height {
    for column in 0..width { matrix.set(row, column, entry(row, column)) }
  }

  matrix
}

pub fn Matrix.identity(size: Size) -> Matrix {
  Matrix.filled_by(size, size, (row, column) => if row == column { 1.0 } else { 0.0 })
}

pub inline fn Matrix.at(self, row: Size, column: Size) -> F64 {
  @strips[column / lanes][row][column % lanes]
}

pub inline fn Matrix.set(edit self, row: Size, column: Size, value: F64) {
  require column < @width

  @strips[column / lanes][row][column % lanes] = value
}

// One entry of a sparse vector.
pub data Term { index: Size, weight: F64 }

pub inline fn Matrix.row_dot(self, row: Size, terms: [Term]) -> F64 {
  var sum = 0.0
  for term in terms { sum += term.weight * @at(row, term.index) }
  sum
}

pub fn Matrix.add_to_row(edit self, row: Size, terms: [Term], factor: F64) {
  for term in terms {
    @set(row, term.index, @at(row, term.index) + factor * term.weight)
  }
}

pub fn Matrix.transposed(self) -> Matrix {
  Matrix.filled_by(@width, @height, (row, column) => @at(column, row))
}

pub fn Matrix.scaled(self, factor: F64) -> Matrix {
  Matrix.filled_by(@height, @width, (row, column) => factor * @at(row, column))
}

pub fn Matrix.plus(self, other: Matrix) -> Matrix {
  require other.height == @height, other.width == @width

  Matrix.filled_by(@height, @width, (row, column) => @at(row, column) + other.at(row, column))
}

pub fn Matrix.times(self, right: Matrix) -> Matrix {
  var product = Matrix.zeros(@height, right.width)
  Multiplier(right).apply(self, :dense, edit product)
  product
}

// The right side of a product, prepared for repeated use. Most errors drive only a few others, so
// each strip keeps just its rows that aren't all zeros.
pub type Multiplier { height: Size, width: Size, strips: List<List<StripRow>> }

type StripRow { row: Size, values: Lanes }

// An upper triangular matrix has only zeros below its diagonal, which a product can skip.
pub type Shape = dense | upper_triangular

pub fn Multiplier.new(matrix: Matrix) -> Multiplier {
  strips = matrix.strips.map(strip => {
    var kept = List<StripRow>()
    for row, values in strip {
      if values.any(value => value != 0.0) { kept.push(StripRow { row, values }) }
    }

    kept
  })

  Multiplier { height: matrix.height, width: matrix.width, strips }
}

// Sets `product` to `left` times this matrix.
pub simd fn Multiplier.apply(self, left: Matrix, shape: Shape, edit product: Matrix) {
  require left.width == @height, product.height == left.height, product.width == @width

  for index, strip in @strips {
    edit out = product.strips[index]

    // Two rows at a time share each load. An odd last row is paired with itself.
    for top in 0..left.height by 2 {
      bottom = min(top + 1, left.height - 1)
      first_column = if shape is :upper_triangular { top } else { 0 }
      var top_sum = [0.0; lanes], bottom_sum = [0.0; lanes]
      for entry in reverse strip {
        if entry.row < first_column { break }
        above = left.at(top, entry.row)
        below = left.at(bottom, entry.row)
        for k in 0..lanes { top_sum[k] = above.mul_add(entry.values[k], top_sum[k]) }
        for k in 0..lanes {
          bottom_sum[k] = below.mul_add(entry.values[k], bottom_sum[k])
        }
      }

      out[top] = without_negligible(top_sum)
      out[bottom] = without_negligible(bottom_sum)
    }
  }
}

// Correlations decay all through an outage. If they were left to become subnormal numbers, the
// processor would take some 25 times as long over each step.
inline fn without_negligible(values: Lanes) -> Lanes {
  var kept = [0.0; lanes]
  for k in 0..lanes {
    kept[k] = if values[k].abs() < negligible { 0.0 } else { values[k] }
  }

  kept
}
