// Matrices, laid out for vector instructions.
//
// A matrix is cut into square tiles, and each column of tiles is a strip. Most errors drive only a
// few others, and a factor is triangular, so a strip leaves out the zero tiles at its two ends.
part tile, root, evidence, table, table_drift

import cpu/simd512

// The last row and column of tiles are padded with zeros.
pub type Matrix { pub readonly height: Size, pub readonly width: Size, strips: List<Strip> }

// A row of tiles is a band. This strip's tiles begin in the band `first`.
type Strip { first: Size = 0, tiles: List<Tile> = [] }

inline fn Strip.zeros(first: Size, end: Size) -> Strip {
  Strip { first, tiles: List.filled(end - first, zero_tile()) }
}

inline fn Strip.end(self) -> Int { @first + @tiles.size }

inline fn Strip.has(self, band: Int) -> Bool { @first <= band < @end() }

// Makes sure that the strip stores the bands from `first` up to `end`.
inline fn Strip.cover(edit self, first: Size, end: Size) {
  if first < end and (first < @first or end > @end()) { @grow(first, end) }
}

fn Strip.grow(edit self, first: Size, end: Size) {
  if @tiles.is_empty() { @first = first }
  var grown = Strip.zeros(min(first, @first), max(end, @end()))
  grown.tiles[@first - grown.first..@end() - grown.first].copy_from(@tiles)
  self = grown
}

pub fn Matrix.zeros(height: Size, width: Size) -> Matrix {
  Matrix { height, width, strips: List.filled_by(width.ceil_div(lanes), _ => Strip {}) }
}

pub fn Matrix.filled_by(height: Size, width: Size, entry: fn(Size, Size) -> F64) -> Matrix {
  var matrix = Matrix.zeros(height, width)
  for row in 0..height {
    for column in 0..width { matrix.add(row, column, entry(row, column)) }
  }

  matrix
}

pub simd fn Matrix.of_rows(rows: [List<F64>], width: Size) -> Matrix {
  var matrix = Matrix.zeros(rows.size, width)
  for edit strip in matrix.strips { strip.cover(0, rows.size.ceil_div(lanes)) }
  for row, numbers in rows {
    for index, values in packed(numbers) {
      matrix.strips[index].tiles[row / lanes][row % lanes] = values
    }
  }

  matrix
}

pub fn Matrix.diagonal(entries: [F64]) -> Matrix {
  var matrix = Matrix.zeros(entries.size, entries.size)
  for band, edit strip in matrix.strips {
    strip.cover(band, band + 1)
    for k, entry in entries[band * lanes..].first_items(lanes) { strip.tiles[0][k][k] = entry }
  }

  matrix
}

pub fn Matrix.identity(size: Size) -> Matrix { Matrix.diagonal(List.filled(size, 1.0)) }

pub inline fn Matrix.at(self, row: Size, column: Size) -> F64 {
  strip = @strips[column / lanes]
  band = row / lanes
  if strip.has(band) { strip.tiles[band - strip.first][row % lanes][column % lanes] } else { 0.0 }
}

pub fn Matrix.add(edit self, row: Size, column: Size, amount: F64) {
  require row < @height, column < @width

  if amount == 0.0 { return }
  edit strip = @strips[column / lanes]
  band = row / lanes
  strip.cover(band, band + 1)
  strip.tiles[band - strip.first][row % lanes][column % lanes] += amount
}

// One entry of a sparse vector.
pub data Term { index: Size, weight: F64 }

pub inline fn Matrix.row_dot(self, row: Size, terms: [Term]) -> F64 {
  var sum = 0.0
  for term in terms { sum += term.weight * @at(row, term.index) }
  sum
}

pub fn Matrix.add_to_row(edit self, row: Size, terms: [Term], factor: F64) {
  for term in terms { @add(row, term.index, factor * term.weight) }
}

pub simd fn Matrix.transposed(self) -> Matrix {
  simd512.enable()
  var turned = Matrix.zeros(@width, @height)
  for band, edit out in turned.strips {
    (first, end) = @strips_with(band)
    out = Strip.zeros(first, end)
    for offset, strip in @strips[first..end] {
      if strip.has(band) {
        store(edit out.tiles[offset], transposed(strip.tiles[band - strip.first]))
      }
    }
  }

  turned
}

// Returns the shortest run of strips that has all of this band's tiles.
inline fn Matrix.strips_with(self, band: Size) -> (Size, Size) {
  first = @strips.find_where(strip => strip.has(band)) else return (0, 0)
  last = @strips.find_last_where(strip => strip.has(band)) else first
  (first, last + 1)
}

pub simd fn Matrix.add_scaled(edit self, other: Matrix, factor: F64) {
  require other.height == @height, other.width == @width

  simd512.enable()
  for index, strip in other.strips {
    edit out = @strips[index]
    out.cover(strip.first, strip.end())
    for offset, tile in strip.tiles {
      edit sum = out.tiles[strip.first - out.first + offset]
      for row in 0..lanes { add_multiple(edit sum[row], factor, tile[row]) }
    }
  }
}

pub fn Matrix.scaled(self, factor: F64) -> Matrix {
  var product = Matrix.zeros(@height, @width)
  product.add_scaled(self, factor)
  product
}

pub fn Matrix.plus(take self, other: Matrix) -> Matrix {
  @add_scaled(other, 1.0)
  self
}

pub simd fn Matrix.times(self, right: Matrix) -> Matrix {
  require right.height == @width

  simd512.enable()
  var product = Matrix.zeros(@height, right.width)
  for index, strip in right.strips {
    lefts = @strips[strip.first..strip.end()]
    (first, end) = bands_of(lefts)
    edit out = product.strips[index]
    out = Strip.zeros(first, end)
    for band in first..end {
      var sum = zero_tile()
      for offset, left in lefts {
        if left.has(band) {
          add_product(edit sum, left.tiles[band - left.first], strip.tiles[offset])
        }
      }

      store(edit out.tiles[band - first], without_negligible(sum))
    }
  }

  product
}

// Returns the shortest run of bands that has all of these strips' tiles.
inline fn bands_of(strips: [Strip]) -> (Size, Size) {
  var first: Size = 0, end: Size = 0
  for strip in strips {
    if strip.tiles.is_empty() { continue }
    first = if end == 0 { strip.first } else { min(first, strip.first) }
    end = max(end, strip.end())
  }

  (first, end)
}

// Returns this matrix's columns, followed by those of `right`.
pub fn Matrix.beside(take self, right: Matrix) -> Matrix {
  require right.height == @height

  offset = @width
  @width += right.width
  @strips.grow_to(@width.ceil_div(lanes), Strip {})
  for column in 0..right.width {
    from = right.strips[column / lanes]
    edit to = @strips[(offset + column) / lanes]
    to.cover(from.first, from.end())
    for index, tile in from.tiles {
      edit out = to.tiles[from.first - to.first + index]
      for row in 0..lanes {
        out[row][(offset + column) % lanes] = tile[row][column % lanes]
      }
    }
  }

  self
}

// Puts two matrices of one size side by side, with padding after each so that no tile is cut.
pub fn Matrix.paired(take left: Matrix, take right: Matrix) -> Matrix {
  require left.height == right.height, left.width == right.width

  left.strips.append(right.strips)
  left.width = left.strips.size * lanes
  left
}

// Undoes `paired`, given the width of each half.
pub fn Matrix.unpaired(take self, width: Size) -> (Matrix, Matrix) {
  require @strips.size == 2 * width.ceil_div(lanes)

  right = Matrix { height: @height, width, strips: @strips.split_off(@strips.size / 2) }
  @width = width
  (self, right)
}

// Returns each column's sum of squares.
pub simd fn Matrix.column_squares(self) -> List<F64> {
  simd512.enable()
  var squares = List.filled(@strips.size, [0.0; lanes])
  for index, strip in @strips {
    var sums = zero_tile()
    for tile in strip.tiles {
      for row in 0..lanes {
        for k in 0..lanes {
          sums[row][k] = tile[row][k].mul_add(tile[row][k], sums[row][k])
        }
      }
    }

    squares[index] = sum_of_rows(sums)
  }

  unpacked(squares, @width)
}

// Returns the sum of the rows, each times its weight.
pub simd fn Matrix.combine_rows(self, weights: [F64]) -> List<F64> {
  simd512.enable()
  @combine(weights, entry => entry)
}

// The same, as if no entry were negative.
pub simd fn Matrix.combine_magnitudes(self, weights: [F64]) -> List<F64> {
  simd512.enable()
  @combine(weights, entry => entry.abs())
}

inline fn Matrix.combine(self, weights: [F64], value: fn(F64) -> F64) -> List<F64> {
  require weights.size == @height

  by_band = packed(weights)
  var combined = List.filled(@strips.size, [0.0; lanes])
  for index, strip in @strips {
    var sums = zero_tile()
    for offset, tile in strip.tiles {
      factors = by_band[strip.first + offset]
      for row in 0..lanes {
        for k in 0..lanes {
          sums[row][k] = factors[row].mul_add(value(tile[row][k]), sums[row][k])
        }
      }
    }

    combined[index] = sum_of_rows(sums)
  }

  unpacked(combined, @width)
}

// Subtracts `values` from each row, times that row's weight.
pub simd fn Matrix.subtract_from_rows(edit self, weights: [F64], values: [F64]) {
  require weights.size == @height, values.size == @width

  simd512.enable()
  by_band = packed(weights)
  for index, part in packed(values) {
    edit strip = @strips[index]
    strip.cover(0, by_band.size)
    var negated = [0.0; lanes]
    for k in 0..lanes { negated[k] = -part[k] }
    for band, edit tile in strip.tiles {
      factors = by_band[band]
      for row in 0..lanes { add_multiple(edit tile[row], factors[row], negated) }
    }
  }
}

pub fn Matrix.column_norms(self) -> List<F64> { square_roots(@column_squares()) }

simd fn square_roots(take numbers: List<F64>) -> List<F64> {
  for edit number in numbers { number = number.sqrt() }
  numbers
}
