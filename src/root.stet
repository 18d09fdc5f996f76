// A covariance in factored form. Every change to it is a reflection or a rotation, so rounding
// can't make a variance negative, as it can when one covariance is subtracted from another.
part of matrix

// Stands for the covariance P = UᵀU, where U is upper triangular.
pub type Root { pub readonly upper: Matrix }

// Near underflow, a sum of squares loses its digits, and a reflection that was built from it would
// distort the other columns. So a variance below this is treated as zero.
const negligible_variance = negligible * negligible

pub fn Root.zeros(size: Size) -> Root { Root { upper: Matrix.zeros(size, size) } }

// Stands for rowsᵀ·rows.
pub fn Root.of(take rows: Matrix) -> Root { Root.zeros(rows.width).plus(rows) }

pub fn Root.plus(take self, take rows: Matrix) -> Root {
  @absorb(rows)
  self
}

// The variance of each error.
pub fn Root.variances(self) -> List<F64> { @upper.column_squares() }

pub fn Root.deviations(self) -> List<F64> { @upper.column_norms() }

// A measurement's rounding stays far below this share of a variance.
const max_rounding = 1e-9

// Whether measurements broke rule 1, given each variance before and after them. An overflow doesn't
// count, since it makes a set fail.
pub fn has_grown(before: [F64], after: [F64]) -> Bool {
  require before.size == after.size

  any state, variance in after {
    variance > before[state] * (1.0 + max_rounding) + negligible_variance
  }
}

// If any variance overflows, they all become NaN.
fn Root.overflow(edit self) {
  @upper = Matrix.diagonal(List.filled(@upper.width, F64.nan()))
}

// The variance of a weighted sum of the errors.
pub fn Root.variance(self, terms: [Term]) -> F64 {
  var sum = 0.0
  for row in 0..@upper.height {
    part = @upper.row_dot(row, terms)
    sum += part * part
  }

  sum
}

// Adds rowsᵀ·rows to the covariance, by a Householder QR factoring of U stacked on `rows`.
pub fn Root.absorb(edit self, take rows: Matrix) {
  require rows.width == @upper.width

  for band in 0..rows.strips.size {
    var tails = replace(edit rows.strips[band], Strip {})
    if tails.tiles.is_empty() { continue }
    panel = factor_panel(edit @upper.strips[band], band, edit tails.tiles)
    if not total(panel.heads).is_finite() { return @overflow() }

    for index in band + 1..rows.strips.size {
      edit top = @upper.strips[index]
      edit rest = rows.strips[index]
      if top.has(band) or max(rest.first, tails.first) < min(rest.end(), tails.end()) {
        top.cover(band, band + 1)
        rest.cover(tails.first, tails.end())
        edit below = rest.tiles[tails.first - rest.first..tails.end() - rest.first]
        panel.reflect(tails.tiles, edit top.tiles[band - top.first], edit below)
      }
    }
  }
}

// The reflections that clear one strip. Each adds scale·vvᵀx to a column x, where v is its head, in
// a row of U, over its tail. `overlaps` has the dot product of each tail with the earlier ones.
type Panel { heads: Lanes, scales: Lanes, overlaps: Tile }

// Folds `tails` into the strip's tile on the diagonal, and leaves the reflections' tails in them.
simd fn factor_panel(edit strip: Strip, band: Size, edit tails: [Tile]) -> Panel {
  simd512.enable()
  strip.cover(band, band + 1)
  edit top = strip.tiles[band - strip.first]
  var panel = Panel { heads: [0.0; lanes], scales: [0.0; lanes], overlaps: zero_tile() }
  var along = [0.0; lanes]
  for pivot in 0..lanes {
    // One pass finishes the last reflection, and takes this column's dot product with each column.
    last = max(pivot - 1, 0)
    var sums = [[0.0; lanes]; 4]
    for edit tile in tails {
      for row in 0..lanes {
        var values = [0.0; lanes]
        for k in 0..lanes { values[k] = tile[row][k] }
        weights = spread_lane(values, last)
        for k in 0..lanes { values[k] = weights[k].mul_add(along[k], values[k]) }
        for k in 0..lanes { tile[row][k] = values[k] }
        entries = spread_lane(values, pivot)
        for k in 0..lanes {
          sums[row % 4][k] = entries[k].mul_add(values[k], sums[row % 4][k])
        }
      }
    }

    edit dots = panel.overlaps[pivot]
    for k in 0..lanes {
      dots[k] = (sums[0][k] + sums[1][k]) + (sums[2][k] + sums[3][k])
    }

    if dots[pivot] < negligible_variance {
      along = [0.0; lanes]
      continue
    }

    // The sign is chosen so that `head` can't cancel.
    diagonal = top[pivot][pivot]
    new_diagonal = -diagonal.mul_add(diagonal, dots[pivot]).sqrt().copysign(diagonal)
    head = diagonal - new_diagonal
    scale = 1.0 / (new_diagonal * head)
    for k in 0..lanes {
      along[k] = scale * if k > pivot { head.mul_add(top[pivot][k], dots[k]) } else { 0.0 }
    }

    add_multiple(edit top[pivot], head, along)
    top[pivot][pivot] = new_diagonal
    panel.heads[pivot] = head
    panel.scales[pivot] = scale
  }

  panel
}

// Applies all the reflections at once to the columns of `top` over `rest`.
simd fn Panel.reflect(self, tails: [Tile], edit top: Tile, edit rest: [Tile]) {
  require rest.size == tails.size

  simd512.enable()
  var along = zero_tile()
  for band, tile in tails { add_transposed_product(edit along, tile, rest[band]) }
  for row in 0..lanes {
    var sum = copy along[row]
    add_multiple(edit sum, @heads[row], top[row])
    for earlier in 0..lanes {
      if earlier < row {
        add_multiple(edit sum, @overlaps[row][earlier], along[earlier])
      }
    }

    for k in 0..lanes { along[row][k] = sum[k] * @scales[row] }
    add_multiple(edit top[row], @heads[row], along[row])
  }

  for band, tile in tails {
    var sum = loaded(rest[band])
    add_product(edit sum, tile, along)
    store(edit rest[band], sum)
  }
}

// An innovation that's over this many times smaller than the terms that it's summed from may be no
// more than the rounding that a long flight gathers. So a measurement that's any finer may be lost.
pub const max_fineness = 1e10

// Whether the first of these variances is that much smaller than the second.
pub inline fn is_lost_beside(variance: F64, larger: F64) -> Bool {
  variance < (1.0 / max_fineness) * (1.0 / max_fineness) * larger
}

// A measurement's Kalman gain, and the standard deviation of its innovation.
pub data Observation { gain: List<F64>, spread: F64 }

// Conditions the covariance on a measurement of a weighted sum of the errors, whose own noise has
// the standard deviation `sigma`.
//
// Rotations turn [σ 0; Uh U] into [s s·gainᵀ; 0 U'], where s² is the variance of the innovation.
// They go from the last row up, which keeps U' triangular.
pub simd fn Root.observe(edit self, terms: [Term], sigma: F64) -> Observation {
  require sigma * sigma >= negligible_variance

  simd512.enable()
  var seen = List.filled(@upper.strips.size, [0.0; lanes]), term_squares = [0.0; lanes]
  for term in terms {
    strip = @upper.strips[term.index / lanes]
    for offset, tile in strip.tiles {
      var part = [0.0; lanes]
      for k in 0..lanes { part[k] = term.weight * tile[k][term.index % lanes] }
      for k in 0..lanes { term_squares[k] = part[k].mul_add(part[k], term_squares[k]) }
      add_multiple(edit seen[strip.first + offset], 1.0, part)
    }
  }

  var squares = [0.0; lanes]
  for values in seen {
    for k in 0..lanes { squares[k] = values[k].mul_add(values[k], squares[k]) }
  }

  // If the sum is already known to within rounding, there's nothing to learn. Taking the rounding
  // for a signal would shrink errors that the sensor can't see.
  variance = sigma * sigma + total(squares)
  if is_lost_beside(variance, total(term_squares)) {
    return Observation { gain: List.filled(@upper.width, 0.0), spread: variance.sqrt() }
  }

  // Dividing by an infinity would zero a row, and pass an overflow off as perfect knowledge.
  if not variance.is_finite() {
    @overflow()
    return Observation { gain: List.filled(@upper.width, F64.nan()), spread: F64.nan() }
  }

  // This is the top row, times the spread so far.
  var cross = List.filled(seen.size, [0.0; lanes]), so_far = sigma * sigma
  for band, values in reverse seen {
    if values.all(value => value == 0.0) { continue }
    var earlier = [0.0; lanes]
    for k in reverse 0..lanes {
      earlier[k] = so_far
      so_far += values[k] * values[k]
    }

    var cos = [0.0; lanes], lean = [0.0; lanes]
    for k in 0..lanes {
      spread = earlier[k].sqrt()
      next = (earlier[k] + values[k] * values[k]).sqrt()
      cos[k] = spread / next
      lean[k] = -values[k] / (spread * next)
    }

    for index in band..seen.size {
      edit strip = @upper.strips[index]
      strip.cover(band, band + 1)
      edit tile = strip.tiles[band - strip.first]
      var top = cross[index]
      for row in reverse 0..lanes {
        var turned = [0.0; lanes]
        for k in 0..lanes {
          turned[k] = lean[row].mul_add(top[k], cos[row] * tile[row][k])
        }

        add_multiple(edit top, values[row], tile[row])
        tile[row] = turned
      }

      cross[index] = top
    }
  }

  for edit values in cross {
    for k in 0..lanes { values[k] /= so_far }
  }

  Observation { gain: unpacked(cross, @upper.width), spread: so_far.sqrt() }
}
