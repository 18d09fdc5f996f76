// A covariance in factored form. Every change to it is a reflection or a rotation, so rounding
// can't make a variance negative, as it can when one covariance is subtracted from another.
part of matrix

// Stands for the covariance P = UᵀU, where U is upper triangular.
pub type Root { pub readonly upper: Matrix }

// Near underflow, a sum of squares loses its digits, and a reflection that was built from it would
// distort the other columns. So a variance below this is treated as zero.
const negligible_variance = negligible * negligible

pub fn Root.zeros(size: Size) -> Root { Root { upper: Matrix.zeros(size, size) } }

// Unlike an assignment, this reuses the memory.
pub fn Root.copy_from(edit self, other: Root) {
  require other.upper.width == @upper.width

  for index, edit strip in @upper.strips { strip.copy_from(other.upper.strips[index]) }
}

// The variance of a weighted sum of the errors.
pub fn Root.variance(self, terms: [Term]) -> F64 {
  var sum = 0.0
  for row in 0..@upper.height {
    part = @upper.row_dot(row, terms)
    sum += part * part
  }

  sum
}

// Adds rowsᵀ·rows to the covariance, by a Householder QR factoring of U stacked on `rows`. It uses
// `rows` as scratch space.
pub simd fn Root.absorb(edit self, edit rows: Matrix) {
  require rows.width == @upper.width

  // The rows from `live` on have had only zeros so far, so no reflection has to touch them.
  var live: Size = 0, column = List.filled(rows.height, 0.0)
  for pivot in 0..@upper.width {
    var end = rows.height
    while end > live and rows.at(end - 1, pivot) == 0.0 { end -= 1 }
    live = end

    edit tail = column[..live]
    for row, values in rows.strips[pivot / lanes][..live] { tail[row] = values[pivot % lanes] }
    added = math.dot(tail, tail)
    if added < negligible_variance { continue }

    // The reflection is along (head, tail). The sign is chosen so that `head` can't cancel.
    diagonal = @upper.at(pivot, pivot)
    new_diagonal = -(diagonal * diagonal + added).sqrt().copysign(diagonal)
    head = diagonal - new_diagonal
    scale = 1.0 / new_diagonal / head
    for index in pivot / lanes..rows.strips.size {
      edit top = @upper.strips[index][pivot]
      reflect(edit top, edit rows.strips[index][..live], head, tail, scale, pivot - index * lanes)
    }

    @upper.set(pivot, pivot, new_diagonal)
  }
}

// Adds scale·vvᵀx to each column x of `top` over `rest` that's past `pivot_lane`, where v is `head`
// over `tail`.
inline fn reflect(
  edit top: Lanes,
  edit rest: [Lanes],
  head: F64,
  tail: [F64],
  scale: F64,
  pivot_lane: Int,
) {
  require rest.size == tail.size

  var along = [0.0; lanes]
  for k in 0..lanes { along[k] = head * top[k] }
  for row, weight in tail {
    for k in 0..lanes { along[k] = weight.mul_add(rest[row][k], along[k]) }
  }

  for k in 0..lanes {
    along[k] *= if k > pivot_lane { scale } else { 0.0 }
  }

  for k in 0..lanes { top[k] = head.mul_add(along[k], top[k]) }
  for row, weight in tail {
    for k in 0..lanes { rest[row][k] = weight.mul_add(along[k], rest[row][k]) }
  }
}

// An innovation has to be this large, beside the terms that it's summed from, to stand clear of the
// rounding that a long flight gathers.
const resolution = 1e-10

type Rotation { row: Size, cos: F64, sin: F64 }

// Conditions the covariance on a measurement of a weighted sum of the errors, whose own noise has
// the standard deviation `sigma`. Returns the Kalman gain.
//
// Rotations turn [σ 0; Uh U] into [s s·gainᵀ; 0 U'], where s² is the variance of the innovation.
// They go from the last row up, which keeps U' triangular.
pub simd fn Root.observe(edit self, terms: [Term], sigma: F64) -> List<F64> {
  require sigma * sigma >= negligible_variance

  var rotations = List<Rotation>(), innovation_variance = sigma * sigma, spread = sigma
  rotations.reserve(@upper.height)
  var terms_variance = 0.0
  for row in reverse 0..@upper.height {
    var seen = 0.0
    for term in terms {
      part = term.weight * @upper.at(row, term.index)
      seen += part
      terms_variance += part * part
    }

    if seen == 0.0 { continue }
    innovation_variance += seen * seen

    // Dividing by an infinity would zero the row, and pass an overflow off as perfect knowledge.
    next = if innovation_variance.is_finite() { innovation_variance.sqrt() } else { F64.nan() }
    rotations.push(Rotation { row, cos: spread / next, sin: seen / next })
    spread = next
  }

  // If the sum is already known to within rounding, there's nothing to learn. Taking the rounding
  // for a signal would shrink errors that the sensor can't see.
  if innovation_variance < resolution * resolution * terms_variance { rotations.clear() }

  var gain = List<F64>()
  gain.reserve(@upper.strips.size * lanes)
  for index, edit strip in @upper.strips {
    var top = [0.0; lanes]
    for turn in rotations {
      // This part of the row is below the diagonal.
      if turn.row >= (index + 1) * lanes { continue }
      var turned = [0.0; lanes]
      for k in 0..lanes {
        turned[k] = (-turn.sin).mul_add(top[k], turn.cos * strip[turn.row][k])
      }

      for k in 0..lanes {
        top[k] = turn.cos.mul_add(top[k], turn.sin * strip[turn.row][k])
      }

      strip[turn.row] = turned
    }

    for k in 0..lanes { top[k] /= spread }
    gain.extend(top)
  }

  gain.truncate(@upper.width)
  gain
}
