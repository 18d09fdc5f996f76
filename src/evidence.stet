// What many measurements tell about the errors, in factored form, so that they can all be applied
// at once.
part of matrix

// Stands for the information J = YYᵀ, where Y is upper triangular. Each of Y's columns is like a
// measurement whose noise has a variance of 1.
pub type Evidence { pub readonly upper: Matrix }

pub fn Evidence.zeros(size: Size) -> Evidence { Evidence { upper: Matrix.zeros(size, size) } }

// Adds a measurement for each column.
pub fn Evidence.plus(self, columns: Matrix) -> Evidence {
  sum = Root { upper: @upper.flipped() }.plus(columns.flipped())
  Evidence.from_flipped(sum.upper, @upper.height)
}

fn Evidence.from_flipped(upper: Matrix, size: Size) -> Evidence {
  Evidence { upper: Matrix { ..upper.flipped(), height: size, width: size } }
}

// Returns (P⁻¹ + J)⁻¹, the covariance after the measurements. Its factor is R⁻¹U, where
// RRᵀ = I + UY(UY)ᵀ, so P doesn't need an inverse.
pub fn Root.given(self, evidence: Evidence) -> Root {
  seen = @upper.times(evidence.upper)
  Root { upper: with_identity(seen.flipped()).flipped().solve(@upper) }
}

// Returns (J⁻¹ + P)⁻¹, which is what the measurements tell if that much noise comes first.
pub fn Evidence.behind(self, noise: Root) -> Evidence {
  seen = noise.upper.times(@upper)
  Evidence.from_flipped(with_identity(seen).flipped().solve(@upper.flipped()), @upper.height)
}

// Returns the factor of I + rowsᵀ·rows, whose diagonal has no zeros even in the padding.
fn with_identity(take rows: Matrix) -> Matrix {
  rows.width = rows.strips.size * lanes
  Root { upper: Matrix.identity(rows.width) }.plus(rows).upper
}

// Mirrors a matrix and its padding in the other diagonal than a transpose does. That keeps an upper
// triangle upper, and turns a factoring as UᵀU into one as UUᵀ.
simd fn Matrix.flipped(self) -> Matrix {
  simd512.enable()
  bands = @height.ceil_div(lanes)
  var turned = Matrix.zeros(@strips.size * lanes, bands * lanes)
  for band in 0..bands {
    (first, end) = @strips_with(band)
    edit out = turned.strips[bands - 1 - band]
    out = Strip.zeros(@strips.size - end, @strips.size - first)
    for offset, edit tile in out.tiles {
      strip = @strips[end - 1 - offset]
      if not strip.has(band) { continue }
      store(edit tile, upside_down(transposed(upside_down(strip.tiles[band - strip.first]))))
    }
  }

  turned
}

// Returns this upper triangular matrix's inverse times `right`.
simd fn Matrix.solve(self, take right: Matrix) -> Matrix {
  simd512.enable()
  var inverses = List.filled(@strips.size, [0.0; lanes])
  for band, strip in @strips {
    var diagonal = [0.0; lanes]
    for k in 0..lanes { diagonal[k] = strip.tiles[band - strip.first][k][k] }
    for k in 0..lanes { inverses[band][k] = 1.0 / diagonal[k] }
  }

  for edit out in right.strips {
    out.cover(0, out.end())
    for band in reverse 0..out.tiles.size {
      var known = zero_tile()
      for later in band + 1..out.tiles.size {
        strip = @strips[later]
        if strip.has(band) {
          add_product(edit known, strip.tiles[band - strip.first], out.tiles[later])
        }
      }

      corner = @strips[band].tiles[band - @strips[band].first]
      var solved = loaded(out.tiles[band])
      for row in reverse 0..lanes {
        for k in 0..lanes {
          solved[row][k] = (solved[row][k] - known[row][k]) * inverses[band][row]
        }

        for above in 0..lanes {
          if above < row {
            add_multiple(edit known[above], corner[above][row], solved[row])
          }
        }
      }

      store(edit out.tiles[band], without_negligible(solved))
    }
  }

  right
}
