// A covariance that's written out in full. A step costs a fraction of what it does in factored
// form, but loses twice as many digits, so its results have to be checked.
part of matrix

// Where each state goes in a table. The padding comes first, then the states that only drift, then
// those that drive others, and last those that are driven.
pub type Layout { places: List<Size>, bands: Size, first_driver: Size, first_driven: Size }

// `rates.at(from, to)` is 0 unless one state drives the other.
pub fn Layout.new(rates: Matrix) -> Layout {
  var roles = List.filled(rates.width, Role.idle)
  for from in 0..rates.height {
    for to in 0..rates.width {
      if from == to or rates.at(from, to) == 0.0 { continue }
      if roles[from] is :idle { roles[from] = :driver }
      roles[to] = :driven
    }
  }

  bands = rates.width.ceil_div(lanes)
  var places = List<Size>.filled(rates.width, 0)
  for rank, state in List.filled_by(rates.width, each => each).sorted_by(each => Int(roles[each])) {
    places[state] = bands * lanes - rates.width + rank
  }

  first_driven = bands * lanes - roles.count(role => role is :driven)
  first_driver = first_driven - roles.count(role => role is :driver)
  Layout { places, bands, first_driver, first_driven }
}

type Role = idle | driver | driven

// A number for each state, in a table's order.
pub type Vector { bands: List<Lanes> }

pub fn Layout.vector(self, entry: fn(Size) -> F64) -> Vector {
  var bands = List.filled(@bands, [0.0; lanes])
  for state, place in @places { bands[place / lanes][place % lanes] = entry(state) }
  Vector { bands }
}

pub fn Layout.terms(self, terms: [Term]) -> List<Term> {
  terms.map(term => Term { ..term, index: @places[term.index] })
}

// Each strip is a list of rows. The terms and vectors that a table takes have to come from its
// layout.
pub type Table {
  strips: List<List<Lanes>>,
  learned: List<Lanes> = [],  // A vector k for each measurement whose kkᵀ is yet to be subtracted.
  scratch: List<Lanes> = [],
  drifts: Size = 0,
}

pub fn Table.new(layout: Layout, covariance: Root) -> Table {
  full = covariance.squared()
  var strips = List.filled(layout.bands, List.filled(layout.bands * lanes, [0.0; lanes]))
  for column, place in layout.places {
    edit strip = strips[place / lanes]
    for row, row_place in layout.places { strip[row_place][place % lanes] = full.at(row, column) }
  }

  Table { strips }
}

fn Root.squared(self) -> Matrix { @upper.transposed().times(@upper) }

// The sum of the terms' own variances.
pub inline fn Table.sum_of_variances(self, terms: [Term]) -> F64 {
  var sum = 0.0
  for term in terms {
    sum += term.weight * term.weight * @strips[term.index / lanes][term.index][term.index % lanes]
  }

  sum
}

// The sum of the standard deviations, each times its weight.
pub simd fn Table.sum_of_deviations(self, weights: Vector) -> F64 {
  simd512.enable()
  var sum = [0.0; lanes]
  for band, strip in @strips {
    rows = strip.chunk(band, lanes)
    var variances = [0.0; lanes]
    for k in 0..lanes { variances[k] = rows[k][k] }
    factors = weights.bands[band]
    for k in 0..lanes { sum[k] += variances[k].sqrt() * factors[k] }
  }

  total(sum)
}

// The sum of each term's covariance with its own weighted sum of the errors.
pub simd fn Table.sum_of_covariances(self, terms: [Term], sums: [Vector]) -> F64 {
  simd512.enable()
  var sum = [0.0; lanes]
  for index, term in terms {
    var part = [0.0; lanes]
    for band, weights in sums[index].bands {
      row = @strips[band][term.index]
      for k in 0..lanes { part[k] = weights[k].mul_add(row[k], part[k]) }
    }

    add_multiple(edit sum, term.weight, part)
  }

  total(sum)
}

// The variance of a weighted sum of the errors.
pub simd fn Table.variance(self, weights: Vector) -> F64 {
  simd512.enable()
  var sum = [0.0; lanes]
  for index, strip in @strips {
    // Each tile above the diagonal counts for its mirror image too.
    var sums = zero_tile()
    for band, factors in weights.bands[..index] {
      rows = strip.chunk(band, lanes)
      for row in 0..lanes { add_multiple(edit sums[row], factors[row], rows[row]) }
    }

    own = weights.bands[index]
    corner = strip.chunk(index, lanes)
    for row in 0..lanes { add_multiple(edit sums[row], 0.5 * own[row], corner[row]) }
    half = sum_of_rows(sums)
    for k in 0..lanes { sum[k] = half[k].mul_add(own[k], sum[k]) }
  }

  2.0 * total(sum)
}

// Takes a measurement, which only shows in the table after `settle`.
pub simd fn Table.observe(edit self, terms: [Term], sigma: F64) {
  simd512.enable()
  start = @learned.size
  for strip in @strips {
    var sum = [0.0; lanes]
    for term in terms { add_multiple(edit sum, term.weight, strip[term.index]) }
    @learned.push(sum)
  }

  whiten(edit @learned[start..], @learned[..start], terms, sigma)
}

// Turns a measurement's covariance with the errors into its k, given the earlier measurements' ks.
inline fn whiten(edit cross: [Lanes], learned: [Lanes], terms: [Term], sigma: F64) {
  var start = 0
  while start < learned.size {
    earlier = learned[start..start + cross.size]
    overlap = -weighted_sum(earlier, terms)
    for band, edit values in cross { add_multiple(edit values, overlap, earlier[band]) }
    start += cross.size
  }

  scale = 1.0 / (sigma * sigma + weighted_sum(cross, terms)).sqrt()
  for edit values in cross {
    for k in 0..lanes { values[k] *= scale }
  }
}

inline fn weighted_sum(values: [Lanes], terms: [Term]) -> F64 {
  var sum = 0.0
  for term in terms {
    sum += term.weight * values[term.index / lanes][term.index % lanes]
  }

  sum
}

// Applies all the measurements that have been taken, in one pass over half of the table.
pub simd fn Table.settle(edit self) {
  claim @learned.is_empty()

  simd512.enable()
  bands = @strips.size
  for index in 0..bands {
    for band in 0..=index {
      var loss = zero_tile(), start = 0
      while start < @learned.size {
        (left, right) = (@learned[start + band], @learned[start + index])
        for row in 0..lanes { add_multiple(edit loss[row], left[row], right) }
        start += bands
      }

      var tile = tile_at(@strips[index], band)
      for row in 0..lanes { add_multiple(edit tile[row], -1.0, loss[row]) }
      set_tile(edit @strips[index], band, tile)
      if band < index { set_tile(edit @strips[band], index, transposed(tile)) }
    }
  }

  @learned.clear()
}

inline fn tile_at(strip: [Lanes], band: Size) -> Tile {
  rows = strip.chunk(band, lanes)
  var tile = zero_tile()
  for row in 0..lanes {
    for k in 0..lanes { tile[row][k] = rows[row][k] }
  }

  tile
}

inline fn set_tile(edit strip: [Lanes], band: Size, tile: Tile) {
  edit rows = strip.chunk(band, lanes)
  for row in 0..lanes {
    for k in 0..lanes { rows[row][k] = tile[row][k] }
  }
}
