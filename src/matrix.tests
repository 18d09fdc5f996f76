import math
import random
import ./plain_matrix { Side, expect_near, random_matrix, random_terms, squared, upper_triangle }

test "a product matches the plain one" (seed: u64, height: Side, inner: Side, width: Side) {
  var rng = random.new(seed)
  left = random_matrix(edit rng, height, inner)
  right = random_matrix(edit rng, inner, width)
  expect_near(left.times(right), plain_matrix.product(left, right), 1e-13)
}

test "a product that skips a triangle of zeros matches the plain one" (seed: u64, size: Side) {
  var rng = random.new(seed)
  left = upper_triangle(random_matrix(edit rng, size, size))
  right = random_matrix(edit rng, size, size)
  expect_near(left.times(right), plain_matrix.product(left, right), 1e-13)
  lower = left.transposed()
  expect_near(lower.times(lower), plain_matrix.product(lower, lower), 1e-13)
}

test "a transpose and a sum match the plain ones" (seed: u64, height: Side, width: Side) {
  var rng = random.new(seed)
  a = random_matrix(edit rng, height, width)
  b = random_matrix(edit rng, width, height)
  expected = Matrix.filled_by(height, width, (row, k) => a.at(row, k) + 3.0 * b.at(k, row))
  expect_near(a.plus(b.transposed().scaled(3.0)), expected, 0.0)
}

test "a product drops what's nearly subnormal, and nothing else" {
  one = Matrix.identity(1)
  expect one.times(one.scaled(1e-150)).at(0, 0) == 0.0
  expect one.times(one.scaled(-1e-130)).at(0, 0) == -1e-130
  expect one.times(one.scaled(F64.nan())).at(0, 0).is_nan()
}

fn random_root(edit rng: random.Rng, size: Size) -> Root {
  Root { upper: upper_triangle(random_matrix(edit rng, size, size)) }
}

test "absorbing rows adds their covariance" (seed: u64, size: Side, height: Side) {
  var rng = random.new(seed)
  var root = random_root(edit rng, size)
  rows = random_matrix(edit rng, height, size)
  expected = squared(root.upper).plus(squared(rows))
  root.absorb(rows)
  expect_near(squared(root.upper), expected, 1e-12)
  expect_near(root.upper, upper_triangle(root.upper), 0.0)
}

test "a column that's near underflow doesn't distort the others" {
  tiny = F64.from_decimal(3, -each(130..170))
  var root = Root.zeros(2)
  rows = Matrix.filled_by(2, 2, (row, column) => if column == 0 { tiny } else { F64(row + 3) })
  root.absorb(rows)
  expect root.variance([Term { index: 1, weight: 1.0 }]).is_near(25.0, 1e-13)
}

test "a measurement matches the textbook's update" (seed: u64, size: Side) {
  var rng = random.new(seed)
  var root = random_root(edit rng, size)
  terms = random_terms(edit rng, size)
  sigma = 0.1 + rng.float()
  seen = plain_matrix.row_of(terms, size)
  before = squared(root.upper)
  expected_gain = plain_matrix.kalman_gain(before, seen, sigma)
  learned = plain_matrix.product(expected_gain, plain_matrix.product(seen, before))

  gain = root.observe(terms, sigma).gain
  expect_near(Matrix.filled_by(gain.size, 1, (row, _) => gain[row]), expected_gain, 1e-11)
  expect_near(squared(root.upper).plus(learned), before, 1e-11)
  expect_near(root.upper, upper_triangle(root.upper), 0.0)
}

test "no measurement increases any variance, however badly it's scaled" (seed: u64, size: Side) {
  var rng = random.new(seed)
  scales = List.filled_by(size, _ => F64.from_decimal(1, rng.between(-20, 20)))
  unscaled = random_root(edit rng, size).upper
  upper = Matrix.filled_by(size, size, (row, column) => unscaled.at(row, column) * scales[column])
  var root = Root { upper }
  for _ in 0..5 {
    sums = List.filled_by(size, _ => random_terms(edit rng, size))
      + List.filled_by(size, index => List.filled(1, Term { index, weight: 1.0 }))
    before = root
    _ = root.observe(random_terms(edit rng, size), F64.from_decimal(1, rng.between(-30, 30)))
    for terms in sums {
      // Rounding is relative to the terms, since their sum may cancel.
      rounding = 1e-13 * math.sum_of(terms, term => before.variance([term]).sqrt())
      expect root.variance(terms).sqrt() <= before.variance(terms).sqrt() + rounding
    }
  }
}

test "a precise fix on a vague position leaves the fix's own error" {
  position = [Term { index: 0, weight: 1.0 }]
  var root = Root { upper: Matrix.identity(1).scaled(1e9) }
  _ = root.observe(position, 1e-3)
  expect root.variance(position).is_near(1e-6, 1e-20)
}

test "an overflow doesn't look like perfect knowledge" {
  var root = Root { upper: Matrix.identity(1).scaled(1e150) }
  _ = root.observe([Term { index: 0, weight: 1e10 }], 1.0)
  expect root.variance([Term { index: 0, weight: 1.0 }]).is_nan()
}

test "a table measures and drifts as a factor does" (seed: u64, size: Side) {
  var rng = random.new(seed)
  share = rng.float()
  is_driven = List.filled_by(size, _ => rng.chance(share))
  drives = List.filled_by(size, _ => rng.chance(0.7))
  transition = Matrix.filled_by(size, size, (from, to) => {
    if from == to or (drives[from] and is_driven[to]) { rng.float() - 0.5 } else { 0.0 }
  })

  layout = Layout(transition)
  noise = random_root(edit rng, size)
  var root = random_root(edit rng, size), full = Table(layout, root)
  for _ in 0..rng.below(4) {
    terms = random_terms(edit rng, size)
    _ = root.observe(terms, 0.5)
    full.observe(layout.terms(terms), 0.5)
  }

  full.settle()
  full.drift(Drift(layout, transition, noise))
  root = noise.plus(root.upper.times(transition))
  written = Matrix.filled_by(size, size, (row, column) => {
    full.strips[layout.places[column] / lanes][layout.places[row]][layout.places[column] % lanes]
  })

  expected = squared(root.upper)
  expect_near(written, expected, 1e-11)

  sum = List.filled_by(size, index => Term { index, weight: rng.float() })
  vector = layout.vector(state => sum[state].weight)
  expect full.variance(vector).is_near(root.variance(sum), 1e-10)
  expect full.sum_of_covariances(layout.terms(sum[..1]), [vector])
    .is_near(sum[0].weight * expected.row_dot(0, sum), 1e-10)
  expect full.sum_of_deviations(vector)
    .is_near(sum.sum(term => root.variance([term]).sqrt()), 1e-10)
}

test "a variance has grown if that's by more than rounding" {
  expect has_grown([1.0, 1e-200], [0.5, 1.0001e-200]) and has_grown([0.0], [1e-200])
  expect not has_grown([1.0, 0.0, 1.0], [1.0 + 1e-13, 1e-300, F64.nan()])
}

fn badly_scaled_root(edit rng: random.Rng, scales: [F64]) -> Root {
  unscaled = random_root(edit rng, scales.size).upper
  Root {
    upper: Matrix.filled_by(scales.size, scales.size, (row, k) => unscaled.at(row, k) * scales[k]),
  }
}

// Each state, and as many sums in which no state's scale outweighs the others.
fn balanced_sums(edit rng: random.Rng, scales: [F64]) -> List<List<Term>> {
  sums = List.filled_by(scales.size, _ => random_terms(edit rng, scales.size))
    + List.filled_by(scales.size, index => List.filled(1, Term { index, weight: 1.0 }))
  sums.map(terms => terms.map(term => Term { ..term, weight: term.weight / scales[term.index] }))
}

test "a leap's evidence increases no variance, however it's scaled" (seed: u64, size: Side) {
  var rng = random.new(seed)
  scales = List.filled_by(size, _ => F64.from_decimal(1, rng.between(-20, 20)))
  before = badly_scaled_root(edit rng, scales)

  // A leap is only taken up to a fineness of 1e5.
  fineness = F64.from_decimal(1, rng.between(-20, 5))
  unscaled = random_matrix(edit rng, size, 1 + rng.below(40))
  seen =
    Matrix.filled_by(size, unscaled.width, (row, k) => fineness * unscaled.at(row, k) / scales[row])
  after = before.given(Evidence.zeros(size).plus(seen))
  for terms in balanced_sums(edit rng, scales) {
    rounding = 1e-10 * math.sum_of(terms, term => before.variance([term]).sqrt())
    expect after.variance(terms).sqrt() <= before.variance(terms).sqrt() + rounding
  }
}

test "a sprint's measurements increase no variance" (seed: u64, size: Side) {
  var rng = random.new(seed)
  scales = List.filled_by(size, _ => F64.from_decimal(1, rng.between(-20, 20)))
  root = badly_scaled_root(edit rng, scales)
  layout = Layout(random_matrix(edit rng, size, size))
  sums = balanced_sums(edit rng, scales)
  before = Table(layout, root)
  var after = copy before

  // A sprint gives up on a more precise one.
  for _ in 0..5 {
    after.observe(layout.terms(sums[rng.below(sums.size)]), F64.from_decimal(1, rng.between(-4, 9)))
  }

  after.settle()
  for terms in sums {
    row = plain_matrix.row_of(terms, size)
    vector = layout.vector(state => row.at(0, state))
    rounding = 1e-13 * math.sum_of(terms, term => root.variance([term]))
    expect after.variance(vector) <= before.variance(vector) + rounding
  }
}
