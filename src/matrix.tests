import random
import ./plain_matrix { Side, expect_near, random_matrix, upper_triangle }

test "a product matches the plain one" (seed: u64, height: Side, inner: Side, width: Side) {
  var rng = random.new(seed)
  left = random_matrix(edit rng, height, inner)
  right = random_matrix(edit rng, inner, width)
  expect_near(left.times(right), plain_matrix.product(left, right), 1e-13)
}

test "a triangular product overwrites what was there" (seed: u64, size: Side) {
  var rng = random.new(seed)
  left = upper_triangle(random_matrix(edit rng, size, size))
  right = random_matrix(edit rng, size, size)
  var product = random_matrix(edit rng, size, size)
  Multiplier(right).apply(left, :upper_triangular, edit product)
  expect_near(product, plain_matrix.product(left, right), 1e-13)
}
