import ./plain_matrix { expect_near, squared }

fn two_by_two(entries: [F64; 4]) -> Matrix {
  Matrix.filled_by(2, 2, (row, column) => entries[2 * row + column])
}

test "a random walk in velocity gives the textbook's covariance" {
  t = each(0.01, 1.0, 60.0)
  rates = two_by_two([0.0, 1.0, 0.0, 0.0])
  noise = accumulated_noise(rates, two_by_two([1.0, 0.0, 0.0, 0.0]), t)
  expected = two_by_two([t, t * t / 2.0, t * t / 2.0, t * t * t / 3.0])
  expect_near(transition(rates, t), two_by_two([1.0, t, 0.0, 1.0]), 0.0)
  expect_near(squared(noise.upper), expected, 1e-14 * (t + t * t * t))
}

test "an oscillation turns by its angle" {
  t = each(0.1, 3.0, 100.0)
  turned = two_by_two([t.cos(), t.sin(), -t.sin(), t.cos()])
  expect_near(transition(two_by_two([0.0, 1.0, -1.0, 0.0]), t), turned, 1e-13)
}

test "a slow drift keeps its digits beside a very fast one" {
  fast = each(1.0, 1e3, 1e15)
  slow = 1e-4
  rates = two_by_two([-fast, 0.0, 0.0, -slow])
  expect_near(transition(rates, 1.0), two_by_two([(-fast).exp(), 0.0, 0.0, (-slow).exp()]), 1e-15)

  inputs = two_by_two([(2.0 * fast).sqrt(), 0.0, 0.0, (2.0 * slow).sqrt()])
  noise = squared(accumulated_noise(rates, inputs, 1.0).upper)
  expect noise.at(0, 0).is_near(-(-2.0 * fast).expm1(), 1e-13)
  expect noise.at(1, 1).is_near(-(-2.0 * slow).expm1(), 1e-17)
}
