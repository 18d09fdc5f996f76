test "a fix is too fine at 1e10 times finer than what it sees, whatever the states' units" {
  // The two terms have standard deviations of 3 and 4, so it sees 5.
  first = each(1e-30, 1e-3, 1.0, 1e3, 1e30)
  second = each(1e-30, 1e-3, 1.0, 1e3, 1e30)
  terms = [Term { index: 0, weight: first }, Term { index: 2, weight: -second }]
  variances = [(3.0 / first).powi(2), 1e100, (4.0 / second).powi(2)]
  expect is_too_fine(terms, 4.999e-10, variances)
  expect not is_too_fine(terms, 5.001e-10, variances)
}

test "seeing one more error never stops a fix from being too fine" {
  weight = each(0.0, -0.0, 1e-50, -1.0, 1e50)
  variance = each(0.0, 1e-300, 1.0, F64.max_value(), F64.infinity())
  terms = [Term { index: 0, weight: 1.0 }, Term { index: 1, weight }]
  expect is_too_fine(terms, 1e-11, [1.0, variance])
}
