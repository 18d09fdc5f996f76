test "the cheapest set that passes is chosen, and the first of equals" {
  expect cheapest_passing(trials_within(3.0)) == 1
  expect cheapest_passing(trials_within(2.0)) == 2
  expect cheapest_passing(trials_within(0.5)) is none
  expect cheapest_passing([]) is none
}

fn trials_within(limit: F64) -> List<Trial> {
  sets: List<(Cost, F64)> = [(9, 1.0), (1, 3.0), (5, 2.0), (5, 1.0)]
  sets.map(((cost, error)) => {
    breach: Size? = if error > limit { 0 } else { none }
    Trial { name: "set", cost, breach, worst: Peak { step: 0, error } }
  })
}

test "errors that differ only by rounding rank as equals" {
  expect rounded(3.0 - 1e-15) == rounded(3.0 + 1e-15)
  expect rounded(0.0) < rounded(3.0) < rounded(3.0 + 1e-11) < rounded(F64.infinity())
}
