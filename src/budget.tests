import math
import random
import ./plain_filter {
  Case, Few, Kind, constant, random_case, random_walk, steady_schedule, with_phases,
}
import ./stepwise
import ./timeline { Fixes }

fn budget_at(case: Case, step: Size) -> List<F64> {
  Budget(case.prepared().route(), step).variances
}

fn expect_plain_budget(seed: u64, size: Few, has_phases: Bool) {
  var rng = random.new(seed)
  var case = random_case(edit rng, size, 12)
  if has_phases { case = with_phases(edit rng, case) }
  step = rng.below(12)
  expected = plain_filter.fly(case)[step].before
  for source, variance in budget_at(case, step) {
    // The tolerance is for the plain filter's Runge-Kutta steps.
    expect variance.is_near(expected[source], 1e-7 * (1.0 + math.sum(expected)))
  }
}

test "each source gets what its own covariance would give it" (seed: u64, size: Few) {
  expect_plain_budget(seed, size, has_phases: each(false, true))
}

test "the textbook's budget agrees in a flight that needs short Runge-Kutta steps" {
  expect_plain_budget(17179869189, 5, has_phases: false)
}

test "the sources add up to the filter's own variance" (seed: u64) {
  var rng = random.new(seed)
  size = 1 + rng.below(18)
  case = random_case(edit rng, size, 40)
  step = rng.below(40)
  whole = case.prepared().history()[step].before.powi(2)
  expect math.sum(budget_at(case, step)).is_near(whole, 1e-11 * whole)
}

test "a long flight's budget is what single steps give" (seed: u64, size: Few) {
  var rng = random.new(seed)
  case = each(Kind.all).draw(edit rng, size)
  step = rng.below(case.steps)
  expected = stepwise.budget(case, step)
  for source, variance in budget_at(case, step) {
    expect variance.is_near(expected[source], 1e-10 * math.sum(expected))
  }
}

test "a walk and a fix share the error as worked out by hand" {
  // The fix at 1 s has a gain of a half, so a quarter of each variance gets through it.
  schedule = steady_schedule(3, 1, [Fixes { signal: 0, first: 1, period: 1, last: 2 }])
  filter = Filter(random_walk(1.0), 1.0, schedule)
  shares = Budget(Route { filter, schedule, outages: [] }, 2).variances
  expect shares[0].is_near(1.25, 1e-14) and shares[1].is_near(0.25, 1e-14)
}

test "a leap from a vague start doesn't blur what the fixes add" {
  model = constant(each(700.0, 1111.0, 1500.0))
  fixes = Fixes { signal: 0, first: 0, period: 1, last: 99 }
  case = Case { model, steps: 100, fixes: [fixes], outages: [] }
  expected = stepwise.budget(case, 96)[1]
  expect budget_at(case, 96)[1].is_near(expected, 1e-12 * expected)
}
