import random
import ./plain_filter { Case, long_case }
import ./stepwise { is_close }

type Few = Int where 1 <= it <= 5

fn expect_stepwise_extremes(case: Case) {
  filter = case.filter()
  schedule = case.schedule()
  expected = stepwise.history(case)
  var start = 0
  for row in extremes(Route { filter, schedule, outages: case.outages }) {
    steps = expected[start..row.last_step + 1]
    expect is_close(row.best, steps.map(step => step.after).min() else panic("a row has steps"))
    expect is_close(row.worst, steps.map(step => step.before).max() else panic("a row has steps"))
    start = row.last_step + 1
  }

  expect start == case.steps
}

test "each row has the extremes of its steps" (seed: u64, size: Few) {
  var rng = random.new(seed)
  steps = 3 + rng.below(500)
  expect_stepwise_extremes(long_case(edit rng, size, steps))
}
