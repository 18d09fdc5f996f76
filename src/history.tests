import random
import ./matrix { Term }
import ./model { Input, Model }
import ./plain_filter { Case, Few, Kind, long_case, nudged, random_walk }
import ./stepwise { is_close }
import ./timeline { Fixes, Outage }

fn case_rows(case: Case) -> List<Row> { rows_of(case.prepared().route()) }

fn expect_stepwise_extremes(case: Case) {
  expected = stepwise.history(case)
  shares = stepwise.shares(case)
  var start = 0
  for row in case_rows(case) {
    steps = expected[start..row.last_step + 1]
    expect is_close(row.best, steps.map(step => step.after).min() else panic("a row has steps"))
    expect is_close(row.worst, steps.map(step => step.before).max() else panic("a row has steps"))
    expect (row.largest_share > 1.0) == shares[start..row.last_step + 1].any(share => share > 1.0)
    start = row.last_step + 1
  }

  expect start == case.steps
}

test "each row has its steps' extremes, and is over a limit just if one is" (seed: u64, size: Few) {
  var rng = random.new(seed)

  // The rows of 500 steps are long enough for sprints.
  steps = each(3 + rng.below(700), 500)
  case = each(Kind.all).draw(edit rng, size, steps)
  near = max(stepwise.shares(case)[rng.below(steps)], 1e-50)
  expect_stepwise_extremes(case.with_limits_times(nudged(edit rng, near)))
}

test "a row whose fixes are too precise for a sprint still has its steps' extremes" {
  vague = Input { source: 0, terms: [Term { index: 0, weight: 1e9 }] }
  fixes = Fixes { signal: 0, first: each(0, 7), period: 2, last: 999 }
  model = Model { ..random_walk(1.0), initial: [vague] }
  expect_stepwise_extremes(Case { model, steps: 1000, fixes: [fixes], outages: [] })
}

type Help = another_measurement | more_fixes | shorter_outage

test "more measurements make no row worse, by leaps and sprints" (
  seed: u64,
  size: Few,
  help: Help,
) {
  var rng = random.new(seed)
  var case = long_case(edit rng, 2 * size, 420)
  case.outages.insert(0, Outage { start: 200, end: 240 })
  without = case_rows(case)
  match help {
    :another_measurement =>
      case.model.measurements.push(plain_filter.random_measurement(edit rng, 2 * size))
    :more_fixes => case.fixes.push(Fixes {
      signal: rng.below(2),
      first: rng.below(99),
      period: 1 + rng.below(6),
      last: 420,
    })
    :shorter_outage => case.outages[0].end -= 1 + rng.below(40)
  }

  for index, row in case_rows(case) {
    expect row.best <= without[index].best * (1.0 + 1e-10)
    expect row.worst <= without[index].worst * (1.0 + 1e-10)
  }
}
