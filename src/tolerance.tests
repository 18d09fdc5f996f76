import random
import ./plain_filter { random_case, random_walk }
import ./timeline { Fixes }

// With perfect fixes every 10 s, the variance is the time since the last one.
fn walk_tolerance(max_variance: F64, start: Size, others: [Outage] = []) -> Tolerance {
  schedule = Schedule(101, 1, [Fixes { signal: 0, first: 0, period: 10, last: 100 }])
  longest_outage(
    Filter(random_walk(1e-9), 1.0, schedule),
    schedule,
    others,
    max_variance.sqrt(),
    start,
  )
}

test "an outage has to end in time for a fix" {
  // Coasting from the fix at 10 s stays within the limit until 35 s, but it needs the fix at 30 s.
  expect walk_tolerance(25.5, 11) == :steps(19)
}

test "the extremes" {
  expect walk_tolerance(10.5, 10) == :steps(0)
  expect walk_tolerance(9.5, each(0, 50, 100)) == :fails_anyway
  expect walk_tolerance(25.5, each(81, 100)) == :rest_of_flight
}

test "other outages count, whether they're earlier or later" {
  expect walk_tolerance(25.5, 11, [Outage { start: 10, end: 11 }]) == :steps(9)
  expect walk_tolerance(25.5, 11, [Outage { start: 30, end: 31 }]) == :steps(9)
}

test "the search agrees with flying the whole flight for every length" (seed: u64) {
  var rng = random.new(seed)
  case = random_case(edit rng, 2, 24)
  filter = case.filter()
  schedule = case.schedule()
  start = rng.below(24)
  peaks = List.filled_by(24 - start + 1, length => {
    history = filter.fly(schedule, case.outages + [Outage { start, end: start + length }])
    history.map(step => max(step.before, step.after)).max() else panic("it has steps")
  })

  // Limits near the peaks reach each kind of answer.
  limit = peaks[rng.below(peaks.size)] * if rng.chance(0.5) { 1.000001 } else { 0.999999 }
  expected: Tolerance = match peaks.find_where(peak => peak > limit) {
    none => :rest_of_flight
    some(0) => :fails_anyway
    some(length) => :steps(length - 1)
  }

  expect longest_outage(filter, schedule, case.outages, limit, start) == expected
}
