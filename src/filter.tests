import math
import random
import ./plain_filter { Case, random_case, random_walk, step_seconds }
import ./timeline { Fixes }

type Few = Int where 1 <= it <= 5

fn flown(case: Case) -> List<Accuracy> {
  Filter(case.model, step_seconds).fly(case.schedule(), case.outages)
}

// The tolerance is for the plain filter's Runge-Kutta steps.
fn expect_plain_history(case: Case) {
  history = flown(case)
  for step, expected in plain_filter.fly(case) {
    tolerance = 1e-7 * (1.0 + math.sum(expected.before))
    expect history[step].before.powi(2).is_near(math.sum(expected.before), tolerance)
    expect history[step].after.powi(2).is_near(math.sum(expected.after), tolerance)
  }
}

test "a flight matches the textbook filter" (seed: u64, size: Few) {
  var rng = random.new(seed)
  expect_plain_history(random_case(edit rng, size, 8))
}

test "so does one with several strips of states" {
  size = each(17, 33)
  var rng = random.new(size)
  expect_plain_history(random_case(edit rng, size, 4))
}

test "another measurement never makes any step worse" (seed: u64, size: Few) {
  var rng = random.new(seed)
  var case = random_case(edit rng, size, 20)
  without = flown(case)
  position = rng.below(case.model.measurements.size + 1)
  case.model.measurements.insert(position, plain_filter.random_measurement(edit rng, size))
  for step, aided in flown(case) {
    expect aided.after <= aided.before * (1.0 + 1e-12)
    expect aided.before <= without[step].before * (1.0 + 1e-12)
    expect aided.after <= without[step].after * (1.0 + 1e-12)
  }
}

test "a random walk with a fix at each step settles at the golden ratio" {
  schedule = Schedule(50, 1, [Fixes { signal: 0, first: 0, period: 1, last: 49 }])
  settled = Filter(random_walk(1.0), 1.0).fly(schedule, [])[49]
  golden = (1.0 + F64(5).sqrt()) / 2.0
  expect settled.before.powi(2).is_near(golden, 1e-14)
  expect settled.after.powi(2).is_near(golden - 1.0, 1e-14)
}

test "an uncertainty that has overflowed stays infinite, even after a fix" {
  model = Model { ..random_walk(1.0), rates: Matrix.identity(1).scaled(each(100.0, 1e6)) }
  schedule = Schedule(12, 1, [Fixes { signal: 0, first: 4, period: 1, last: 11 }])
  for step in Filter(model, 1.0).fly(schedule, [])[4..] {
    expect step == Accuracy { before: F64.infinity(), after: F64.infinity() }
  }
}
