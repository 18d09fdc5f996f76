import ./plain_filter { random_walk }
import ./timeline { Schedule }

fn trial(cost: Cost, errors: [F64]) -> Trial {
  history = errors.map(error => Accuracy { before: error, after: 0.0 })
  Trial { name: "set", cost, filter: Filter(random_walk(1.0), 1.0, Schedule(1, 1, [])), history }
}

test "one step outside the limit fails a set, even if its fix mends it at once" {
  step = each(0..3)
  var errors = [1.0, 1.0, 1.0]
  errors[step] = each(2.000001, F64.infinity(), F64.nan())
  expect trial(1, errors).first_breach(2.0) == step
}

test "a set that just reaches the limit passes" {
  expect trial(1, [1.0, 2.0]).first_breach(2.0) is none
}

test "the worst step is the first of equals" {
  expect trial(1, [1.0, 3.0, 3.0, 2.0]).worst_step() == 1
}

test "the cheapest set that passes is chosen, and the first of equals" {
  trials = [trial(9, [1.0]), trial(1, [3.0]), trial(5, [2.0]), trial(5, [1.0])]
  expect cheapest_passing(trials, 3.0) == 1
  expect cheapest_passing(trials, 2.0) == 2
  expect cheapest_passing(trials, 0.5) is none
  expect cheapest_passing([], 1.0) is none
}
