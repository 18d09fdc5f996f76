import math
import random
import ./matrix { Matrix }
import ./model { Input, Model }
import ./plain_filter { Case, Few, long_case, random_walk, smooth }
import ./stepwise { is_close }
import ./timeline { Fixes }

fn sprint_between(case: Case, first: Size, last: Size) -> Extremes? {
  route = case.prepared().route()
  var finish = Flight(route.filter)
  finish.fly_to(route, first)
  start = finish
  finish.fly_to(route, last)
  Course(route.filter, 0).run(route, start, finish)
}

test "a sprint through a well scaled flight finds the extremes" (seed: u64, size: Few) {
  var rng = random.new(seed)
  var case = long_case(edit rng, 2 * size, 100)
  for edit line in case.fixes { line.period *= 1 + rng.below(9) }
  for index in 0..2 * size {
    case.model.initial.push(Input { source: 0, terms: [Term { index, weight: 1.0 }] })
  }

  first = rng.below(50)
  last = first + 1 + rng.below(50)
  steps = stepwise.history(case)[first + 1..last + 1]
  found = sprint_between(case, first, last) else panic("it's well scaled")
  expect is_close(found.best, steps.map(step => step.after).min() else panic("it has steps"))
  expect is_close(found.worst, steps.map(step => step.before).max() else panic("it has steps"))
}

test "a dip and a peak inside one stride are both found" {
  turn = math.pi / 10.0 / plain_filter.step_seconds
  rates = Matrix.filled_by(2, 2, (from, to) => F64(from - to) * turn)
  initial =
    List.filled_by(2, index => Input { source: 0, terms: [Term { index, weight: F64(index + 1) }] })
  model = Model { ..random_walk(1.0), motions: smooth(rates), initial }
  found = sprint_between(Case { model, steps: 99, fixes: [], outages: [] }, 2, 18)
    else panic("it's well scaled")
  expect is_close(found.best, 1.0) and is_close(found.worst, 2.0)
}

test "a sprint gives up on a nearly perfect fix" {
  fixes = Fixes { signal: 0, first: 5, period: 1, last: 5 }
  expect sprint_between(
    Case { model: random_walk(1e-6), steps: 9, fixes: [fixes], outages: [] },
    0,
    8,
  ) is none
}
