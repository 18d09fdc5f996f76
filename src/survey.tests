import math
import random
import ./matrix { Matrix, Term }
import ./model { Input, Model }
import ./plain_filter {
  Case, Few, Kind, PlainPhase, constant, long_case, nudged, random_walk, smooth, walk_with_rates,
}
import ./stepwise { is_close }
import ./timeline { Fixes, Outage }

// The case's limits are multiplied by `factor`.
fn surveyed(case: Case, factor: F64) -> (Size?, Peak) {
  route = case.with_limits_times(factor).prepared().route()
  var survey = Survey(Flight(route.filter))
  breach = survey.next_breach(route, case.steps)
  (breach, survey.finish(route, case.steps))
}

test "a survey finds what judging every step by its own limit does" (seed: u64, size: Few) {
  var rng = random.new(seed)
  case = each(Kind.all).draw(edit rng, size)
  shares = stepwise.shares(case)
  largest = shares.max() else panic("it has steps")
  for near in [largest, shares[rng.below(case.steps)], 3.0 * largest] {
    factor = nudged(edit rng, max(near, 1e-50))
    (breach, worst) = surveyed(case, factor)
    expect breach == stepwise.first_breach(case.with_limits_times(factor))
    expect is_close(shares[worst.step], largest)
    expect is_close(worst.error / case.phase_at(worst.step).limit, largest)
  }
}

test "an outage of a signal that the set doesn't use changes nothing, even in rounding" (
  seed: u64,
  size: Few,
) {
  var rng = random.new(seed)
  case = long_case(edit rng, size, 400)
  start = rng.below(400)
  unused = Outage { start, end: start + rng.below(400), signals: :only([2]) }
  factor = stepwise.largest_share(case)
  expect surveyed(Case { ..case, outages: [unused] + case.outages }, factor)
    == surveyed(case, factor)
}

// A random walk, with a fix at every step.
fn aided_walk(outages: [Outage]) -> Case {
  fixes = Fixes { signal: 0, first: 0, period: 1, last: 999 }
  Case { model: random_walk(0.1), steps: 1000, fixes: [fixes], outages }
}

test "one step outside the limit fails a set, even if its fix mends it at once" {
  step = each(2, 500, 503, 999)
  expect surveyed(aided_walk([]), 0.3).0 is none
  expect surveyed(aided_walk([Outage { start: step - 1, end: step }]), 0.3).0 == step
}

test "a phase of one step fails a set if its limit is only met after its fix" {
  // The error is 0.24 before each fix, and 0.09 after it.
  start = each(2, 500, 503, 999)
  var case = aided_walk([])
  case.phases.push(PlainPhase { start, limit: 0.2 })
  case.phases.push(PlainPhase { start: start + 1, limit: 1.0 })
  (breach, worst) = surveyed(case, 1.0)
  expect breach == start and worst.step == start
}

test "an overflow fails a set" {
  model = walk_with_rates(Matrix.identity(1).scaled(each(9.0, 77.0, 1e6)))
  case = Case { model, steps: 1000, fixes: [], outages: [] }
  step =
    stepwise.history(case).find_where(each => not each.before.is_finite()) else panic("it grows")
  expect surveyed(case, F64.max_value()) == (step, Peak { step, error: F64.infinity() })
}

test "a set that just reaches the limit passes" {
  case = Case { model: constant(1.0), steps: 1000, fixes: [], outages: [] }
  expect surveyed(case, 1.0) == (none, Peak { step: 0, error: 1.0 })
}

test "the worst step is the first of equals" {
  second = each(500..520)
  outages = [Outage { start: 100, end: 200 }, Outage { start: second, end: second + 100 }]
  expect surveyed(aided_walk(outages), 9.0).1.step == 200
}

test "of equal shares in different phases, the first is the worst" {
  // The error at step 9 is three times that at step 1.
  limit = each(0.3, 0.7, 1.1, 3.0)
  phases = [PlainPhase { start: 0, limit }, PlainPhase { start: 2, limit: 3.0 * limit }]
  case = Case { model: random_walk(1.0), steps: 10, fixes: [], outages: [], phases }
  expect surveyed(case, 1.0).1.step == 1
}

test "a peak in the middle of a coast isn't missed" {
  // An error in speed makes the position swing out and back in each 64 steps.
  turn = math.pi / 64.0 / plain_filter.step_seconds
  rates = Matrix.filled_by(2, 2, (from, to) => F64(from - to) * turn)
  speed = Input { source: 0, terms: [Term { index: 1, weight: 1.0 }] }
  model = Model { ..random_walk(1.0), motions: smooth(rates), initial: [speed] }
  (breach, worst) = surveyed(Case { model, steps: 129, fixes: [], outages: [] }, 0.9999)
  expect breach == 32 and worst.step == 32
}
