import math
import random
import ./matrix { Matrix, Term }
import ./model { Input, Measurement, Motion }
import ./plain_filter {
  Case, Few, Kind, constant, long_case, random_case, random_walk, smooth, steady_schedule,
  walk_with_rates, with_phases,
}
import ./stepwise { is_close }
import ./timeline { Fixes, Period }

// The tolerance is for the plain filter's Runge-Kutta steps.
fn expect_plain_history(case: Case) {
  history = case.prepared().history()
  for step, expected in plain_filter.fly(case) {
    tolerance = 1e-7 * (1.0 + math.sum(expected.before))
    expect history[step].before.powi(2).is_near(math.sum(expected.before), tolerance)
    expect history[step].after.powi(2).is_near(math.sum(expected.after), tolerance)
  }
}

test "a flight matches the textbook filter, with or without phases" (seed: u64, size: Few) {
  var rng = random.new(seed)
  var case = random_case(edit rng, size, 8)
  if each(false, true) { case = with_phases(edit rng, case) }
  expect_plain_history(case)
}

test "a flight with several strips of states matches the textbook filter" {
  size = each(17, 33)
  var rng = random.new(size)
  expect_plain_history(random_case(edit rng, size, 4))
}

fn expect_stepwise_history(case: Case) {
  history = case.prepared().history()
  for step, expected in stepwise.history(case) {
    expect is_close(history[step].before, expected.before)
    expect is_close(history[step].after, expected.after)
  }
}

test "coasting between sparse fixes gives what single steps do" (seed: u64, size: Few) {
  var rng = random.new(seed)
  var case = long_case(edit rng, 2 * size, 100)
  for edit line in case.fixes { line.period *= 1 + rng.below(9) }
  expect_stepwise_history(case)
}

test "a long flight's accuracy at every step is what single steps give" (seed: u64, size: Few) {
  var rng = random.new(seed)
  expect_stepwise_history(each(Kind.all).draw(edit rng, size))
}

test "each hop and leap ends where single steps do" (seed: u64, size: Few) {
  var rng = random.new(seed)
  case = each(Kind.all).draw(edit rng, size)
  expected = stepwise.history(case)
  route = case.prepared().route()
  last = case.steps - 1
  var flight = Flight(route.filter)
  while flight.step < last {
    _ = flight.move(route, last)
    expect is_close(flight.accuracy(route.filter), expected[flight.step].before)
  }

  // A flight can also stop at any step, and go on from there.
  flight = Flight(route.filter)
  for stop in [rng.below(last), last] {
    flight.fly_to(route, stop)
    expect flight.step == stop and is_close(flight.accuracy(route.filter), expected[stop].before)
  }
}

test "leaps count each fix once, and none in an outage" {
  // A constant that starts with a variance of 1 has 1 / (n + 1) after n fixes.
  schedule = steady_schedule(9000, 1, [
    Fixes { signal: 0, first: 0, period: 2, last: 9000 },
    Fixes { signal: 0, first: 0, period: 3, last: 5999 },
  ])

  filter = Filter(constant(1.0), 1.0, schedule)
  expect filter.cycles.size == 2
  var flight = Flight(filter)
  flight.fly_to(Route { filter, schedule, outages: [Outage { start: 601, end: 661 }] }, 8000)
  expect flight.accuracy(filter).powi(-2).is_near(1.0 + 4000.0 - 40.0 + 1000.0, 1e-8)
}

test "an error overflows at the same step as it does in single steps" {
  model = walk_with_rates(Matrix.identity(1).scaled(each(9.0, 77.0, 3000.0)))
  case = Case { model, steps: 1000, fixes: [], outages: [] }
  overflow = case.prepared().history().find_where(step => not step.before.is_finite())
  expect overflow is not none
  expect overflow == stepwise.history(case).find_where(step => not step.before.is_finite())
}

test "another measurement never makes any step worse" (seed: u64, size: Few) {
  var rng = random.new(seed)
  var case = random_case(edit rng, size, 20)
  without = case.prepared().history()
  position = rng.below(case.model.measurements.size + 1)
  case.model.measurements.insert(position, plain_filter.random_measurement(edit rng, size))
  for step, aided in case.prepared().history() {
    expect aided.after <= aided.before * (1.0 + 1e-12)
    expect aided.before <= without[step].before * (1.0 + 1e-12)
    expect aided.after <= without[step].after * (1.0 + 1e-12)
  }
}

test "a random walk with a fix at each step settles at the golden ratio" {
  schedule = steady_schedule(50, 1, [Fixes { signal: 0, first: 0, period: 1, last: 49 }])
  settled = Filter(random_walk(1.0), 1.0, schedule).fly(schedule, [])[49]
  golden = (1.0 + F64(5).sqrt()) / 2.0
  expect settled.before.powi(2).is_near(golden, 1e-14)
  expect settled.after.powi(2).is_near(golden - 1.0, 1e-14)
}

test "an uncertainty that has overflowed stays infinite, even after a fix" {
  model = walk_with_rates(Matrix.identity(1).scaled(each(100.0, 1e6)))
  schedule = steady_schedule(12, 1, [Fixes { signal: 0, first: 4, period: 1, last: 11 }])
  for step in Filter(model, 1.0, schedule).fly(schedule, [])[4..] {
    expect step == Accuracy { before: F64.infinity(), after: F64.infinity() }
  }
}

test "repeating a nearly perfect fix doesn't separate a position from the fix's bias" {
  position = Term { index: 1, weight: 1.0 }
  bias = Term { index: 0, weight: 0.7 }
  sigma = each(1e-8, 1e-9, 1e-12, 1e-15, 1e-30)
  model = Model {
    ..random_walk(1.0),
    motions: smooth(Matrix.zeros(2, 2)),
    initial: [
      Input { source: 0, terms: [Term { ..bias, weight: 3.0 }] },
      Input { source: 0, terms: [Term { ..position, weight: 10.0 }] },
    ],
    measurements: [Measurement { source: 1, signal: 0, terms: [bias, position], sigma }],
    outputs: [position],
  }

  schedule = steady_schedule(1000, 1, [Fixes { signal: 0, first: 0, period: 1, last: 999 }])
  last = Filter(model, 1.0, schedule).fly(schedule, [])[999]
  expect last.after.is_near(10.0 * 2.1 / F64(10).hypot(2.1), 1e-9)
}

// State 0 may start huge, and grows or decays. It drives two more, whose difference one measurement
// sees, and another may reset it. A third fix comes at every step, and sees nothing.
fn swelling_case(edit rng: random.Rng) -> Case {
  period = 1 + rng.below(30)
  decays = rng.chance(0.5)
  growth = if decays { -0.05 - rng.float() } else { (15.0 + 15.0 * rng.float()) / F64(period + 1) }
  var rates = Matrix.zeros(3, 3)
  rates.add(0, 0, growth)
  for driven in 1..3 {
    rates.add(0, driven, 1.0)
    rates.add(driven, driven, -1.0)
  }

  cause = Term { index: 0, weight: 1.0 }
  sigma = F64.from_decimal(1, if decays { rng.between(8, 13) } else { 0 })
  difference: List<Term> = [Term { index: 1, weight: 1.0 }, Term { index: 2, weight: -1.0 }]
  model = Model {
    ..walk_with_rates(rates.scaled(1.0 / plain_filter.step_seconds)),
    initial: [Input { source: 0, terms: [Term { ..cause, weight: sigma }] }],
    measurements: [
      Measurement { source: 0, signal: 0, terms: difference, sigma: 0.1 + rng.float() },
      Measurement { source: 1, signal: 1, terms: [cause], sigma: 0.1 + rng.float() },
      Measurement { source: 1, signal: 2, terms: [], sigma: 1.0 },
    ],
  }

  var fixes: List<Fixes> = [
    Fixes { signal: 0, first: 0, period, last: 400 },
    Fixes { signal: 2, first: if decays { 0 } else { rng.below(4) }, period: 1, last: 400 },
  ]

  if not decays {
    fixes.push(Fixes { signal: 1, first: rng.below(3), period, last: 400 })
  }

  Case { model, steps: 400, fixes, outages: [] }
}

test "a flight that leaps finds the too fine fix that single steps do" (seed: u64) {
  var rng = random.new(seed)
  case = swelling_case(edit rng)
  route = case.prepared().route()
  var flight = Flight(route.filter)
  flight.fly_to(route, case.steps)
  expect flight.doubt?.step == stepwise.first_doubt(case)
  if flight.doubt?.cause is not some(:too_alike(_)) {
    expect flight.doubt == stepwise.first_too_fine(case)
  }
}

// States 0 and 1 are unknown constants. Each drives a chain that ends in the state that's measured,
// and a little noise may blur that.
fn ambiguous_case(edit rng: random.Rng) -> Case {
  var rates = Matrix.zeros(5, 5)
  for state in 2..4 { rates.add(state, state + 1, 1.0 + rng.float()) }
  depth = rng.below(3)
  for unknown in 0..2 { rates.add(unknown, 2 + depth, 0.1 + rng.float()) }

  sigma = (10.0).pow(5.0 + 2.0 * F64(depth) * rng.float() + 4.0 * rng.float())
  seen = Term { index: 4, weight: 1.0 }
  noise = Term {
    index: 2 + rng.below(3),
    weight: if rng.chance(0.5) { 0.0 } else { 0.01 * rng.float() },
  }

  model = Model {
    ..random_walk(1.0),
    motions: [Motion { rates, noises: [Input { source: 0, terms: [noise] }] }],
    initial: List.filled_by(2, index => Input {
      source: 0,
      terms: [Term { index, weight: sigma }],
    }),
    measurements: [Measurement { source: 1, signal: 0, terms: [seen], sigma: 1.0 }],
  }

  fixes = Fixes { signal: 0, first: rng.below(3), period: 1 + rng.below(3), last: 2000 }
  Case { model, steps: 2000, fixes: [fixes], outages: [] }
}

test "a flight that leaps finds errors too alike within a fix of where single steps do" (
  seed: u64,
) {
  var rng = random.new(seed)
  var case = ambiguous_case(edit rng)
  if rng.chance(0.3) { case = with_phases(edit rng, case) }
  route = case.prepared().route()
  var flight = Flight(route.filter)
  flight.fly_to(route, case.steps)

  // Rounding has begun to show by then, so it may put the limit one fix away.
  expected = stepwise.first_doubt(case) else case.steps
  expect ((flight.doubt?.step else case.steps) - expected).abs() <= case.fixes[0].period
}

// A walk with a fix of signal 0 at every step, and of the other two at these periods.
fn frequent_walk(edit rng: random.Rng, periods: [Period]) -> Case {
  var case = Case { model: random_walk(1.0), steps: 100_000, fixes: [], outages: [] }
  case.fixes.push(Fixes { signal: 0, first: rng.below(3), period: 1, last: case.steps })
  for index, period in periods {
    case.model.measurements.push(Measurement { ..case.model.measurements[0], signal: index + 1 })
    case.fixes.push(Fixes { signal: index + 1, first: rng.below(period), period, last: case.steps })
  }

  case
}

fn count_moves(case: Case) -> Int {
  route = case.prepared().route()
  var flight = Flight(route.filter), moves = 0
  while flight.step < case.steps {
    _ = flight.move(route, case.steps)
    moves += 1
  }

  moves
}

test "a flight's work goes by its rare fixes, and not by its frequent ones" (seed: u64) {
  var rng = random.new(seed)
  periods =
    List<Period>.filled_by(2, _ => 100 * (1 + rng.below(60)) + rng.below(2) * rng.below(100))
  case = frequent_walk(edit rng, periods)
  expect count_moves(case) <= 30 * periods.sum(period => 1 + case.steps / period)
}

test "a flight leaps over the fixes that an outage spares, however large the unseen errors grow" (
  seed: u64,
) {
  var rng = random.new(seed)
  periods = List<Period>.filled_by(2, _ => 1 + rng.below(if rng.chance(0.5) { 6 } else { 60 }))
  var case = frequent_walk(edit rng, periods)

  // Only the lost signal sees the second state.
  lost = rng.below(3)
  unseen = Term { index: 1, weight: F64.from_decimal(1, rng.below(4)) }
  case.model.motions[0].rates = Matrix.zeros(2, 2)
  case.model.motions[0].noises.push(Input { source: 0, terms: [unseen] })
  case.model.measurements[lost].terms = [Term { ..unseen, weight: 1.0 }]
  case.outages = [Outage { start: rng.below(1000), end: case.steps, signals: :only([lost]) }]
  expect count_moves(case) <= 5000
}
