import random
import ./plain_filter { Case, Few, Kind, PlainPhase, Prepared, long_case, random_walk, smooth }
import ./plain_study
import ./stepwise
import ./timeline { Fixes, Outage }
import ./model { Input, Model, Motion }
import ./matrix { Matrix, Term }

fn drifting_case(edit rng: random.Rng, size: Size, steps: Size = 300) -> Case {
  var case = long_case(edit rng, size, steps)

  // Inputs of their own make more of the states drifts.
  for edit input in case.model.initial { input.terms.truncate(1 + rng.below(9) / 8) }
  for edit input in case.model.motions[0].noises { input.terms.truncate(1 + rng.below(9) / 8) }
  case
}

// How many finite ceilings of each kind a flight had.
type Found { runs: Int = 0, coasts: Int = 0 }

fn expect_ceilings_hold(edit rng: random.Rng, case: Case) -> Found {
  history = stepwise.history(case)
  route = case.prepared().route()
  var flight = Flight(route.filter), finite = Found {}
  while flight.step < case.steps {
    limit = if rng.chance(0.5) { 0.0 } else { F64.infinity() }
    rounds = Calm.of_rounds(route, flight, limit)
    coast = Calm.of_coast(route, flight, case.steps, F64.infinity(), :to_next_fix)
    unaided = Calm.of_coast(route, flight, case.steps, F64.infinity(), :through_fixes(case.steps))
    for found in [rounds, coast, unaided] {
      calm = found else continue
      expect history[calm.start..calm.end].all(step => step.is_within(calm.ceiling))
    }

    if rounds is some(calm) and calm.ceiling.is_finite() { finite.runs += 1 }
    if coast is some(calm) and calm.ceiling.is_finite() { finite.coasts += 1 }
    _ = flight.move(route, case.steps)
  }

  finite
}

test "no step is above a ceiling" (seed: u64, size: Few) {
  var rng = random.new(seed)
  kind = each(Kind.all)
  long = each(drifting_case(edit rng, size, kind.steps), long_case(edit rng, size, kind.steps))
  case = kind.shape(edit rng, long)
  _ = expect_ceilings_hold(edit rng, case)
}

test "no step is above a ceiling with dozens of states" (seed: u64) {
  var rng = random.new(seed)
  size = rng.between(6, 52)
  case = drifting_case(edit rng, size)
  _ = expect_ceilings_hold(edit rng, case)
}

test "a ceiling allows for what an earlier phase did to an error that now only drifts" {
  // The fixes can't see the output. A short phase makes it a hundred times as large, or more.
  (output, other) = (Term { index: 0, weight: 1.0 }, Term { index: 1, weight: 1.0 })
  var turn = Motion { rates: Matrix.zeros(2, 2), noises: [] }
  match each(0..3) {
    0 => turn.rates.add(1, 0, 200.0)
    1 => turn.rates.add(0, 0, 10.0)
    else => turn.noises.push(Input { source: 0, terms: [Term { ..output, weight: 200.0 }] })
  }

  var model = Model {
    ..random_walk(1.0),
    motions: smooth(Matrix.zeros(2, 2)) + [turn],
    initial: [output, other].map(term => Input { source: 0, terms: [term] }),
  }

  model.measurements[0].terms = [other]
  phases =
    [(0, 0), (1, 1), (11, 0)].map(((start, motion)) => PlainPhase { start, limit: 1.0, motion })
  fixes = Fixes { signal: 0, first: 0, period: 1, last: 299 }
  var rng = random.new(0)
  case = Case { model, steps: 300, fixes: [fixes], outages: [], phases }
  expect expect_ceilings_hold(edit rng, case).runs > 0
}

test "drawn flights with a long outage have ceilings over both runs and coasts" {
  size = each(9, 17, 33, 52)
  var rng = random.new(size)
  found = List.filled_by(8, _ => {
    var case = drifting_case(edit rng, size)
    case.outages = [Outage { start: 220, end: 290 }]
    expect_ceilings_hold(edit rng, case)
  })

  expect found.any(flight => flight.runs > 0) and found.any(flight => flight.coasts > 0)
}

test "no step of a drawn study is above a ceiling" (seed: u64) {
  var rng = random.new(seed)
  file = plain_study.random_file(edit rng, 300)
  _ = expect_ceilings_hold(edit rng, plain_study.case_of(file, file.sets[0]))
}

// In the random flights a ceiling has room to spare. Here it has much less.
test "a ceiling allows for dozens of unseen errors that all push one way" {
  size = each(3, 20, 70)
  together = Input { source: 0, terms: List.filled_by(size, index => Term { index, weight: 1.0 }) }

  model = Model {
    ..random_walk(1e9),
    motions: smooth(Matrix.filled_by(size, size, (from, to) => {
      if to > 0 { 0.0 } else if from == 0 { -20.0 } else { 20.0 }
    })),
    initial: [together],
  }

  fixes = Fixes { signal: 0, first: 0, period: 2, last: 299 }
  case = Case { model, steps: 300, fixes: [fixes], outages: [] }
  Prepared { filter, schedule, .. } = case.prepared()

  // These errors are too large for the ceiling that's kept for reuse, which is far looser.
  highest = ceiling.of_run(filter, schedule, filter.cycles[0], List.filled(size, 100.0), 300)
  var larger = copy case
  for edit term in larger.model.initial[0].terms { term.weight = 100.0 }
  expect stepwise.history(larger)[16..].all(step => step.is_within(highest))
}

test "the ceiling over a walk with steady fixes is close to its accuracy" {
  fixes = Fixes { signal: 0, first: 0, period: 2, last: 999 }
  case = Case { model: random_walk(0.3), steps: 1000, fixes: [fixes], outages: [] }
  route = case.prepared().route()
  calm = Calm.of_rounds(route, Flight(route.filter), 0.5) else panic("it repeats")
  settled = stepwise.history(case)[998].before
  expect (calm.start, calm.end) == (16, 1000) and settled < calm.ceiling < 1.01 * settled
}
