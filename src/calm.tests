import random
import ./plain_filter { Case, long_case, random_walk }
import ./stepwise
import ./timeline { Fixes }

type Few = Int where 1 <= it <= 5

test "no step is above a ceiling" (seed: u64, size: Few) {
  var rng = random.new(seed)
  var case = long_case(edit rng, size, 300)

  // Inputs of their own make more of the states drifts.
  for edit input in case.model.initial { input.terms.truncate(1 + rng.below(9) / 8) }
  for edit input in case.model.noises { input.terms.truncate(1 + rng.below(9) / 8) }

  history = stepwise.history(case)
  filter = case.filter()
  schedule = case.schedule()
  route = Route { filter, schedule, outages: case.outages }
  var flight = Flight(filter)
  while flight.step < case.steps {
    limit = if rng.chance(0.5) { 0.0 } else { F64.infinity() }
    rounds = Calm.of_rounds(route, flight, limit)
    for found in [rounds, Calm.of_coast(route, flight, case.steps, F64.infinity())] {
      calm = found else continue
      expect history[calm.start..calm.end].all(step => step.is_within(calm.ceiling))
    }

    _ = flight.move(route, case.steps)
  }
}

test "the ceiling over a walk with steady fixes is close to its accuracy" {
  fixes = Fixes { signal: 0, first: 0, period: 2, last: 999 }
  case = Case { model: random_walk(0.3), steps: 1000, fixes: [fixes], outages: [] }
  filter = case.filter()
  schedule = case.schedule()
  calm = Calm.of_rounds(Route { filter, schedule, outages: [] }, Flight(filter), 0.5)
    else panic("it repeats")
  settled = stepwise.history(case)[998].before
  expect (calm.start, calm.end) == (16, 1000) and settled < calm.ceiling < 1.01 * settled
}
