import random
import ./plain_filter { Case, Few, Kind, PlainPhase, nudged, random_walk }
import ./stepwise { is_close }
import ./timeline { Fixes }

// Returns the verdict's breach and worst step too.
fn flown(case: Case) -> (List<Leg>, Size?, Peak) {
  route = case.prepared().route()
  var survey = Survey(Flight(route.filter))
  breach = survey.next_breach(route, case.steps)
  worst = survey.finish(route, case.steps)
  (of_route(route, worst), breach, worst)
}

test "each leg has its own first breach and its largest error" (seed: u64, size: Few) {
  var rng = random.new(seed)
  drawn = Kind.phases.draw(edit rng, size, 400)
  near = max(stepwise.shares(drawn)[rng.below(400)], 1e-50)
  case = drawn.with_limits_times(nudged(edit rng, near))
  errors = stepwise.history(case).map(step => step.before)
  phases = case.schedule().phases
  legs = flown(case).0
  expect legs.size == phases.size
  for index, phase in phases {
    Leg { breach, worst } = legs[index]
    own = errors[phase.start..phase.end]
    largest = own.max() else panic("a phase has steps")
    expect breach == own.find_where(error => error > phase.limit).map(at => phase.start + at)
    expect is_close(worst.error, largest) and is_close(own[worst.step - phase.start], largest)
  }
}

test "the legs agree with the verdict, even if the error levels off at the limit" {
  fixes = Fixes { signal: 0, first: 0, period: 2, last: 999 }
  steady = Case {
    model: random_walk(each(0.1, 0.3, 2.0)),
    steps: 1000,
    fixes: [fixes],
    outages: [],
  }

  level = stepwise.history(steady)[998].before
  limit = F64.from_bits(level.bits() + u64(each(0..5)) - 2)
  phases = [PlainPhase { start: 0, limit: 9.0 }, PlainPhase { start: each(7, 333), limit }]
  (legs, breach, worst) = flown(Case { ..steady, phases })
  expect legs.map(leg => leg.breach) == [none, breach] and legs[1].worst == worst
}
