// How one set does in each phase of its flight.
import ./filter { Flight, Route }
import ./passing { is_breach, stays_within }
import ./survey { Peak, Survey }
import ./timeline { Phase }

// A phase's own first breach, even if an earlier phase has one, and its largest error.
pub data Leg { breach: Size?, worst: Peak }

pub spec fn Leg.is_of(self, route: Route, phase: Phase) -> Bool {
  stays_within(route, phase.start, @breach else phase.end)
    and if @breach is some(step) { phase.has(step) and is_breach(route, step) }
}

pub spec fn are_legs_of(legs: [Leg], route: Route) -> Bool {
  legs.size == route.schedule.phases.size
    and every index, leg in legs { leg.is_of(route, route.schedule.phases[index]) }
}

// Returns a leg for each phase. Up to the first breach, this takes the same hops and leaps as the
// verdict did, so rounding can't make them disagree. It could choose another of two equal peaks, so
// the verdict's worst step is kept for its phase.
pub fn of_route(route: Route, flight_worst: Peak) -> List<Leg> {
  claim if route.filter.is_for(route.schedule) { are_legs_of(result, route) }

  var flight = Flight(route.filter), legs = List<Leg>()
  for done, phase in route.schedule.phases {
    invariant legs.size == done
      and flight.step == (route.schedule.phases.get(done)?.start else route.schedule.steps)
    invariant if route.filter.is_for(route.schedule) {
      route.reaches(flight)
        and every index, leg in legs { leg.is_of(route, route.schedule.phases[index]) }
    }

    var survey = Survey(flight)
    breach = survey.next_breach(route, phase.end)
    has_worst = phase.start <= flight_worst.step < phase.end
    worst = if has_worst { flight_worst } else { survey.finish(route, phase.end) }
    legs.push(Leg { breach, worst })
    flight = survey.catch_up(route)
    flight.fly_to(route, phase.end)
  }

  legs
}
