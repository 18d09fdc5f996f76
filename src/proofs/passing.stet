// Why a step's verdict doesn't depend on later outages, or on how the outages are listed.
part of passing

pub proof fn verdicts_agree(route: Route, outages: [Outage], end: Int) {
  require agree_before(route.outages, outages, end)

  spec other = Route { ..route, outages }
  claim every step in 0..end {
    (if is_within(route, step) { is_within(other, step) })
      and if is_breach(route, step) { is_breach(other, step) }
  } by {
    prove every seen: Accuracy {
      if route.has_accuracy(step, seen) { other.has_accuracy(step, seen) }
    } by {
      accuracies_agree(route, outages, step, seen)
    }

    prove every phase in route.schedule.phases {
      if is_capped(route, step, phase.limit) { is_capped(other, step, phase.limit) }
    } by {
      ceilings_agree(route, outages, step, phase.limit)
    }
  }
}

proof fn ceilings_agree(route: Route, outages: [Outage], step: Int, limit: F64) {
  require agree_before(route.outages, outages, step + 1)

  spec other = Route { ..route, outages }
  claim if is_capped(route, step, limit) { is_capped(other, step, limit) }

  prove every flight: Flight {
    if flight.step <= step and route.reaches(flight) { other.reaches(flight) }
  } by {
    flights_agree(route, outages, flight)
  }
}
