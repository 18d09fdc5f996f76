// What it means for a route to pass or fail. That's rule 3, and the limits' part of rule 9, in the
// words that the claims use.
part proofs/passing

import ./calm { is_capped }
import ./filter { Accuracy, Flight, Route, accuracies_agree, flights_agree }
import ./timeline { Outage, agree_before }

// The step was either watched, and is within the limit on both sides of its fixes, or is under a
// ceiling that's within it.
pub spec fn is_under(route: Route, step: Int, limit: F64) -> Bool {
  is_capped(route, step, limit) or any seen: Accuracy {
    route.has_accuracy(step, seen) and seen.before <= limit and seen.after <= limit
  }
}

// The step was watched, and isn't within the limit.
pub spec fn is_above(route: Route, step: Int, limit: F64) -> Bool {
  any seen: Accuracy {
    route.has_accuracy(step, seen) and not (seen.before <= limit and seen.after <= limit)
  }
}

pub spec fn stays_under(route: Route, start: Int, end: Int, limit: F64) -> Bool {
  every step in start..end { is_under(route, step, limit) }
}

// Each step is judged by the limit of the phase that it's in.
pub spec fn is_within(route: Route, step: Int) -> Bool {
  any phase in route.schedule.phases { phase.has(step) and is_under(route, step, phase.limit) }
}

pub spec fn is_breach(route: Route, step: Int) -> Bool {
  any phase in route.schedule.phases { phase.has(step) and is_above(route, step, phase.limit) }
}

pub spec fn stays_within(route: Route, start: Int, end: Int) -> Bool {
  every step in start..end { is_within(route, step) }
}

pub spec fn passes(route: Route) -> Bool { stays_within(route, 0, route.schedule.steps) }

pub spec fn first_fails_at(route: Route, step: Int) -> Bool {
  step < route.schedule.steps and is_breach(route, step) and stays_within(route, 0, step)
}

pub spec fn has_breach(route: Route) -> Bool {
  any step in 0..route.schedule.steps { is_breach(route, step) }
}
