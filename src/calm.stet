// Finds stretches ahead of a flight that can be skipped, since a ceiling holds at all their steps.
import ./ceiling
import ./coast { Coast }
import ./cycle { Cycle }
import ./filter { Flight, Route, min_skipped_steps, rounds_are_ahead }

// The steps from `start` up to `end` have an accuracy of at most `ceiling`.
pub data Calm { start: Size, end: Size, ceiling: F64 }

// The step is in a coast from this flight, whose ceiling is within the limit.
pub spec fn is_under_coast(route: Route, flight: Flight, step: Int, limit: F64) -> Bool {
  any through: Coast {
    flight.step <= step < flight.step + through.steps
      and route.may_coast(through, flight.step, step + 1)
      and coast_ceiling(
        through,
        flight,
        flight.accuracy(route.filter),
        flight.covariance.deviations(),
      ) <= limit
  }
}

// The step is in a run of rounds from this flight, after the first, whose ceiling is within the
// limit.
pub spec fn is_under_run(
  route: Route,
  flight: Flight,
  cycle: Cycle,
  step: Int,
  limit: F64,
) -> Bool {
  route.has_rounds(cycle, flight.step, step + 1) and any steps: Size {
    flight.step + cycle.repeat.steps <= step < flight.step + steps
      and ceiling.of_run(route.filter, route.schedule, cycle, flight.covariance.deviations(), steps)
        <= limit
  }
}

// A flight that has followed the route has such a ceiling over the step.
pub spec fn is_capped(route: Route, step: Int, limit: F64) -> Bool {
  any flight: Flight {
    route.reaches(flight)
      and (is_under_coast(route, flight, step, limit)
        or any cycle in route.filter.cycles { is_under_run(route, flight, cycle, step, limit) })
  }
}

pub spec fn Calm.is_on(self, route: Route) -> Bool {
  every limit: F64 {
    if @ceiling <= limit {
      every step in @start..@end { is_capped(route, step, limit) }
    }
  }
}

// A ceiling is raised by this share, so that rounding can't put a step above it.
const rounding_margin = 1e-9

// Fixes only ever help, so this also holds if some come during the coast.
fn coast_ceiling(through: Coast, flight: Flight, accuracy: F64, deviations: [F64]) -> F64 {
  highest = through.ceiling(flight.covariance, accuracy, deviations)
  if highest.is_nan() { F64.infinity() } else { highest * (1.0 + rounding_margin) }
}

// How far a coast may be skipped. Its ceiling holds either way.
pub type Reach = to_next_fix | through_fixes(end: Size)

// `run` is the run of rounds that the flight is in, if any, and can't be skipped from this step.
//
// Fixes are usually worth watching, since each lowers the ceilings after it. But those that a
// partial group leaps over are frequent, and a round of them may be too brief for a tight ceiling.
// So a coast goes through those, to where the run can be skipped, or else to its end.
pub fn Reach.at(route: Route, step: Size, run: Calm?, limit: F64) -> Reach {
  rounds = run else return :to_next_fix
  is_frequent = route.filter.cycles.any(cycle => {
    cycle.group.is_partial(route.filter) and cycle.group.is_usable(route, step)
  })

  if not is_frequent { return :to_next_fix }
  :through_fixes(if rounds.ceiling <= limit { rounds.start } else { rounds.end })
}

// Returns how many of the steps from `start` up to `end` may be skipped.
fn Reach.steps(self, route: Route, start: Size, end: Size) -> Size {
  claim result == 0 or start + result <= end

  match self {
    :to_next_fix => max(route.next_fix(start, end) - start, 0)
    :through_fixes(last) => max(min(last, end) - start, 0)
  }
}

// Returns the longest of these coasts that's worth trying for so many steps. Only one that goes
// through fixes is cut short.
fn Reach.longest(self, coasts: [Coast], steps: Size) -> Size? {
  claim if result is some(index) { index < coasts.size }

  match self {
    :to_next_fix => coasts.find_last_where(each => each.steps <= steps)
    :through_fixes(_) => coasts.find_where(each => each.steps >= steps)
  }
}

// Returns the longest stretch from here that a long coast shows to be within the limit, if any.
pub fn Calm.of_coast(route: Route, flight: Flight, end: Size, limit: F64, reach: Reach) -> Calm? {
  claim if result is some(calm) {
    calm.start == flight.step < calm.end and calm.ceiling <= limit
  }

  claim if result is some(calm) and route.reaches(flight) { calm.is_on(route) }

  start = flight.step
  phase = route.schedule.phase_at(start)
  stop = min(end, phase.end)
  if reach.steps(route, start, min(start + min_skipped_steps, stop)) < min_skipped_steps {
    return none
  }

  if flight.is_near_overflow() { return none }

  ladder = route.filter.coasts[phase.motion]
  coasts = ladder[try ladder.find_where(each => each.steps >= min_skipped_steps)..]

  // A longer coast has a higher ceiling, so if the shortest is too high, the rest aren't worth a
  // look.
  accuracy = flight.accuracy(route.filter)
  deviations = flight.covariance.deviations()
  if coast_ceiling(coasts[0], flight, accuracy, deviations) > limit { return none }

  room = reach.steps(route, start, min(start + coasts[coasts.size - 1].steps, stop))
  longest = try reach.longest(coasts, room)
  for through in reverse coasts[..longest + 1] {
    highest = coast_ceiling(through, flight, accuracy, deviations)
    if highest <= limit {
      return Calm { start, end: start + min(through.steps, room), ceiling: highest }
    }
  }

  none
}

// A shorter run is as quick to watch as to skip.
const min_skipped_rounds = 4

// If a run of rounds begins here, returns it, whatever its ceiling. It leaves out the first round,
// unless that would stay within the limit even with no fixes.
pub fn Calm.of_rounds(route: Route, flight: Flight, limit: F64) -> Calm? {
  claim if result is some(calm) { flight.step < calm.end }
  claim if result is some(calm) and route.reaches(flight) { calm.is_on(route) }

  for cycle in route.filter.cycles {
    round = cycle.repeat.steps
    ahead = route.rounds_ahead(cycle, flight.step)
    if ahead < min_skipped_rounds * round { continue }

    // A run that can't be leapt over might as well be watched.
    deviations = flight.covariance.deviations()
    if not cycle.spans[0].can_take(deviations) { continue }

    steps = cycle.group.steps_alone(route, flight.step, ahead)
    if steps < min_skipped_rounds * round { continue }

    end = flight.step + steps
    proof if route.reaches(flight) { rounds_are_ahead(route, cycle, flight.step, end) }
    later = ceiling.of_run(route.filter, route.schedule, cycle, deviations, steps)
    phase = route.schedule.phase_at(flight.step)
    prove if route.reaches(flight) { end <= phase.end }
    if route.filter.coasts[phase.motion].first_where(each => each.steps >= round) is some(through) {
      prove every step in flight.step..phase.end { route.may_coast(through, flight.step, step + 1) }
      first = coast_ceiling(through, flight, flight.accuracy(route.filter), deviations)
      if first <= limit and later <= limit {
        return Calm { start: flight.step, end, ceiling: max(first, later) }
      }
    }

    return Calm { start: flight.step + round, end, ceiling: later }
  }

  none
}
