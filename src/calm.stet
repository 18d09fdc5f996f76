// Finds stretches ahead of a flight that can be skipped, since a ceiling holds at all their steps.
import ./ceiling
import ./coast { Coast }
import ./filter { Flight, Route, min_skipped_steps }

// The steps from `start` up to `end` have an accuracy of at most `ceiling`.
pub data Calm { start: Size, end: Size, ceiling: F64 }

// A ceiling is raised by this share, so that rounding can't put a step above it.
const rounding_margin = 1e-9

// Fixes only ever help, so this also holds if some come during the coast.
fn coast_ceiling(through: Coast, flight: Flight, accuracy: F64, deviations: [F64]) -> F64 {
  highest = through.ceiling(flight.covariance, accuracy, deviations)
  if highest.is_nan() { F64.infinity() } else { highest * (1.0 + rounding_margin) }
}

// Returns a long coast from here, if there's one that's sure to stay within the limit.
pub fn Calm.of_coast(route: Route, flight: Flight, end: Size, limit: F64) -> Calm? {
  start = flight.step
  if route.next_fix(start, min(start + min_skipped_steps, end)) < start + min_skipped_steps {
    return none
  }

  if flight.is_near_overflow() { return none }

  // If even the shortest is too high, the rest aren't worth a look.
  accuracy = flight.accuracy(route.filter)
  deviations = flight.covariance.deviations()
  coasts = route.filter.coasts
  shortest = try coasts.find_where(each => each.steps >= min_skipped_steps)
  if coast_ceiling(coasts[shortest], flight, accuracy, deviations) > limit { return none }

  room = route.next_fix(start, min(start + coasts[coasts.size - 1].steps, end)) - start
  for through in reverse coasts[shortest..] {
    if through.steps > room { continue }
    highest = coast_ceiling(through, flight, accuracy, deviations)
    if highest <= limit {
      return Calm { start, end: start + through.steps, ceiling: highest }
    }
  }

  none
}

// A shorter run is as quick to watch as to skip.
const min_skipped_rounds = 4

// If a run of rounds begins here, returns it, whatever its ceiling. It leaves out the first round,
// unless that would stay within the limit even with no fixes.
pub fn Calm.of_rounds(route: Route, flight: Flight, limit: F64) -> Calm? {
  for cycle in route.filter.cycles {
    round = cycle.repeat.steps
    steps = cycle.repeat.steps_ahead(flight.step, route.outages)
    if steps < min_skipped_rounds * round { continue }

    // A run that can't be leapt over might as well be watched.
    deviations = flight.covariance.deviations()
    if not cycle.spans[0].can_take(deviations) { continue }

    end = flight.step + steps
    later = ceiling.of_run(route, cycle, deviations, steps)
    if route.filter.coasts.first_where(each => each.steps >= round) is some(through) {
      first = coast_ceiling(through, flight, flight.accuracy(route.filter), deviations)
      if first <= limit and later <= limit {
        return Calm { start: flight.step, end, ceiling: max(first, later) }
      }
    }

    return Calm { start: flight.step + round, end, ceiling: later }
  }

  none
}
