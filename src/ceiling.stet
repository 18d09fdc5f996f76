// Finds an accuracy that no step exceeds in a long run of rounds, apart from the first round.
//
// A filter that starts with a larger covariance never does better. So this finds one that's larger
// than the real one at the start of every round, and flies two rounds from it. It can be far too
// large for any error that the fixes see, since the first round makes up for that.
import ./cycle { Cycle }
import ./filter { Filter, Flight, Route }
import ./matrix { Matrix, Root }
import ./model { Input, Model }
import ./timeline { Phase, Schedule }

// It holds if each round starts with standard deviations of at most `deviations`.
pub data Ceiling { deviations: List<F64>, accuracy: F64 }

// A ceiling that's kept for reuse allows for errors this many times as large as it expects.
const allowance = 30.0

// Returns a ceiling that most of a flight's runs of this cycle can use.
pub fn usual(filter: Filter, schedule: Schedule, cycle: Cycle) -> Ceiling? {
  motion = schedule.phase_at(cycle.repeat.stretches[0].start).motion
  coasts = filter.coasts[motion]
  after_outage = coasts[coasts.size - 1].carry(Flight(filter).covariance)
  steps = schedule.longest_phase(motion)
  expected = largest_deviations(filter, cycle, after_outage.deviations(), steps)
  Ceiling.of(filter, schedule, cycle, expected.map(deviation => allowance * deviation))
}

// The run lasts this many steps, and starts with these standard deviations.
pub fn of_run(
  filter: Filter,
  schedule: Schedule,
  cycle: Cycle,
  take deviations: List<F64>,
  steps: Size,
) -> F64 {
  largest = largest_deviations(filter, cycle, deviations, steps)
  if cycle.usual_ceiling is some(known) and known.covers(largest) { return known.accuracy }
  Ceiling.of(filter, schedule, cycle, largest)?.accuracy else F64.infinity()
}

fn Ceiling.covers(self, deviations: [F64]) -> Bool {
  for state, deviation in deviations {
    if not (deviation <= @deviations[state]) { return false }
  }

  true
}

// Returns a bound on each standard deviation at the start of every round in these steps.
fn largest_deviations(
  filter: Filter,
  cycle: Cycle,
  take largest: List<F64>,
  steps: Size,
) -> List<F64> {
  var covered: Int = cycle.spans[0].steps
  while covered < steps {
    span = cycle.spans.last_where(each => each.steps <= covered) else panic("one is a round")
    for state, deviation in span.largest_after(largest) {
      bound = filter.drift_bounds[state] else deviation
      largest[state] = if bound.is_nan() { F64.infinity() } else { max(largest[state], bound) }
    }

    covered += span.steps
  }

  largest
}

// However two groups of errors are correlated, their covariance is at most that of independent
// ones with 1 + slack times the first group's covariance and 1 + 1/slack times the second's.
const slack = 0.02

// A ceiling doesn't need many digits, so it can take far finer fixes than a leap.
const max_ceiling_fineness = 1e12
const rounding_margin = 1e-3

fn Ceiling.of(
  filter: Filter,
  schedule: Schedule,
  cycle: Cycle,
  take deviations: List<F64>,
) -> Ceiling? {
  // The drifts are independent. The others' covariance is at most their number times its diagonal.
  drifts = filter.drift_bounds
  spread = ((1.0 + 1.0 / slack) * F64(drifts.count(bound => bound is none))).sqrt()
  larger = List.filled_by(deviations.size, state => {
    if drifts[state] is some(bound) {
      (1.0 + slack).sqrt() * bound
    } else {
      spread * deviations[state]
    }
  })

  if not cycle.spans[0].can_take(larger, max_ceiling_fineness) { return none }

  start = cycle.repeat.stretches[0].start
  end = start + cycle.repeat.steps
  outages = cycle.group.outages_of_others(filter, schedule)
  rounds = Route { filter, schedule, outages }
  var first = Flight.assuming(start, Root.of(Matrix.diagonal(larger)))
  first.fly_to(rounds, end)

  var second = Flight.assuming(start, first.covariance), worst = 0.0
  while second.step < end {
    for step in second.advance(rounds, end) { worst = max(worst, max(step.before, step.after)) }
  }

  Ceiling { deviations, accuracy: worst * (1.0 + rounding_margin) }
}

// A drift is a state that nothing else drives, and that shares no cause with another, in any phase.
// Returns the largest standard deviation that each drift could have, even with no fixes.
pub fn drift_bounds(model: Model, phases: [Phase], step_seconds: F64) -> List<F64?> {
  initial = own_variances(model, model.initial)
  densities = model.motions.map(motion => own_variances(model, motion.noises))
  List.filled_by(model.size(), state => {
    for motion in model.motions {
      for other in 0..model.size() {
        if other != state and motion.rates.at(other, state) != 0.0 { return none }
      }
    }

    // In a phase, its variance only rises or only falls, so it's largest at one end.
    var variance = try initial[state]
    var largest = variance
    for phase in phases {
      seconds = F64(phase.end - phase.start) * step_seconds
      growth = 2.0 * model.motions[phase.motion].rates.at(state, state) * seconds
      kept = if growth == 0.0 { 1.0 } else { growth.expm1() / growth }
      variance = variance * growth.exp() + (try densities[phase.motion][state]) * seconds * kept
      if not variance.is_finite() { return none }
      largest = max(largest, variance)
    }

    largest.sqrt()
  })
}

// Returns the variance that these inputs give each state, or none if it shares one of them.
fn own_variances(model: Model, inputs: [Input]) -> List<F64?> {
  var variances = List<F64?>.filled(model.size(), 0.0)
  for input in inputs {
    for term in input.terms {
      edit variance = variances[term.index]
      variance = if input.terms.size == 1 {
        variance.map(sum => sum + term.weight.powi(2))
      } else {
        none
      }
    }
  }

  variances
}
