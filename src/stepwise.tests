// The square-root filter and its budget, one step at a time. This is how the program worked before
// it took shortcuts, and they're all tested against it.
import ./doubt { Doubt }
import ./dynamics
import ./filter { Accuracy }
import ./matrix { Matrix, Root, Term }
import ./model { Measurement, Model }
import ./plain_filter { Case, has_fix, step_seconds }

// `fineness` is how many times finer the measurement is than the errors that it sees.
type Update { measurement: Measurement, gain: List<F64>, fineness: F64 }
type Step { accuracy: Accuracy, updates: List<Update>, fixed: Root }

fn steps_of(case: Case) -> List<Step> {
  model = case.model
  transitions = model.motions.map(motion => dynamics.transition(motion.rates, step_seconds))
  noises = model.motions.map(
    motion => dynamics.accumulated_noise(motion.rates, model.rows(motion.noises), step_seconds)
  )

  var covariance = Root.of(model.rows(model.initial)), steps = List<Step>()
  for step in 0..case.steps {
    before = accuracy(covariance, model)
    unfixed = covariance
    var updates = List<Update>()
    for measurement in model.measurements {
      if not has_fix(case, measurement.signal, step) { continue }
      gain = covariance.observe(measurement.terms, measurement.sigma).gain
      seen = measurement.terms.sum(term => unfixed.variance([term])).sqrt()
      updates.push(Update { measurement, gain, fineness: seen / measurement.sigma })
    }

    steps.push(Step {
      accuracy: Accuracy { before, after: accuracy(covariance, model) },
      updates,
      fixed: covariance,
    })

    motion = case.phase_at(step).motion
    covariance = noises[motion].plus(covariance.upper.times(transitions[motion]))
  }

  steps
}

fn accuracy(covariance: Root, model: Model) -> F64 {
  variance = model.outputs.sum(output => covariance.variance([output]))
  if variance.is_nan() { F64.infinity() } else { variance.sqrt() }
}

pub fn history(case: Case) -> List<Accuracy> { steps_of(case).map(step => step.accuracy) }

// Returns the share of its own limit that each step's error is.
pub fn shares(case: Case) -> List<F64> {
  var found = List<F64>()
  for step, seen in history(case) { found.push(seen.before / case.phase_at(step).limit) }
  found
}

pub fn largest_share(case: Case) -> F64 { shares(case).max() else panic("it has steps") }

pub fn first_breach(case: Case) -> Size? {
  for step, seen in history(case) {
    if max(seen.before, seen.after) > case.phase_at(step).limit { return step }
  }

  none
}

pub fn first_too_fine(case: Case) -> Doubt? {
  for step, flown in steps_of(case) {
    update = flown.updates.first_where(each => each.fineness > 1e10) else continue
    return Doubt { step, source: update.measurement.source, cause: :too_fine }
  }

  none
}

// What the errors do in some time with no fixes.
type Wait { transition: Matrix, noise: Root }

// Returns how many times larger the errors that a measurement would see after the wait are on their
// own than together.
fn cancellation(case: Case, covariance: Root, measurement: Measurement, wait: Wait) -> F64 {
  seen = List.filled_by(case.model.size(), index => Term {
    index,
    weight: wait.transition.row_dot(index, measurement.terms),
  })

  noise = wait.noise.variance(measurement.terms) + measurement.sigma.powi(2) / F64(case.steps)
  (seen.sum(term => covariance.variance([term])) / (covariance.variance(seen) + noise)).sqrt()
}

// Returns the first step with a fix that's too fine, or that leaves errors too alike.
pub fn first_doubt(case: Case) -> Size? {
  model = case.model
  var waits = List<Wait>()
  for phase in case.schedule().phases {
    motion = model.motions[phase.motion]
    var steps = 1
    while steps < max(case.steps, 2) {
      seconds = F64(steps) * step_seconds
      wait = Wait {
        transition: dynamics.transition(motion.rates, seconds),
        noise: dynamics.accumulated_noise(motion.rates, model.rows(motion.noises), seconds),
      }

      growth = wait.transition.column_squares() + wait.noise.variances()
      if steps > 1 and not growth.all(factor => factor <= 1e80) { break }
      waits.push(wait)
      steps *= 2
    }
  }

  limit = 1e13 / F64(case.steps).sqrt()
  steps_of(case).find_where(flown => flown.updates.any(update => {
    update.fineness > 1e10
      or waits.any(wait => cancellation(case, flown.fixed, update.measurement, wait) > limit)
  }))
}

// Returns the variance that each source adds to the accuracy just before `step`'s fixes.
pub fn budget(case: Case, step: Size) -> List<F64> {
  model = case.model
  backward = model.motions.map(each => dynamics.transition(each.rates, step_seconds).transposed())
  var totals = List.filled(model.sources.size, 0.0)
  var exposures = model.motions.map(_ => Root.zeros(model.size()))
  var sensitivity = Matrix.zeros(model.outputs.size, model.size())
  for row, output in model.outputs { sensitivity.add(row, output.index, output.weight) }

  for earlier, flown in reverse steps_of(Case { ..case, steps: step }) {
    motion = case.phase_at(earlier).motion
    exposures[motion].absorb(sensitivity)
    sensitivity = sensitivity.times(backward[motion])
    for update in reverse flown.updates {
      for row in 0..sensitivity.height {
        var weight = 0.0
        for column, gain in update.gain { weight += sensitivity.at(row, column) * gain }
        totals[update.measurement.source] += (weight * update.measurement.sigma).powi(2)
        sensitivity.add_to_row(row, update.measurement.terms, -weight)
      }
    }
  }

  for input in model.initial {
    for row in 0..sensitivity.height {
      totals[input.source] += sensitivity.row_dot(row, input.terms).powi(2)
    }
  }

  for index, motion in model.motions {
    through_step =
      dynamics.accumulated_noise(motion.rates.transposed(), exposures[index].upper, step_seconds)
    for input in motion.noises { totals[input.source] += through_step.variance(input.terms) }
  }

  totals
}

// Whether two results differ by no more than rounding.
pub fn is_close(actual: F64, expected: F64) -> Bool {
  actual == expected or (expected.is_finite() and actual.is_near(expected, 1e-10 * expected))
}
