// What a run of steps with no fixes does to the errors, worked out once for a few lengths.
import math
import ./dynamics
import ./matrix { Matrix, Root }
import ./model { Model, Motion }
import ./timeline { Period }

pub data Coast {
  steps: Period,
  transition: Matrix,
  noise: Root,
  each_step: View?,  // The outputs after 0, 1, 2 and so on of its steps, if it's short.
  at_end: View,

  // The outputs' weights move at a nearly steady rate from one end of the coast to the other. This
  // has the furthest that each state's can be from that straight line, at any step.
  bend: List<F64>,
}

// A longer coast has no view of each step.
pub const max_watched_steps = 32

// How the outputs at later times depend on the errors now, with a column for each output and time.
// `noise` has the variance that each gathers on the way.
pub data View { weights: Matrix, noise: List<F64> }

pub fn View.variances(self, covariance: Root) -> List<F64> {
  var variances = covariance.upper.times(@weights).column_squares()
  for column, edit variance in variances { variance += @noise[column] }
  variances
}

// Turns a view from a coast's end into one from its start.
fn View.seen_through(self, transition: Matrix, noise: Root) -> View {
  View { weights: transition.times(@weights), noise: @variances(noise) }
}

fn Coast.one_step(model: Model, motion: Motion, seconds: F64) -> Coast {
  transition = dynamics.transition(motion.rates, seconds)
  noise = dynamics.accumulated_noise(motion.rates, model.rows(motion.noises), seconds)
  now = View { weights: model.output_columns(), noise: model.outputs.map(_ => 0.0) }
  at_end = now.seen_through(transition, noise)
  Coast {
    steps: 1,
    transition,
    noise,
    each_step: now,
    at_end,
    bend: List.filled(model.size(), 0.0),
  }
}

// P becomes ΦᵀPΦ + Q: the factor is multiplied by Φ, and factored again together with Q's.
pub fn Coast.carry(self, covariance: Root) -> Root {
  @noise.plus(covariance.upper.times(@transition))
}

// Returns an accuracy that no step of the coast exceeds, given the accuracy and the standard
// deviations at its start. A blend of two
// errors is no larger than the larger of them, and the noise that's gathered only grows.
pub fn Coast.ceiling(self, covariance: Root, at_start: F64, deviations: [F64]) -> F64 {
  carried = covariance.upper.times(@at_end.weights).column_squares().sum().sqrt()
  off_line = math.dot(deviations, @bend)
  (max(at_start, carried) + off_line).hypot(@at_end.noise.sum().sqrt())
}

fn Coast.then(self, next: Coast, outputs: Matrix) -> Coast {
  steps = @steps + next.steps
  var each_step: View? = none
  if steps <= max_watched_steps and @each_step is some(first) and next.each_step is some(view) {
    second = view.seen_through(@transition, @noise)
    each_step = View {
      weights: first.weights.beside(second.weights),
      noise: first.noise + second.noise,
    }
  }

  // Each part strays from its own straight line, and the point where they meet from the whole's.
  at_end = next.at_end.seen_through(@transition, @noise)
  share = F64(@steps) / F64(steps)
  kink = outputs.scaled(share - 1.0).plus(at_end.weights.scaled(-share)).plus(@at_end.weights)
  next_bend = @transition.transposed().combine_magnitudes(next.bend)
  var bend = kink.transposed().column_norms()
  for state, edit distance in bend { distance += max(@bend[state], next_bend[state]) }

  Coast {
    steps,
    transition: @transition.times(next.transition),
    noise: next.carry(@noise),
    each_step,
    at_end,
    bend,
  }
}

// Together, these keep a coast of several steps clear of overflow. So an error that overflows does
// it in a single step, and at the right time.
pub const max_growth = 1e80
pub const max_variance = 1e200

pub type Ladder = List<Coast> where not it.is_empty()

// Returns ever longer coasts, from one step to at least `longest`, with one of `usual` steps among
// them. Each is the one before it, followed by that one again or by a single step.
pub fn ladder(
  model: Model,
  motion: Motion,
  step_seconds: F64,
  usual: Period,
  longest: Int,
) -> Ladder {
  outputs = model.output_columns()
  var coasts: List<Coast> = [Coast.one_step(model, motion, step_seconds)]
  loop {
    last = coasts[coasts.size - 1]
    if last.steps >= longest { return coasts }

    var leading_bits: Int = usual
    while leading_bits > last.steps + 1 { leading_bits /= 2 }
    next = last.then(if leading_bits == last.steps + 1 { coasts[0] } else { last }, outputs)
    growth = next.transition.column_squares() + next.noise.variances()
    if not growth.all(factor => factor <= max_growth) { return coasts }
    coasts.push(next)
  }
}
