// What a run of steps with no fixes does to the errors, worked out once for a few lengths.
import ./dynamics
import ./matrix { Matrix, Root }
import ./model { Model }
import ./timeline { Period }

pub data Coast {
  steps: Period,
  transition: Matrix,
  noise: Root,
  each_step: View?,  // The outputs after 0, 1, 2 and so on of its steps, if it's short.
}

// A longer coast has no view of each step.
pub const max_watched_steps = 32

// How the outputs at later times depend on the errors now, with a column for each output and time.
// `noise` has the variance that each gathers on the way.
pub data View { weights: Matrix, noise: List<F64> }

pub fn View.variances(self, covariance: Root) -> List<F64> {
  var variances = covariance.upper.times(@weights).column_squares()
  for column, edit variance in variances { variance += @noise[column] }
  variances
}

fn Coast.one_step(model: Model, seconds: F64) -> Coast {
  Coast {
    steps: 1,
    transition: dynamics.transition(model.rates, seconds),
    noise: dynamics.accumulated_noise(model.rates, model.rows(model.noises), seconds),
    each_step: View { weights: model.output_columns(), noise: model.outputs.map(_ => 0.0) },
  }
}

// P becomes ΦᵀPΦ + Q: the factor is multiplied by Φ, and factored again together with Q's.
pub fn Coast.carry(self, covariance: Root) -> Root {
  @noise.plus(covariance.upper.times(@transition))
}

// Turns a view from this coast's end into one from its start.
fn Coast.look_through(self, view: View) -> View {
  View { weights: @transition.times(view.weights), noise: view.variances(@noise) }
}

fn Coast.then(self, next: Coast) -> Coast {
  steps = @steps + next.steps
  var each_step: View? = none
  if steps <= max_watched_steps and @each_step is some(first) and next.each_step is some(view) {
    second = @look_through(view)
    each_step = View {
      weights: first.weights.beside(second.weights),
      noise: first.noise + second.noise,
    }
  }

  Coast {
    steps,
    transition: @transition.times(next.transition),
    noise: next.carry(@noise),
    each_step,
  }
}

// Together, these keep a coast of several steps clear of overflow. So an error that overflows does
// it in a single step, and at the right time.
const max_growth = 1e80
pub const max_variance = 1e200

// Returns ever longer coasts, from one step to at least `longest`, with one of `usual` steps among
// them. Each is the one before it, followed by that one again or by a single step.
pub fn ladder(model: Model, step_seconds: F64, usual: Period, longest: Size) -> List<Coast> {
  var coasts: List<Coast> = [Coast.one_step(model, step_seconds)]
  loop {
    last = coasts[coasts.size - 1]
    if last.steps >= longest { return coasts }

    var leading_bits: Int = usual
    while leading_bits > last.steps + 1 { leading_bits /= 2 }
    next = if leading_bits == last.steps + 1 { last.then(coasts[0]) } else { last.then(last) }
    growth = next.transition.column_squares() + next.noise.variances()
    if not growth.all(factor => factor <= max_growth) { return coasts }
    coasts.push(next)
  }
}
