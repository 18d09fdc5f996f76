// Notices errors that the fixes can't tell apart, once they cancel too finely for the arithmetic.
//
// The fixes pin down the sum of such errors, while each stays large. Rounding shifts each by a
// share of its own size at every step, and that soon swamps their sum. They may meet anywhere on
// their way to a measurement, so this looks at what it would see 1, 2, 4 and more steps ahead.
import math
import ./coast { Ladder, View, max_growth }
import ./matrix { Matrix, Root }
import ./model { Model }
import ./timeline { Schedule }

// Returns how many times larger errors may be on their own than together. Rounding gathers about
// as a random walk does, and at this limit it leaves four or five digits.
pub fn max_cancellation(steps: Size) -> F64 { 1e13 / F64(steps).sqrt() }

// What one measurement would see, with a column for each of those times in each motion. The view's
// noise includes the measurement's own, as if it were averaged over every step of the flight.
pub type Outlook {
  view: View,
  limit: F64,

  // No errors are beyond the limit while their variances, times these, add up to 1 or less.
  variance_weights: List<F64>,
}

// Returns an outlook for each of the model's measurements.
pub fn of_model(model: Model, schedule: Schedule, coasts: [Ladder]) -> List<Outlook> {
  var columns = model.measurements.map(_ => List<Column>())
  for motion, ladder in coasts {
    if schedule.longest_phase(motion) == 0 { continue }
    var transition = copy ladder[0].transition, noise = copy ladder[0].noise, ahead = 1
    loop {
      backward = transition.transposed()
      for index, measurement in model.measurements {
        columns[index].push(Column {
          weights: backward.combine_rows(model.weights(measurement)),
          noise: noise.variance(measurement.terms)
            + measurement.sigma.powi(2) / F64(schedule.steps),
        })
      }

      ahead *= 2
      if ahead >= schedule.steps { break }
      noise.absorb(noise.upper.times(transition))
      transition = transition.times(transition)
      if not (transition.column_squares() + noise.variances()).all(growth => growth <= max_growth) {
        break
      }
    }
  }

  columns.map(own => Outlook(own, model.size(), max_cancellation(schedule.steps)))
}

type Column { weights: List<F64>, noise: F64 }

fn Outlook.new(columns: [Column], size: Size, limit: F64) -> Outlook {
  var variance_weights = List.filled(size, 0.0)
  for column in columns {
    scale = 1.0 / (limit * limit * column.noise)
    for state, edit each in variance_weights {
      each = max(each, column.weights[state].powi(2) * scale)
    }
  }

  weights = Matrix.of_rows(columns.map(column => column.weights), size).transposed()
  Outlook {
    view: View { weights, noise: columns.map(column => column.noise) },
    limit,
    variance_weights,
  }
}

// Returns a weight for each state. No errors are beyond the limit while their standard deviations,
// times these, add up to 1 or less.
pub fn Outlook.share_weights(self) -> List<F64> { @variance_weights.map(weight => weight.sqrt()) }

// The two states that have the largest parts in a sum that cancels, in order.
pub data Pair { first: Size, second: Size }

// Returns none unless some errors are too alike. `variances` are the covariance's.
pub fn Outlook.too_alike(self, covariance: Root, variances: [F64]) -> Pair? {
  if math.dot(variances, @variance_weights) <= 1.0 { return none }

  // A variance may be infinite, and 0 times that would hide the others.
  scaled = variances.map(variance => min(variance, F64.max_value()).sqrt() / @limit)
  var parts = List.filled(variances.size, 0.0)
  for column, together in @view.variances(covariance) {
    for state, edit part in parts { part = scaled[state] * @view.weights.at(state, column) }
    if math.dot(parts, parts) > together {
      states =
        List<Size>.filled_by(parts.size, state => state).sorted_by(state => -parts[state].abs())
      return Pair { first: min(states[0], states[1]), second: max(states[0], states[1]) }
    }
  }

  none
}
