// The arithmetic's two limits, which a hop checks at each of its fixes. That's rule 7.
// strain.stet keeps a leap within them.
//
// - A fix is too fine if its fineness is over `max_fineness`. That's how many times finer it is
//   than the errors that it sees. root.stet has the limit, since that's where such a fix is lost.
// - Errors are too alike if their cancellation is over `max_cancellation`. That's how many times
//   larger they are on their own than together. outlook.stet has the limit, and looks for them.
import ./filter { Filter }
import ./matrix { Root, Term, is_lost_beside }
import ./model { Model }
import ./outlook { Pair }

// The first measurement that was beyond one of the limits. What follows it may be wrong.
pub data Doubt { step: Size, source: Size, cause: Cause }

pub type Cause = too_fine | too_alike(Pair)

// Whether the flight's verdict rests on it. A breach at that step or earlier doesn't.
pub fn Doubt.spoils(self, breach: Size?) -> Bool { breach is not some(step) or @step < step }

// Whether a measurement is so much finer than the errors that it sees that `Root.observe` may
// ignore it, or rounding may spoil what it leaves.
pub fn is_too_fine(terms: [Term], sigma: F64, variances: [F64]) -> Bool {
  // A variance may be infinite, and 0 times that would hide the other terms.
  seen = terms.sum(term => if term.weight == 0.0 {
    0.0
  } else {
    term.weight * term.weight * variances[term.index]
  })

  is_lost_beside(sigma * sigma, seen)
}

// Returns a weight for each state. The standard deviations, times these, add up to at least the
// fineness of any of these measurements.
pub fn fineness_weights(model: Model, measurements: [Size]) -> List<F64> {
  var weights = List.filled(model.size(), 0.0)
  for index in measurements {
    measurement = model.measurements[index]
    for term in measurement.terms {
      weights[term.index] = max(weights[term.index], term.weight.abs() / measurement.sigma)
    }
  }

  weights
}

// The measurements that were due at one step, and the errors on both sides of them.
pub data Fixing {
  step: Size,
  due: [Size],
  variances_before: [F64],
  after: read Root,
  variances_after: [F64],
}

// A fix that's too fine comes before any errors that are too alike.
pub inline fn Fixing.doubt(self, filter: Filter) -> Doubt? {
  claim if result is some(doubt) { doubt.step == @step }
  claim (result is not none) == any index in @due {
    (filter.model.measurements.get(index) is some(measurement)
        and is_too_fine(measurement.terms, measurement.sigma, @variances_before))
      or (filter.outlooks.get(index) is some(own)
        and own.too_alike(@after, @variances_after) is not none)
  }

  for index in @due {
    measurement = filter.model.measurements[index]
    if is_too_fine(measurement.terms, measurement.sigma, @variances_before) {
      return Doubt { step: @step, source: measurement.source, cause: :too_fine }
    }
  }

  for index in @due {
    pair = filter.outlooks[index].too_alike(@after, @variances_after) else continue
    return Doubt {
      step: @step,
      source: filter.model.measurements[index].source,
      cause: :too_alike(pair),
    }
  }

  none
}
