// Keeps a leap from hiding a doubt.
//
// Only a hop checks the two limits in doubt.stet. A fix's strain is its share of the nearer of
// them, so it raises no doubt while that's below 1. Each span has a bound on the strain of all its
// fixes, and is only leapt over while the bound is below 1 too.
import math
import ./doubt { fineness_weights }
import ./filter { Filter }
import ./matrix { Matrix, max_fineness }

// The bound is `own`, plus each standard deviation at the start times its weight.
pub data Strain { own: F64 = 0.0, weights: List<F64> }

// Returns the bound for any of these measurements, if it's taken at the start.
pub fn Strain.of(filter: Filter, measurements: [Size]) -> Strain {
  as_shares = fineness_weights(filter.model, measurements).map(weight => weight / max_fineness)
  var strain = Strain { weights: as_shares }
  for index in measurements { strain.raise_to(filter.outlooks[index].share_weights()) }
  strain
}

fn Strain.given(self, deviations: [F64]) -> F64 { @own + math.dot(deviations, @weights) }

fn Strain.raise_to(edit self, weights: [F64]) {
  for state, edit each in @weights { each = max(each, weights[state]) }
}

// Allows for noise with these standard deviations, which comes before the fixes.
pub fn Strain.with_noise(self, deviations: [F64]) -> Strain {
  Strain { ..self, own: @given(deviations) }
}

// Allows for later fixes too. Each column of `carried` is what an error at the start has become by
// then.
pub fn Strain.allow_for(edit self, later: Strain, carried: Matrix) {
  @raise_to(carried.combine_magnitudes(later.weights))
}

// A leap stays short of the limits by more than rounding.
const max_strain = 0.999

pub fn Strain.is_safe(self, deviations: [F64]) -> Bool { @given(deviations) <= max_strain }
