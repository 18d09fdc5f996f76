// What a run of steps and fixes does to any covariance, in the form of one fix and one coast.
//
// Take a filter that starts with no uncertainty. Its innovations are all that the fixes tell about
// the errors at the start, and its own error at the end is independent of them. So a real filter
// ends with the covariance Aᵀ(P⁻¹ + J)⁻¹A + C, where J is that evidence, A is how the first errors
// get through to the end, and C is that filter's covariance. Two such spans make a third, so a long
// run of repeating fixes takes only a few doublings.
import math
import ./coast { max_growth, max_variance }
import ./matrix { Evidence, Matrix, Root, has_grown }
import ./strain { Strain }
import ./timeline { Period }

pub type Span {
  pub readonly steps: Period,
  evidence: Evidence,
  transition: Matrix,
  noise: Root,
  fineness_weights: List<F64>,  // Of its fixes, whether they're taken one at a time or as one.
  strain: Strain,
}

// `single_weights` are the fineness weights of its fixes, one at a time. Returns none if the span
// would lose too many digits, or come near to overflow.
pub fn Span.of(
  steps: Period,
  take evidence: Evidence,
  take transition: Matrix,
  take noise: Root,
  single_weights: [F64],
  take strain: Strain,
) -> Span? {
  if not transition.column_squares().all(growth => growth <= max_growth) { return none }

  var fineness_weights = evidence.upper.transposed().column_norms()
  for state, edit each in fineness_weights {
    if each < single_weights[state] { each = single_weights[state] }
  }

  span = Span { steps, evidence, transition, noise, fineness_weights, strain }
  if span.can_take(span.noise.deviations()) { span } else { none }
}

// A span has the same two ways to lose digits as a hop, and loses them sooner. In a budget,
// rounding can grow with the square of its fineness. Beyond these the flight hops, so they only
// affect speed.
const max_leap_fineness = 1e5
const max_leap_cancellation = 1e5

pub fn Span.can_take(self, deviations: [F64], fineness: F64 = max_leap_fineness) -> Bool {
  math.dot(deviations, @fineness_weights) <= fineness
    and math.dot(deviations, deviations) <= max_variance
}

// Given a bound on each standard deviation at the span's start, returns one for its end.
pub fn Span.largest_after(self, deviations: [F64]) -> List<F64> {
  var largest = @transition.combine_magnitudes(deviations)
  for state, variance in @noise.variances() {
    largest[state] = (largest[state].powi(2) + variance).sqrt()
  }

  largest
}

// Returns the covariance at the span's end, or none if that would lose too many digits, or come
// near to overflow.
pub fn Span.carry(self, covariance: Root) -> Root? {
  // No leap is taken whose fixes would increase a variance.
  claim result is none
    or not has_grown(covariance.variances(), covariance.given(@evidence).variances())

  before = covariance.deviations()
  if not (@can_take(before) and @strain.is_safe(before)) { return none }

  measured = covariance.given(@evidence)
  if has_grown(covariance.variances(), measured.variances()) { return none }

  carried = @noise.plus(measured.upper.times(@transition))
  after = carried.deviations()
  for state, uncanceled in @transition.combine_magnitudes(before) {
    if not (uncanceled <= max_leap_cancellation * max(after[state], matrix.negligible)) {
      return none
    }
  }

  if @can_take(after) { carried } else { none }
}

// Returns this span twice over, or none if that would lose too many digits.
pub fn Span.doubled(self) -> Span? {
  claim if result is some(twice) { twice.steps == 2 * @steps }

  noise = try @carry(@noise)

  // The second half's fixes see the first errors through the first half, and behind its noise.
  blurred = @evidence.behind(@noise).upper
  seen = @transition.times(blurred)
  gains = @noise.upper.times(blurred).transposed().times(@noise.upper)
  var uncorrected = copy @transition
  uncorrected.add_scaled(seen.times(gains), -1.0)
  var strain = @strain.with_noise(@noise.deviations())
  strain.allow_for(@strain, @transition.transposed())
  Span.of(
    2 * @steps,
    @evidence.plus(seen),
    uncorrected.times(@transition),
    noise,
    @fineness_weights,
    strain,
  )
}

// How some later errors, one in each row, are tied to the errors at one time: their covariance with
// those, and their sensitivity to them.
pub data Ties { covariance: Matrix, sensitivity: Matrix }

// Returns the ties at the span's start, given the covariance there and the sensitivity at its end.
pub fn Span.ties_at_start(self, before: Root, at_end: Matrix) -> Ties {
  @ties_behind(before, Matrix.zeros(at_end.height, at_end.width), at_end)
}

// For this span twice over, returns the ties in the middle, given the covariance that's tied to
// the start and the sensitivity at the end.
pub fn Span.ties_in_middle(self, at_start: Matrix, at_end: Matrix) -> Ties {
  @ties_behind(@noise, at_start.times(@transition), at_end)
}

// Solves covariance = carried + sensitivity·P and sensitivity = at_end·Aᵀ - covariance·J.
fn Span.ties_behind(self, noise: Root, carried: Matrix, at_end: Matrix) -> Ties {
  blurred = @evidence.behind(noise).upper.transposed()
  direct = at_end.times(@transition.transposed())
  var sensitivity = copy direct
  sensitivity.add_scaled(through(through(direct, noise.upper).plus(carried), blurred), -1.0)

  // Starting from the covariance after the fixes avoids a difference of two large terms.
  var covariance = through(direct, noise.given(@evidence).upper).plus(carried)
  covariance.add_scaled(through(through(carried, blurred), noise.upper), -1.0)
  Ties { covariance, sensitivity }
}

// Returns rows·FᵀF.
fn through(rows: Matrix, factor: Matrix) -> Matrix { rows.times(factor.transposed()).times(factor) }
