// Finds the extremes of the accuracy between two points of a flight, with the covariance written
// out in full. It gives up if rounding could show, or if it doesn't arrive where the flight did.
import ./coast { Coast, View }
import ./filter { Filter, Flight, Route }
import ./matrix { Drift, Layout, Table, Term, Vector }
import ./model { Measurement }
import ./timeline { Period }

// A filter with one of its motions, in a table's layout.
pub type Course {
  layout: Layout,
  outputs: List<Term>,
  measurements: List<Measurement>,
  strides: List<Stride>,
}

// A short coast, with the change in the outputs after each of its steps.
type Stride { steps: Period, drift: Drift, changes: List<Change>, bend: Vector }

// How each output's change depends on the errors, and the variance that they all gather.
type Change { weights: List<Vector>, noise: F64 }

pub fn Course.new(filter: Filter, motion: Size) -> Course {
  claim result.measurements.size == filter.model.measurements.size
  claim every index, measurement in filter.model.measurements {
    identical(result.measurements[index].terms, result.layout.terms(measurement.terms))
      and identical(result.measurements[index].sigma, measurement.sigma)
  }

  model = filter.model
  layout = Layout(model.motions[motion].rates)
  outputs = layout.terms(model.outputs)
  measurements =
    model.measurements.map(each => Measurement { ..each, terms: layout.terms(each.terms) })
  strides = filter.coasts[motion].filter_map(each => Stride.of(each, layout))
  Course { layout, outputs, measurements, strides }
}

fn Stride.of(through: Coast, layout: Layout) -> Stride? {
  start = try through.each_step
  outputs = through.at_end.noise.size
  var changes = List<Change>()
  for step in 1..through.steps { changes.push(Change(layout, start, start, step, outputs)) }
  changes.push(Change(layout, start, through.at_end, 0, outputs))

  Stride {
    steps: through.steps,
    drift: Drift(layout, through.transition, through.noise),
    changes,
    bend: layout.vector(state => through.bend[state]),
  }
}

// The change from the first time in `start` to this time in `later`.
fn Change.new(layout: Layout, start: View, later: View, time: Size, outputs: Size) -> Change {
  weights = List.filled_by(outputs, output => layout.vector(state => {
    later.weights.at(state, time * outputs + output) - start.weights.at(state, output)
  }))

  Change { weights, noise: later.noise.chunk(time, outputs).sum() }
}

// A variance that shrinks by this much keeps about nine digits.
const max_shrinking = 1e7
const agreement = 1e-9

// The least and greatest error.
pub data Extremes { best: F64, worst: F64 }

// The least and greatest variance so far.
type Range { least: F64 = F64.infinity(), greatest: F64 = 0.0 }

fn Range.add(edit self, variance: F64) {
  @least = min(@least, variance)
  @greatest = max(@greatest, variance)
}

spec fn has_taken_fixes(route: Route, start: Int, end: Int) -> Bool {
  every step in start..end {
    route.is_quiet(step, step + 1)
      or any Course.take_fixes(step: stop) returned true { stop == step }
  }
}

// Returns the extremes after `start`'s step, up to and including `finish`'s. The steps between
// them must have this course's motion.
pub fn Course.run(self, route: Route, start: Flight, finish: Flight) -> Extremes? {
  // It stops at every step that has a fix due, in order, and never twice.
  claim if result is not none { has_taken_fixes(route, start.step, finish.step + 1) }
  claim before Course.take_fixes(_, _, flown, step) {
    identical(flown, route) and every Course.take_fixes(step: earlier) returned _ { earlier < step }
  }

  var full = Table(@layout, start.covariance), range = Range {}, step = start.step
  while step < finish.step {
    invariant has_taken_fixes(route, start.step, step)

    if not @take_fixes(edit full, route, step) { return none }
    if step > start.step { range.add(full.sum_of_variances(@outputs)) }

    reach = min(finish.step, step + @strides[@strides.size - 1].steps)
    room = route.next_fix(step + 1, reach) - step
    stride = @strides.last_where(each => each.steps <= room) else panic("one is a single step")
    stride.look_inside(full, @outputs, edit range)
    full.drift(stride.drift)
    step += stride.steps
  }

  for index, expected in finish.covariance.variances() {
    variance = full.sum_of_variances(@layout.terms([Term { index, weight: 1.0 }]))
    if not ((variance - expected).abs() <= agreement * expected) { return none }
  }

  range.add(full.sum_of_variances(@outputs))
  if not @take_fixes(edit full, route, step) { return none }
  range.add(full.sum_of_variances(@outputs))
  if not (range.greatest <= max_shrinking * range.least) { return none }
  Extremes { best: range.least.sqrt(), worst: range.greatest.sqrt() }
}

// Returns false if a measurement is too precise for a table.
fn Course.take_fixes(self, edit full: Table, route: Route, step: Size) -> Bool {
  // The measurements that are applied are exactly those that are due, each of them once.
  claim if result { Table.observe.calls.size == route.due(step).size }
  claim before Table.observe(_, terms, sigma) {
    route.due(step).get(Table.observe.calls.size) is some(index)
      and @measurements.get(index) is some(measurement)
      and identical(terms, measurement.terms)
      and identical(sigma, measurement.sigma)
  }

  claim if result {
    after Table.observe returned _ { Table.settle called }
  }

  // It gives up if they'd make the accuracy worse.
  claim if result {
    not (full.sum_of_variances(@outputs) > (old full).sum_of_variances(@outputs))
  }

  due = route.due(step)
  if due.is_empty() { return true }

  before = full.sum_of_variances(@outputs)
  for index in due {
    Measurement { terms, sigma, .. } = @measurements[index]
    if not (full.sum_of_variances(terms) <= max_shrinking * sigma * sigma) { return false }
    full.observe(terms, sigma)
  }

  full.settle()
  full.sum_of_variances(@outputs) <= before
}

// Adds the outputs' variance after each step of the stride to the range.
//
// Only the variance of the change itself is costly. Its root grows in a nearly straight line, which
// is usually enough to show that a step is within the range already.
fn Stride.look_inside(self, full: Table, outputs: [Term], edit range: Range) {
  now = full.sum_of_variances(outputs)
  off_line = if @steps > 1 { full.sum_of_deviations(@bend) } else { 0.0 }
  var slope = 0.0
  for index, change in reverse @changes {
    known = now + 2.0 * full.sum_of_covariances(outputs, change.weights) + change.noise
    is_last = index == @changes.size - 1
    low = max(slope * F64(index + 1) - off_line, 0.0)
    high = slope * F64(index + 1) + off_line
    if is_last or known + low * low < range.least or known + high * high > range.greatest {
      own = change.weights.sum(weights => full.variance(weights))
      range.add(known + own)
      if is_last { slope = max(own, 0.0).sqrt() / F64(@steps) }
    }
  }
}
