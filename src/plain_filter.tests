// A textbook filter to test against, and random flights to try it on. It keeps a whole covariance
// for each source, integrates by Runge-Kutta, and uses none of the kernels or the schedule's table.
import random
import ./filter { Accuracy, Filter, Route }
import ./matrix { Matrix, Term }
import ./model { Input, Measurement, Model, Motion, Source }
import ./plain_matrix { product, random_terms, row_of, squared }
import ./timeline { Fixes, Outage, Period, Phase, Schedule, Signals }

pub const step_seconds = 0.05

pub data Case {
  model: Model,
  steps: Size,
  fixes: List<Fixes>,
  outages: List<Outage>,
  phases: List<PlainPhase> = [PlainPhase { start: 0, limit: 1.0 }],
}

// It lasts until the next one starts.
pub data PlainPhase { start: Size, limit: F64, motion: Size = 0 }

pub fn Case.phase_at(self, step: Size) -> PlainPhase {
  @phases.last_where(phase => phase.start <= step) else panic("the first starts at 0")
}

// Multiplies every limit by this factor.
pub fn Case.with_limits_times(take self, factor: F64) -> Case {
  for edit phase in @phases { phase.limit *= factor }
  self
}

pub fn Case.schedule(self) -> Schedule {
  flown = @phases.filter(phase => phase.start < @steps)
  Schedule(@steps, 3, @fixes, List.filled_by(flown.size, index => Phase {
    start: flown[index].start,
    end: flown.get(index + 1)?.start else @steps,
    limit: flown[index].limit,
    motion: flown[index].motion,
  }))
}

// It has only one phase.
pub fn steady_schedule(steps: Size, signals: Size, fixes: [Fixes], limit: F64 = 1.0) -> Schedule {
  Schedule(steps, signals, fixes, [Phase { start: 0, end: steps, limit }])
}

// A case as the real filter needs it. It owns what its route borrows.
pub data Prepared { filter: Filter, schedule: Schedule, outages: List<Outage> }

pub fn Case.prepared(self) -> Prepared {
  schedule = @schedule()
  Prepared { filter: Filter(@model, step_seconds, schedule, @outages), schedule, outages: @outages }
}

pub fn Prepared.route(self) -> Route {
  Route { filter: @filter, schedule: @schedule, outages: @outages }
}

pub fn Prepared.history(self) -> List<Accuracy> { @filter.fly(@schedule, @outages) }

// A number of states that's quick to fly in single steps.
pub type Few = Int where 1 <= it <= 5

// A limit that's this share away from an error is close, but too far for rounding to decide.
const nudge = 1e-6

// Returns a limit that's just above this error, or else just below it.
pub fn nudged(edit rng: random.Rng, error: F64, chance_above: F64 = 0.5) -> F64 {
  error * if rng.chance(chance_above) { 1.0 + nudge } else { 1.0 - nudge }
}

pub fn random_case(edit rng: random.Rng, size: Size, steps: Size) -> Case {
  rates = plain_matrix.random_matrix(edit rng, size, size)
  initial = random_inputs(edit rng, size)
  model = Model {
    sources: List.filled_by(3, index => Source { sensor: none, name: "source {index}" }),
    motions: [Motion { rates, noises: random_inputs(edit rng, size) }],
    initial,
    measurements: List.filled_by(rng.below(4), _ => random_measurement(edit rng, size)),
    outputs: random_terms(edit rng, size),
  }

  fixes = List.filled_by(rng.below(5), _ => Fixes {
    signal: rng.below(2),
    first: rng.below(steps / 2),
    period: 1 + rng.below(3),
    last: steps / 2 + rng.below(steps / 2),
  })

  outages = List.filled_by(rng.below(3), _ => {
    start = rng.below(steps)
    Outage { start, end: start + rng.below(4) }
  })

  Case { model, steps, fixes, outages }
}

// A flight that's long enough for every shortcut, with slow dynamics, sparse fixes and long
// outages. Some of its states are drifts that nothing drives.
pub fn long_case(edit rng: random.Rng, size: Size, steps: Size) -> Case {
  var case = random_case(edit rng, size, steps)
  drifts = rng.below(size)
  rates = case.model.motions[0].rates
  case.model.motions[0].rates = Matrix.filled_by(size, size, (from, to) => {
    rate = rates.at(from, to) * 2.0 / (F64(steps) * step_seconds)
    if to >= drifts { rate } else if from == to { -5.0 * rate.abs() } else { 0.0 }
  })

  case.model.measurements.push(random_measurement(edit rng, size))
  for output in case.model.outputs {
    if rng.chance(0.3) { continue }
    case.model.measurements.push(Measurement {
      ..random_measurement(edit rng, size),
      terms: [output],
    })
  }

  spacing = 1 + rng.below(3)
  for edit line in case.fixes { line.period *= spacing }
  case.fixes.truncate(rng.below(3))
  case.fixes.push(Fixes { signal: 0, first: rng.below(4), period: spacing, last: steps })
  for edit outage in case.outages { outage.end += rng.below(steps / 3) }
  case
}

// Returns where a few phases start. Some last just one step, and some start after the flight's end.
pub fn random_starts(edit rng: random.Rng, steps: Size) -> List<Size> {
  var starts: List<Size> = [0]
  for _ in 0..1 + rng.below(4) {
    starts.push(
      starts[starts.size - 1] + 1 + if rng.chance(0.2) { 0 } else { rng.below(1 + steps / 2) }
    )
  }

  starts
}

// Changes some of the rates and noises, and may let one state drive another that it didn't.
fn another_motion(edit rng: random.Rng, usual: Motion, steps: Size) -> Motion {
  size = usual.rates.width
  var rates = Matrix.filled_by(size, size, (from, to) => {
    usual.rates.at(from, to) * if rng.chance(0.5) { 1.0 } else { 2.0 * rng.float() - 0.7 }
  })

  if rng.chance(0.5) {
    rate = min(2.0 / (F64(steps) * step_seconds), 1.0) * (2.0 * rng.float() - 1.0)
    rates.add(rng.below(size), rng.below(size), rate)
  }

  var noises = copy usual.noises
  for edit input in noises {
    for edit term in input.terms { term.weight *= [0.0, 1.0, 4.0][rng.below(3)] }
  }

  if rng.chance(0.3) {
    noises.push(Input { source: rng.below(3), terms: random_terms(edit rng, size) })
  }

  Motion { rates, noises }
}

// Cuts the flight into phases, with up to three motions, and limits that differ by up to four
// times.
pub fn with_phases(edit rng: random.Rng, take case: Case) -> Case {
  for _ in 0..rng.below(3) {
    case.model.motions.push(another_motion(edit rng, case.model.motions[0], case.steps))
  }

  case.phases = random_starts(edit rng, case.steps).map(start => PlainPhase {
    start,
    limit: if rng.chance(0.3) { 1.0 } else { 0.5 + 1.5 * rng.float() },
    motion: rng.below(case.model.motions.size),
  })

  case
}

// Only a case with frequent fixes has a measurement of signal 2.
pub fn random_signals(edit rng: random.Rng) -> Signals {
  signals: List<Size> = [0, 1, 2]
  count = rng.below(4)
  if count == 0 { :all } else { :only(rng.sample(signals, 1 + count / 3)) }
}

// Lets most outages take just some signals, and adds one that may overlap them. Both signals get
// fixes and a measurement, so that there's something to go on with.
pub fn with_partial_outages(edit rng: random.Rng, take case: Case) -> Case {
  for signal in 0..2 {
    measurement = random_measurement(edit rng, case.model.size())
    case.model.measurements.push(Measurement { ..measurement, signal })
    period = if rng.chance(0.8) { 1 + rng.below(4) } else { 30 + rng.below(20) }
    case.fixes.push(Fixes { signal, first: rng.below(4), period, last: case.steps })
  }

  start = rng.below(case.steps)
  case.outages.push(Outage { start, end: start + rng.below(case.steps) })
  for edit outage in case.outages { outage.signals = random_signals(edit rng) }
  case
}

// Gives signal 0 a fix at every step. The other two are rare, and may not come around together.
// Most outages take just some of them.
fn with_frequent_fixes(edit rng: random.Rng, take case: Case) -> Case {
  (size, steps) = (case.model.size(), case.steps)
  rare = 32 + rng.below(10)
  periods: List<Period> = [1, rare, if rng.chance(0.5) { 2 * rare } else { rare + rng.below(300) }]
  case.fixes.clear()
  for signal, period in periods {
    case.model.measurements.push(Measurement { ..random_measurement(edit rng, size), signal })
    case.fixes.push(Fixes { signal, first: rng.below(period + 3), period, last: steps })
  }

  for edit outage in case.outages { outage.signals = random_signals(edit rng) }
  case
}

fn with_phases_at_times(edit rng: random.Rng, take case: Case) -> Case {
  if rng.chance(0.3) { with_phases(edit rng, case) } else { case }
}

// The kinds of long flight that every shortcut is tried on, with enough steps for each to need
// them. A test takes `each(Kind.all)`, so a kind that's added here gets them all.
pub table Kind    | steps: Size {
  steady          | 400
  phases          | 600
  partial_outages | 400
  frequent_fixes  | 700
}

// Turns a `long_case` into one of this kind.
pub fn Kind.shape(self, edit rng: random.Rng, take case: Case) -> Case {
  match self {
    :steady => case
    :phases => with_phases(edit rng, case)
    :partial_outages => {
      phased = with_phases_at_times(edit rng, case)
      with_partial_outages(edit rng, phased)
    }
    :frequent_fixes => {
      frequent = with_frequent_fixes(edit rng, case)
      with_phases_at_times(edit rng, frequent)
    }
  }
}

pub fn Kind.draw(self, edit rng: random.Rng, size: Size, steps: Size? = none) -> Case {
  long = long_case(edit rng, size, steps else @steps)
  @shape(edit rng, long)
}

fn random_inputs(edit rng: random.Rng, size: Size) -> List<Input> {
  List.filled_by(rng.below(size + 3), _ => Input {
    source: rng.below(3),
    terms: random_terms(edit rng, size),
  })
}

pub fn random_measurement(edit rng: random.Rng, size: Size) -> Measurement {
  terms = random_terms(edit rng, size)
  Measurement { source: rng.below(3), signal: rng.below(2), terms, sigma: 0.1 + rng.float() }
}

// One state that starts at zero and walks by a variance of 1 each second, with a fix of `sigma`.
pub fn random_walk(sigma: F64) -> Model {
  terms: List<Term> = [Term { index: 0, weight: 1.0 }]
  Model {
    sources: [Source { sensor: none, name: "walk" }, Source { sensor: none, name: "fix" }],
    motions: [Motion { rates: Matrix.zeros(1, 1), noises: [Input { source: 0, terms }] }],
    initial: [],
    measurements: [Measurement { source: 1, signal: 0, terms, sigma }],
    outputs: terms,
  }
}

// The same noise drives the first state, at these rates.
pub fn walk_with_rates(take rates: Matrix) -> Model {
  var model = random_walk(1.0)
  model.motions[0].rates = rates
  model
}

// It has no noise.
pub fn smooth(take rates: Matrix) -> List<Motion> { [Motion { rates, noises: [] }] }

// One state that starts with this sigma and never changes, with a fix of 1.
pub fn constant(sigma: F64) -> Model {
  initial = Input { source: 0, terms: [Term { index: 0, weight: sigma }] }
  Model { ..random_walk(1.0), motions: smooth(Matrix.zeros(1, 1)), initial: [initial] }
}

// Each source's part of the outputs' variance, before a step's fixes and after them.
pub data Variances { before: List<F64>, after: List<F64> }

pub fn fly(case: Case) -> List<Variances> {
  model = case.model
  var parts = by_source(model, model.initial), history = List<Variances>()
  for step in 0..case.steps {
    before = parts.map(part => output_variance(model, part))
    for measurement in model.measurements {
      if has_fix(case, measurement.signal, step) { measure(edit parts, measurement) }
    }

    history.push(Variances { before, after: parts.map(part => output_variance(model, part)) })
    motion = model.motions[case.phase_at(step).motion]
    noises = by_source(model, motion.noises)
    for source, edit part in parts { part = drifted(part, motion.rates, noises[source]) }
  }

  history
}

pub fn has_fix(case: Case, signal: Size, step: Size) -> Bool {
  for outage in case.outages {
    if outage.signals is :only(lost) and not lost.has(signal) { continue }
    for blocked in outage.start..outage.end {
      if blocked == step { return false }
    }
  }

  for line in case.fixes {
    var time = line.first
    while time <= line.last {
      if time == step and line.signal == signal { return true }
      time += line.period
    }
  }

  false
}

fn by_source(model: Model, inputs: [Input]) -> List<Matrix> {
  size = model.size()
  var parts = List.filled(model.sources.size, Matrix.zeros(size, size))
  for input in inputs {
    parts[input.source] = parts[input.source].plus(squared(row_of(input.terms, size)))
  }

  parts
}

fn output_variance(model: Model, covariance: Matrix) -> F64 {
  var sum = 0.0
  for term in model.outputs {
    sum += term.weight.powi(2) * covariance.at(term.index, term.index)
  }

  sum
}

// Joseph's form, with the gain that's best for the sum of the parts.
fn measure(edit parts: [Matrix], measurement: Measurement) {
  size = parts[0].width
  var total = Matrix.zeros(size, size)
  for part in parts { total = total.plus(part) }

  seen = row_of(measurement.terms, size)
  gain = plain_matrix.kalman_gain(total, seen, measurement.sigma)
  kept = Matrix.identity(size).plus(product(gain, seen).scaled(-1.0))
  for edit part in parts { part = product(product(kept, part), kept.transposed()) }

  noise = squared(gain.transposed().scaled(measurement.sigma))
  parts[measurement.source] = parts[measurement.source].plus(noise)
}

fn drifted(take start: Matrix, rates: Matrix, noise: Matrix) -> Matrix {
  h = step_seconds / 8.0
  var covariance = start
  for _ in 0..8 {
    a = slope(covariance, rates, noise)
    b = slope(covariance.plus(a.scaled(h / 2.0)), rates, noise)
    c = slope(covariance.plus(b.scaled(h / 2.0)), rates, noise)
    d = slope(covariance.plus(c.scaled(h)), rates, noise)
    covariance = covariance.plus(a.plus(d).plus(b.plus(c).scaled(2.0)).scaled(h / 6.0))
  }

  covariance
}

fn slope(covariance: Matrix, rates: Matrix, noise: Matrix) -> Matrix {
  half = product(covariance, rates)
  half.plus(half.transposed()).plus(noise)
}
