// The uncertainty half of a Kalman filter, in square-root form.
import ./dynamics
import ./matrix { Matrix, Root }
import ./model { Model }
import ./timeline { Outage, Schedule }

// A model, with what's the same at every step worked out once.
pub type Filter {
  pub readonly model: Model,
  pub readonly step_seconds: F64,
  pub readonly signals: List<Size>,  // The signal that each measurement needs.
  transition: Matrix,
  step_noise: Root,
}
  claim @signals == @model.measurements.map(measurement => measurement.signal)

pub fn Filter.new(take model: Model, step_seconds: F64) -> Filter {
  signals = model.measurements.map(measurement => measurement.signal)
  transition = dynamics.transition(model.rates, step_seconds)
  step_noise = dynamics.accumulated_noise(model.rates, model.rows(model.noises), step_seconds)
  Filter { model, step_seconds, signals, transition, step_noise }
}

// The accuracy just before a step's fixes, and just after them. An overflow makes it infinite.
pub data Accuracy { before: F64, after: F64 }

pub fn Accuracy.is_within(self, limit: F64) -> Bool { @before <= limit and @after <= limit }

// A measurement that was applied, and its Kalman gain.
pub data Update { measurement: Size, gain: List<F64> }

pub data Step { accuracy: Accuracy, updates: List<Update> }

// A flight in progress, which has reached `step` but not yet taken its fixes.
pub type Flight { pub readonly step: Size, covariance: Root }

pub fn Flight.new(filter: Filter) -> Flight {
  claim result.step == 0

  var covariance = Root.zeros(filter.model.size())
  covariance.absorb(filter.model.rows(filter.model.initial))
  Flight { step: 0, covariance }
}

// Takes this step's fixes, and drifts on to the next step.
pub fn Flight.advance(edit self, filter: Filter, schedule: Schedule, outages: [Outage]) -> Step {
  claim @step == old @step + 1

  // The measurements that are applied are exactly those that are due, each of them once.
  claim Root.observe.calls.size == schedule.due(outages, filter.signals, old @step).size
  claim before Root.observe(_, terms, sigma) {
    schedule.due(outages, filter.signals, old @step).get(Root.observe.calls.size) is some(index)
      and filter.model.measurements.get(index) is some(measurement)
      and identical(terms, measurement.terms)
      and identical(sigma, measurement.sigma)
  }

  // The filter learns nothing during an outage.
  claim if outages.any(outage => outage.start <= old @step < outage.end) {
    Root.observe never called
  }

  before = accuracy(@covariance, filter.model)
  var updates = List<Update>()
  due = schedule.due(outages, filter.signals, @step)
  for index in due {
    measurement = filter.model.measurements[index]
    gain = @covariance.observe(measurement.terms, measurement.sigma)
    updates.push(Update { measurement: index, gain })
  }

  after = if due.is_empty() { before } else { accuracy(@covariance, filter.model) }
  drift(edit @covariance, filter)
  @step += 1
  Step { accuracy: Accuracy { before, after }, updates }
}

// P becomes ΦᵀPΦ + Q: the factor is multiplied by Φ, and factored again together with Q's.
fn drift(edit covariance: Root, filter: Filter) {
  carried = covariance.upper.times(filter.transition)
  covariance = filter.step_noise
  covariance.absorb(carried)
}

fn accuracy(covariance: Root, model: Model) -> F64 {
  var variance = 0.0
  for output in model.outputs { variance += covariance.variance([output]) }
  if variance.is_nan() { F64.infinity() } else { variance.sqrt() }
}

// Returns the accuracy at every step of a whole flight.
pub fn Filter.fly(self, schedule: Schedule, outages: [Outage]) -> List<Accuracy> {
  claim result.size == schedule.steps

  // Each step is flown once, in order, and with these outages.
  claim Flight.advance.calls.size == schedule.steps
  claim before Flight.advance(flight, _, _, blocking) {
    flight.step == Flight.advance.calls.size and blocking == outages
  }

  // The history is what those steps gave. Here each flight has already moved on by one.
  claim every Flight.advance(flight, _, _, _) returned flown {
    1 <= flight.step <= result.size and identical(result[flight.step - 1], flown.accuracy)
  }

  var flight = Flight(self), history = List<Accuracy>()
  for step in 0..schedule.steps {
    invariant flight.step == step and history.size == step and Flight.advance.calls.size == step

    history.push(flight.advance(self, schedule, outages).accuracy)
  }

  history
}
