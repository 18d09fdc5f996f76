// Splits the error at one step among its sources.
//
// Given the filter's gains, that error is a linear function of every random input before it. So one
// pass backward through the flight finds how much each input weighs. That costs O(n²) a step,
// where carrying a covariance forward would cost O(n³) a step for each source.
import ./dynamics
import ./filter { Filter, Flight, Update }
import ./matrix { Matrix, Root }
import ./timeline { Outage, Schedule }

// Returns the variance that each source adds to the accuracy just before `step`'s fixes.
pub fn variances(filter: Filter, schedule: Schedule, outages: [Outage], step: Size) -> List<F64> {
  require step < schedule.steps

  // A long flight's gains wouldn't fit in memory, so each stretch is flown again from a checkpoint
  // when the backward pass gets to it.
  stretch = step.isqrt() + 1
  var flight = Flight(filter), checkpoints = List<Flight>()
  for flown in 0..step {
    if flown % stretch == 0 { checkpoints.push(flight) }
    _ = flight.advance(filter, schedule, outages)
  }

  var tracer = Tracer(filter)
  for checkpoint in reverse checkpoints {
    flight = copy checkpoint
    length = min(stretch, step - checkpoint.step)
    steps = List.filled_by(length, _ => flight.advance(filter, schedule, outages))
    for flown in reverse steps {
      tracer.undo_drift()
      for update in reverse flown.updates { tracer.undo_update(filter, update) }
    }
  }

  tracer.variances(filter)
}

type Tracer {
  // How each output depends on the states, at the time that it's gone back to.
  sensitivity: Matrix,
  backward: Matrix,
  exposure: Root,  // The sum of sensitivityᵀ·sensitivity over the ends of the steps so far.
  from_measurements: List<F64>,
}

fn Tracer.new(filter: Filter) -> Tracer {
  model = filter.model
  var sensitivity = Matrix.zeros(model.outputs.size, model.size())
  for row, output in model.outputs { sensitivity.add(row, output.index, output.weight) }

  Tracer {
    sensitivity,
    backward: dynamics.transition(model.rates, filter.step_seconds).transposed(),
    exposure: Root.zeros(model.size()),
    from_measurements: List.filled(model.sources.size, 0.0),
  }
}

fn Tracer.undo_drift(edit self) {
  @exposure.absorb(@sensitivity)
  @sensitivity = @sensitivity.times(@backward)
}

// An update subtracted gain·(what the sensor saw + its noise) from the errors.
fn Tracer.undo_update(edit self, filter: Filter, update: Update) {
  measurement = filter.model.measurements[update.measurement]
  for row in 0..@sensitivity.height {
    var weight = 0.0
    for column, gain in update.gain { weight += @sensitivity.at(row, column) * gain }
    @from_measurements[measurement.source] += (weight * measurement.sigma).powi(2)
    @sensitivity.add_to_row(row, measurement.terms, -weight)
  }
}

// This is for a tracer that has gone back to the start of the flight.
fn Tracer.variances(self, filter: Filter) -> List<F64> {
  model = filter.model
  var totals = @from_measurements
  for input in model.initial {
    for row in 0..@sensitivity.height {
      totals[input.source] += @sensitivity.row_dot(row, input.terms).powi(2)
    }
  }

  // Noise enters all through a step, so the exposure at the steps' ends is carried back over one.
  exposure =
    dynamics.accumulated_noise(model.rates.transposed(), @exposure.upper, filter.step_seconds)
  for input in model.noises { totals[input.source] += exposure.variance(input.terms) }

  totals
}
