// Splits the error at one step among its sources.
//
// Given the filter's gains, that error is a linear function of every random input before it. So one
// pass backward through the flight finds how much each input weighs. That costs O(n²) a step,
// where carrying a covariance forward would cost O(n³) a step for each source.
import ./coast { Coast }
import ./dynamics
import ./filter { Filter, Flight, Hop, Route, Update }
import ./matrix { Matrix, Root }

// The accuracy just before a step's fixes, and the variance that each source adds to it.
pub data Budget { step: Size, whole: F64, variances: List<F64> }

pub fn Budget.new(route: Route, step: Size) -> Budget {
  require step < route.schedule.steps

  filter = route.filter

  // A long flight's gains wouldn't fit in memory, so each stretch but the last is flown again from
  // a checkpoint when the backward pass gets to it.
  var flight = Flight(filter), checkpoints = List<Flight>(), hops = List<Hop>()
  while flight.step < step {
    checkpoints.push(flight)
    hops = fly_stretch(edit flight, route, step)
  }

  var tracer = Tracer(filter)
  for index in reverse 0..checkpoints.size {
    if index < checkpoints.size - 1 { hops = fly_stretch(edit checkpoints[index], route, step) }

    for hop in reverse hops { tracer.undo_hop(filter, hop) }
  }

  Budget { step, whole: flight.accuracy(filter), variances: tracer.variances(filter) }
}

fn fly_stretch(edit flight: Flight, route: Route, end: Size) -> List<Hop> {
  var hops = List<Hop>()
  while flight.step < end and hops.size <= end.isqrt() { hops.push(flight.hop(route, end)) }

  hops
}

type Tracer {
  // How each output, in its column, depends on the states at the time that it's gone back to.
  sensitivity: Matrix,

  // For each of the filter's coasts, the sum of sensitivity·sensitivityᵀ wherever one has ended.
  exposures: List<Root>,
  from_measurements: List<F64>,
}

fn Tracer.new(filter: Filter) -> Tracer {
  model = filter.model
  Tracer {
    sensitivity: model.output_columns(),
    exposures: filter.coasts.map(_ => Root.zeros(model.size())),
    from_measurements: List.filled(model.sources.size, 0.0),
  }
}

fn Tracer.undo_hop(edit self, filter: Filter, hop: Hop) {
  @exposures[hop.coast].absorb(@sensitivity.transposed())
  @sensitivity = filter.coasts[hop.coast].transition.times(@sensitivity)
  for update in reverse hop.updates { @undo_update(filter, update) }
}

// An update subtracted gain·(what the sensor saw + its noise) from the errors.
fn Tracer.undo_update(edit self, filter: Filter, update: Update) {
  measurement = filter.model.measurements[update.measurement]
  weights = @sensitivity.combine_rows(update.gain)
  for weight in weights {
    @from_measurements[measurement.source] += (weight * measurement.sigma).powi(2)
  }

  @sensitivity.subtract_from_rows(filter.model.weights(measurement), weights)
}

// Hands each coast's exposure down to the two that it's made of, until it's all in single steps.
fn exposure_of_steps(take exposures: List<Root>, coasts: [Coast]) -> Root {
  loop {
    whole = exposures.pop() else panic("a filter has a coast of one step")
    if exposures.is_empty() { return whole }
    first = exposures.size - 1
    second = if coasts[first + 1].steps == 2 * coasts[first].steps { first } else { 0 }
    exposures[first].absorb(whole.upper.times(coasts[second].transition.transposed()))
    exposures[second].absorb(whole.upper)
  }
}

// This is for a tracer that has gone back to the start of the flight.
fn Tracer.variances(take self, filter: Filter) -> List<F64> {
  model = filter.model
  var totals = @from_measurements
  by_output = @sensitivity.transposed()
  for input in model.initial {
    for row in 0..by_output.height {
      totals[input.source] += by_output.row_dot(row, input.terms).powi(2)
    }
  }

  // Noise enters all through a step, so the exposure at the steps' ends is carried back over one.
  at_ends = exposure_of_steps(@exposures, filter.coasts)
  exposure =
    dynamics.accumulated_noise(model.rates.transposed(), at_ends.upper, filter.step_seconds)
  for input in model.noises { totals[input.source] += exposure.variance(input.terms) }

  totals
}
