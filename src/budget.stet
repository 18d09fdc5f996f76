// Splits the error at one step among its sources.
//
// Given the filter's gains, that error is a linear function of every random input before it. So one
// pass backward through the flight finds how much each input weighs. That costs O(n²) a step,
// where carrying a covariance forward would cost O(n³) a step for each source.
import math
import ./coast { Coast }
import ./cycle { Cycle, Round }
import ./dynamics
import ./filter { Filter, Flight, Hop, Leap, Move, Route, Update }
import ./matrix { Matrix, Root }

// The accuracy just before a step's fixes, and the variance that each source adds to it.
pub data Budget { step: Size, whole: F64, variances: List<F64> }

pub fn Budget.new(route: Route, step: Size) -> Budget {
  require step < route.schedule.steps

  filter = route.filter

  // A long flight's gains wouldn't fit in memory, so each stretch but the last is flown again from
  // a checkpoint when the backward pass gets to it.
  var flight = Flight(filter), checkpoints = List<Flight>(), moves = List<Move>()
  while flight.step < step {
    checkpoints.push(flight)
    moves = fly_stretch(edit flight, route, step)
  }

  var tracer = Tracer(filter)
  for index in reverse 0..checkpoints.size {
    if index < checkpoints.size - 1 { moves = fly_stretch(edit checkpoints[index], route, step) }

    for move in reverse moves {
      match move {
        :hop(hop) => tracer.undo_hop(filter, hop)
        :leap(leap) => tracer.undo_leap(filter, leap)
      }
    }
  }

  Budget { step, whole: flight.accuracy(filter), variances: tracer.variances(route) }
}

fn fly_stretch(edit flight: Flight, route: Route, end: Size) -> List<Move> {
  var moves = List<Move>()
  while flight.step < end and moves.size <= end.isqrt() { moves.push(flight.move(route, end)) }

  moves
}

type Tracer {
  // How each output, in its column, depends on the states at the time that it's gone back to.
  sensitivity: Matrix,

  // For each coast of each motion, the sum of sensitivity·sensitivityᵀ wherever one has ended.
  exposures: List<List<Root>>,

  // For each span of each cycle, the ties at the two ends of every leap over it. All that's inside
  // a leap is linear in those, so only their sum of squares has to be kept.
  leaps: List<List<Root>>,
  from_measurements: List<F64>,
}

fn Tracer.new(filter: Filter) -> Tracer {
  model = filter.model
  no_rows = Matrix.zeros(0, model.size())
  Tracer {
    sensitivity: model.output_columns(),
    exposures: filter.coasts.map(coasts => coasts.map(_ => Root.zeros(model.size()))),
    leaps: filter.cycles.map(
      cycle => cycle.spans.map(_ => Root.of(Matrix.paired(no_rows, no_rows)))
    ),
    from_measurements: List.filled(model.sources.size, 0.0),
  }
}

fn Tracer.undo_hop(edit self, filter: Filter, hop: Hop) {
  @undo_coast(filter, hop)
  for update in reverse hop.updates { @undo_update(filter, update, []) }
}

fn Tracer.undo_coast(edit self, filter: Filter, hop: Hop) {
  @exposures[hop.motion][hop.coast].absorb(@sensitivity.transposed())
  @sensitivity = filter.coasts[hop.motion][hop.coast].transition.times(@sensitivity)
}

// An update subtracted gain·(what the sensor saw + its noise) from the errors. Inside a span, its
// innovation also corrected the errors at the span's start, by what `Round.follow` says it saw.
fn Tracer.undo_update(edit self, filter: Filter, update: Update, innovation: [F64]) {
  measurement = filter.model.measurements[update.measurement]
  var weights = @sensitivity.combine_rows(update.gain)
  for column, seen in innovation { weights[column] += seen / update.spread }
  noise = weights.map(weight => weight * measurement.sigma)
  @from_measurements[measurement.source] += math.dot(noise, noise)
  @sensitivity.subtract_from_rows(filter.model.weights(measurement), weights)
}

fn Tracer.undo_leap(edit self, filter: Filter, leap: Leap) {
  at_end = @sensitivity.transposed()
  ties = filter.cycles[leap.cycle].spans[leap.span].ties_at_start(leap.before, at_end)
  @sensitivity = ties.sensitivity.transposed()
  @leaps[leap.cycle][leap.span].absorb(Matrix.paired(ties.covariance, at_end))
}

// Halves a cycle's leaps until they're all single rounds, and goes back through those at once. This
// uses up the sensitivity.
fn Tracer.undo_rounds(edit self, route: Route, cycle: Cycle, take leaps: List<Root>) {
  filter = route.filter
  for span in reverse cycle.spans[..cycle.spans.size - 1] {
    (at_start, at_end) = leaps.remove(leaps.size - 1).upper.unpaired(filter.model.size())
    middle = span.ties_in_middle(at_start, at_end)
    edit halves = leaps[leaps.size - 1]
    halves.absorb(Matrix.paired(at_start, middle.sensitivity))
    halves.absorb(Matrix.paired(middle.covariance, at_end))
  }

  (at_start, at_end) = leaps.remove(0).upper.unpaired(filter.model.size())
  round = Round(filter, route.schedule, cycle.group, cycle.repeat)
  var errors = at_start.transposed()
  var innovations = round.follow(filter, edit errors)
  @sensitivity = at_end.transposed()
  for hop in reverse round.hops {
    @undo_coast(filter, hop)
    for update in reverse hop.updates {
      @undo_update(filter, update, innovations.remove(innovations.size - 1))
    }
  }
}

// Hands each coast's exposure down to the two that it's made of, until it's all in single steps.
fn exposure_of_steps(take exposures: List<Root>, coasts: [Coast]) -> Root {
  loop {
    whole = exposures.pop() else panic("a filter has a coast of one step")
    if exposures.is_empty() { return whole }
    first = exposures.size - 1
    second = if coasts[first + 1].steps == 2 * coasts[first].steps { first } else { 0 }
    exposures[first].absorb(whole.upper.times(coasts[second].transition.transposed()))
    exposures[second].absorb(whole.upper)
  }
}

// This is for a tracer that has gone back to the start of the flight.
fn Tracer.variances(take self, route: Route) -> List<F64> {
  filter = route.filter
  model = filter.model
  by_output = @sensitivity.transposed()
  for cycle in filter.cycles { @undo_rounds(route, cycle, @leaps.remove(0)) }

  var totals = @from_measurements
  for input in model.initial {
    for row in 0..by_output.height {
      totals[input.source] += by_output.row_dot(row, input.terms).powi(2)
    }
  }

  // Noise enters all through a step, so the exposure at the steps' ends is carried back over one.
  for index, motion in model.motions {
    at_ends = exposure_of_steps(@exposures[index], filter.coasts[index])
    exposure =
      dynamics.accumulated_noise(motion.rates.transposed(), at_ends.upper, filter.step_seconds)
    for input in motion.noises { totals[input.source] += exposure.variance(input.terms) }
  }

  totals
}
