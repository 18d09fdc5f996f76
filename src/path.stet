// What it means for a flight to have followed a route. That's rule 2 and the drift in rule 9, and
// the other rules are stated about such flights.
part of filter

// A claim can't edit a covariance, so it measures a copy.
fn observed(take covariance: Root, measurement: Measurement) -> Root {
  _ = covariance.observe(measurement.terms, measurement.sigma)
  covariance
}

// Of the first `count` measurements, each that's due at the flight's step is applied once.
spec fn Route.measured(self, flight: Flight, count: Int) -> Root {
  decreases count

  measurement = @filter.model.measurements.get(count - 1) else return flight.covariance
  earlier = @measured(flight, count - 1)
  if is_due(@schedule, @outages, measurement.signal, flight.step) {
    observed(earlier, measurement)
  } else {
    earlier
  }
}

pub spec fn Route.after_fixes(self, flight: Flight) -> Root {
  @measured(flight, @filter.model.measurements.size)
}

spec fn Route.is_too_fine_at(self, flight: Flight) -> Bool {
  any measurement in @filter.model.measurements {
    is_due(@schedule, @outages, measurement.signal, flight.step)
      and is_too_fine(measurement.terms, measurement.sigma, flight.covariance.variances())
  }
}

spec fn Filter.leaves_too_alike(self, measurement: Int, covariance: Root) -> Bool {
  @outlooks.get(measurement) is some(own)
    and own.too_alike(covariance, covariance.variances()) is not none
}

spec fn Route.is_too_alike_at(self, flight: Flight) -> Bool {
  any index, signal in @filter.signals {
    is_due(@schedule, @outages, signal, flight.step)
      and @filter.leaves_too_alike(index, @after_fixes(flight))
  }
}

// Once it has taken this step's fixes, this is the first step at which one was too fine, or left
// errors too alike.
spec fn Route.doubt_after(self, flight: Flight) -> Size? {
  if flight.doubt is some(doubt) { return doubt.step }
  if @is_too_fine_at(flight) or @is_too_alike_at(flight) { flight.step } else { none }
}

// The steps from `start` up to `end` are in one phase, and this is one of its motion's coasts.
pub spec fn Route.may_coast(self, through: Coast, start: Int, end: Int) -> Bool {
  any phase in @schedule.phases {
    phase.covers(start, end)
      and @filter.coasts.get(phase.motion) is some(coasts)
      and any own in coasts { identical(own, through) }
  }
}

// A hop takes the fixes at its first step, and coasts over steps that have none.
pub spec fn Route.is_hop(self, from: Flight, to: Flight) -> Bool {
  @is_quiet(from.step + 1, to.step)
    and to.doubt?.step == @doubt_after(from)
    and any through: Coast {
      to.step == from.step + through.steps
        and @may_coast(through, from.step, to.step)
        and identical(to.covariance, through.carry(@after_fixes(from)))
    }
}

// From `start` up to `end`, the fixes that are due are the cycle's first round, again and again,
// and the errors drift as they do in that round.
pub spec fn Route.has_rounds(self, cycle: Cycle, start: Int, end: Int) -> Bool {
  cycle.repeat.fills(@schedule, cycle.group.signals, start, end)
    and cycle.repeat.moves_alike(@schedule, start, end)
    and cycle.group.is_alone(self, start, end)
    and every step in start..end {
      every signal in cycle.group.signals { not is_blocked(@outages, signal, step) }
    }
}

// A leap covers whole rounds, by a span of that cycle that's just as long.
pub spec fn Route.is_leap(self, from: Flight, to: Flight) -> Bool {
  to.doubt == from.doubt and any cycle in @filter.cycles {
    @has_rounds(cycle, from.step, to.step) and any span in cycle.spans {
      to.step == from.step + span.steps
        and span.steps % cycle.repeat.steps == 0
        and span.carry(from.covariance) is some(carried)
        and identical(to.covariance, carried)
    }
  }
}

// Hops and leaps lead from one to the other, end to end. So each step between is in just one.
pub spec fn Route.leads(self, from: Flight, to: Flight) -> Bool {
  opaque

  decreases to.step

  identical(from, to) or any stop: Flight {
    stop.step < to.step and @is_move(stop, to) and @leads(from, stop)
  }
}

pub spec fn Route.is_move(self, from: Flight, to: Flight) -> Bool {
  opaque

  @is_hop(from, to) or @is_leap(from, to)
}

// The flight has followed this route all the way from the model's initial errors.
pub spec fn Route.reaches(self, flight: Flight) -> Bool {
  @filter.is_for(@schedule)
    and any first: Flight { identical(first, Flight(@filter)) and @leads(first, flight) }
}

// A flight has followed the route as far as `end`, and no hop before that raised a doubt.
pub spec fn Route.is_clear_before(self, end: Int) -> Bool {
  any flight: Flight {
    @reaches(flight) and end <= flight.step and end <= (flight.doubt?.step else end)
  }
}

// Whatever led to `stop` leads on to `to`.
pub spec fn Route.continues(self, stop: Flight, to: Flight) -> Bool {
  every from: Flight {
    if @leads(from, stop) { @leads(from, to) }
  }
}

// This is the accuracy at `step`, as it's seen from a hop that begins at `stop`.
pub spec fn Route.shows(self, stop: Flight, step: Int, accuracy: Accuracy) -> Bool {
  fixed = @after_fixes(stop)
  if step == stop.step {
    return identical(accuracy.before, @filter.accuracy(stop.covariance))
      and identical(accuracy.after, @filter.accuracy(fixed))
  }

  @is_quiet(stop.step + 1, step + 1)
    and identical(accuracy.after, accuracy.before)
    and any through: Coast {
      stop.step < step < stop.step + through.steps
        and @may_coast(through, stop.step, step + 1)
        and through.each_step is some(view)
        and identical(accuracy.before, @filter.accuracy_in(view.variances(fixed), step - stop.step))
    }
}

// A flight that has followed the route sees this accuracy at `step`.
pub spec fn Route.has_accuracy(self, step: Int, accuracy: Accuracy) -> Bool {
  any stop: Flight { @reaches(stop) and @shows(stop, step, accuracy) }
}
