// The steps behind the claims that a flight follows its route.
part of filter

// The list has the measurements that are due, in order.
spec fn Route.lists_due(self, step: Int, due: [Size]) -> Bool {
  (every index in due { index < @filter.signals.size })
    and is_rising(due)
    and every index, signal in @filter.signals {
      due.has(index) == is_due(@schedule, @outages, signal, step)
    }
}

// Nothing is applied between one measurement that's due and the next.
proof fn none_between(route: Route, flight: Flight, due: [Size], done: Int) {
  require route.lists_due(flight.step, due), 0 <= done <= due.size

  spec from = if done == 0 { 0 } else { due[done - 1] + 1 }
  spec to = due.get(done) else route.filter.signals.size
  claim identical(route.measured(flight, to), route.measured(flight, from))

  none_due(route, flight, from, to)
}

proof fn none_due(route: Route, flight: Flight, from: Int, to: Int) {
  require 0 <= from <= to <= route.filter.signals.size
  require every index in from..to {
    not is_due(route.schedule, route.outages, route.filter.signals[index], flight.step)
  }

  decreases to

  claim identical(route.measured(flight, to), route.measured(flight, from))

  if from < to { none_due(route, flight, from, to - 1) }
}

proof fn one_more_move(route: Route, stop: Flight, to: Flight) {
  require stop.step < to.step, route.is_hop(stop, to) or route.is_leap(stop, to)

  claim route.continues(stop, to)

  prove route.is_move(stop, to)
}

// The steps that a repeat says are ahead have nothing but its rounds.
pub proof fn rounds_are_ahead(route: Route, cycle: Cycle, start: Size, end: Int) {
  require cycle.repeat.is_in(route.schedule, cycle.group.signals),
    cycle.group.is_alone(route, start, end)
  require start < end <= start + cycle.repeat.steps_ahead(start, route.outages, cycle.group.signals)

  claim route.has_rounds(cycle, start, end)
}

// A flight doesn't depend on later outages, or on how the outages are listed.
pub proof fn flights_agree(route: Route, outages: [Outage], flight: Flight) {
  require route.reaches(flight), agree_before(route.outages, outages, flight.step)

  spec other = Route { ..route, outages }
  claim other.reaches(flight)

  prove every first: Flight {
    if route.leads(first, flight) { other.leads(first, flight) }
  } by {
    paths_agree(route, outages, first, flight)
  }
}

pub proof fn accuracies_agree(route: Route, outages: [Outage], step: Int, seen: Accuracy) {
  require route.has_accuracy(step, seen), agree_before(route.outages, outages, step + 1)

  spec other = Route { ..route, outages }
  claim other.has_accuracy(step, seen)

  prove every stop: Flight {
    if route.reaches(stop) and route.shows(stop, step, seen) {
      other.reaches(stop) and other.shows(stop, step, seen)
    }
  } by {
    flights_agree(route, outages, stop)
  }
}

proof fn paths_agree(route: Route, outages: [Outage], from: Flight, to: Flight) {
  require route.leads(from, to), agree_before(route.outages, outages, to.step)
  decreases to.step

  spec other = Route { ..route, outages }
  claim other.leads(from, to)

  prove every stop: Flight {
    if stop.step < to.step and route.is_move(stop, to) and route.leads(from, stop) {
      other.is_move(stop, to) and other.leads(from, stop)
    }
  } by {
    paths_agree(route, outages, from, stop)
    moves_agree(route, outages, stop, to)
  }
}

proof fn moves_agree(route: Route, outages: [Outage], from: Flight, to: Flight) {
  require agree_before(route.outages, outages, to.step)

  spec other = Route { ..route, outages }
  claim if from.step < to.step and route.is_move(from, to) { other.is_move(from, to) }

  if from.step < to.step {
    prove identical(other.after_fixes(from), route.after_fixes(from))
    prove other.doubt_after(from) == route.doubt_after(from)
    prove if route.is_hop(from, to) { other.is_hop(from, to) }
    prove if route.is_leap(from, to) { other.is_leap(from, to) }
  }
}
