// A repeat in the schedule, and what its rounds do to one set's errors.
import ./ceiling { Ceiling }
import ./doubt { fineness_weights }
import ./filter { Filter, Flight, Hop, Route }
import ./group { Group }
import ./matrix { Evidence, Matrix, Root }
import ./repeat { Repeat }
import ./span { Span }
import ./strain { Strain }
import ./timeline { Period, Schedule }

// Its rounds have the fixes of just the group's signals. The spans are of one round, two, four and
// so on.
pub type Cycle {
  pub readonly group: Group,
  pub readonly repeat: Repeat,
  pub readonly spans: List<Span>,
  pub readonly usual_ceiling: Ceiling? = none,
}
  claim every span in @spans { span.steps % @repeat.steps == 0 }

// Doubling a span costs as much as a few leaps, so the longest has to fit this many times.
const min_leaps = 6

// Returns none if the fixes are too nearly perfect for a span, or the errors grow too fast.
pub fn Cycle.of(filter: Filter, schedule: Schedule, group: Group, repeat: Repeat) -> Cycle? {
  claim if result is some(cycle) {
    cycle.group == group
      and cycle.repeat == repeat
      and cycle.spans.first()?.steps == repeat.steps
      and every level in 1..cycle.spans.size {
        cycle.spans[level].steps == 2 * cycle.spans[level - 1].steps
      }
  }

  round = Round(filter, schedule, group, repeat)
  var spans: List<Span> = [try round.span(filter, repeat.steps)]
  var leaps = repeat.rounds()
  while leaps / 2 >= min_leaps {
    doubled = spans[spans.size - 1].doubled() else break
    spans.push(doubled)
    leaps = repeat.stretches.sum(each => (each.end - each.start) / spans[spans.size - 1].steps)
  }

  var cycle = Cycle { group, repeat, spans }
  cycle.usual_ceiling = ceiling.usual(filter, schedule, cycle)
  cycle
}

// One round, as it's flown by a filter that starts with no uncertainty and ends with `noise`.
// `largest` has each state's largest standard deviation at the start of a hop.
pub data Round { hops: List<Hop>, noise: Root, largest: List<F64> }

pub fn Round.new(filter: Filter, schedule: Schedule, group: Group, repeat: Repeat) -> Round {
  // It's the first round from end to end, with all of the group's fixes and no others.
  claim any last: Flight {
    first = Flight.assuming(repeat.first_step(), Root.zeros(filter.model.size()))
    last.step == first.step + repeat.steps
      and identical(last.covariance, result.noise)
      and Route { filter, schedule, outages: group.outages_of_others(filter, schedule) }.leads(
        first, last,
      )
  }

  start = repeat.stretches[0].start
  end = start + repeat.steps
  outages = group.outages_of_others(filter, schedule)
  var flight = Flight.assuming(start, Root.zeros(filter.model.size())), hops = List<Hop>()
  var largest = List.filled(filter.model.size(), 0.0)
  while flight.step < end {
    for state, deviation in flight.covariance.deviations() {
      largest[state] = max(largest[state], deviation)
    }

    hops.push(flight.hop(Route { filter, schedule, outages }, end))
  }

  Round { hops, noise: flight.covariance, largest }
}

// Returns the span of this one round, or none if that would lose too many digits.
fn Round.span(self, filter: Filter, steps: Period) -> Span? {
  claim if result is some(span) { span.steps == steps }

  // A measurement that the round doesn't take has no say in what it can leap over.
  taken = Set.of(@hops.flat_map(hop => hop.updates.map(update => update.measurement))).keys()
  at_a_fix = Strain.of(filter, taken)

  // A real filter does at least as well as it would with the round's gains, so the errors that
  // those carry are a bound on its own.
  size = filter.model.size()
  var strain = at_a_fix.with_noise(@largest)
  var carried = Matrix.identity(size), seen = List<List<F64>>()
  for hop in @hops {
    strain.allow_for(at_a_fix, carried)
    seen.append(follow_hop(filter, hop, edit carried))
  }

  evidence = Evidence.zeros(size).plus(Matrix.of_rows(seen, size).transposed())
  weights = fineness_weights(filter.model, taken)
  Span.of(steps, evidence, carried.transposed(), @noise, weights, strain)
}

// Carries each column of errors through the round. Returns what each update saw of them, in units
// of its innovation's spread.
pub fn Round.follow(self, filter: Filter, edit errors: Matrix) -> List<List<F64>> {
  var innovations = List<List<F64>>()
  for hop in @hops { innovations.append(follow_hop(filter, hop, edit errors)) }
  innovations
}

fn follow_hop(filter: Filter, hop: Hop, edit errors: Matrix) -> List<List<F64>> {
  var innovations = List<List<F64>>()
  for update in hop.updates {
    seen = errors.combine_rows(filter.model.weights(filter.model.measurements[update.measurement]))
    errors.subtract_from_rows(update.gain, seen)
    innovations.push(seen.map(each => each / update.spread))
  }

  errors = filter.coasts[hop.motion][hop.coast].transition.transposed().times(errors)
  innovations
}
