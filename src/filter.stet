// The uncertainty half of a Kalman filter, in square-root form.
part path, proofs/filter

import ./ceiling
import ./coast { Coast, Ladder }
import ./cycle { Cycle }
import ./doubt { Doubt, Fixing, is_too_fine }
import ./group
import ./matrix { Observation, Root, has_grown }
import ./model { Measurement, Model }
import ./outlook { Outlook }
import ./repeat
import ./timeline { Outage, Schedule, agree_before, is_blocked, is_due, is_rising }

// A model, with what's the same all through a flight worked out once.
pub type Filter {
  pub readonly model: Model,
  pub readonly step_seconds: F64,
  pub readonly signals: List<Size>,  // The signal that each measurement needs.
  pub readonly distinct_signals: List<Size>,
  pub readonly coasts: List<Ladder>,  // For each of the model's motions.
  pub readonly drift_bounds: List<F64?>,
  pub readonly outlooks: List<Outlook>,  // For each measurement.
  pub readonly cycles: List<Cycle> = [],
}
  claim @signals == @model.measurements.map(measurement => measurement.signal)
  claim every signal in @signals { @distinct_signals.has(signal) }

// A longer outage than this share of the flight takes several coasts.
const coasts_per_flight = 32

// A shorter coast is as quick to watch as to skip.
pub const min_skipped_steps = coast.max_watched_steps + 1

pub spec fn Filter.is_for(self, schedule: Schedule) -> Bool {
  every cycle in @cycles { cycle.repeat.is_in(schedule, cycle.group.signals) }
}

// The filter is only for flights on this schedule, with any outages. Those that are listed here
// only affect its speed, since they choose its groups.
pub fn Filter.new(
  take model: Model,
  step_seconds: F64,
  schedule: Schedule,
  listed_outages: [Outage] = [],
) -> Filter {
  claim identical(result.model, model) and identical(result.step_seconds, step_seconds)
  claim result.is_for(schedule)

  signals = model.measurements.map(measurement => measurement.signal)
  distinct_signals = Set.of(signals).keys()
  longest = max(schedule.steps / coasts_per_flight, min(schedule.steps, min_skipped_steps))
  usual = schedule.usual_period(distinct_signals)
  coasts = List.filled_by(model.motions.size, motion => {
    useful = min(longest, schedule.longest_phase(motion))
    coast.ladder(model, model.motions[motion], step_seconds, usual, useful)
  })

  drift_bounds = ceiling.drift_bounds(model, schedule.phases, step_seconds)
  outlooks = outlook.of_model(model, schedule, coasts)
  var filter = Filter {
    model,
    step_seconds,
    signals,
    distinct_signals,
    coasts,
    drift_bounds,
    outlooks,
  }

  filter.cycles = group.for_set(filter.distinct_signals, schedule, listed_outages).flat_map(own => {
    repeat.find(schedule, own.signals).filter_map(each => Cycle.of(filter, schedule, own, each))
  })

  filter
}

// What a flight goes through.
pub data Route { filter: read Filter, schedule: read Schedule, outages: [Outage] }

pub fn Route.due(self, step: Size) -> List<Size> {
  claim @lists_due(step, result)

  @schedule.due(@outages, @filter.signals, step)
}

// No measurement is due from `start` up to `end`.
pub spec fn Route.is_quiet(self, start: Int, end: Int) -> Bool {
  every step in start..end {
    every signal in @filter.signals { not is_due(@schedule, @outages, signal, step) }
  }
}

pub fn Route.next_fix(self, start: Size, end: Size) -> Size {
  claim min(start, end) <= result <= end and @is_quiet(start, result)

  @schedule.next_fix(@outages, @filter.distinct_signals, start, end)
}

// If one of the cycle's rounds begins at `step`, returns how many steps they go on for with no
// outage of its signals. Otherwise it returns 0.
pub fn Route.rounds_ahead(self, cycle: Cycle, step: Size) -> Size {
  claim result <= cycle.repeat.steps_ahead(step, @outages, cycle.group.signals)

  ahead = cycle.repeat.steps_ahead(step, @outages, cycle.group.signals)
  if ahead > 0 and cycle.group.is_usable(self, step) { ahead } else { 0 }
}

// The accuracy just before a step's fixes, and just after them. An overflow makes it infinite.
pub data Accuracy { before: F64, after: F64 }

pub fn Accuracy.is_within(self, limit: F64) -> Bool { @before <= limit and @after <= limit }

// A measurement that was applied, its Kalman gain, and the standard deviation of its innovation.
pub data Update { measurement: Size, gain: List<F64>, spread: F64 }

// One step's fixes, and then one of the filter's coasts for a motion.
pub data Hop { updates: List<Update>, motion: Size, coast: Size }

// A flight in progress, which has reached `step` but not yet taken its fixes.
pub type Flight {
  pub readonly step: Size,
  pub readonly covariance: Root,
  pub readonly doubt: Doubt? = none,
}

pub fn Flight.new(filter: Filter) -> Flight {
  claim result.step == 0

  Flight { step: 0, covariance: Root.of(filter.model.rows(filter.model.initial)) }
}

pub fn Flight.assuming(step: Size, take covariance: Root) -> Flight { Flight { step, covariance } }

pub fn Flight.accuracy(self, filter: Filter) -> F64 { filter.accuracy(@covariance) }

fn Filter.accuracy(self, covariance: Root) -> F64 {
  variances = covariance.variances()
  deviation(@model.outputs.sum(output => output.weight.powi(2) * variances[output.index]))
}

// Returns the accuracy this many steps into a coast, given the variances in its view.
fn Filter.accuracy_in(self, variances: [F64], steps: Size) -> F64 {
  deviation(variances.chunk(steps, @model.outputs.size).sum())
}

fn deviation(variance: F64) -> F64 {
  if variance.is_nan() { F64.infinity() } else { variance.sqrt() }
}

fn Flight.take_fixes(edit self, route: Route) -> List<Update> {
  claim @step == old @step
  claim identical(@covariance, route.after_fixes(old self))
  claim if result.is_empty() { identical(@covariance, old @covariance) }
  claim @doubt?.step == route.doubt_after(old self)

  // The measurements that are applied are exactly those that are due, each of them once.
  claim Root.observe.calls.size == route.due(old @step).size
  claim before Root.observe(_, terms, sigma) {
    route.due(old @step).get(Root.observe.calls.size) is some(index)
      and route.filter.model.measurements.get(index) is some(measurement)
      and identical(terms, measurement.terms)
      and identical(sigma, measurement.sigma)
  }

  // The filter learns nothing during an outage of every signal.
  claim if route.outages.any(
    outage => outage.start <= old @step < outage.end and outage.signals is :all
  ) {
    Root.observe never called
  }

  claim result.is_empty() or not has_grown((old @covariance).variances(), @covariance.variances())

  var updates = List<Update>()
  due = route.due(@step)
  proof none_between(route, self, due, 0)
  if due.is_empty() { return updates }

  before = @covariance.variances()
  for done, index in due {
    invariant identical(
      @covariance,
      route.measured(old self, due.get(done) else route.filter.signals.size),
    )

    measurement = route.filter.model.measurements[index]
    Observation { gain, spread } = @covariance.observe(measurement.terms, measurement.sigma)
    updates.push(Update { measurement: index, gain, spread })
    prove identical(@covariance, route.measured(old self, index + 1))
    proof none_between(route, old self, due, done + 1)
  }

  // The ceilings rest on this, so no verdict could be trusted without it.
  after = @covariance.variances()
  if has_grown(before, after) { panic("a fix never increases a variance") }
  if @doubt is none {
    @doubt = Fixing {
      step: @step,
      due,
      variances_before: before,
      after: @covariance,
      variances_after: after,
    }.doubt(route.filter)
  }

  updates
}

pub fn Flight.is_near_overflow(self) -> Bool {
  @covariance.variances().any(variance => variance > coast.max_variance)
}

// Returns the longest of these coasts that passes neither a fix nor `end`.
fn Flight.next_coast(self, route: Route, coasts: [Coast], end: Size) -> Size {
  require @step < end

  claim result < coasts.size and @step + coasts[result].steps <= end
  claim route.is_quiet(@step + 1, @step + coasts[result].steps)

  reach = min(end, @step + coasts[coasts.size - 1].steps)
  room = if @is_near_overflow() { 1 } else { route.next_fix(@step + 1, reach) - @step }
  coasts.find_last_where(each => each.steps <= room) else panic("one is a single step")
}

fn Flight.drift(edit self, through: Coast) {
  @covariance = through.carry(@covariance)
  @step += through.steps
}

// Takes this step's fixes, and drifts on toward the next fix, the next phase or `end`.
pub fn Flight.hop(edit self, route: Route, end: Size) -> Hop {
  claim old @step < @step <= end and route.is_hop(old self, self)
  claim route.continues(old self, self)

  updates = @take_fixes(route)
  phase = route.schedule.phase_at(@step)
  coasts = route.filter.coasts[phase.motion]
  index = @next_coast(route, coasts, min(end, phase.end))
  @drift(coasts[index])
  Hop { updates, motion: phase.motion, coast: index }
}

// One of a cycle's spans, and the covariance at its start.
pub data Leap { cycle: Size, span: Size, before: Root }

pub type Move = hop(Hop) | leap(Leap)

// Goes as far toward `end` as it can at once.
pub fn Flight.move(edit self, route: Route, end: Size) -> Move {
  claim old @step < @step <= end
  claim if route.filter.is_for(route.schedule) { route.continues(old self, self) }

  for index, cycle in route.filter.cycles {
    ahead = min(route.rounds_ahead(cycle, @step), end - @step)
    if ahead < cycle.repeat.steps { continue }

    // The search for another signal's fix goes no further than a leap could.
    deviations = @covariance.deviations()
    longest = cycle.spans.last_where(span => span.steps <= ahead and span.can_take(deviations))
      else continue
    room = cycle.group.steps_alone(route, @step, longest.steps)
    for level, span in reverse cycle.spans {
      if span.steps > room { continue }
      carried = span.carry(@covariance) else continue
      @step += span.steps
      before = replace(edit @covariance, carried)
      proof if route.filter.is_for(route.schedule) {
        rounds_are_ahead(route, cycle, old @step, @step)
        one_more_move(route, old self, self)
      }

      return :leap(Leap { cycle: index, span: level, before })
    }
  }

  :hop(@hop(route, end))
}

// Goes on to `end`, without looking at the accuracy on the way.
pub fn Flight.fly_to(edit self, route: Route, end: Size) {
  claim @step == max(old @step, end)
  claim if route.filter.is_for(route.schedule) { route.continues(old self, self) }

  while @step < end { _ = @move(route, end) }
}

// Makes a short hop, and returns the accuracy at each step that it leaves behind.
pub fn Flight.advance(edit self, route: Route, end: Size) -> List<Accuracy> {
  claim @step == old @step + result.size and @step <= end
  claim old @step < @step and route.is_hop(old self, self)
  claim route.continues(old self, self) by { one_more_move(route, old self, self) }
  claim every offset, seen in result { route.shows(old self, old @step + offset, seen) }

  before = @accuracy(route.filter)
  after = if @take_fixes(route).is_empty() { before } else { @accuracy(route.filter) }
  var history: List<Accuracy> = [Accuracy { before, after }]
  phase = route.schedule.phase_at(@step)
  coasts = route.filter.coasts[phase.motion]
  watched_end = min(min(end, phase.end), @step + coast.max_watched_steps)
  through = coasts[@next_coast(route, coasts, watched_end)]
  if through.steps > 1 {
    view = through.each_step else panic("a short coast has a view of each step")
    variances = view.variances(@covariance)
    for step in 1..through.steps {
      invariant history.size == step

      accuracy = route.filter.accuracy_in(variances, step)
      history.push(Accuracy { before: accuracy, after: accuracy })
    }
  }

  @drift(through)
  history
}

// Returns the accuracy at every step of a whole flight.
pub fn Filter.fly(self, schedule: Schedule, outages: [Outage]) -> List<Accuracy> {
  claim result.size == schedule.steps
  claim if @is_for(schedule) {
    every step, seen in result {
      Route { filter: self, schedule, outages }.has_accuracy(step, seen)
    }
  }

  // Each step is flown with these outages.
  claim before Flight.advance(_, route, _) { route.outages == outages }

  // The history is what those steps gave. Here each flight has already moved on.
  claim every Flight.advance(flight, _, _) returned flown {
    flown.size <= flight.step <= result.size
      and identical(result[flight.step - flown.size..flight.step], flown[..])
  }

  whole = Route { filter: self, schedule, outages }
  var flight = Flight(self), history = List<Accuracy>()
  while flight.step < schedule.steps {
    invariant history.size == flight.step <= schedule.steps
    invariant if @is_for(schedule) {
      whole.reaches(flight) and every step, seen in history { whole.has_accuracy(step, seen) }
    }

    history.append(flight.advance(whole, schedule.steps))
  }

  history
}
