// Finds a flight's first breach of its limits, and its worst step. It looks at every step, apart
// from the stretches whose ceiling shows that they can't matter.
import ./calm { Calm, Reach }
import ./doubt { Doubt }
import ./filter { Flight, Route }
import ./passing { is_above, is_breach, stays_under, stays_within }

// The error just before a step's fixes, and that step's scale.
pub data Peak { step: Size, error: F64, scale: F64 = 1.0 }

// Returns the error that's the same share of the first phase's limit. Peaks are compared by this,
// and not by the shares themselves, so that a flight with one limit has nothing to round.
pub fn Peak.scaled(self) -> F64 { @error * @scale }

fn scale_at(route: Route, step: Size) -> F64 {
  (first, own) = (route.schedule.phases[0].limit, route.schedule.phase_at(step).limit)
  if own == first { 1.0 } else { first / own }
}

// Errors that are this close differ only by rounding, so the first of them counts as the worst.
const tie = 2e-14

pub fn Peak.beats(self, other: Peak) -> Bool {
  if @step < other.step {
    @scaled() >= other.scaled() * (1.0 - tie)
  } else {
    @scaled() > other.scaled() * (1.0 + tie)
  }
}

pub type Survey {
  flight: Flight,
  pub readonly step: Size,   // It has surveyed the steps before this. The flight may be behind.
  pub readonly worst: Peak,  // Of the steps that it has looked at.
  skipped: List<Skipped> = [],
  rounds: Calm? = none,  // The latest run of rounds that it has come to.
}
  claim @flight.step <= @step

// All that it has surveyed so far was on this route.
pub spec fn Survey.is_on(self, route: Route) -> Bool {
  route.reaches(@flight) and if @rounds is some(calm) { calm.is_on(route) }
}

// A stretch of one phase that was within the limit, but may yet turn out to have the worst step.
type Skipped { flight: Flight, end: Size, ceiling: F64, scale: F64 }

fn Skipped.could_beat(self, worst: Peak) -> Bool {
  Peak { step: @flight.step, error: @ceiling, scale: @scale }.beats(worst)
}

pub fn Survey.new(take flight: Flight) -> Survey {
  step = flight.step
  Survey { flight, step, worst: Peak { step, error: 0.0 } }
}

fn Peak.raise_to(edit self, peak: Peak) {
  if peak.beats(self) { self = peak }
}

// Surveys on to `end`, or until it finds a step that's outside its limit, which it returns.
pub fn Survey.next_breach(edit self, route: Route, end: Size) -> Size? {
  claim if result is some(step) {
    old @step <= step < @step <= end
  } else {
    @step == max(old @step, end)
  }

  claim if (old self).is_on(route) {
    @is_on(route)
      and stays_within(route, old @step, result else end)
      and if result is some(step) { is_breach(route, step) }
  }

  while @step < end {
    invariant old @step <= @step <= max(old @step, end)
    invariant if (old self).is_on(route) { @is_on(route) and stays_within(route, old @step, @step) }

    phase = route.schedule.phase_at(@step)
    if @next_above(route, min(phase.end, end), phase.limit) is some(breach) { return breach }
  }

  none
}

// The same for one limit, whatever the phases' are.
fn Survey.next_above(edit self, route: Route, end: Size, limit: F64) -> Size? {
  claim if result is some(step) {
    old @step <= step < @step <= end
  } else {
    @step == max(old @step, end)
  }

  claim if (old self).is_on(route) {
    @is_on(route)
      and stays_under(route, old @step, result else end, limit)
      and if result is some(step) { is_above(route, step, limit) }
  }

  while @step < end {
    invariant old @step <= @step <= max(old @step, end)
    invariant if (old self).is_on(route) {
      @is_on(route) and stays_under(route, old @step, @step, limit)
    }

    @flight.fly_to(route, @step)
    if @calm_here(route, end, limit) is some(calm) {
      @skip(route, min(calm.end, end), calm.ceiling)
    } else if @watch(route, end, limit) is some(breach) {
      return breach
    }
  }

  none
}

// Returns a stretch that has this step in it, and is sure to stay within the limit.
fn Survey.calm_here(edit self, route: Route, end: Size, limit: F64) -> Calm? {
  require @flight.step == @step

  claim if result is some(calm) { calm.start <= @step < calm.end and calm.ceiling <= limit }
  claim if (old self).is_on(route) {
    @is_on(route) and if result is some(calm) { calm.is_on(route) }
  }

  if (@rounds?.end else 0) <= @step { @rounds = Calm.of_rounds(route, @flight, limit) }
  if @rounds is some(run) and run.start <= @step and run.ceiling <= limit { return run }
  Calm.of_coast(route, @flight, end, limit, Reach.at(route, @step, @rounds, limit))
}

fn Survey.watch(edit self, route: Route, end: Size, limit: F64) -> Size? {
  require @flight.step == @step

  claim old @step < @step <= end and if result is some(step) { old @step <= step < @step }
  claim if (old self).is_on(route) {
    @is_on(route)
      and stays_under(route, old @step, result else @step, limit)
      and if result is some(step) { is_above(route, step, limit) }
  }

  start = @flight.step
  history = @flight.advance(route, end)
  @step = @flight.step
  prove if (old self).is_on(route) {
    every offset, seen in history { route.has_accuracy(start + offset, seen) }
  }

  scale = scale_at(route, start)
  for offset, accuracy in history {
    @worst.raise_to(Peak { step: start + offset, error: accuracy.before, scale })
  }

  history.find_where(accuracy => not accuracy.is_within(limit)).map(offset => start + offset)
}

fn Survey.skip(edit self, route: Route, end: Size, ceiling: F64) {
  require @step <= end

  claim @step == end and identical(@flight, old @flight) and identical(@rounds, old @rounds)

  scale = scale_at(route, @flight.step)
  @worst.raise_to(Peak { step: @flight.step, error: @flight.accuracy(route.filter), scale })
  worst = @worst
  @skipped.retain(stretch => stretch.could_beat(worst))
  @skipped.push(Skipped { flight: @flight, end, ceiling, scale })
  @step = end
}

// Returns the flight, at the first step that hasn't been surveyed.
pub fn Survey.catch_up(edit self, route: Route) -> Flight {
  claim result.step == @step == old @step
  claim if (old self).is_on(route) { @is_on(route) and route.reaches(result) }

  @flight.fly_to(route, @step)
  @flight
}

// Given the first breach so far, returns any doubt that this verdict rests on. The stretches
// that were skipped can have one too, so it flies them.
pub fn Survey.doubt(take self, route: Route, breach: Size?) -> Doubt? {
  claim if @is_on(route) and result is none and (breach else 0) <= @step {
    route.is_clear_before(breach else @step)
  }

  doubt = try @catch_up(route).doubt
  if doubt.spoils(breach) { doubt } else { none }
}

// Surveys on to `end`, and returns the first step with the largest share of its limit.
pub fn Survey.finish(edit self, route: Route, end: Size) -> Peak {
  claim @step == max(old @step, end)
  claim if (old self).is_on(route) { @is_on(route) }

  while @step < end { _ = @next_above(route, end, F64.infinity()) }

  // Now that the worst is roughly known, few of the skipped stretches need a closer look.
  var worst = @worst
  skipped = replace(edit @skipped, [])
  for stretch in take skipped {
    if not stretch.could_beat(worst) { continue }
    Skipped { flight, end: stretch_end, scale, .. } = take stretch
    var closer = Survey { ..Survey(flight), worst }
    while closer.step < stretch_end {
      harmless = min(closer.worst.scaled() / scale * (1.0 - 4.0 * tie), F64.max_value())
      _ = closer.next_above(route, stretch_end, harmless)
    }

    worst = closer.worst
  }

  worst
}
