import random
import ./comparison { Comparison }
import ./filter { Filter }
import ./model { Measurement }
import ./plain_filter {
  Case, Kind, PlainPhase, Prepared, long_case, nudged, random_case, random_walk, steady_schedule,
}
import ./stepwise
import ./study
import ./timeline { Fixes, Phase, Schedule }

// With perfect fixes every 10 s, the variance is the time since the last one.
fn walk_tolerance(max_variance: F64, start: Size, others: [Outage] = []) -> Tolerance {
  schedule = steady_schedule(
    101,
    1,
    [Fixes { signal: 0, first: 0, period: 10, last: 100 }],
    max_variance.sqrt(),
  )
  filter = Filter(random_walk(1e-9), 1.0, schedule)
  longest_outage(Route { filter, schedule, outages: others }, start)
}

fn longest_outage(route: Route, start: Size) -> Tolerance {
  longest_outages(route, [Question { start }])[0]
}

test "an outage has to end in time for a fix" {
  // Coasting from the fix at 10 s stays within the limit until 35 s, but it needs the fix at 30 s.
  expect walk_tolerance(25.5, 11) == :steps(19)
}

test "an outage may be tolerated for no time, not at all, or for the rest of the flight" {
  expect walk_tolerance(10.5, 10) == :steps(0)
  expect walk_tolerance(9.5, each(0, 50, 100)) == :fails_anyway
  expect walk_tolerance(25.5, each(81, 100)) == :rest_of_flight
}

test "other outages count, whether they're earlier or later" {
  expect walk_tolerance(25.5, 11, [Outage { start: 10, end: 11 }]) == :steps(9)
  expect walk_tolerance(25.5, 11, [Outage { start: 30, end: 31 }]) == :steps(9)
}

test "the search agrees with flying the whole flight for every length" (seed: u64) {
  var rng = random.new(seed)
  case = random_case(edit rng, 2, 24)
  Prepared { filter, schedule, .. } = case.prepared()
  start = rng.below(24)
  peaks = List.filled_by(24 - start + 1, length => {
    history = filter.fly(schedule, case.outages + [Outage { start, end: start + length }])
    history.map(step => max(step.before, step.after)).max() else panic("it has steps")
  })

  // Limits near the peaks reach each kind of answer.
  near = peaks[rng.below(peaks.size)]
  limit = nudged(edit rng, near)
  expected: Tolerance = match peaks.find_where(peak => peak > limit) {
    none => :rest_of_flight
    some(0) => :fails_anyway
    some(length) => :steps(length - 1)
  }

  expect longest_outage(case.with_limits_times(limit).prepared().route(), start) == expected
}

fn expect_longest(case: Case, others: [Outage], margin: Margin, found: Tolerance) {
  Margin { start, signals, .. } = margin
  trials: List<(Size, Bool)> = match found {
    :fails_anyway => [(0, false)]
    :steps(length) => [(length, true), (length + 1, false)]
    :rest_of_flight => [(case.steps, true)]
    :unknown(_) => panic("it has no fix that's too fine")
  }

  for (length, passes) in trials {
    outages = others + [Outage { start, end: start + length, signals }]
    expect (stepwise.first_breach(Case { ..case, outages }) is none) == passes
  }
}

test "in a long flight, each margin passes in single steps, and one step more fails" (seed: u64) {
  var rng = random.new(seed)
  kind = each(Kind.all)
  drawn = kind.draw(edit rng, 2, kind.steps / 2)
  case = drawn.with_limits_times(stepwise.largest_share(drawn) * (0.9 + 0.3 * rng.float()))
  for margin in margins(case.prepared().route(), []) {
    var others = copy case.outages
    if margin.listed_length is some(length) {
      own = Outage { start: margin.start, end: margin.start + length, signals: margin.signals }
      _ = others.remove(case.outages.find(own) else panic("it's listed"))
    }

    expect_longest(case, others, margin, margin.with_others)
    expect_longest(case, [], margin, margin.alone)
  }
}

test "both of a margin's lengths are for its own signals, and a new outage takes them all" {
  // The variance is the time since the last fix. Signal 1 has just one, at 25 s.
  var model = random_walk(1e-6)
  model.measurements.push(Measurement { ..model.measurements[0], signal: 1 })
  fixes = [
    Fixes { signal: 0, first: 0, period: 10, last: 100 },
    Fixes { signal: 1, first: 25, period: 1, last: 25 },
  ]

  schedule = steady_schedule(101, 2, fixes, F64(25.5).sqrt())
  filter = Filter(model, 1.0, schedule)
  outages = [
    Outage { start: 11, end: 11, signals: :only([0]) },
    Outage { start: 20, end: 30, signals: :only([1]) },
  ]

  found = margins(Route { filter, schedule, outages }, [11])
  expect found.map(margin => margin.signals) == [:only([0]), :all, :only([1])]
  expect found.map(margin => margin.with_others) == [:steps(19), :steps(19), :rest_of_flight]
  expect found.map(margin => margin.alone) == [:steps(39), :steps(19), :rest_of_flight]
}

test "an outage is cut short by a later phase's limit" {
  // The variance is 0.05 for each step since the last fix. The fix at 60 is too late for 55.
  phases = [PlainPhase { start: 0, limit: 9.0 }, PlainPhase { start: 55, limit: 0.71 }]
  fixes = Fixes { signal: 0, first: 0, period: 10, last: 100 }
  case = Case { model: random_walk(1e-6), steps: 101, fixes: [fixes], outages: [], phases }
  expect longest_outage(case.prepared().route(), 11) == :steps(39)
}

// The limit is exactly one flight's peak, so rounding decides which lengths pass.
fn expect_longest_at_a_tie(seed: u64) {
  var rng = random.new(seed)
  case = long_case(edit rng, 2, 100)
  start = rng.below(50)
  tied = Outage { start, end: start + rng.below(40) }
  history = Prepared { ..case.prepared(), outages: [tied] }.history()
  limit = history.map(step => step.before).max() else panic("it has steps")
  route = Route { ..case.with_limits_times(limit).prepared().route(), outages: [] }
  var at_start = Flight(route.filter)
  at_start.fly_to(route, start)
  search = Search { route, lost: :all, at_start }
  match search.longest() {
    :fails_anyway => expect search.attempt(0).breach is not none
    :steps(length) =>
      expect search.attempt(length).breach is none and search.attempt(length + 1).breach is not none
    :rest_of_flight => expect search.attempt(100 - start).breach is none
    :unknown(_) => panic("it has no fix that's too fine")
  }
}

test "one step more fails, even if a flight just reaches the limit" {
  expect_longest_at_a_tie(u64(each(1000..1100)))
}

test "a tolerated outage passes once it's listed, even if the error levels off at the limit" {
  var plan = study.read("""
    \{
      "step": 1, "duration": 100, "limit": \{"states": ["x"], "max": 3},
      "states": [\{"name": "x", "sigma": 3, "correlation_time": 2}],
      "sensors": [\{
        "name": "receiver", "cost": 1,
        "measurements": [\{"name": "range", "signal": "beacon", "sigma": 2, "sees": \{"x": 1}}]
      }],
      "sets": [\{"name": "only", "sensors": ["receiver"]}],
      "fixes": [\{"signal": "beacon", "start": 0, "period": 3}]
    }
    """)

  // The same limit may come after a phase with another.
  if each(false, true) {
    phases = [Phase { start: 0, end: 1, limit: 70.0 }, Phase { start: 1, end: 101, limit: 3.0 }]
    plan.schedule = Schedule(101, 1, plan.schedule.fixes, phases)
  }

  start = each(0..50)
  filter = Comparison(plan, none).filter
  length = match longest_outage(Route { filter, schedule: plan.schedule, outages: [] }, start) {
    :fails_anyway => panic("it passes with no outage")
    :steps(steps) => steps
    :rest_of_flight => 100
    :unknown(_) => panic("it has no fix that's too fine")
  }

  plan.outages.push(Outage { start, end: start + length })
  expect Comparison(plan, none).trials[0].breach is none
}
