// Finds how long an outage can last before a set fails.
//
// Coasting until the limit is reached isn't enough, since the error goes on growing after the
// outage until the next useful fix. So each length is judged by flying the rest of the flight.
import parallel
import ./filter { Filter, Flight, Route }
import ./study { Study }
import ./survey { Survey }
import ./timeline { Outage, Schedule }

pub type Tolerance = fails_anyway | steps(Size) | rest_of_flight

// How long an outage from `start` could last, with the study's other outages and without them.
pub data Margin { start: Size, listed_length: Size?, with_others: Tolerance, alone: Tolerance }

// Returns a margin for each listed outage that starts during the flight, and for a new outage at
// each of `new_starts`. If that would be none, it tries one halfway through.
pub fn margins(study: Study, filter: Filter, new_starts: [Size]) -> List<Margin> {
  var questions = List<(Size, Size?)>()
  for index, outage in study.outages {
    if outage.start < study.schedule.steps { questions.push((outage.start, index)) }
  }

  for start in new_starts { questions.push((start, none)) }
  if questions.is_empty() { questions.push((study.schedule.steps / 2, none)) }
  parallel.map(questions, ((start, listed)) => margin(study, filter, start, listed))
}

fn margin(study: Study, filter: Filter, start: Size, listed: Size?) -> Margin {
  var others = copy study.outages, listed_length: Size? = none
  if listed is some(index) { listed_length = others.remove(index).end - start }

  alone = longest_outage(filter, study.schedule, [], study.limit.max, start)
  with_others = if others.is_empty() {
    alone
  } else {
    longest_outage(filter, study.schedule, others, study.limit.max, start)
  }

  Margin { start, listed_length, with_others, alone }
}

// Returns the longest outage from `start` with which the set passes, if `others` happen too.
fn longest_outage(
  filter: Filter,
  schedule: Schedule,
  others: [Outage],
  limit: F64,
  start: Size,
) -> Tolerance {
  require start < schedule.steps

  route = Route { filter, schedule, outages: others }
  var survey = Survey(Flight(filter))
  if survey.next_breach(route, start, limit) is not none { return :fails_anyway }

  Search { filter, schedule, others, limit, at_start: survey.into_flight(route) }.longest()
}

type Search {
  filter: read Filter,
  schedule: read Schedule,
  others: [Outage],
  limit: F64,
  at_start: Flight,
}

// Returns the first step that's outside the limit, if the outage lasts this many steps.
fn Search.breach(self, length: Size) -> Size? {
  tested claim if result is some(step) { @at_start.step <= step < @schedule.steps }

  start = @at_start.step
  outages = @others + [Outage { start, end: start + length }]
  route = Route { filter: @filter, schedule: @schedule, outages }
  var survey = Survey(@at_start)
  survey.next_breach(route, @schedule.steps, @limit)
}

fn Search.longest(self) -> Tolerance {
  require @at_start.step < @schedule.steps

  claim if result is :steps(length) { @breach(length) is none and @breach(length + 1) is not none }
  claim (result is :rest_of_flight) == (@breach(@schedule.steps - @at_start.step) is none)
  claim if result is :fails_anyway { @breach(0) is not none }

  rest = @schedule.steps - @at_start.step
  coasted_to = @breach(rest) else return :rest_of_flight

  // A longer outage is never better, so this can bisect. But the answer is usually just short of
  // the coasting time, and a flight that fails ends early. So it backs off from there by growing
  // strides, and only bisects once those overshoot.
  var passing = -1, failing = rest, stride = 1, length = coasted_to - @at_start.step
  while failing - passing > 1 {
    invariant -1 <= passing < failing <= rest and stride >= 1
    invariant if failing - passing > 1 { passing < length < failing }

    // The answer is between a length that has passed, or -1 if none has, and one that has failed.
    invariant passing == -1 or @breach(passing) is none
    invariant @breach(failing) is not none
    decreases failing - passing

    if @breach(length) is none { passing = length } else { failing = length }
    length = max(failing - stride, passing + (failing - passing) / 2)
    stride = min(2 * stride, rest)
  }

  if passing < 0 { :fails_anyway } else { :steps(passing) }
}
