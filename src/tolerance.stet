// Finds how long an outage can last before a set fails.
//
// Coasting until the limit is reached isn't enough, since the error goes on growing after the
// outage until the next useful fix. So each length is judged by surveying the rest of the flight.
import parallel
import ./filter { Flight, Route }
import ./survey { Survey }
import ./timeline { Outage, is_rising }

pub type Tolerance = fails_anyway | steps(Size) | rest_of_flight

// How long an outage from `start` could last, with the study's other outages and without them.
pub data Margin { start: Size, listed_length: Size?, with_others: Tolerance, alone: Tolerance }

// An outage to lengthen, which is either new or one of the route's.
type Question { start: Size, listed: Size? = none }

// Returns a margin for each listed outage that starts during the flight, and for a new outage at
// each of `new_starts`, in order of time. If that would be none, it tries one halfway through.
pub fn margins(route: Route, limit: F64, new_starts: [Size]) -> List<Margin> {
  var questions = List<Question>()
  for index, outage in route.outages {
    if outage.start < route.schedule.steps {
      questions.push(Question { start: outage.start, listed: index })
    }
  }

  for start in new_starts { questions.push(Question { start }) }
  if questions.is_empty() { questions.push(Question { start: route.schedule.steps / 2 }) }
  questions.sort_by(question => question.start)

  unlisted = questions.map(question => Question { start: question.start })
  (with_others, alone) = parallel.both_complete(
    () => longest_outages(route, limit, questions),
    () => if route.outages.is_empty() {
      List<Tolerance>()
    } else {
      longest_outages(Route { ..route, outages: [] }, limit, unlisted)
    },
  )

  List.filled_by(questions.size, index => Margin {
    start: questions[index].start,
    listed_length: questions[index].listed.map(
      each => route.outages[each].end - route.outages[each].start
    ),
    with_others: with_others[index],
    alone: alone.get(index) else with_others[index],
  })
}

// The questions are in order of time, so one flight takes them all to their starts.
fn longest_outages(route: Route, limit: F64, questions: [Question]) -> List<Tolerance> {
  var survey = Survey(Flight(route.filter)), at_starts = List<Flight>()
  for question in questions {
    if survey.next_breach(route, question.start, limit) is not none { break }
    at_starts.push(survey.catch_up(route))
  }

  parallel.filled_by(questions.size, index => {
    at_start = at_starts.get(index) else return Tolerance.fails_anyway
    var others = copy route.outages
    if questions[index].listed is some(own) { _ = others.remove(own) }
    Search { route: Route { ..route, outages: others }, limit, at_start }.longest()
  })
}

// The route has the other outages.
type Search { route: Route, limit: F64, at_start: read Flight }

// Returns the first step that's outside the limit, if the outage lasts this many steps.
fn Search.breach(self, length: Size) -> Size? {
  claim if result is some(step) { @at_start.step <= step < @route.schedule.steps }

  start = @at_start.step
  outages = @route.outages + [Outage { start, end: start + length }]
  var survey = Survey(@at_start)
  survey.next_breach(Route { ..@route, outages }, @route.schedule.steps, @limit)
}

fn Search.longest(self) -> Tolerance {
  require @at_start.step < @route.schedule.steps

  claim if result is :steps(length) { @breach(length) is none }
  claim if result is :steps(length) { @breach(length + 1) is not none }
  claim (result is :rest_of_flight) == (@breach(@route.schedule.steps - @at_start.step) is none)
  claim if result is :fails_anyway { @breach(0) is not none }

  rest = @route.schedule.steps - @at_start.step
  coasted_to = @breach(rest) else return :rest_of_flight
  var (passing, failing) = @bracket(@lengths_to_fixes(coasted_to), rest)

  // The lengths between those block no other fix that could help, so the first of them nearly
  // always fails. But its flight is rounded differently, which can matter if it just reaches the
  // limit.
  var tried = passing + 1
  while failing - passing > 1 {
    invariant -1 <= passing < failing <= rest
      and (failing - passing == 1 or passing < tried < failing)
    invariant (passing == -1 or @breach(passing) is none) and @breach(failing) is not none

    if @breach(tried) is none { passing = tried } else { failing = tried }
    tried = passing + (failing - passing) / 2
  }

  if passing < 0 { :fails_anyway } else { :steps(passing) }
}

// Returns one of the lengths that passes, or -1, and the next, which fails. After them comes
// `rest`.
fn Search.bracket(self, lengths: [Size], rest: Size) -> (Int, Int) {
  proved require is_rising(lengths) and every length in lengths { length < rest }

  claim -1 <= result.0 < result.1 <= rest
  claim result.0 == -1 or @breach(result.0) is none
  claim result.1 == rest or @breach(result.1) is not none

  // A longer outage is never better, so this can bisect. But the answer is usually the last of the
  // lengths, and a flight that fails ends early. So it backs off from there by growing strides, and
  // only bisects once those overshoot.
  var passing = -1, failing: Int = lengths.size, stride = 1
  while failing - passing > 1 {
    invariant -1 <= passing < failing <= lengths.size and stride >= 1
    invariant passing == -1 or @breach(lengths[passing]) is none
    invariant failing == lengths.size or @breach(lengths[failing]) is not none
    decreases failing - passing

    tried = max(failing - stride, passing + (failing - passing) / 2)
    if @breach(lengths[tried]) is none { passing = tried } else { failing = tried }
    stride = min(2 * stride, lengths.size)
  }

  (if passing < 0 { -1 } else { lengths[passing] }, lengths.get(failing) else rest)
}

// One more step of outage only matters if it blocks a fix, so the longest ends just in time for
// one. Returns those lengths, for the fixes before `end`.
fn Search.lengths_to_fixes(self, end: Size) -> List<Size> {
  claim is_rising(result) and every length in result { @at_start.step + length < end }

  var lengths = List<Size>(), fix = @route.next_fix(@at_start.step, end)
  while fix < end {
    invariant is_rising(lengths)
      and every length in lengths { @at_start.step + length < min(fix, end) }

    lengths.push(fix - @at_start.step)
    fix = @route.next_fix(fix + 1, end)
  }

  lengths
}
