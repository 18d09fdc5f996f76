// Finds how long an outage can last before a set fails.
//
// Coasting until the limit is reached isn't enough, since the error goes on growing after the
// outage until the next useful fix. So each length is judged by surveying the rest of the flight.
part proofs/tolerance

import parallel
import ./doubt { Doubt }
import ./filter { Flight, Route, flights_agree }
import ./passing { has_breach, is_breach, passes, stays_within, verdicts_agree }
import ./survey { Survey }
import ./timeline { Outage, Signals, agree_before, is_blocked, is_rising }

// It's unknown if the answer would rest on a doubt.
pub type Tolerance = fails_anyway | steps(Size) | rest_of_flight | unknown(Doubt)

pub fn Tolerance.doubt(self) -> Doubt? {
  if self is :unknown(doubt) { doubt } else { none }
}

fn unless_doubted(answer: Tolerance, doubt: Doubt?) -> Tolerance {
  if doubt is some(found) { :unknown(found) } else { answer }
}

// How long an outage of these signals from `start` could last, with the study's other outages and
// without them.
pub data Margin {
  start: Size,
  signals: Signals,
  listed_length: Size?,
  with_others: Tolerance,
  alone: Tolerance,
}

// These outages block what the others do, and the lost signals for `length` steps from `start`, and
// nothing else.
pub spec fn adds_outage(
  outages: [Outage],
  others: [Outage],
  lost: Signals,
  start: Int,
  length: Int,
) -> Bool {
  every step: Size {
    every signal: Size {
      is_blocked(outages, signal, step)
        == (is_blocked(others, signal, step)
          or (lost.has(signal) and start <= step < start + length))
    }
  }
}

// The whole flight passes with the route's outages and this one, however they're listed.
pub spec fn passes_with(route: Route, lost: Signals, start: Int, length: Int) -> Bool {
  every outages: List<Outage> {
    if adds_outage(outages, route.outages, lost, start, length) {
      passes(Route { ..route, outages })
    }
  }
}

pub spec fn fails_with(route: Route, lost: Signals, start: Int, length: Int) -> Bool {
  every outages: List<Outage> {
    if adds_outage(outages, route.outages, lost, start, length) {
      has_breach(Route { ..route, outages })
    }
  }
}

// No hop of the whole flight with this outage raises a doubt.
pub spec fn is_clear_with(route: Route, lost: Signals, start: Int, length: Int) -> Bool {
  any outages: List<Outage> {
    adds_outage(outages, route.outages, lost, start, length)
      and Route { ..route, outages }.is_clear_before(route.schedule.steps)
  }
}

// That's rule 6, and the outages' part of rule 7. The route has the other outages.
pub spec fn Tolerance.holds(self, route: Route, lost: Signals, start: Int) -> Bool {
  match self {
    :fails_anyway => fails_with(route, lost, start, 0)
    :steps(length) => passes_with(route, lost, start, length)
      and is_clear_with(route, lost, start, length)
      and fails_with(route, lost, start, length + 1)
    :rest_of_flight => passes_with(route, lost, start, route.schedule.steps - start)
      and is_clear_with(route, lost, start, route.schedule.steps - start)
    :unknown(_) => true
  }
}

// "With the others" leaves out just the outage that the margin is about, and "alone" them all.
// Both are for that outage's own signals, or for every signal if it isn't listed.
pub spec fn Margin.holds(self, route: Route) -> Bool {
  @alone.holds(Route { ..route, outages: [] }, @signals, @start) and match @listed_length {
    none => @signals is :all and @with_others.holds(route, @signals, @start)
    some(length) => any own, outage in route.outages {
      outage.start == @start
        and outage.end == @start + length
        and outage.signals == @signals
        and @with_others.holds(
          Route { ..route, outages: route.outages.without(own) },
          @signals,
          @start,
        )
    }
  }
}

// An outage to lengthen, which is either new or one of the route's.
type Question { start: Size, signals: Signals = :all, listed: Size? = none }

fn Question.others(self, outages: [Outage]) -> List<Outage> {
  claim if @listed is some(own) {
    own < outages.size and result == outages.without(own)
  } else {
    result == outages
  }

  var others = copy outages
  if @listed is some(own) { _ = others.remove(own) }
  others
}

// Returns a margin for each listed outage, and for a new outage at each of `new_starts`, in order
// of time. If that would be none, it tries one halfway through.
pub fn margins(route: Route, new_starts: [Size]) -> List<Margin> {
  require every start in new_starts { start < route.schedule.steps }
  require every outage in route.outages { outage.start < route.schedule.steps }

  claim if route.filter.is_for(route.schedule) {
    every margin in result { margin.holds(route) }
  }

  questions = questions_for(route, new_starts)
  unlisted = questions.map(question => Question { ..question, listed: none })
  (with_others, alone) = parallel.both_complete(
    () => longest_outages(route, questions),
    () => if route.outages.is_empty() {
      List<Tolerance>()
    } else {
      longest_outages(Route { ..route, outages: [] }, unlisted)
    },
  )

  List.filled_by(questions.size, index => Margin {
    start: questions[index].start,
    signals: questions[index].signals,
    listed_length: questions[index].listed.map(
      each => route.outages[each].end - route.outages[each].start
    ),
    with_others: with_others[index],
    alone: alone.get(index) else with_others[index],
  })
}

fn questions_for(route: Route, new_starts: [Size]) -> List<Question> {
  require every start in new_starts { start < route.schedule.steps }
  require every outage in route.outages { outage.start < route.schedule.steps }

  claim are_about(result, route)
  claim every question in result { question.listed is not none or question.signals is :all }

  var questions = List<Question>()
  for index, outage in route.outages {
    questions.push(Question { start: outage.start, signals: outage.signals, listed: index })
  }

  for start in new_starts { questions.push(Question { start }) }
  if questions.is_empty() { questions.push(Question { start: route.schedule.steps / 2 }) }
  prove every question in questions { question.is_about(route) }
  questions.sort_by(question => question.start)
  questions
}

fn longest_outages(route: Route, questions: [Question]) -> List<Tolerance> {
  proved require are_about(questions, route)

  claim result.size == questions.size
  claim if route.filter.is_for(route.schedule) {
    every index, question in questions { question.has_answer(result[index], route) }
  }

  (arrivals, doubt) = flights_to(route, questions)
  parallel.filled_by(
    questions.size,
    index => questions[index].answer(route, arrivals.get(index), doubt),
  )
}

// A flight at an outage's start, and the worst scaled error that was seen on the way.
type Arrival { flight: Flight, worst: F64 }

// The questions are in order of time, so one flight takes them all to their starts. It stops at a
// breach, and also returns any doubt that came before that.
fn flights_to(route: Route, questions: [Question]) -> (List<Arrival>, Doubt?) {
  proved require are_about(questions, route)

  claim if route.filter.is_for(route.schedule) {
    every index, question in questions {
      is_arrival(result.0.get(index)?.flight, route, question.start)
    }
  }

  var survey = Survey(Flight(route.filter)), arrivals = List<Arrival>()
  for done, question in questions {
    invariant arrivals.size == done
      and every later in questions[done..] { survey.step <= later.start }
    invariant if route.filter.is_for(route.schedule) {
      survey.is_on(route)
        and stays_within(route, 0, survey.step)
        and every index, arrival in arrivals {
          is_arrival(arrival.flight, route, questions[index].start)
        }
    }

    breach = survey.next_breach(route, question.start)
    if breach is not none { return (arrivals, survey.doubt(route, breach)) }
    arrivals.push(Arrival { flight: survey.catch_up(route), worst: survey.worst.scaled() })
  }

  (arrivals, none)
}

// With no arrival, there's an earlier breach, which may rest on `doubt`.
fn Question.answer(self, route: Route, arrival: read Arrival?, doubt: Doubt?) -> Tolerance {
  proved require @is_about(route)

  claim if is_arrival(arrival?.flight, route, @start) { @has_answer(result, route) }

  others = @others(route.outages)
  proof arrivals_agree(arrival?.flight, route, others, @start)
  proof early_breach_stays(Route { ..route, outages: others }, @signals, @start)
  start = arrival else return unless_doubted(:fails_anyway, doubt)
  unlisted = Route { ..route, outages: others }
  Search {
    route: unlisted,
    lost: @signals,
    at_start: start.flight,
    worst_before: start.worst,
  }.longest()
}

// The route has the other outages.
type Search { route: Route, lost: read Signals, at_start: read Flight, worst_before: F64 = 0.0 }

// Within this share of the limit, rounding could decide whether a flight passes.
const close_call = 1e-7

// A flight with an outage of this length. It has the first step that's outside the limit, and any
// doubt that its verdict rests on.
type Attempt { length: Int, breach: Size? = none, doubt: Doubt? = none }

// It stands for the longest that passes, if even no outage fails.
const no_attempt = Attempt { length: -1 }

fn Search.attempt(self, length: Size) -> Attempt {
  claim result.length == length
  claim if result.breach is some(step) { step < @route.schedule.steps }
  claim if @has_arrived() {
    if result.breach is none {
      passes_with(@route, @lost, @at_start.step, length)
    } else {
      fails_with(@route, @lost, @at_start.step, length)
    }
  }

  claim if @has_arrived() and result.breach is none and result.doubt is none {
    is_clear_with(@route, @lost, @at_start.step, length)
  }

  start = @at_start.step
  outages = @route.outages + [Outage { start, end: start + length, signals: @lost }]
  route = Route { ..@route, outages }
  proof arrivals_agree(@at_start, @route, outages, start)
  proof one_listing_decides(@route, outages, @lost, start, length)
  var survey = Survey(@at_start)
  var breach = survey.next_breach(route, route.schedule.steps)
  worst = max(@worst_before, survey.worst.scaled())
  limit = route.schedule.phases[0].limit
  if not ((worst - limit).abs() > close_call * limit) {
    // This is how the set would be judged if the outage were listed, so it's rounded the same way.
    survey = Survey(Flight(route.filter))
    breach = survey.next_breach(route, route.schedule.steps)
  }

  Attempt { length, breach, doubt: survey.doubt(route, breach) }
}

fn Search.longest(self) -> Tolerance {
  require @at_start.step < @route.schedule.steps

  claim if result is :steps(length) { @attempt(length).breach is none }
  claim if result is :steps(length) { @attempt(length + 1).breach is not none }
  claim (result is :rest_of_flight)
    == (@attempt(@route.schedule.steps - @at_start.step)
      is Attempt { breach: none, doubt: none, .. })
  claim if result is :fails_anyway { @attempt(0).breach is not none }
  claim if result is :unknown(doubt) {
    any length: Size { @attempt(length).doubt == doubt }
  }

  claim if @has_arrived() { result.holds(@route, @lost, @at_start.step) }

  rest = @attempt(@route.schedule.steps - @at_start.step)
  breach = rest.breach else return unless_doubted(:rest_of_flight, rest.doubt)
  var (passing, failing) = @bracket(@lengths_to_fixes(breach), rest)

  // The lengths between those block no other fix that could help, so the first of them nearly
  // always fails. But its flight is rounded differently, which can matter if it just reaches the
  // limit.
  var length = passing.length + 1
  while failing.length - passing.length > 1 {
    invariant -1 <= passing.length < failing.length <= rest.length
      and (failing.length - passing.length == 1 or passing.length < length < failing.length)
    invariant @has_passed(passing) and @has_failed(failing)

    tried = @attempt(length)
    if tried.breach is none { passing = tried } else { failing = tried }
    length = passing.length + (failing.length - passing.length) / 2
  }

  // The answer rests on just these two flights, since a longer outage is never better.
  longest: Tolerance = if passing.length < 0 { :fails_anyway } else { :steps(passing.length) }
  unless_doubted(longest, passing.doubt else failing.doubt)
}

// Returns one of the lengths that passes, or no attempt, and the next, which fails. After them
// comes `rest`.
fn Search.bracket(self, lengths: [Size], rest: Attempt) -> (Attempt, Attempt) {
  proved require is_rising(lengths) and every length in lengths { length < rest.length }
  proved require @has_failed(rest)

  claim -1 <= result.0.length < result.1.length <= rest.length
  claim @has_passed(result.0) and @has_failed(result.1)

  // A longer outage is never better, so this can bisect. But the answer is usually the last of the
  // lengths, and a flight that fails ends early. So it backs off from there by growing strides, and
  // only bisects once those overshoot.
  var passing = no_attempt, failing = rest
  var low = -1, high: Int = lengths.size, stride = 1
  while high - low > 1 {
    invariant -1 <= low < high <= lengths.size and stride >= 1

    // Each end is a length that has been tried, or is just outside the list.
    invariant @has_passed(passing) and passing.length == (lengths.get(low) else -1)
    invariant @has_failed(failing) and failing.length == (lengths.get(high) else rest.length)
    decreases high - low

    index = max(high - stride, low + (high - low) / 2)
    tried = @attempt(lengths[index])
    if tried.breach is none {
      low = index
      passing = tried
    } else {
      high = index
      failing = tried
    }

    stride = min(2 * stride, lengths.size)
  }

  (passing, failing)
}

// One more step of outage only matters if it blocks a fix, so the longest ends just in time for
// one. Returns those lengths, for the lost signals' fixes before `end`.
fn Search.lengths_to_fixes(self, end: Size) -> List<Size> {
  claim is_rising(result) and every length in result { @at_start.step + length < end }

  Route { filter, schedule, outages } = @route
  signals = filter.distinct_signals.filter(signal => @lost.has(signal))
  var lengths = List<Size>(), fix = schedule.next_fix(outages, signals, @at_start.step, end)
  while fix < end {
    lengths.push(fix - @at_start.step)
    fix = schedule.next_fix(outages, signals, fix + 1, end)
  }

  lengths
}
