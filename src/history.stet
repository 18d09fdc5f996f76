// The accuracy over time, as the extremes of each stretch of a flight, so that no peak falls
// between two rows of the report.
import parallel
import ./filter { Flight, Route }
import ./legs { Leg }
import ./sprint { Extremes }
import ./timeline { Phase }

const row_count = 20

// The least and greatest error after the row before, up to and including `last_step`.
pub data Row {
  last_step: Size,
  best: F64 = F64.infinity(),
  worst: F64 = 0.0,
  largest_share: F64 = 0.0,  // Of its own limit that any of those steps has.
}

// In a shorter row, a sprint wouldn't make up for the cost of starting it.
const min_sprint_steps = 20

// The first row has only the first step.
pub fn rows_of(route: Route) -> List<Row> {
  last_step = route.schedule.steps - 1
  stride = max(last_step.ceil_div(row_count), 1)
  ends = List<Size>.filled_by(last_step.ceil_div(stride) + 1, row => min(row * stride, last_step))
  var flight = Flight(route.filter)
  if stride < min_sprint_steps or route.filter.cycles.is_empty() {
    return ends.map(end => watch(route, edit flight, end))
  }

  // Leaps find where each row starts, so that the rows can be flown side by side. A sprint has to
  // stay in one phase.
  checkpoints = ends.map(end => {
    flight.fly_to(route, end)
    flight
  })

  courses = List.filled_by(route.filter.coasts.size, motion => sprint.Course(route.filter, motion))
  parallel.filled_by(ends.size, row => {
    start = checkpoints[max(row - 1, 0)]
    phase = route.schedule.phase_at(start.step)
    course = courses[phase.motion]
    if ends[row] < phase.end and course.run(route, start, checkpoints[row]) is some(found) {
      Extremes { best, worst } = found
      return Row { last_step: ends[row], best, worst, largest_share: worst / phase.limit }
    }

    var slow = copy start
    slow.fly_to(route, min(start.step + 1, ends[row]))
    watch(route, edit slow, ends[row])
  })
}

fn watch(route: Route, edit flight: Flight, last_step: Size) -> Row {
  var found = Row { last_step }
  while flight.step <= last_step {
    phase = route.schedule.phase_at(flight.step)
    for accuracy in flight.advance(route, last_step + 1) {
      found.best = min(found.best, accuracy.after)
      found.worst = max(found.worst, accuracy.before)
      found.largest_share = max(found.largest_share, accuracy.before / phase.limit)
    }
  }

  found
}

// No row is marked before the flight's first breach, and the row that has it is. That's rule 11.
pub spec fn show_verdict(rows: [Row], marked: [Bool], breach: Size?) -> Bool {
  marked.size == rows.size and every index, row in rows {
    if breach is some(step) and step <= row.last_step {
      marked[index] or (index > 0 and step <= rows[index - 1].last_step)
    } else {
      not marked[index]
    }
  }
}

// Returns whether each row is to be marked as over the limit.
//
// The rows are rounded differently from the verdicts, which matters if an error just meets its
// limit. So the flight's breach settles the rows up to its own, and the legs settle the rest.
pub fn marks(rows: [Row], breach: Size?, phases: [Phase], legs: [Leg]) -> List<Bool> {
  claim show_verdict(rows, result, breach)

  List.filled_by(rows.size, index => {
    row = rows[index]
    first_step = if index == 0 { 0 } else { rows[index - 1].last_step + 1 }
    step = breach else return false
    if row.last_step < step { return false }
    if first_step <= step { return true }
    any number, leg in legs { row.fails_in(leg, phases[number], first_step) }
  })
}

// Whether the row has the leg's breach, or else is over a limit while that leg goes on after it.
fn Row.fails_in(self, leg: Leg, phase: Phase, first_step: Int) -> Bool {
  breach = leg.breach else return false
  if @last_step < breach { return false }
  first_step <= breach or (first_step < phase.end and @largest_share > 1.0)
}
