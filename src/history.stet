// The accuracy over time, as the extremes of each stretch of a flight, so that no peak falls
// between two rows of the report.
import parallel
import ./filter { Flight, Route }
import ./legs { Leg }
import ./sprint
import ./timeline { Phase }

const rows = 20

// The least and greatest error after the row before, up to and including `last_step`.
pub data Extremes {
  last_step: Size,
  best: F64 = F64.infinity(),
  worst: F64 = 0.0,
  is_over: Bool = false,  // Whether one of those steps exceeds its own limit.
}

// In a shorter row, a sprint wouldn't make up for the cost of starting it.
const min_sprint_steps = 20

// The first row has only the first step.
pub fn extremes(route: Route) -> List<Extremes> {
  last_step = route.schedule.steps - 1
  stride = max(last_step.ceil_div(rows), 1)
  ends = List<Size>.filled_by(last_step.ceil_div(stride) + 1, row => min(row * stride, last_step))
  var flight = Flight(route.filter)
  if stride < min_sprint_steps or route.filter.cycles.is_empty() {
    return ends.map(end => watch(route, edit flight, end))
  }

  // Leaps find where each row starts, so that the rows can be flown side by side. A sprint has to
  // stay in one phase.
  checkpoints = ends.map(end => {
    flight.fly_to(route, end)
    flight
  })

  courses = List.filled_by(route.filter.coasts.size, motion => sprint.Course(route.filter, motion))
  parallel.filled_by(ends.size, row => {
    start = checkpoints[max(row - 1, 0)]
    phase = route.schedule.phase_at(start.step)
    course = courses[phase.motion]
    if ends[row] < phase.end and course.run(route, start, checkpoints[row]) is some(found) {
      return Extremes { ..found, is_over: found.worst > phase.limit }
    }

    var slow = copy start
    slow.fly_to(route, min(start.step + 1, ends[row]))
    watch(route, edit slow, ends[row])
  })
}

fn watch(route: Route, edit flight: Flight, last_step: Size) -> Extremes {
  var found = Extremes { last_step }
  while flight.step <= last_step {
    phase = route.schedule.phase_at(flight.step)
    for accuracy in flight.advance(route, last_step + 1) {
      found.best = min(found.best, accuracy.after)
      found.worst = max(found.worst, accuracy.before)
      if accuracy.before > phase.limit { found.is_over = true }
    }
  }

  found
}

// No row is marked before the flight's first breach, and the row that has it is. That's rule 11.
pub spec fn show_verdict(stretches: [Extremes], breach: Size?) -> Bool {
  every row, stretch in stretches {
    if breach is some(step) and step <= stretch.last_step {
      stretch.is_over or (row > 0 and step <= stretches[row - 1].last_step)
    } else {
      not stretch.is_over
    }
  }
}

// The rows are rounded differently from the verdicts, which matters if an error just meets its
// limit. So the flight's breach settles the rows up to its own. A later row is marked if it has a
// leg's breach, and otherwise only if one of its legs has already failed.
pub fn as_judged(
  stretches: [Extremes],
  breach: Size?,
  phases: [Phase],
  legs: [Leg],
) -> List<Extremes> {
  claim result.size == stretches.size and show_verdict(result, breach)

  List.filled_by(stretches.size, row => {
    stretch = stretches[row]
    first = if row == 0 { 0 } else { stretches[row - 1].last_step + 1 }
    is_over = breach is some(step)
      and step <= stretch.last_step
      and (first <= step or any index, leg in legs {
        leg.breach is some(own)
          and own <= stretch.last_step
          and (first <= own or (stretch.is_over and first < phases[index].end))
      })

    Extremes { ..stretch, is_over }
  })
}
