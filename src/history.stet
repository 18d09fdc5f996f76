// The accuracy over time, as the extremes of each stretch of a flight, so that no peak falls
// between two rows of the report.
import ./filter { Flight, Route }

const rows = 20

// The least and greatest error after the row before, up to and including `last_step`.
pub data Extremes { last_step: Size, best: F64 = F64.infinity(), worst: F64 = 0.0 }

// The first row has only the first step.
pub fn extremes(route: Route) -> List<Extremes> {
  last_step = route.schedule.steps - 1
  stride = max(last_step.ceil_div(rows), 1)
  var flight = Flight(route.filter)
  List.filled_by(last_step.ceil_div(stride) + 1, row => {
    var found = Extremes { last_step: min(row * stride, last_step) }
    while flight.step <= found.last_step {
      for accuracy in flight.advance(route, found.last_step + 1) {
        found.best = min(found.best, accuracy.after)
        found.worst = max(found.worst, accuracy.before)
      }
    }

    found
  })
}
