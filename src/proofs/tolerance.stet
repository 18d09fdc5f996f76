// Why a trial that begins at an outage's start stands for the whole flight.
part of tolerance

spec fn Question.is_about(self, route: Route) -> Bool {
  @start <= route.schedule.steps
    and if @listed is some(own) { route.outages.get(own)?.start == @start }
}

spec fn are_about(questions: [Question], route: Route) -> Bool {
  every later, question in questions {
    question.is_about(route)
      and every earlier in 0..later { questions[earlier].start <= question.start }
  }
}

spec fn Question.has_answer(self, answer: Tolerance, route: Route, limit: F64) -> Bool {
  own = @listed else return answer.holds(route, @start, limit)
  own < route.outages.size
    and answer.holds(Route { ..route, outages: route.outages.without(own) }, @start, limit)
}

// It's a flight that has stayed within the limit up to `start`, or none if there's a breach first.
spec fn is_arrival(arrival: Flight?, route: Route, start: Int, limit: F64) -> Bool {
  match arrival {
    some(flight) =>
      flight.step == start and route.reaches(flight) and stays_within(route, 0, start, limit)
    none => any step in 0..start { is_breach(route, step, limit) }
  }
}

proof fn arrivals_agree(
  arrival: Flight?,
  route: Route,
  outages: [Outage],
  start: Size,
  limit: F64,
) {
  require agree_before(route.outages, outages, start)

  claim if is_arrival(arrival, route, start, limit) {
    is_arrival(arrival, Route { ..route, outages }, start, limit)
  } by {
    verdicts_agree(route, outages, start, limit)
    if arrival is some(flight) { flights_agree(route, outages, flight) }
  }
}

proof fn early_breach_stays(route: Route, start: Size, limit: F64) {
  require start <= route.schedule.steps

  claim if is_arrival(none, route, start, limit) { fails_with(route, start, 0, limit) } by {
    prove every outages: List<Outage> {
      if adds_outage(outages, route.outages, start, 0) {
        has_breach(Route { ..route, outages }, limit)
      }
    } by {
      arrivals_agree(none, route, outages, start, limit)
    }
  }
}

proof fn one_listing_decides(
  route: Route,
  listing: [Outage],
  start: Size,
  length: Size,
  limit: F64,
) {
  require adds_outage(listing, route.outages, start, length)

  spec flown = Route { ..route, outages: listing }
  claim if passes(flown, limit) { passes_with(route, start, length, limit) }
  claim if has_breach(flown, limit) { fails_with(route, start, length, limit) }

  prove every outages: List<Outage> {
    if adds_outage(outages, route.outages, start, length) {
      (if passes(flown, limit) { passes(Route { ..route, outages }, limit) })
        and if has_breach(flown, limit) { has_breach(Route { ..route, outages }, limit) }
    }
  } by {
    verdicts_agree(flown, outages, route.schedule.steps, limit)
  }
}

spec fn Search.has_arrived(self) -> Bool { is_arrival(@at_start, @route, @at_start.step, @limit) }

// The attempt passed, and so does its whole flight.
spec fn Search.has_passed(self, tried: Attempt) -> Bool {
  tried == no_attempt
    or (Size.of(tried.length) is some(length)
      and tried == @attempt(length)
      and tried.breach is none
      and if @has_arrived() {
        passes_with(@route, @at_start.step, length, @limit)
          and if tried.doubt is none { is_clear_with(@route, @at_start.step, length) }
      })
}

spec fn Search.has_failed(self, tried: Attempt) -> Bool {
  Size.of(tried.length) is some(length)
    and tried == @attempt(length)
    and tried.breach is not none
    and if @has_arrived() { fails_with(@route, @at_start.step, length, @limit) }
}
