// Why a trial that begins at an outage's start stands for the whole flight.
part of tolerance

spec fn Question.is_about(self, route: Route) -> Bool {
  @start <= route.schedule.steps
    and if @listed is some(own) {
      route.outages.get(own) is some(outage)
        and outage.start == @start
        and outage.signals == @signals
    }
}

spec fn are_about(questions: [Question], route: Route) -> Bool {
  every later, question in questions {
    question.is_about(route)
      and every earlier in 0..later { questions[earlier].start <= question.start }
  }
}

spec fn Question.has_answer(self, answer: Tolerance, route: Route) -> Bool {
  own = @listed else return answer.holds(route, @signals, @start)
  own < route.outages.size
    and answer.holds(Route { ..route, outages: route.outages.without(own) }, @signals, @start)
}

// It's a flight that has stayed within the limit up to `start`, or none if there's a breach first.
spec fn is_arrival(arrival: Flight?, route: Route, start: Int) -> Bool {
  match arrival {
    some(flight) => flight.step == start and route.reaches(flight) and stays_within(route, 0, start)
    none => any step in 0..start { is_breach(route, step) }
  }
}

proof fn arrivals_agree(arrival: Flight?, route: Route, outages: [Outage], start: Size) {
  require agree_before(route.outages, outages, start)

  claim if is_arrival(arrival, route, start) {
    is_arrival(arrival, Route { ..route, outages }, start)
  } by {
    verdicts_agree(route, outages, start)
    if arrival is some(flight) { flights_agree(route, outages, flight) }
  }
}

proof fn early_breach_stays(route: Route, lost: Signals, start: Size) {
  require start <= route.schedule.steps

  claim if is_arrival(none, route, start) { fails_with(route, lost, start, 0) } by {
    prove every outages: List<Outage> {
      if adds_outage(outages, route.outages, lost, start, 0) {
        has_breach(Route { ..route, outages })
      }
    } by {
      arrivals_agree(none, route, outages, start)
    }
  }
}

proof fn one_listing_decides(
  route: Route,
  listing: [Outage],
  lost: Signals,
  start: Size,
  length: Size,
) {
  require adds_outage(listing, route.outages, lost, start, length)

  spec flown = Route { ..route, outages: listing }
  claim if passes(flown) { passes_with(route, lost, start, length) }
  claim if has_breach(flown) { fails_with(route, lost, start, length) }

  prove every outages: List<Outage> {
    if adds_outage(outages, route.outages, lost, start, length) {
      (if passes(flown) { passes(Route { ..route, outages }) })
        and if has_breach(flown) { has_breach(Route { ..route, outages }) }
    }
  } by {
    verdicts_agree(flown, outages, route.schedule.steps)
  }
}

spec fn Search.has_arrived(self) -> Bool { is_arrival(@at_start, @route, @at_start.step) }

// The attempt passed, and so does its whole flight.
spec fn Search.has_passed(self, tried: Attempt) -> Bool {
  tried == no_attempt
    or (Size.of(tried.length) is some(length)
      and tried == @attempt(length)
      and tried.breach is none
      and if @has_arrived() {
        passes_with(@route, @lost, @at_start.step, length)
          and if tried.doubt is none { is_clear_with(@route, @lost, @at_start.step, length) }
      })
}

spec fn Search.has_failed(self, tried: Attempt) -> Bool {
  Size.of(tried.length) is some(length)
    and tried == @attempt(length)
    and tried.breach is not none
    and if @has_arrived() { fails_with(@route, @lost, @at_start.step, length) }
}
