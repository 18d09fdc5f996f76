// Chooses the signals whose fixes are leapt over together.
//
// Every leap covers the fixes of one group of a set's signals, and stops at a fix of any other. The
// first group has all of them. Smaller ones help in two ways.
// - Signals may seldom come around together, so the frequent ones are a group, which leaps from one
//   rare fix to the next.
// - An outage may spare some signals, so those are a group, which leaps through it.
//
// A group is slow to get ready, so a filter only has the second kind for the outages that it's made
// with. It can still fly any other outage, by hops.
import ./filter { Filter, Route }
import ./timeline { Outage, Schedule, is_blocked, is_due }

pub data Group { signals: List<Size>, occasion: Occasion = :any_time }

// When a group may be used. One that's made for an outage is only used during an outage that spares
// just those of the set's signals. So listing an outage doesn't change how a flight without it is
// rounded.
pub type Occasion = any_time | outage_sparing(List<Size>)

const max_groups = 16

// Returns the groups for a set with these signals, largest first.
pub fn for_set(signals: [Size], schedule: Schedule, outages: [Outage]) -> List<Group> {
  usual = ever_more_frequent(schedule, signals)
  var found = usual.map(each => Group { signals: each })
  for spared in Set.of(outages.map(outage => spared_by(outage, signals))) {
    for each in ever_more_frequent(schedule, spared) {
      if not usual.has(each) {
        found.push(Group { signals: each, occasion: :outage_sparing(spared) })
      }
    }
  }

  found.truncate(max_groups)
  found.sorted_by(group => (-group.signals.size, group.signals[..]))
}

fn spared_by(outage: Outage, signals: [Size]) -> List<Size> {
  signals.filter(signal => not outage.signals.has(signal))
}

// A signal is rare if this many fixes of another come between two of its own.
const min_rarity = 32

// Returns these signals, and then for each rare one, those that can be leapt over between its
// fixes.
fn ever_more_frequent(schedule: Schedule, signals: [Size]) -> List<List<Size>> {
  periods = Map.of(signals, signal => (signal, schedule.usual_period([signal])))
  shortest = periods.values().min() else return []
  var found: List<List<Size>> = [signals]
  for rare in reverse periods.values().sorted() {
    if rare / shortest >= min_rarity {
      found.push_unique(signals.filter(signal => periods[signal] < rare))
    }
  }

  found
}

pub fn Group.is_usable(self, route: Route, step: Size) -> Bool {
  match @occasion {
    :any_time => true
    :outage_sparing(spared) => route.outages.any(outage => {
      outage.start <= step < outage.end
        and spared_by(outage, route.filter.distinct_signals) == spared
    })
  }
}

// Whether it leaves out some of the filter's signals.
pub fn Group.is_partial(self, filter: Filter) -> Bool {
  @signals.size < filter.distinct_signals.size
}

fn Group.others(self, filter: Filter) -> List<Size> {
  filter.distinct_signals.filter(signal => not @signals.has(signal))
}

// Returns outages that take the filter's other signals for the whole flight.
pub fn Group.outages_of_others(self, filter: Filter, schedule: Schedule) -> List<Outage> {
  claim every step in 0..schedule.steps {
    every signal in filter.signals { is_blocked(result, signal, step) == not @signals.has(signal) }
  }

  others = @others(filter)
  if others.is_empty() {
    []
  } else {
    [Outage { start: 0, end: schedule.steps, signals: :only(others) }]
  }
}

// No other signal is due from `start` up to `end`.
pub spec fn Group.is_alone(self, route: Route, start: Int, end: Int) -> Bool {
  every step in start..end {
    every signal in route.filter.signals {
      @signals.has(signal) or not is_due(route.schedule, route.outages, signal, step)
    }
  }
}

// Returns how many of the next `steps` steps come before a fix of another signal.
pub fn Group.steps_alone(self, route: Route, start: Size, steps: Size) -> Size {
  claim result <= steps and @is_alone(route, start, start + result)

  others = @others(route.filter)
  if others.is_empty() { return steps }
  route.schedule.next_fix(route.outages, others, start, start + steps) - start
}
