// Flies every sensor set, judges each against the limit, and picks the cheapest that passes.
import parallel
import ./doubt { Doubt }
import ./filter { Filter, Flight, Route }
import ./passing { first_fails_at, passes }
import ./study { Candidate, Study }
import ./study_file { Cost }
import ./survey { Peak, Survey }

// One set's flight. `breach` is the first step that's outside its limit, or none if the set passes.
pub data Trial { name: Text, cost: Cost, breach: Size?, worst: Peak, doubt: Doubt? = none }

// It's the filter for this set's model, with the study's step and schedule.
pub spec fn is_filter_of(filter: Filter, study: Study, set: Int) -> Bool {
  opaque

  study.candidates.get(set) is some(candidate)
    and identical(
      filter,
      Filter(candidate.model, study.step_seconds(), study.schedule, study.outages),
    )
    and filter.is_for(study.schedule)
}

// The verdict rests on no doubt.
pub spec fn Trial.is_sound(self) -> Bool { @doubt is not some(doubt) or not doubt.spoils(@breach) }

// The verdict is what this set's filter gives with the study's outages, against each step's limit.
pub spec fn Trial.is_of(self, study: Study, set: Int) -> Bool {
  candidate = study.candidates.get(set) else return false
  @name == candidate.name and @cost == candidate.cost and any filter: Filter {
    route = Route { filter, schedule: study.schedule, outages: study.outages }
    is_filter_of(filter, study, set)
      and (if @is_sound() { route.is_clear_before(@breach else study.schedule.steps) })
      and match @breach {
        some(step) => first_fails_at(route, step)
        none => passes(route)
      }
  }
}

pub spec fn are_trials_of(trials: [Trial], study: Study) -> Bool {
  trials.size == study.candidates.size and every set, trial in trials { trial.is_of(study, set) }
}

// Every set's trial, and the one set that's shown in detail, with its filter.
pub data Comparison { trials: List<Trial>, shown: Size, filter: Filter }

// It shows the set that's `named`, or else the cheapest that passes, or else the nearest to
// passing.
pub fn Comparison.new(study: Study, named: Size?) -> Comparison {
  claim are_trials_of(result.trials, study)
  claim is_filter_of(result.filter, study, result.shown)
  claim if named is some(set) and set < study.candidates.size { result.shown == set }
  claim if named is none and cheapest_passing(result.trials) is some(set) { result.shown == set }

  Flown { trials, best, filter, .. } = fly_sets(study, named, 0, study.candidates.size)
  prove if named is some(set) and trials.get(set) is some(trial) {
    trials[best].rank(best, named) <= trial.rank(set, named)
  }

  Comparison { trials, shown: best, filter }
}

// The trials of some sets in a row. A filter is large and slow to make, so only the best set's is
// kept.
type Flown { first: Size, trials: List<Trial>, best: Size, filter: Filter }
  where first <= best < first + trials.size <= 1 << 56

spec fn Flown.end(self) -> Int { @first + @trials.size }

spec fn Flown.is_of(self, study: Study, named: Size?) -> Bool {
  is_filter_of(@filter, study, @best) and every offset, trial in @trials {
    trial.is_of(study, @first + offset) and @best_rank(named) <= trial.rank(@first + offset, named)
  }
}

// With fewer, the cores are slower to start.
const max_batches = 4

// Flies the sets from `first` up to `end`, side by side. They're joined in the order of the list,
// and not as they end, so that a proof can follow it.
fn fly_sets(study: Study, named: Size?, first: Size, end: Size) -> Flown {
  require first < end

  claim result.first == first and result.end() == end and result.is_of(study, named)

  if end - first == 1 { return fly(study, first) }

  count = min(end - first, max_batches)
  bounds = List<Size>.filled_by(count + 1, batch => first + (end - first) * batch / count)
  var batches =
    parallel.filled_by(count, batch => fly_sets(study, named, bounds[batch], bounds[batch + 1]))
  prove every index in 0..count { batches[index].first == bounds[index] }
  prove every index in 0..count { batches[index].is_of(study, named) }
  var joined = batches.remove(count - 1)
  prove joined.is_of(study, named)
  while batches.pop() is some(earlier) {
    invariant batches.size < count
      and joined.first == bounds[batches.size]
      and joined.end() == end
      and joined.is_of(study, named)
    invariant every index, batch in batches {
      batch.first == bounds[index]
        and batch.end() == bounds[index + 1]
        and batch.is_of(study, named)
    }

    joined = earlier.join(joined, named)
  }

  joined
}

fn Flown.join(take self, take later: Flown, named: Size?) -> Flown {
  require later.first == @first + @trials.size

  claim result.first == @first and result.end() == later.end()
  claim every study: Study {
    if @is_of(study, named) and later.is_of(study, named) { result.is_of(study, named) }
  }

  trials = @trials + later.trials
  if later.best_rank(named) < @best_rank(named) {
    Flown { ..later, first: @first, trials }
  } else {
    Flown { ..self, trials }
  }
}

fn fly(study: Study, set: Size) -> Flown {
  claim result.first == set and result.trials is [trial] and trial.is_of(study, set)
  claim is_filter_of(result.filter, study, set)

  Candidate { name, cost, model } = study.candidates[set]
  filter = Filter(model, study.step_seconds(), study.schedule, study.outages)
  route = Route { filter, schedule: study.schedule, outages: study.outages }
  var survey = Survey(Flight(filter))
  breach = survey.next_breach(route, study.schedule.steps)
  worst = survey.finish(route, study.schedule.steps)
  trial = Trial { name, cost, breach, worst, doubt: survey.catch_up(route).doubt }
  Flown { first: set, trials: [trial], best: set, filter }
}

// The set with the least rank is shown. No two are equal.
type Rank = (Bool, Bool, Cost, u64, Size)

fn Flown.best_rank(self, named: Size?) -> Rank { @trials[@best - @first].rank(@best, named) }

fn Trial.rank(self, set: Size, named: Size?) -> Rank {
  is_named = named == set
  if @breach is none {
    (not is_named, false, @cost, 0, set)
  } else {
    (not is_named, true, 0, rounded(@worst.scaled()), set)
  }
}

// Orders errors by about their first 13 digits, so that rounding seldom chooses between equals.
fn rounded(error: F64) -> u64 { (error.bits() + (1 << 9)) >> 10 }

// Returns the index of the cheapest set that passes. Of equals, it's the first that's listed.
pub fn cheapest_passing(trials: [Trial]) -> Size? {
  claim if result is some(chosen) { chosen < trials.size and trials[chosen].breach is none }

  claim every trial in trials {
    if trial.breach is none {
      result is some(chosen) and chosen < trials.size and trials[chosen].cost <= trial.cost
    }
  }

  claim if result is some(chosen) {
    every trial in trials.first_items(chosen) {
      trial.breach is not none or trials[chosen].cost < trial.cost
    }
  }

  var cheapest: Size? = none
  for index, trial in trials {
    if trial.breach is not none { continue }
    if cheapest is some(best) and trials[best].cost <= trial.cost { continue }
    cheapest = index
  }

  cheapest
}
