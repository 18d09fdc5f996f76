// Flies every sensor set, judges each against the limit, and picks the cheapest that passes.
import parallel
import ./filter { Filter, Flight, Route }
import ./study { Candidate, Study }
import ./study_file { Cost }
import ./survey { Peak, Survey }

// One set's flight. `breach` is the first step that's outside the limit, or none if the set passes.
pub data Trial { name: Text, cost: Cost, breach: Size?, worst: Peak }

// Every set's trial, and the one set that's shown in detail, with its filter.
pub data Comparison { trials: List<Trial>, shown: Size, filter: Filter }

// It shows the set that's `named`, or else the cheapest that passes, or else the most accurate.
pub fn Comparison.new(study: Study, named: Size?) -> Comparison {
  claim result.trials.size == study.candidates.size
  claim every index, trial in result.trials {
    trial.name == study.candidates[index].name and trial.cost == study.candidates[index].cost
  }

  // A filter is large and slow to make, so only the best so far is kept.
  count = study.candidates.size
  var agenda = parallel.work_through(
    Agenda { verdicts: List.filled(count, none) },
    at_once: count,
    next: (edit sets) => sets.next(),
    run: index => fly(study, index),
    finish: (edit sets, take flown) => sets.finish(flown, study, named),
  )

  trials = List.filled_by(count, index => {
    Verdict { breach, worst } = agenda.verdicts[index] else panic("every set was flown")
    Trial { name: study.candidates[index].name, cost: study.candidates[index].cost, breach, worst }
  })

  best = agenda.best.take() else panic("a study has at least one set")
  Comparison { trials, shown: best.set, filter: best.filter }
}

type Verdict { breach: Size?, worst: Peak }
type Flown { set: Size, verdict: Verdict, filter: Filter }

fn fly(study: Study, set: Size) -> Flown {
  filter = Filter(study.candidates[set].model, study.step_seconds(), study.schedule)
  route = Route { filter, schedule: study.schedule, outages: study.outages }
  var survey = Survey(Flight(filter))
  breach = survey.next_breach(route, study.schedule.steps, study.limit.max)
  verdict = Verdict { breach, worst: survey.finish(route) }
  Flown { set, verdict, filter }
}

// The set with the least rank is shown. No two are equal, so the order of the flights doesn't
// matter.
fn Flown.rank(self, study: Study, named: Size?) -> (Bool, Bool, Cost, u64, Size) {
  is_named = named == @set
  if @verdict.breach is none {
    (not is_named, false, study.candidates[@set].cost, 0, @set)
  } else {
    (not is_named, true, 0, rounded(@verdict.worst.error), @set)
  }
}

// Orders errors by about their first 13 digits, so that rounding seldom chooses between equals.
fn rounded(error: F64) -> u64 { (error.bits() + (1 << 9)) >> 10 }

type Agenda { verdicts: List<Verdict?>, started: Size = 0, best: Flown? = none }

fn Agenda.next(edit self) -> Size? {
  if @started == @verdicts.size { return none }
  @started += 1
  @started - 1
}

fn Agenda.finish(edit self, take flown: Flown, study: Study, named: Size?) {
  @verdicts[flown.set] = flown.verdict
  if @best is some(best) and best.rank(study, named) < flown.rank(study, named) { return }
  @best = flown
}

// Returns the index of the cheapest set that passes. Of equals, it's the first that's listed.
pub fn cheapest_passing(trials: [Trial]) -> Size? {
  claim if result is some(chosen) { chosen < trials.size and trials[chosen].breach is none }

  claim every trial in trials {
    if trial.breach is none {
      result is some(chosen) and chosen < trials.size and trials[chosen].cost <= trial.cost
    }
  }

  var cheapest: Size? = none
  for index, trial in trials {
    if trial.breach is not none { continue }
    if cheapest is some(best) and trials[best].cost <= trial.cost { continue }
    cheapest = index
  }

  cheapest
}
