// Flies every sensor set, judges each against the limit, and picks the cheapest that passes.
import parallel
import ./filter { Accuracy, Filter }
import ./study { Candidate, Study }
import ./study_file { Cost }

pub spec fn stays_within(history: [Accuracy], limit: F64) -> Bool {
  every step in history { step.before <= limit and step.after <= limit }
}

// One set's flight.
pub data Trial { name: Text, cost: Cost, filter: Filter, history: List<Accuracy> }

pub fn fly_all(study: Study) -> List<Trial> {
  claim result.size == study.candidates.size
  claim every index, trial in result {
    trial.name == study.candidates[index].name
      and trial.cost == study.candidates[index].cost
      and trial.history.size == study.schedule.steps
  }

  parallel.map(study.candidates, candidate => fly(study, candidate))
}

fn fly(study: Study, candidate: Candidate) -> Trial {
  claim result.name == candidate.name and result.cost == candidate.cost
  claim result.history.size == study.schedule.steps

  filter = Filter(candidate.model, study.step_seconds(), study.schedule)
  history = filter.fly(study.schedule, study.outages)
  Trial { name: candidate.name, cost: candidate.cost, filter, history }
}

// Returns the first step that's outside the limit, or none if the set passes.
pub fn Trial.first_breach(self, limit: F64) -> Size? {
  claim (result is none) == stays_within(@history, limit)
  claim if result is some(step) {
    step < @history.size and stays_within(@history[..step], limit)
  }

  @history.find_where(step => not step.is_within(limit))
}

// Returns the first step with the largest error. That's always just before a step's fixes.
pub fn Trial.worst_step(self) -> Size {
  @history.find_min_by(step => -step.before) else panic("a flight has at least one step")
}

// Returns the index of the cheapest set that passes. Of equals, it's the first that's listed.
pub fn cheapest_passing(trials: [Trial], limit: F64) -> Size? {
  claim if result is some(chosen) {
    chosen < trials.size and stays_within(trials[chosen].history, limit)
  }

  claim every trial in trials {
    if stays_within(trial.history, limit) {
      result is some(chosen) and chosen < trials.size and trials[chosen].cost <= trial.cost
    }
  }

  var cheapest: Size? = none
  for index, trial in trials {
    if trial.first_breach(limit) is not none { continue }
    if cheapest is some(best) and trials[best].cost <= trial.cost { continue }
    cheapest = index
  }

  cheapest
}
