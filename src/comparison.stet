// Flies every sensor set, judges each against the limit, and picks the cheapest that passes.
import parallel
import ./filter { Filter, Flight, Route }
import ./study { Candidate, Study }
import ./study_file { Cost }
import ./survey { Peak, Survey }

// One set's flight. `breach` is the first step that's outside the limit, or none if the set passes.
pub data Trial { name: Text, cost: Cost, breach: Size?, worst: Peak }

pub fn fly_all(study: Study) -> List<Trial> {
  claim result.size == study.candidates.size
  claim every index, trial in result {
    trial.name == study.candidates[index].name and trial.cost == study.candidates[index].cost
  }

  parallel.map(study.candidates, candidate => fly(study, candidate))
}

fn fly(study: Study, candidate: Candidate) -> Trial {
  claim result.name == candidate.name and result.cost == candidate.cost

  filter = Filter(candidate.model, study.step_seconds(), study.schedule)
  route = Route { filter, schedule: study.schedule, outages: study.outages }
  var survey = Survey(Flight(filter))
  breach = survey.next_breach(route, study.schedule.steps, study.limit.max)
  Trial { name: candidate.name, cost: candidate.cost, breach, worst: survey.finish(route) }
}

// Returns the index of the cheapest set that passes. Of equals, it's the first that's listed.
pub fn cheapest_passing(trials: [Trial]) -> Size? {
  claim if result is some(chosen) { chosen < trials.size and trials[chosen].breach is none }

  claim every trial in trials {
    if trial.breach is none {
      result is some(chosen) and chosen < trials.size and trials[chosen].cost <= trial.cost
    }
  }

  var cheapest: Size? = none
  for index, trial in trials {
    if trial.breach is not none { continue }
    if cheapest is some(best) and trials[best].cost <= trial.cost { continue }
    cheapest = index
  }

  cheapest
}
