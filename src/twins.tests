import math
import random
import ./matrix { Matrix }
import ./model { Measurement }
import ./plain_filter { Case, Few, random_case, with_phases }
import ./stepwise { is_close }
import ./plain_matrix

// What keeps two states from being twins.
type Flaw = no_flaw | decay | drive | driven | measured | output

// Adds two states that drive the others in proportion, apart from the flaw.
fn with_twins(edit rng: random.Rng, take case: Case, flaw: Flaw) -> Case {
  size = case.model.size()
  ratio = [1.0, -4.0, 0.5][rng.below(3)]
  for edit motion in case.model.motions {
    drives = List.filled_by(size, _ => rng.float() + 0.1)
    decay = -rng.float()
    rates = copy motion.rates
    motion.rates = Matrix.filled_by(size + 2, size + 2, (from, to) => {
      if to >= size {
        if from == to { decay } else { 0.0 }
      } else if from < size {
        rates.at(from, to)
      } else {
        drives[to] * if from == size { 1.0 } else { ratio }
      }
    })

    motion.noises.push(Input {
      source: rng.below(3),
      terms: plain_matrix.random_terms(edit rng, size + 2),
    })
  }

  for index in size..size + 2 {
    case.model.initial.push(Input {
      source: rng.below(3),
      terms: [Term { index, weight: 1.0 + rng.float() }],
    })
  }

  twin = Term { index: size + rng.below(2), weight: 1.0 }
  edit rates = case.model.motions[rng.below(case.model.motions.size)].rates
  match flaw {
    :no_flaw => {}
    :decay => rates.add(twin.index, twin.index, -1.0)
    :drive => rates.add(twin.index, size - 1, 1.0)
    :driven => rates.add(0, twin.index, 1.0)
    :measured =>
      case.model.measurements.push(Measurement { source: 0, signal: 0, terms: [twin], sigma: 1.0 })
    :output => case.model.outputs.push(twin)
  }

  case
}

test "joining twins changes no accuracy and no source's share" (seed: u64, size: Few, flaw: Flaw) {
  var rng = random.new(seed)
  steady = random_case(edit rng, size, 12)
  case = with_twins(edit rng, with_phases(edit rng, steady), flaw)
  simpler = Case { ..case, model: joined(case.model) }
  if flaw is :no_flaw { expect simpler.model.initial != case.model.initial }

  history = stepwise.history(simpler)
  for step, expected in stepwise.history(case) {
    expect is_close(history[step].before, expected.before)
      and is_close(history[step].after, expected.after)
  }

  shares = stepwise.budget(case, 11)
  for source, variance in stepwise.budget(simpler, 11) {
    expect variance.is_near(shares[source], 1e-10 * math.sum(shares))
  }
}
