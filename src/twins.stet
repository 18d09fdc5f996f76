// Adds up errors that act exactly alike, such as a tilt and an accelerometer's bias. No fix can
// tell them apart, and one state that holds their sum leaves nothing to cancel.
import ./matrix { Term }
import ./model { Input, Model }

// What a state does in every motion. `drives` has a rate for each motion and state that it drives,
// divided by `strength`, which is the first of them. The floats are kept as bits, to be a key.
type Effect { decays: List<u64>, drives: List<(Size, Size, u64)> }

type Twin { state: Size, strength: F64 }

// Returns none unless the state drives others, and nothing drives it or looks at it.
fn effect_of(model: Model, state: Size) -> (Effect, Twin)? {
  if model.outputs.any(term => term.index == state)
      or model.measurements.any(each => each.terms.any(term => term.index == state)) {
    return none
  }

  var effect = Effect { decays: [], drives: [] }, strength = 0.0
  for index, motion in model.motions {
    effect.decays.push(motion.rates.at(state, state).bits())
    for other in 0..model.size() {
      if other == state { continue }
      if motion.rates.at(other, state) != 0.0 { return none }
      rate = motion.rates.at(state, other)
      if rate == 0.0 { continue }
      if effect.drives.is_empty() { strength = rate }
      effect.drives.push((index, other, (rate / strength).bits()))
    }
  }

  if effect.drives.is_empty() { none } else { (effect, Twin { state, strength }) }
}

// Moves the causes of all the states with one effect to the strongest of them. The others stay at
// 0, and each cause keeps its source.
pub fn joined(take model: Model) -> Model {
  var by_effect = Map<Effect, List<Twin>>()
  for state in 0..model.size() {
    (effect, twin) = effect_of(model, state) else continue
    by_effect.get_or_insert(effect, []).push(twin)
  }

  var places = List.filled_by(model.size(), index => Term { index, weight: 1.0 })
  for _, twins in by_effect {
    kept = twins.max_by(twin => twin.strength.abs()) else panic("each effect has a state")
    for twin in twins {
      places[twin.state] = Term { index: kept.state, weight: twin.strength / kept.strength }
    }
  }

  move_to(places, edit model.initial)
  for edit motion in model.motions { move_to(places, edit motion.noises) }
  model
}

fn move_to(places: [Term], edit inputs: [Input]) {
  for edit input in inputs {
    for edit term in input.terms {
      place = places[term.index]
      term = Term { index: place.index, weight: place.weight * term.weight }
    }
  }
}
