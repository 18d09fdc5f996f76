test "the cheapest set that passes is chosen, and the first of equals" {
  expect cheapest_passing(trials_within(3.0)) == 1
  expect cheapest_passing(trials_within(2.0)) == 2
  expect cheapest_passing(trials_within(0.5)) is none
  expect cheapest_passing([]) is none
}

fn trials_within(limit: F64) -> List<Trial> {
  sets: List<(Cost, F64)> = [(9, 1.0), (1, 3.0), (5, 2.0), (5, 1.0)]
  sets.map(((cost, error)) => {
    breach: Size? = if error > limit { 0 } else { none }
    Trial { name: "set", cost, breach, worst: Peak { step: 0, error } }
  })
}

test "errors that differ only by rounding rank as equals" {
  expect rounded(3.0 - 1e-15) == rounded(3.0 + 1e-15)
  expect rounded(0.0) < rounded(3.0) < rounded(3.0 + 1e-11) < rounded(F64.infinity())
}

type Digit = Int where 0 <= it <= 3
type Offer { cost: Digit, noise: Digit }
type Offers = List<Offer> where 1 <= it.size <= 20

// Each set has one sensor, whose noise is its error after the flight's one second.
fn study_of(offers: Offers) -> Study {
  var sensors = List<Text>(), sets = List<Text>()
  for index, offer in offers {
    noise = "\{\"name\": \"n\", \"density\": {offer.noise}, \"drives\": \{\"x\": 1}}"
    sensors.push("\{\"name\": \"{index}\", \"cost\": {offer.cost}, \"noises\": [{noise}]}")
    sets.push("\{\"name\": \"{index}\", \"sensors\": [\"{index}\"]}")
  }

  study.read(
    `{"step": 1, "duration": 1, "limit": {"states": ["x"], "max": 1.5}, `
      + `"states": [{"name": "x", "sigma": 0}], `
      + "\"sensors\": [{sensors.join(",")}], \"sets\": [{sets.join(",")}]}"
  )
}

test "however many sets there are, the right one's filter is kept" (offers: Offers, pick: u8?) {
  named: Size? = pick.map(number => Int(number) % offers.size)
  Comparison { trials, shown, filter } = Comparison(study_of(offers), named)
  expect trials.map(trial => trial.breach is none) == offers.map(offer => offer.noise <= 1)

  best = offers.find_min_by(offer => if offer.noise <= 1 { offer.cost } else { 10 + offer.noise })
  expect shown == (named else best) and filter.model.sources[1].sensor == "{shown}"
}
