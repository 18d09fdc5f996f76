// Random study files, and a plain reading of them to test against. It follows README.md, finds each
// state by its owner and name, and shares nothing with study.stet.
import random
import ./matrix { Matrix, Term }
import ./model { Input, Measurement, Model, Motion, Source }
import ./plain_filter { Case, PlainPhase, random_starts }
import ./study_file {
  During, FixLine, Limit, Money, Name, Noise, OutageLine, PhaseLine, Reading, Seconds, Sensor,
  SensorSet, State, StudyFile, Weights,
}
import ./timeline { Fixes, Outage }

const step: Seconds = 0.05  // It's that of the plain filters.
const signals: List<Text> = ["gnss", "radio", "stars"]

pub fn seconds(steps: Int) -> Seconds { step * steps }

// Every sensor uses the same names for its own parts, and the lists are in no particular order.
pub fn random_file(edit rng: random.Rng, steps: Size) -> StudyFile {
  vehicle = List.filled_by(1 + rng.below(3), index => "state{index}")
  var sensors = List.filled_by(3, index => random_sensor(edit rng, index, vehicle))
  rng.shuffle(edit sensors)
  names = sensors.map(sensor => "{sensor.name}")
  var fixes = signals.map(signal => random_line(edit rng, signal, steps))
  for signal in some_of(edit rng, signals, 0) { fixes.push(random_line(edit rng, signal, steps)) }
  rng.shuffle(edit fixes)

  StudyFile {
    step,
    duration: seconds(steps - 1),
    limit: Limit { states: some_of(edit rng, vehicle, 1), sigmas: 1.0 + rng.float(), max: 1.0 },
    states: vehicle.map(name => random_state(edit rng, name, vehicle)),
    sensors,
    sets: List.filled_by(3, index => SensorSet {
      name: "set{index}",
      sensors: some_of(edit rng, names, 0),
    }),
    fixes,
    outages: List.filled_by(rng.below(3), _ => {
      start = rng.below(steps + 2)
      OutageLine { start: seconds(start), end: seconds(start + rng.below(1 + steps / 3)) }
    }),
  }
}

fn some_of(edit rng: random.Rng, names: [Text], fewest: Size) -> List<Name> {
  count = rng.between(fewest, names.size)
  rng.sample(names, count).map(name => name)
}

fn random_weights(edit rng: random.Rng, states: [Text], fewest: Size) -> Weights {
  var weights: Weights = Map()
  for name in some_of(edit rng, states, fewest) { weights[name] = 0.2 * rng.normal() }
  weights
}

fn random_state(edit rng: random.Rng, name: Str, states: [Text]) -> State {
  State {
    name,
    sigma: rng.float() + 0.1,
    correlation_time: if rng.chance(0.5) { 0.5 + 9.0 * rng.float() } else { none },
    random_walk: if rng.chance(0.5) { rng.float() } else { 0.0 },
    drives: random_weights(edit rng, states, 0),
  }
}

// Its first measurement has a signal of its own, so that every signal is measured.
fn random_sensor(edit rng: random.Rng, number: Size, vehicle: [Text]) -> Sensor {
  own = List.filled_by(rng.below(4), index => "error{index}")
  states = vehicle + own
  Sensor {
    name: "sensor{number}",
    cost: Money(rng.below(3)),
    errors: own.map(name => random_state(edit rng, name, states)),
    noises: List.filled_by(rng.below(3), index => Noise {
      name: "noise{index}",
      density: rng.float(),
      drives: random_weights(edit rng, states, 1),
    }),
    measurements: List.filled_by(1 + rng.below(2), index => Reading {
      name: "reading{index}",
      signal: signals[if index == 0 { number } else { rng.below(3) }],
      sigma: 0.1 + rng.float(),
      sees: random_weights(edit rng, states, 1),
    }),
  }
}

fn random_line(edit rng: random.Rng, signal: Str, steps: Size) -> FixLine {
  first = rng.below(if rng.chance(0.7) { 4 } else { steps + 2 })
  single = FixLine { signal, start: seconds(first), period: none, end: none }
  if rng.chance(0.2) { return single }

  series = FixLine { ..single, period: seconds(1 + rng.below(3)) }
  if rng.chance(0.7) {
    series
  } else {
    FixLine { ..series, end: seconds(first + rng.below(steps)) }
  }
}

// Adds phases, whose limits are near the study's, and lets them change what anything drives.
pub fn with_random_phases(edit rng: random.Rng, take file: StudyFile) -> StudyFile {
  file.phases = random_starts(edit rng, steps_in(file.duration) + 1).map(start => PhaseLine {
    name: "phase{rng.below(3)}",
    start: seconds(start),
    max: if rng.chance(0.5) { file.limit.max * (0.5 + 1.5 * rng.float()) } else { none },
  })

  names = Set.of(file.phases.map(line => "{line.name}")).keys()
  vehicle = file.states.map(state => "{state.name}")
  for edit state in file.states { state.during = random_during(edit rng, names, vehicle) }
  for edit sensor in file.sensors {
    states = vehicle + sensor.errors.map(error => "{error.name}")
    for edit error in sensor.errors { error.during = random_during(edit rng, names, states) }
    for edit noise in sensor.noises { noise.during = random_during(edit rng, names, states) }
  }

  file
}

fn random_during(edit rng: random.Rng, phases: [Text], states: [Text]) -> During {
  var during: During = Map()
  for phase in phases {
    if rng.chance(0.2) { during[phase] = random_weights(edit rng, states, 0) }
  }

  during
}

// Adds an outage that starts during the flight, and lets most outages name their signals.
pub fn with_lost_signals(edit rng: random.Rng, take file: StudyFile) -> StudyFile {
  steps = steps_in(file.duration) + 1
  start = rng.below(steps)
  file.outages.push(OutageLine { start: seconds(start), end: seconds(start + rng.below(steps)) })
  for edit line in file.outages {
    if rng.chance(0.8) { line.signals = some_of(edit rng, signals, 1) }
  }

  file
}

pub fn with_limits_times(take file: StudyFile, factor: F64) -> StudyFile {
  file.limit.max *= factor
  for edit line in file.phases {
    if line.max is some(max) { line.max = max * factor }
  }

  file
}

// Gives each sensor some constant errors of this size, which only its measurements see.
pub fn with_unknowns(take file: StudyFile, sigma: F64, seed: u64) -> StudyFile {
  var rng = random.new(seed)
  weights = [0.0, 1.0, -1.0, 0.7]
  for edit sensor in file.sensors {
    for index in 0..rng.below(4) {
      name = "unknown{index}"
      sensor.errors.push(State { name, sigma, correlation_time: none })
      for edit reading in sensor.measurements { reading.sees[name] = weights[rng.below(4)] }
    }
  }

  file
}

// Gives each sensor a clock that nothing else sees. Its tick is too fine if it's over this many
// steps since the last one.
pub fn with_clocks(take file: StudyFile, edit rng: random.Rng, steps: Size) -> StudyFile {
  sigma = 1e-10 * (0.05 * (F64(steps) + 0.5)).sqrt()
  for edit sensor in file.sensors {
    sensor.errors.push(State {
      name: "clock",
      sigma: 0.0,
      correlation_time: none,
      random_walk: 1.0,
    })

    var sees: Weights = Map()
    sees["clock"] = 1.0
    sensor.measurements.push(Reading { name: "tick", signal: signals[rng.below(3)], sigma, sees })
  }

  file
}

fn steps_in(time: Seconds) -> Size { time.units / step.units }

fn signal_number(name: Str) -> Size {
  signals.find_where(signal => signal == name) else panic("it's one of ours")
}

pub fn sensors_of(file: StudyFile, set: SensorSet) -> List<Sensor> {
  file.sensors.filter(sensor => set.sensors.has(sensor.name))
}

pub fn case_of(file: StudyFile, set: SensorSet) -> Case {
  fixes = file.fixes.map(line => Fixes {
    signal: signal_number(line.signal),
    first: steps_in(line.start),
    period: steps_in(line.period else step),
    last: steps_in(if line.period is none { line.start } else { line.end else file.duration }),
  })

  // Each phase gets a motion to itself.
  lines = if file.phases.is_empty() {
    [PhaseLine { name: "all", start: 0, max: none }]
  } else {
    file.phases
  }

  Case {
    model: model_of(file, sensors_of(file, set), lines),
    phases: List.filled_by(lines.size, index => PlainPhase {
      start: steps_in(lines[index].start),
      limit: lines[index].max else file.limit.max,
      motion: index,
    }),
    steps: steps_in(file.duration) + 1,
    fixes,
    outages: file.outages.map(line => Outage {
      start: steps_in(line.start),
      end: steps_in(line.end),
      signals: if line.signals is some(names) {
        :only(names.map(name => signal_number(name)))
      } else {
        :all
      },
    }),
  }
}

// The vehicle's states have no sensor.
type Owned { sensor: Text?, state: State }

fn term(states: [Owned], sensor: Text?, name: Str, weight: F64) -> Term {
  index = states.find_where(
    each => each.state.name == name and (each.sensor is none or each.sensor == sensor)
  )
  Term { index: index else panic("the file names only its own states"), weight }
}

fn weight_in(phase: Str, name: Str, drives: Weights, during: During) -> F64? {
  if during.get(phase) is some(changes) and changes.get(name) is some(weight) { return weight }
  drives.get(name)
}

fn driven(
  states: [Owned],
  sensor: Text?,
  phase: Str,
  drives: Weights,
  during: During,
) -> List<Term> {
  states.filter(each => each.sensor is none or each.sensor == sensor).filter_map(each => {
    name = each.state.name
    term(states, sensor, name, try weight_in(phase, name, drives, during))
  })
}

fn model_of(file: StudyFile, sensors: [Sensor], phases: [PhaseLine]) -> Model {
  var states = file.states.map(state => Owned { sensor: none, state })
  for sensor in sensors {
    for state in sensor.errors { states.push(Owned { sensor: sensor.name, state }) }
  }

  var model = Model {
    sources: states.map(each => Source { sensor: each.sensor, name: each.state.name }),
    motions: phases.map(_ => Motion { rates: Matrix.zeros(states.size, states.size), noises: [] }),
    initial: [],
    measurements: [],
    outputs: file.limit.states.map(name => term(states, none, name, file.limit.sigmas)),
  }

  for index, owned in states {
    Owned { sensor, state } = owned
    model.initial.push(own_input(index, state.sigma))
    for phase, edit motion in model.motions {
      motion.noises.push(own_input(index, state.random_walk))
      for each in driven(states, sensor, phases[phase].name, state.drives, state.during) {
        motion.rates.add(index, each.index, each.weight)
      }

      if state.correlation_time is some(time) {
        motion.rates.add(index, index, -1.0 / time)
        motion.noises.push(own_input(index, (2.0 * state.sigma * state.sigma / time).sqrt()))
      }
    }
  }

  for sensor in sensors {
    for noise in sensor.noises {
      for phase, edit motion in model.motions {
        terms = driven(states, sensor.name, phases[phase].name, noise.drives, noise.during)
          .map(each => Term { ..each, weight: each.weight * noise.density })
        motion.noises.push(Input { source: model.sources.size, terms })
      }

      model.sources.push(Source { sensor: sensor.name, name: noise.name })
    }

    for reading in sensor.measurements {
      model.measurements.push(Measurement {
        source: model.sources.size,
        signal: signal_number(reading.signal),
        terms: reading.sees.map((name, weight) => term(states, sensor.name, name, weight)),
        sigma: reading.sigma,
      })

      model.sources.push(Source { sensor: sensor.name, name: reading.name })
    }
  }

  model
}

fn own_input(index: Size, weight: F64) -> Input {
  Input { source: index, terms: [Term { index, weight }] }
}
