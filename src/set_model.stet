// Builds the error model of the vehicle with one set's sensors.
import ./matrix { Matrix, Term }
import ./model { Input, Measurement, Model, Motion, Source }
import ./names { check_distinct }
import ./study_file { During, Invalid, Sensor, State, StudyFile, Weights }
import ./twins

// Each name that's in some `during` has a motion. The other phases share motion 0, which has none.
pub fn motions_of(file: StudyFile) -> List<Text?> {
  var names = Set<Text>()
  for state in file.states { names.extend(state.during.keys()) }
  for sensor in file.sensors {
    for error in sensor.errors { names.extend(error.during.keys()) }
    for noise in sensor.noises { names.extend(noise.during.keys()) }
  }

  var motions: List<Text?> = [none]
  for name in names { motions.push(name) }
  motions
}

pub fn motion_of(phase: Str, motions: [Text?]) -> Size {
  motions.find_where(name => name == phase) else 0
}

// The states that the vehicle, or one sensor, may name, with their indexes in the model, and the
// name of each of the model's motions.
type Scope { sensor: Text?, states: Map<Text, Size>, motions: List<Text?> }

fn Scope.place(self) -> Text {
  if @sensor is some(name) { "sensor \"{name}\"" } else { "the vehicle" }
}

fn Scope.term(self, name: Str, weight: F64) -> Term {
  index = @states.get(name) else fail Invalid { message: "{@place()} has no state \"{name}\"" }
  Term { index, weight }
}

fn Scope.terms(self, weights: Weights, factor: F64) -> List<Term> {
  weights.map((name, weight) => @term(name, factor * weight))
}

// Returns what something drives in this motion.
fn Scope.driven(self, motion: Size, drives: Weights, during: During, factor: F64) -> List<Term> {
  var weights = copy drives
  if @motions[motion] is some(phase) and during.get(phase) is some(changes) {
    for name, weight in changes { weights[name] = weight }
  }

  @terms(weights, factor)
}

pub fn build_model(file: StudyFile, sensors: [Sensor], signals: [Text]) -> Model {
  // The sensors' errors come before the vehicle's states, which they drive. That makes the
  // transition nearly triangular, and the kernels skip its zeros.
  error_count = sensors.sum(sensor => sensor.errors.size)
  size = error_count + file.states.size
  var vehicle = Scope { sensor: none, states: Map(), motions: motions_of(file) }
  for offset, state in file.states { vehicle.states[state.name] = error_count + offset }

  var model = Model {
    sources: [],
    motions: vehicle.motions.map(_ => Motion { rates: Matrix.zeros(size, size), noises: [] }),
    initial: [],
    measurements: [],
    outputs: file.limit.states.map(name => vehicle.term(name, file.limit.sigmas)),
  }

  for state in file.states { add_state(edit model, vehicle, state) }
  var first_error = 0
  for sensor in sensors {
    var scope = Scope { ..vehicle, sensor: sensor.name }
    check_distinct(
      vehicle.states.keys()
        + sensor.errors.map(error => error.name)
        + sensor.noises.map(noise => noise.name)
        + sensor.measurements.map(reading => reading.name),
      scope.place(),
    )

    for offset, error in sensor.errors { scope.states[error.name] = first_error + offset }
    add_sensor(edit model, scope, sensor, signals)
    first_error += sensor.errors.size
  }

  twins.joined(model)
}

fn add_sensor(edit model: Model, scope: Scope, sensor: Sensor, signals: [Text]) {
  for error in sensor.errors { add_state(edit model, scope, error) }
  for noise in sensor.noises {
    source = add_source(edit model, scope, noise.name)
    for index, edit motion in model.motions {
      terms = scope.driven(index, noise.drives, noise.during, noise.density)
      motion.noises.push(Input { source, terms })
    }
  }

  for reading in sensor.measurements {
    signal = signals.find(reading.signal)
      else fail Invalid { message: "{scope.place()}: no fix has the signal \"{reading.signal}\"" }
    source = add_source(edit model, scope, reading.name)
    terms = scope.terms(reading.sees, 1.0)
    model.measurements.push(Measurement { source, signal, terms, sigma: reading.sigma })
  }
}

fn add_state(edit model: Model, scope: Scope, state: State) {
  source = add_source(edit model, scope, state.name)
  initial = scope.term(state.name, state.sigma)
  model.initial.push(Input { source, terms: [initial] })
  for index, edit motion in model.motions {
    motion.rates.add_to_row(
      initial.index,
      scope.driven(index, state.drives, state.during, 1.0),
      1.0,
    )

    var density: F64 = state.random_walk
    if state.correlation_time is some(time) {
      // A Gauss-Markov error decays, and gets just enough noise to keep its sigma steady.
      motion.rates.add_to_row(initial.index, [Term { ..initial, weight: -1.0 / time }], 1.0)
      density = density.hypot(state.sigma * (2.0 / time).sqrt())
    }

    if density > 0.0 {
      motion.noises.push(Input { source, terms: [Term { ..initial, weight: density }] })
    }
  }
}

fn add_source(edit model: Model, scope: Scope, name: Str) -> Size {
  model.sources.push(Source { sensor: scope.sensor, name })
  model.sources.size - 1
}
