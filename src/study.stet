// Reads a study: checks its names, turns its times into steps, and builds each set's model.
import json
import ./matrix { Matrix, Term }
import ./model { Input, Measurement, Model, Motion, Source, vehicle_name }
import ./study_file {
  Cost, During, FixLine, Interval, Limit, OutageLine, PhaseLine, Seconds, Sensor, SensorSet, State,
  StudyFile, Time, Weights,
}
import ./timeline { Fixes, Outage, Phase, Schedule, is_rising }
import ./twins

pub data Study {
  step: Interval,
  limit: Limit,
  schedule: Schedule,
  phase_names: List<Text>,       // Of the schedule's phases, or empty if the file lists none.
  late_phases: List<PhaseLine>,  // Those that start after the flight's end.
  signal_names: List<Text>,
  outages: List<Outage>,
  candidates: List<Candidate>,
}

pub data Candidate { name: Text, cost: Cost, model: Model }

pub data Invalid { message: Text }

pub fn read(text: Str) -> Study {
  file = json.decode_strict<StudyFile>(text) catch e {
    fail Invalid { message: study_file.explain(e, text) }
  }

  build_study(file)
}

// These are the same fixes, in steps. A signal is known by its place in `signals`.
spec fn is_line_of(fixes: Fixes, line: FixLine, file: StudyFile, signals: [Text]) -> Bool {
  signals.get(fixes.signal) == line.signal
    and is_time(fixes.first, line.start, file)
    and match line.period {
      some(period) => is_time(fixes.period, period, file)
        and is_time(fixes.last, line.end else file.duration, file)
      none => fixes.last == fixes.first
    }
}

// It has the line's times, and the signals that the line names, in that order, or else them all.
spec fn is_outage_of(outage: Outage, line: OutageLine, file: StudyFile, signals: [Text]) -> Bool {
  is_time(outage.start, line.start, file)
    and is_time(outage.end, line.end, file)
    and match line.signals {
      some(names) => outage.signals is :only(lost)
        and lost.size == names.size
        and every index, signal in lost { signals.get(signal) == names[index] }
      none => outage.signals is :all
    }
}

spec fn is_time(steps: Int, time: Seconds, file: StudyFile) -> Bool {
  steps * file.step.units == time.units
}

spec fn is_schedule_of(schedule: Schedule, file: StudyFile, signals: [Text]) -> Bool {
  is_time(schedule.steps - 1, file.duration, file)
    and schedule.fixes.size == file.fixes.size
    and (every index, line in file.fixes { is_line_of(schedule.fixes[index], line, file, signals) })
    and are_phases_of(schedule.phases, file)
}

// They're the listed phases that start during the flight, or else one with the study's limit.
spec fn are_phases_of(phases: [Phase], file: StudyFile) -> Bool {
  if file.phases.is_empty() {
    return phases is [only] and identical(only.limit, file.limit.max)
  }

  phases.size <= file.phases.size and every index, line in file.phases {
    match phases.get(index) {
      some(phase) => is_time(phase.start, line.start, file)
        and identical(phase.limit, line.max else file.limit.max)
        and phase.motion == motion_of(line.name, motions_of(file))
      none => line.start > file.duration
    }
  }
}

// Its cost and its model come from just the sensors that the set names.
spec fn Candidate.is_of(self, set: SensorSet, file: StudyFile, signals: [Text]) -> Bool {
  @name == set.name and any sensors: List<Sensor> {
    are_named(sensors, set.sensors, file)
      and @cost.units == sensors.sum(sensor => sensor.cost.units)
      and build_model(file, sensors, signals) returns model
      and identical(@model, model)
  }
}

spec fn are_named(sensors: [Sensor], names: [Text], file: StudyFile) -> Bool {
  sensors.size == names.size and every index, sensor in sensors {
    sensor.name == names[index] and any listed in file.sensors { identical(listed, sensor) }
  }
}

fn signals_of(file: StudyFile) -> List<Text> { Set.of(file.fixes.map(line => line.signal)).keys() }

// Each name that's in some `during` has a motion. The other phases share motion 0, which has none.
fn motions_of(file: StudyFile) -> List<Text?> {
  var names = Set<Text>()
  for state in file.states { names.extend(state.during.keys()) }
  for sensor in file.sensors {
    for error in sensor.errors { names.extend(error.during.keys()) }
    for noise in sensor.noises { names.extend(noise.during.keys()) }
  }

  var motions: List<Text?> = [none]
  for name in names { motions.push(name) }
  motions
}

fn motion_of(phase: Str, motions: [Text?]) -> Size {
  motions.find_where(name => name == phase) else 0
}

fn build_study(file: StudyFile) -> Study {
  // The limit, the fixes, the phases, the outages and the sets are the file's, with none lost or
  // moved.
  claim if succeeds {
    identical(result.limit, file.limit)
      and result.step == file.step
      and result.signal_names == signals_of(file)
      and is_schedule_of(result.schedule, file, signals_of(file))
  }

  claim if succeeds {
    result.phase_names.size == min(file.phases.size, result.schedule.phases.size)
      and every index, name in result.phase_names { name == file.phases[index].name }
      and identical(result.late_phases[..], file.phases[result.phase_names.size..])
  }

  claim if succeeds {
    result.outages.size == file.outages.size and every index, line in file.outages {
      is_outage_of(result.outages[index], line, file, signals_of(file))
    }
  }

  claim if succeeds {
    result.candidates.size == file.sets.size and every index, set in file.sets {
      result.candidates[index].is_of(set, file, signals_of(file))
    }
  }

  // Every set has exactly one sensor from each `one_of` list.
  claim if succeeds {
    every set in file.sets {
      every choices in file.one_of { set.sensors.count(name => choices.has(name)) == 1 }
    }
  }

  check_distinct(file.sensors.map(sensor => sensor.name), "sensors")
  check_distinct(file.sets.map(set => set.name), "sets")
  check_distinct(file.states.map(state => state.name), "states")
  check_distinct(file.limit.states, "limit")
  if file.sensors.any(sensor => sensor.name == vehicle_name) {
    fail Invalid { message: "sensors: the name \"{vehicle_name}\" is the vehicle's" }
  }

  signals = signals_of(file)

  // A mistake in a sensor is reported even if no set has it.
  for sensor in file.sensors { _ = build_model(file, [sensor], signals) }

  schedule = build_schedule(file, signals)
  var outages = List<Outage>(), candidates = List<Candidate>()
  for line in file.outages { outages.push(build_outage(file, line, signals)) }
  for set in file.sets { candidates.push(build_candidate(file, set, signals)) }
  check_one_of(file)

  phase_names = file.phases.first_items(schedule.phases.size).map(line => "{line.name}")
  Study {
    step: file.step,
    limit: file.limit,
    schedule,
    phase_names,
    late_phases: file.phases[phase_names.size..],
    signal_names: signals,
    outages,
    candidates,
  }
}

pub fn Study.has_phases(self) -> Bool { not @phase_names.is_empty() }

pub fn Study.step_seconds(self) -> F64 { F64.from_decimal(@step.units, -Seconds.places) }

pub fn Study.seconds(self, steps: Size) -> Text { seconds_text(@step * steps) }

// Returns the step for a time that the option `place` gave.
pub fn Study.step_at(self, time: Time, place: Str) -> Size {
  step = to_steps(time, @step, place)
  if step >= @schedule.steps {
    fail Invalid { message: "{place}: the flight ends at {@seconds(@schedule.steps - 1)} s" }
  }

  step
}

pub fn seconds_text(time: Seconds) -> Text { time.text().without_trailing_zeros() }

// A flight's history has an entry for each step, and no list can be longer than this.
const max_steps = (1 << 48) - 1

fn to_steps(time: Time, step: Interval, place: Str) -> Size {
  // No time is moved to fit the steps.
  claim if succeeds { result * step.units == time.units }

  if time.units % step.units != 0 {
    fail Invalid {
      message: "{place}: {seconds_text(time)} s isn't a whole number of {seconds_text(step)} s steps",
    }
  }

  steps = time.units / step.units
  if steps > max_steps {
    fail Invalid { message: "{place}: {seconds_text(time)} s is too many steps" }
  }

  steps
}

fn check_distinct(names: [Text], place: Str) {
  var seen = Set<Text>()
  for name in names {
    if seen.has(name) {
      fail Invalid { message: "{place}: the name \"{name}\" is used twice" }
    }

    seen.add(name)
  }
}

fn check_one_of(file: StudyFile) {
  for choices in file.one_of {
    if choices.is_empty() {
      fail Invalid { message: "one_of: a list needs at least one sensor" }
    }

    check_distinct(choices, "one_of")
    for name in choices {
      if not file.sensors.any(sensor => sensor.name == name) {
        fail Invalid { message: "one_of: there's no sensor \"{name}\"" }
      }
    }
  }

  for set in file.sets {
    for choices in file.one_of {
      if set.sensors.count(name => choices.has(name)) == 1 { continue }
      names = choices.map(name => "\"{name}\"").join(", ")
      fail Invalid { message: "set \"{set.name}\": it must have exactly one of {names}" }
    }
  }
}

fn build_schedule(file: StudyFile, signals: [Text]) -> Schedule {
  claim if succeeds { is_schedule_of(result, file, signals) }

  for signal in signals {
    if not file.sensors.any(
      sensor => sensor.measurements.any(reading => reading.signal == signal)
    ) {
      fail Invalid { message: "fixes: no sensor measures the signal \"{signal}\"" }
    }
  }

  last_step = to_steps(file.duration, file.step, "duration")
  fixes = file.fixes.map(line => {
    signal = signals.find(line.signal) else panic("the signals were taken from these lines")
    first = to_steps(line.start, file.step, "fixes")
    period = line.period else return Fixes { signal, first, period: 1, last: first }
    last = to_steps(line.end else file.duration, file.step, "fixes")
    Fixes { signal, first, period: to_steps(period, file.step, "fixes"), last }
  })

  Schedule(last_step + 1, signals.size, fixes, build_phases(file, last_step + 1))
}

fn build_phases(file: StudyFile, steps: Size) -> List<Phase> {
  claim if succeeds and is_time(steps - 1, file.duration, file) { are_phases_of(result, file) }

  motions = motions_of(file)
  for motion in motions {
    if motion is some(name) and not file.phases.any(line => line.name == name) {
      fail Invalid { message: "during: there's no phase \"{name}\"" }
    }
  }

  if file.phases.is_empty() {
    return [Phase { start: 0, end: steps, limit: file.limit.max }]
  }

  starts = phase_starts(file)
  List.filled_by(starts.partition_point(start => start < steps), index => Phase {
    start: starts[index],
    end: min(starts.get(index + 1) else steps, steps),
    limit: file.phases[index].max else file.limit.max,
    motion: motion_of(file.phases[index].name, motions),
  })
}

// Returns the step at which each listed phase starts, even after the flight's end.
fn phase_starts(file: StudyFile) -> List<Size> {
  claim if succeeds {
    result.size == file.phases.size
      and is_rising(result)
      and every index, start in result { is_time(start, file.phases[index].start, file) }
  }

  var starts = List<Size>()
  for line in file.phases {
    place = "phase \"{line.name}\""
    start = to_steps(line.start, file.step, place)
    if starts.is_empty() and start != 0 {
      fail Invalid { message: "{place}: the first phase must start at 0 s" }
    }

    if starts.last() is some(previous) and start <= previous {
      fail Invalid {
        message: "{place}: {seconds_text(line.start)} s isn't later than the phase before it",
      }
    }

    starts.push(start)
  }

  starts
}

fn build_outage(file: StudyFile, line: OutageLine, signals: [Text]) -> Outage {
  claim if succeeds { is_outage_of(result, line, file, signals) }

  start = to_steps(line.start, file.step, "outages")
  end = to_steps(line.end, file.step, "outages")
  names = line.signals else return Outage { start, end }
  check_distinct(names, "outages")
  lost: List<Size> = names.map(name => {
    signals.find(name) else fail Invalid { message: "outages: no fix has the signal \"{name}\"" }
  })

  Outage { start, end, signals: :only(lost) }
}

fn build_candidate(file: StudyFile, set: SensorSet, signals: [Text]) -> Candidate {
  claim if succeeds { result.is_of(set, file, signals) }

  place = "set \"{set.name}\""
  check_distinct(set.sensors, place)
  var sensors = List<Sensor>(), cost: Cost = 0
  for name in set.sensors {
    invariant cost.units == sensors.sum(each => each.cost.units)

    sensor = file.sensors.first_where(listed => listed.name == name)
      else fail Invalid { message: "{place}: there's no sensor \"{name}\"" }
    cost = cost.checked_add(sensor.cost)
      else fail Invalid { message: "{place}: its cost is too large" }
    sensors.push(sensor)
  }

  Candidate { name: set.name, cost, model: build_model(file, sensors, signals) }
}

// The states that the vehicle, or one sensor, may name, with their indexes in the model, and the
// name of each of the model's motions.
type Scope { sensor: Text?, states: Map<Text, Size>, motions: List<Text?> }

fn Scope.place(self) -> Text {
  if @sensor is some(name) { "sensor \"{name}\"" } else { "the vehicle" }
}

fn Scope.term(self, name: Str, weight: F64) -> Term {
  index = @states.get(name) else fail Invalid { message: "{@place()} has no state \"{name}\"" }
  Term { index, weight }
}

fn Scope.terms(self, weights: Weights, factor: F64) -> List<Term> {
  weights.map((name, weight) => @term(name, factor * weight))
}

// Returns what something drives in this motion.
fn Scope.driven(self, motion: Size, drives: Weights, during: During, factor: F64) -> List<Term> {
  var weights = copy drives
  if @motions[motion] is some(phase) and during.get(phase) is some(changes) {
    for name, weight in changes { weights[name] = weight }
  }

  @terms(weights, factor)
}

fn build_model(file: StudyFile, sensors: [Sensor], signals: [Text]) -> Model {
  // The sensors' errors come before the vehicle's states, which they drive. That makes the
  // transition nearly triangular, and the kernels skip its zeros.
  error_count = sensors.sum(sensor => sensor.errors.size)
  size = error_count + file.states.size
  var vehicle = Scope { sensor: none, states: Map(), motions: motions_of(file) }
  for offset, state in file.states { vehicle.states[state.name] = error_count + offset }

  var model = Model {
    sources: [],
    motions: vehicle.motions.map(_ => Motion { rates: Matrix.zeros(size, size), noises: [] }),
    initial: [],
    measurements: [],
    outputs: file.limit.states.map(name => vehicle.term(name, file.limit.sigmas)),
  }

  for state in file.states { add_state(edit model, vehicle, state) }
  var first_error = 0
  for sensor in sensors {
    var scope = Scope { ..vehicle, sensor: sensor.name }
    check_distinct(
      vehicle.states.keys()
        + sensor.errors.map(error => error.name)
        + sensor.noises.map(noise => noise.name)
        + sensor.measurements.map(reading => reading.name),
      scope.place(),
    )

    for offset, error in sensor.errors { scope.states[error.name] = first_error + offset }
    add_sensor(edit model, scope, sensor, signals)
    first_error += sensor.errors.size
  }

  twins.joined(model)
}

fn add_sensor(edit model: Model, scope: Scope, sensor: Sensor, signals: [Text]) {
  for error in sensor.errors { add_state(edit model, scope, error) }
  for noise in sensor.noises {
    source = add_source(edit model, scope, noise.name)
    for index, edit motion in model.motions {
      terms = scope.driven(index, noise.drives, noise.during, noise.density)
      motion.noises.push(Input { source, terms })
    }
  }

  for reading in sensor.measurements {
    signal = signals.find(reading.signal)
      else fail Invalid { message: "{scope.place()}: no fix has the signal \"{reading.signal}\"" }
    source = add_source(edit model, scope, reading.name)
    terms = scope.terms(reading.sees, 1.0)
    model.measurements.push(Measurement { source, signal, terms, sigma: reading.sigma })
  }
}

fn add_state(edit model: Model, scope: Scope, state: State) {
  source = add_source(edit model, scope, state.name)
  initial = scope.term(state.name, state.sigma)
  model.initial.push(Input { source, terms: [initial] })
  for index, edit motion in model.motions {
    motion.rates.add_to_row(
      initial.index,
      scope.driven(index, state.drives, state.during, 1.0),
      1.0,
    )

    var density: F64 = state.random_walk
    if state.correlation_time is some(time) {
      // A Gauss-Markov error decays, and gets just enough noise to keep its sigma steady.
      motion.rates.add_to_row(initial.index, [Term { ..initial, weight: -1.0 / time }], 1.0)
      density = density.hypot(state.sigma * (2.0 / time).sqrt())
    }

    if density > 0.0 {
      motion.noises.push(Input { source, terms: [Term { ..initial, weight: density }] })
    }
  }
}

fn add_source(edit model: Model, scope: Scope, name: Str) -> Size {
  model.sources.push(Source { sensor: scope.sensor, name })
  model.sources.size - 1
}
