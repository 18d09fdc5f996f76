// A study that's ready to fly. Reading one puts together what names, timing and set_model make of
// its file.
import json
import ./model { Model }
import ./names { check_distinct, check_names, check_one_of }
import ./set_model { build_model }
import ./study_file {
  Cost, Interval, Invalid, Limit, Name, Seconds, Sensor, SensorSet, StudyFile, Time,
}
import ./timeline { Outage, Schedule }
import ./timing {
  are_outages_of, build_outages, build_schedule, is_schedule_of, seconds_text, to_steps,
}

pub data Study {
  step: Interval,
  limit: Limit,
  schedule: Schedule,
  phase_names: List<Text>,  // Of the schedule's phases, or empty if the file lists none.
  signal_names: List<Text>,
  outages: List<Outage>,
  candidates: List<Candidate>,
  late: List<Late>,
}

// What starts after the flight's end is checked like the rest, and then only kept to be warned of.
// So all of a study's phases and outages start during the flight.
pub type Late = outage(start: Time) | phase(name: Name, start: Time)

pub data Candidate { name: Text, cost: Cost, model: Model }

pub fn read(text: Str) -> Study {
  file = json.decode_strict<StudyFile>(text) catch e {
    fail Invalid { message: study_file.explain(e, text) }
  }

  build_study(file)
}

// Its cost and its model come from just the sensors that the set names.
spec fn Candidate.is_of(self, set: SensorSet, file: StudyFile, signals: [Text]) -> Bool {
  @name == set.name and any sensors: List<Sensor> {
    are_named(sensors, set.sensors, file)
      and @cost.units == sensors.sum(sensor => sensor.cost.units)
      and build_model(file, sensors, signals) returns model
      and identical(@model, model)
  }
}

spec fn are_named(sensors: [Sensor], names: [Text], file: StudyFile) -> Bool {
  sensors.size == names.size and every index, sensor in sensors {
    sensor.name == names[index] and any listed in file.sensors { identical(listed, sensor) }
  }
}

fn signals_of(file: StudyFile) -> List<Text> { Set.of(file.fixes.map(line => line.signal)).keys() }

fn build_study(file: StudyFile) -> Study {
  // The limit, the fixes, the phases, the outages and the sets are the file's, with none lost or
  // moved.
  claim if succeeds {
    identical(result.limit, file.limit)
      and result.step == file.step
      and result.signal_names == signals_of(file)
      and is_schedule_of(result.schedule, file, signals_of(file))
  }

  claim if succeeds {
    result.phase_names.size == min(file.phases.size, result.schedule.phases.size)
      and every index, name in result.phase_names { name == file.phases[index].name }
  }

  claim if succeeds {
    are_outages_of(result.outages, file, signals_of(file))
      and every outage in result.outages { outage.start < result.schedule.steps }
  }

  // The other outages and phases are late. That's half of rule 10.
  claim if succeeds {
    result.late
      == file.outages
          .filter(line => line.start > file.duration)
          .map(line => Late.outage(line.start))
        + file.phases[result.phase_names.size..].map(line => Late.phase(line.name, line.start))
  }

  claim if succeeds {
    result.candidates.size == file.sets.size and every index, set in file.sets {
      result.candidates[index].is_of(set, file, signals_of(file))
    }
  }

  // Every set has exactly one sensor from each `one_of` list.
  claim if succeeds {
    every set in file.sets {
      every choices in file.one_of { set.sensors.count(name => choices.has(name)) == 1 }
    }
  }

  check_names(file)
  signals = signals_of(file)

  // A mistake in a sensor is reported even if no set has it.
  for sensor in file.sensors { _ = build_model(file, [sensor], signals) }

  schedule = build_schedule(file, signals)
  outages = build_outages(file, signals)
  var candidates = List<Candidate>()
  for set in file.sets { candidates.push(build_candidate(file, set, signals)) }
  check_one_of(file)

  phase_names = file.phases.first_items(schedule.phases.size).map(line => "{line.name}")
  Study {
    step: file.step,
    limit: file.limit,
    schedule,
    phase_names,
    signal_names: signals,
    outages,
    candidates,
    late: late_in(file, phase_names.size),
  }
}

fn late_in(file: StudyFile, flown_phases: Size) -> List<Late> {
  outages = file.outages.filter(line => line.start > file.duration)
  outages.map(line => Late.outage(line.start))
    + file.phases[flown_phases..].map(line => Late.phase(line.name, line.start))
}

pub fn Study.has_phases(self) -> Bool { not @phase_names.is_empty() }

pub fn Study.step_seconds(self) -> F64 { F64.from_decimal(@step.units, -Seconds.places) }

pub fn Study.seconds(self, steps: Size) -> Text { seconds_text(@step * steps) }

// Returns the step for a time that the option `place` gave.
pub fn Study.step_at(self, time: Time, place: Str) -> Size {
  step = to_steps(time, @step, place)
  if step >= @schedule.steps {
    fail Invalid { message: "{place}: the flight ends at {@seconds(@schedule.steps - 1)} s" }
  }

  step
}

fn build_candidate(file: StudyFile, set: SensorSet, signals: [Text]) -> Candidate {
  claim if succeeds { result.is_of(set, file, signals) }

  place = "set \"{set.name}\""
  check_distinct(set.sensors, place)
  var sensors = List<Sensor>(), cost: Cost = 0
  for name in set.sensors {
    invariant cost.units == sensors.sum(each => each.cost.units)

    sensor = file.sensors.first_where(listed => listed.name == name)
      else fail Invalid { message: "{place}: there's no sensor \"{name}\"" }
    cost = cost.checked_add(sensor.cost)
      else fail Invalid { message: "{place}: its cost is too large" }
    sensors.push(sensor)
  }

  Candidate { name: set.name, cost, model: build_model(file, sensors, signals) }
}
