// Turns a study's times into steps, for its fixes, its phases and its outages.
import ./names { check_distinct }
import ./set_model { motion_of, motions_of }
import ./study_file { FixLine, Interval, Invalid, OutageLine, Seconds, StudyFile, Time }
import ./timeline { Fixes, Outage, Phase, Schedule, is_rising }

spec fn is_time(steps: Int, time: Seconds, file: StudyFile) -> Bool {
  steps * file.step.units == time.units
}

pub fn seconds_text(time: Seconds) -> Text { time.text().without_trailing_zeros() }

// A flight's history has an entry for each step, and no list can be longer than this.
const max_steps = (1 << 48) - 1

pub fn to_steps(time: Time, step: Interval, place: Str) -> Size {
  // No time is moved to fit the steps.
  claim if succeeds { result * step.units == time.units }

  if time.units % step.units != 0 {
    fail Invalid {
      message: "{place}: {seconds_text(time)} s isn't a whole number of {seconds_text(step)} s steps",
    }
  }

  steps = time.units / step.units
  if steps > max_steps {
    fail Invalid { message: "{place}: {seconds_text(time)} s is too many steps" }
  }

  steps
}

// These are the same fixes, in steps. A signal is known by its place in `signals`.
spec fn is_line_of(fixes: Fixes, line: FixLine, file: StudyFile, signals: [Text]) -> Bool {
  signals.get(fixes.signal) == line.signal
    and is_time(fixes.first, line.start, file)
    and match line.period {
      some(period) => is_time(fixes.period, period, file)
        and is_time(fixes.last, line.end else file.duration, file)
      none => fixes.last == fixes.first
    }
}

pub spec fn is_schedule_of(schedule: Schedule, file: StudyFile, signals: [Text]) -> Bool {
  is_time(schedule.steps - 1, file.duration, file)
    and schedule.fixes.size == file.fixes.size
    and (every index, line in file.fixes { is_line_of(schedule.fixes[index], line, file, signals) })
    and are_phases_of(schedule.phases, file)
}

// They're the listed phases that start during the flight, or else one with the study's limit.
spec fn are_phases_of(phases: [Phase], file: StudyFile) -> Bool {
  if file.phases.is_empty() {
    return phases is [only] and identical(only.limit, file.limit.max)
  }

  phases.size <= file.phases.size and every index, line in file.phases {
    match phases.get(index) {
      some(phase) => is_time(phase.start, line.start, file)
        and identical(phase.limit, line.max else file.limit.max)
        and phase.motion == motion_of(line.name, motions_of(file))
      none => line.start > file.duration
    }
  }
}

pub fn build_schedule(file: StudyFile, signals: [Text]) -> Schedule {
  claim if succeeds { is_schedule_of(result, file, signals) }

  for signal in signals {
    if not file.sensors.any(
      sensor => sensor.measurements.any(reading => reading.signal == signal)
    ) {
      fail Invalid { message: "fixes: no sensor measures the signal \"{signal}\"" }
    }
  }

  last_step = to_steps(file.duration, file.step, "duration")
  fixes = file.fixes.map(line => {
    signal = signals.find(line.signal) else panic("the signals were taken from these lines")
    first = to_steps(line.start, file.step, "fixes")
    period = line.period else return Fixes { signal, first, period: 1, last: first }
    last = to_steps(line.end else file.duration, file.step, "fixes")
    Fixes { signal, first, period: to_steps(period, file.step, "fixes"), last }
  })

  Schedule(last_step + 1, signals.size, fixes, build_phases(file, last_step + 1))
}

fn build_phases(file: StudyFile, steps: Size) -> List<Phase> {
  claim if succeeds and is_time(steps - 1, file.duration, file) { are_phases_of(result, file) }

  motions = motions_of(file)
  for motion in motions {
    if motion is some(name) and not file.phases.any(line => line.name == name) {
      fail Invalid { message: "during: there's no phase \"{name}\"" }
    }
  }

  if file.phases.is_empty() {
    return [Phase { start: 0, end: steps, limit: file.limit.max }]
  }

  starts = phase_starts(file)
  List.filled_by(starts.partition_point(start => start < steps), index => Phase {
    start: starts[index],
    end: min(starts.get(index + 1) else steps, steps),
    limit: file.phases[index].max else file.limit.max,
    motion: motion_of(file.phases[index].name, motions),
  })
}

// Returns the step at which each listed phase starts, even after the flight's end.
fn phase_starts(file: StudyFile) -> List<Size> {
  claim if succeeds {
    result.size == file.phases.size
      and is_rising(result)
      and every index, start in result { is_time(start, file.phases[index].start, file) }
  }

  var starts = List<Size>()
  for line in file.phases {
    place = "phase \"{line.name}\""
    start = to_steps(line.start, file.step, place)
    if starts.is_empty() and start != 0 {
      fail Invalid { message: "{place}: the first phase must start at 0 s" }
    }

    if starts.last() is some(previous) and start <= previous {
      fail Invalid {
        message: "{place}: {seconds_text(line.start)} s isn't later than the phase before it",
      }
    }

    starts.push(start)
  }

  starts
}

// It has the line's times, and the signals that the line names, in that order, or else them all.
spec fn is_outage_of(outage: Outage, line: OutageLine, file: StudyFile, signals: [Text]) -> Bool {
  is_time(outage.start, line.start, file)
    and is_time(outage.end, line.end, file)
    and match line.signals {
      some(names) => outage.signals is :only(lost)
        and lost.size == names.size
        and every index, signal in lost { signals.get(signal) == names[index] }
      none => outage.signals is :all
    }
}

// They're the listed outages that start during the flight, in the same order.
pub spec fn are_outages_of(outages: [Outage], file: StudyFile, signals: [Text]) -> Bool {
  flown = file.outages.filter(line => line.start <= file.duration)
  outages.size == flown.size
    and every index, line in flown { is_outage_of(outages[index], line, file, signals) }
}

pub fn build_outages(file: StudyFile, signals: [Text]) -> List<Outage> {
  claim if succeeds { are_outages_of(result, file, signals) }

  // A mistake in an outage is reported even if it's late.
  for line in file.outages { _ = build_outage(file, line, signals) }

  var outages = List<Outage>()
  for line in file.outages.filter(each => each.start <= file.duration) {
    outages.push(build_outage(file, line, signals))
  }

  outages
}

fn build_outage(file: StudyFile, line: OutageLine, signals: [Text]) -> Outage {
  claim if succeeds { is_outage_of(result, line, file, signals) }

  start = to_steps(line.start, file.step, "outages")
  end = to_steps(line.end, file.step, "outages")
  names = line.signals else return Outage { start, end }
  check_distinct(names, "outages")
  lost: List<Size> = names.map(name => {
    signals.find(name) else fail Invalid { message: "outages: no fix has the signal \"{name}\"" }
  })

  Outage { start, end, signals: :only(lost) }
}
