// What the command is expected to print.
import server/scenarios { CommandResult }
import ../plain_filter { Case }
import ../plain_study { case_of, seconds }
import ../stepwise
import ../study_file { Seconds, StudyFile }
import ../timeline { Outage, Signals }

const reports = embed "reports/"

pub fn whole_report(name: Str) -> Text {
  (_, bytes) = reports.first_where(each => each.0 == "{name}.txt") else panic("it's in reports/")
  bytes.utf8_lossy()
}

fn seconds_text(time: Seconds) -> Text { time.text().without_trailing_zeros() }

// Returns the time of a drawn study's step.
pub fn time_text(step: Size) -> Text { seconds_text(seconds(step)) }

pub fn refused(message: Str) -> CommandResult {
  CommandResult { exit_code: 2, stderr: "navbudget: {message}\n" }
}

fn warning(message: Str) -> Text { "navbudget: warning: {message}\n" }

// This and `too_alike` are the causes that the three messages after them can give.
pub fn too_fine(measurement: Str) -> Text {
  "\"{measurement}\" is over 1e10 times finer than the errors that it sees. "
    + "Give it a larger sigma, or them smaller ones"
}

// It's for the study of a tilt and a bias, whose limit goes by its length.
pub fn too_alike(limit: Str) -> Text {
  `"gps: m" can't tell "cheap: bias" from "(vehicle): tilt", and such errors are over `
    + "{limit} times larger on their own than together. "
    + "Give them, or what drives them, smaller sigmas"
}

pub fn unjudged(set: Str, time: Str, cause: Str) -> CommandResult {
  refused("set \"{set}\" can't be judged from {time} s on, since {cause}")
}

pub fn doubtful_figures(set: Str, time: Str, cause: Str) -> Text {
  warning("the figures for \"{set}\" may be wrong from {time} s on, since {cause}")
}

pub fn unknown_outage(set: Str, start: Str, cause: Str) -> Text {
  warning("the longest outage that \"{set}\" tolerates from {start} s is unknown, since {cause}")
}

pub fn late_outage(start: Str) -> Text {
  warning("an outage starts at {start} s, after the flight's end, so it's ignored")
}

pub fn late_phase(name: Str, start: Str) -> Text {
  warning("phase \"{name}\" starts at {start} s, after the flight's end, so it's ignored")
}

// Returns the warnings that the file's own times call for.
pub fn late_warnings(file: StudyFile) -> Text {
  var lines = ""
  for line in file.outages {
    if line.start > file.duration { lines.add(late_outage(seconds_text(line.start))) }
  }

  for line in file.phases {
    if line.start > file.duration { lines.add(late_phase(line.name, seconds_text(line.start))) }
  }

  lines
}

// Returns what flying each set in single steps says that the study has to be refused with.
pub fn plain_refusal(file: StudyFile) -> CommandResult? {
  for set in file.sets {
    // One step's measurements are taken in the order of the set's sensors.
    sensors = file.sensors.sorted_by(sensor => set.sensors.find(sensor.name) else 0)
    case = case_of(StudyFile { ..file, sensors }, set)
    doubt = stepwise.first_too_fine(case) else continue
    if stepwise.first_breach(case) is some(breach) and breach <= doubt.step { continue }

    time = time_text(doubt.step)
    refusal = unjudged(set.name, time, too_fine(case.model.sources[doubt.source].label()))
    return CommandResult { ..refusal, stderr: late_warnings(file) + refusal.stderr }
  }

  none
}

// Returns a cell of the outage table, by flying ever longer outages in single steps until one
// fails.
pub fn plain_cell(case: Case, start: Size, signals: Signals = :all) -> Text {
  var cell = "fails anyway"
  for length in 0..=case.steps - start {
    flown = Case {
      ..case,
      outages: case.outages + [Outage { start, end: start + length, signals }],
    }

    breach = stepwise.first_breach(flown) else case.steps
    is_sound = (stepwise.first_too_fine(flown)?.step else breach) >= breach
    if breach < case.steps {
      return if is_sound { cell } else { "unknown" }
    }

    cell = if not is_sound {
      "unknown"
    } else if start + length == case.steps {
      "rest of flight"
    } else {
      time_text(length)
    }
  }

  cell
}
