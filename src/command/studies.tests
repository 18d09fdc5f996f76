// The studies that the command's tests share, and the parts to change them with.
import json
import random
import ../plain_filter { nudged }
import ../plain_study { case_of, random_file, with_limits_times, with_random_phases }
import ../stepwise
import ../study_file {
  FixLine, Interval, LostSignals, Name, OutageLine, PhaseLine, Reading, Sensor, SensorSet, State,
  StudyFile, Time, Weights,
}

const small_bytes: [u8] = embed "../../examples/small.json"
pub const small_text: Text = small_bytes.utf8_lossy()

pub fn decoded(bytes: [u8]) -> StudyFile { json.decode_strict<StudyFile>(bytes) }

// Its radar set can be worked out by hand. The variance grows by 1.25² each second, and a fix has a
// variance of 16, so before each fix it settles at 5.842, the root of p² - 1.5625p - 25.
pub fn small() -> StudyFile { decoded(small_bytes) }

pub const aircraft_bytes: [u8] = embed "../../examples/aircraft.json"

pub fn aircraft() -> StudyFile { decoded(aircraft_bytes) }

pub const approach_bytes: [u8] = embed "../../examples/approach.json"

const leveling_bytes: [u8] = embed "studies/leveling.json"

// Its one error starts at its limit, and levels off there again in the outage.
pub fn leveling() -> StudyFile { decoded(leveling_bytes) }

// This is for a change that only a study's text can show. It fails the test if it finds no `from`.
pub fn edited(text: Str, from: Str, to: Str) -> Text {
  expect text.contains(from)
  text.replace(from, to)
}

pub fn with_max(take file: StudyFile, max: F64) -> StudyFile {
  file.limit.max = max
  file
}

pub fn sensor(file: StudyFile, name: Str) -> edit Sensor {
  file.sensors[file.sensors.find_where(each => each.name == name) else panic("it has that sensor")]
}

// The small study gets these outages, and a set with a camera that sights a landmark every 5 s.
pub fn with_camera(outages: List<OutageLine>) -> StudyFile {
  var file = StudyFile { ..small(), outages }
  sighting = reading("sighting", "landmark", 10.0, [("position", 1.0)])
  file.sensors.push(Sensor { name: "camera", cost: 200, measurements: [sighting] })
  file.sets.insert(1, set_of("sighted", ["air data", "receiver", "camera"]))
  file.fixes.push(series("landmark", 2, 5))
  file
}

// The small study's wind also drives itself, at this rate.
pub fn with_unstable_wind(rate: F64) -> StudyFile {
  var file = small()
  sensor(edit file, "air data").errors[0].drives["wind"] = rate
  file
}

pub fn set_of(name: Str, sensors: List<Name>) -> SensorSet { SensorSet { name, sensors } }

pub fn phase(name: Str, start: Time, max: F64? = none) -> PhaseLine {
  PhaseLine { name, start, max }
}

pub fn outage(start: Time, end: Time, signals: LostSignals? = none) -> OutageLine {
  OutageLine { start, end, signals }
}

pub fn series(signal: Str, start: Time, period: Interval, end: Time? = none) -> FixLine {
  FixLine { signal, start, period, end }
}

pub fn weights(pairs: [(Text, F64)]) -> Weights {
  var found: Weights = Map()
  for (name, weight) in pairs { found[name] = weight }
  found
}

// Unless it's changed, it has no noise and drives nothing.
pub fn constant(name: Str, sigma: F64) -> State { State { name, sigma, correlation_time: none } }

pub fn driving(name: Str, sigma: F64, drives: [(Text, F64)]) -> State {
  State { ..constant(name, sigma), drives: weights(drives) }
}

pub fn reading(name: Str, signal: Str, sigma: F64, sees: [(Text, F64)]) -> Reading {
  Reading { name, signal, sigma, sees: weights(sees) }
}

// Every set of a drawn study fails at 0 s, so it's reported on however fine its fixes are.
pub fn failing_at_once(take file: StudyFile) -> StudyFile { with_max(file, 1e-3) }

pub fn drawn_file(edit rng: random.Rng, steps: Size, has_phases: Bool) -> StudyFile {
  file = random_file(edit rng, steps)
  if has_phases { with_random_phases(edit rng, file) } else { file }
}

// Its limits are just above or below what some set needs.
pub fn borderline_file(edit rng: random.Rng, steps: Size) -> StudyFile {
  file = drawn_file(edit rng, steps, true)
  peak = stepwise.largest_share(case_of(file, file.sets[rng.below(3)]))
  with_limits_times(file, nudged(edit rng, peak))
}
