// A study as the engineer writes it, in JSON. Each number's range is checked as it's read.
import json { Json }

// Times are exact, so that a fix at 0.3 s falls on the third step of 0.1 s.
pub type Seconds = Decimal(6)
pub type Time = Seconds where it >= 0, "can't be negative"
pub type Interval = Seconds where it > 0, "must be more than 0"

pub type Money = Decimal(2)
pub type Cost = Money where it >= 0, "can't be negative"

// These ranges keep the squares of products clear of overflow and underflow.
type Positive = F64 where is_workable(it), "must be from 1e-50 to 1e50"
type Magnitude = F64 where it == 0.0 or is_workable(it), "must be 0, or from 1e-50 to 1e50"

type Weight = F64
  where it == 0.0 or is_workable(it.abs()), "must be 0, or from 1e-50 to 1e50 in size"

fn is_workable(number: F64) -> Bool { 1e-50 <= number <= 1e50 }

pub type Name = Text where is_name(it), "can't be blank or have control characters"

fn is_name(text: Str) -> Bool {
  not text.is_blank() and not text.chars.any(c => c.is_unsafe_to_print())
}

// A weight for each of some states, by name.
pub type Weights = Map<Text, Weight>

// For the phases with each name, weights that replace those in `drives` or are added to them.
pub type During = Map<Text, Weights>

pub data StudyFile {
  step: Interval,
  duration: Time,
  limit: Limit,
  states: List<State>,
  sensors: List<Sensor>,
  one_of: List<List<Name>> = [],  // Each set needs exactly one sensor from each list.
  sets: List<SensorSet>,
  fixes: List<FixLine> = [],
  outages: List<OutageLine> = [],
  phases: List<PhaseLine> = [],
} where not sets.is_empty(), "needs at least one sensor set"

pub StudyFile is Json

// The accuracy is `sigmas` times the root sum square of these states' standard deviations.
pub data Limit { states: List<Name>, sigmas: Positive = 1.0, max: Positive, unit: Name = "m" }
  where not states.is_empty(), "needs at least one state"

pub data State {
  name: Name,
  sigma: Magnitude,
  correlation_time: Positive?,
  random_walk: Magnitude = 0.0,
  drives: Weights = Map(),
  during: During = Map(),
}

pub data Sensor {
  name: Name,
  cost: Cost,
  errors: List<State> = [],
  noises: List<Noise> = [],
  measurements: List<Reading> = [],
}

pub data Noise { name: Name, density: Magnitude, drives: Weights, during: During = Map() }
pub data Reading { name: Name, signal: Name, sigma: Positive, sees: Weights }
pub data SensorSet { name: Name, sensors: List<Name> }

pub data FixLine { signal: Name, start: Time, period: Interval?, end: Time? }
  where (end else start) >= start, "ends before it starts",
    end is none or period is not none, "has an end, so it needs a period"

// Without `signals`, every signal is lost.
pub data OutageLine { start: Time, end: Time, signals: LostSignals? = none }
  where end >= start, "ends before it starts"

pub type LostSignals = List<Name> where not it.is_empty(), "needs at least one signal"

// It lasts until the next one starts. Its `max` replaces the limit's.
pub data PhaseLine { name: Name, start: Time, max: Positive? }

// A mistake in a study or an option, in words for the engineer.
pub data Invalid { message: Text }

// Says what's wrong with a file. The reader only knows a phase by its position, so this names it.
pub fn explain(error: json.Error, text: Str) -> Text {
  for index, phase in json.try_decode<PhaseNames>(text)?.phases else [] {
    if error.path.starts_with("phases[{index}].") and phase.name is some(name) {
      return "phase \"{name}\": {error}"
    }
  }

  "{error}"
}

data PhaseNames { phases: List<PhaseName> }
data PhaseName { name: Name? }

PhaseNames is Json
