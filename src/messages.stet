// What goes to standard error beside the report: three kinds of warning, and why a set can't be
// judged.
import printf
import ./comparison { Trial }
import ./doubt { Doubt }
import ./matrix { max_fineness }
import ./model { Model }
import ./outlook { max_cancellation }
import ./study { Study }
import ./timing { seconds_text }
import ./tolerance { Margin }

// Returns a line for each outage and phase that's never flown.
pub fn late_warnings(study: Study) -> List<Text> {
  claim result.size == study.late.size

  study.late.map(late => {
    subject = match late {
      :outage(start) => "an outage starts at {seconds_text(start)} s"
      :phase(name, start) => "phase \"{name}\" starts at {seconds_text(start)} s"
    }

    "{subject}, after the flight's end, so it's ignored"
  })
}

// Says what was beyond the arithmetic, and what to change.
fn cause(study: Study, model: Model, doubt: Doubt) -> Text {
  measurement = "\"{model.sources[doubt.source].label()}\""
  match doubt.cause {
    :too_fine => {
      limit = printf.format_double(max_fineness, 'g', 2).replace("+", "")
      "{measurement} is over {limit} times finer than the errors that it sees. "
        + "Give it a larger sigma, or them smaller ones"
    }
    :too_alike(pair) => {
      limit = printf.format_double(max_cancellation(study.schedule.steps), 'g', 2)
      "{measurement} can't tell \"{model.source_of(pair.first).label()}\" from "
        + "\"{model.source_of(pair.second).label()}\", and such errors are over {limit} times larger "
        + "on their own than together. Give them, or what drives them, smaller sigmas"
    }
  }
}

// Says why the study is refused, if this set's verdict rests on that fix.
pub fn refusal(study: Study, set: Size, doubt: Doubt) -> Text {
  candidate = study.candidates[set]
  "set \"{candidate.name}\" can't be judged from {study.seconds(doubt.step)} s on, since "
    + cause(study, candidate.model, doubt)
}

// Returns a line for each set whose figures can't be trusted.
pub fn trial_warnings(study: Study, trials: [Trial]) -> List<Text> {
  var lines = List<Text>()
  for set, trial in trials {
    doubt = trial.doubt else continue
    lines.push(
      "the figures for \"{trial.name}\" may be wrong from {study.seconds(doubt.step)} s on, since "
        + cause(study, study.candidates[set].model, doubt)
    )
  }

  lines
}

// Returns a line for each row of the outage table that has an unknown length.
pub fn outage_warnings(study: Study, trial: Trial, model: Model, found: [Margin]) -> List<Text> {
  found.filter_map(margin => {
    doubt = try (margin.with_others.doubt() else margin.alone.doubt())
    "the longest outage that \"{trial.name}\" tolerates from {study.seconds(margin.start)} s is "
      + "unknown, since {cause(study, model, doubt)}"
  })
}
