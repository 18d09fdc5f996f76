import cli
import io
import parallel
import system
import ./budget { Budget }
import ./comparison { Comparison, Trial, are_trials_of, cheapest_passing, is_filter_of }
import ./filter { Filter, Flight, Route }
import ./history
import ./legs { Leg, are_legs_of }
import ./matrix { Root, Table }
import ./messages
import ./report
import ./sprint { Course }
import ./study { Study }
import ./study_file { Invalid, Time }
import ./tolerance

// No single measurement is applied by any way that the claims about fixes don't cover.
claim never uses Root.observe except [Flight.take_fixes]
claim never uses Table.observe except [Course.take_fixes]

// Propagates a navigation filter's uncertainty through a flight, and finds the cheapest sensor set
// that meets a limit. Exits with 0 if some set does, 1 if none does, and 2 for a mistake.
data Options {
  file: cli.FileOrDash,   // the study, in JSON, or - for standard input
  set: Text?,             // give details of this set, in place of the cheapest that passes
  at: Time?,              // split the error among its sources at this time, in place of the worst
  outage_at: List<Time>,  // also find the longest outage that could start then
  csv: Bool,              // print only that set's accuracy at every step, as CSV
} where not csv or (at is none and outage_at.is_empty()), "--csv can't go with --at or --outage-at"

Options is cli.Cli {
  file as "STUDY", set as "--set NAME", at as "--at SECONDS", outage_at as "--outage-at SECONDS"
}

data Outcome { text: Text, warnings: List<Text>, has_passing_set: Bool }

// It's the set that `--set` names, or else the cheapest that passes, if any does.
spec fn is_shown(set: Int, trials: [Trial], options: Options) -> Bool {
  trial = trials.get(set) else return false
  if options.set is some(name) {
    trial.name == name
  } else {
    (cheapest_passing(trials) else set) == set
  }
}

fn analyze(plan: Study, options: Options) -> Outcome {
  // The outcome and the top of the report come from this study's verdicts.
  claim if succeeds {
    any Comparison.new returned compared {
      trials = compared.trials
      are_trials_of(trials, plan)
        and (every trial in trials { trial.is_sound() })
        and result.has_passing_set == trials.any(trial => trial.breach is none)
        and (options.csv
          or result.text.starts_with(report.verdicts(plan, trials, cheapest_passing(trials))))
    }
  }

  // The details and the CSV have the name and the filter of the set that's to be shown.
  claim before details(of, trial, filter) {
    any Comparison.new returned compared {
      is_shown(compared.shown, compared.trials, options)
        and identical(of, plan)
        and trial.is_of(plan, compared.shown)
        and is_filter_of(filter, plan, compared.shown)
    }
  }

  claim before Filter.fly(filter, schedule, outages) {
    any Comparison.new returned compared {
      is_shown(compared.shown, compared.trials, options)
        and is_filter_of(filter, plan, compared.shown)
        and identical(schedule, plan.schedule)
        and outages == plan.outages
    }
  }

  named = options.set.map(name => find_set(plan, name))
  budget_step = options.at.map(time => plan.step_at(time, "--at"))
  outage_starts = options.outage_at.map(time => plan.step_at(time, "--outage-at"))

  Comparison { trials, shown, filter } = Comparison(plan, named)
  for set, trial in trials {
    if trial.doubt is some(doubt) and doubt.spoils(trial.breach) {
      fail Invalid { message: messages.refusal(plan, set, doubt) }
    }
  }

  cheapest = cheapest_passing(trials)
  has_passing_set = cheapest is not none
  warnings = messages.trial_warnings(plan, trials)
  if options.csv {
    steps = filter.fly(plan.schedule, plan.outages)
    return Outcome { text: report.history_csv(plan, steps), warnings, has_passing_set }
  }

  verdicts = report.verdicts(plan, trials, cheapest)
  rest = details(plan, trials[shown], filter, budget_step, outage_starts)
  Outcome { text: "{verdicts}\n{rest.text}", warnings: warnings + rest.warnings, has_passing_set }
}

type Details { text: Text, warnings: List<Text> }

fn details(
  plan: Study,
  trial: Trial,
  filter: Filter,
  budget_step: Size?,
  outage_starts: [Size],
) -> Details {
  proved require filter.is_for(plan.schedule)

  claim before report.margins(_, _, found) {
    every margin in found {
      margin.holds(Route { filter, schedule: plan.schedule, outages: plan.outages })
    }
  }

  claim before report.phases(_, _, found) {
    are_legs_of(found, Route { filter, schedule: plan.schedule, outages: plan.outages })
  }

  claim before report.over_time(_, _, _, found, marks) {
    history.show_verdict(found, marks, trial.breach)
  }

  step = budget_step else trial.worst.step
  route = Route { filter, schedule: plan.schedule, outages: plan.outages }
  ((rows, by_phase), (margins, split)) = parallel.both_complete(
    () => if plan.has_phases() {
      parallel.both_complete(() => history.rows_of(route), () => legs.of_route(route, trial.worst))
    } else {
      // Without phases the whole flight is one leg, which the trial has judged already. The marks
      // and the bars still go by it.
      (history.rows_of(route), [Leg { breach: trial.breach, worst: trial.worst }])
    },
    () => parallel.both_complete(
      () => tolerance.margins(route, outage_starts),
      () => Budget(route, step),
    ),
  )

  marked = history.marks(rows, trial.breach, plan.schedule.phases, by_phase)
  var sections: List<Text> = [
    report.margins(plan, trial, margins),
    report.over_time(plan, trial, by_phase, rows, marked),
    report.shares(plan, trial, filter.model.sources, split),
  ]

  if plan.has_phases() { sections.insert(0, report.phases(plan, trial, by_phase)) }
  warnings = messages.outage_warnings(plan, trial, filter.model, margins)
  Details { text: sections.join("\n"), warnings }
}

fn find_set(plan: Study, name: Str) -> Size {
  plan.candidates.find_where(candidate => candidate.name == name)
    else fail Invalid { message: "--set: there's no set \"{name}\"" }
}

fn run(options: Options) -> Outcome {
  bytes = io.reader_or_stdin(options.file.path()).read_all() catch e {
    fail Invalid { message: "{e}" }
  }

  text = bytes.utf8() else fail Invalid { message: "the study isn't UTF-8" }
  plan = study.read(text)

  // These come first, so that they're given even if the rest is refused or its output is lost.
  warn(messages.late_warnings(plan))
  analyze(plan, options)
}

fn warn(warnings: [Text]) {
  for warning in warnings {
    Log.line("navbudget: warning: {system.unquoted_line(warning)}")
  }
}

fn main() -> u8 {
  // It only exits with 0 or 1 once the outcome is printed, and that says which.
  claim if result <= 1 {
    any analyze returned outcome {
      (result == 0) == outcome.has_passing_set and io.printed() == outcome.text.bytes
    }
  }

  options = cli.read<Options>("navbudget") catch e { return cli.report(e) }
  outcome = run(options) catch e {
    return io.report(2, "navbudget: {system.unquoted_line(e.message)}")
  }

  io.with_stdout(add => add(outcome.text)) catch e {
    return io.report(3, "navbudget: output was lost: {e}")
  }

  warn(outcome.warnings)
  if outcome.has_passing_set { 0 } else { 1 }
}
