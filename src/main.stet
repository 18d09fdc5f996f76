import cli
import io
import parallel
import system
import ./budget { Budget }
import ./comparison { Comparison, Trial }
import ./filter { Filter, Route }
import ./history
import ./report
import ./study { Invalid, Study }
import ./study_file { Time }
import ./tolerance

// Propagates a navigation filter's uncertainty through a flight, and finds the cheapest sensor set
// that meets a limit. Exits with 0 if some set does, 1 if none does, and 2 for a mistake.
data Options {
  file: cli.FileOrDash,   // the study, in JSON, or - for standard input
  set: Text?,             // give details of this set, in place of the cheapest that passes
  at: Time?,              // split the error among its sources at this time, in place of the worst
  outage_at: List<Time>,  // also find the longest outage that could start then
  csv: Bool,              // print only that set's accuracy at every step, as CSV
} where not csv or (at is none and outage_at.is_empty()), "--csv can't go with --at or --outage-at"

Options is cli.Cli {
  file as "STUDY", set as "--set NAME", at as "--at SECONDS", outage_at as "--outage-at SECONDS"
}

data Outcome { text: Text, has_passing_set: Bool }

fn analyze(plan: Study, options: Options) -> Outcome {
  named = options.set.map(name => find_set(plan, name))
  budget_step = options.at.map(time => plan.step_at(time, "--at"))
  outage_starts = options.outage_at.map(time => plan.step_at(time, "--outage-at"))

  Comparison { trials, shown, filter } = Comparison(plan, named)
  cheapest = comparison.cheapest_passing(trials)
  has_passing_set = cheapest is not none
  if options.csv {
    steps = filter.fly(plan.schedule, plan.outages)
    return Outcome { text: report.history_csv(plan, steps), has_passing_set }
  }

  verdicts = report.verdicts(plan, trials, cheapest)
  Outcome {
    text: "{verdicts}\n{details(plan, trials[shown], filter, budget_step, outage_starts)}",
    has_passing_set,
  }
}

fn details(
  plan: Study,
  trial: Trial,
  filter: Filter,
  budget_step: Size?,
  outage_starts: [Size],
) -> Text {
  step = budget_step else trial.worst.step
  route = Route { filter, schedule: plan.schedule, outages: plan.outages }
  (over_time, (margins, split)) = parallel.both_complete(
    () => history.extremes(route),
    () => parallel.both_complete(
      () => tolerance.margins(route, plan.limit.max, outage_starts),
      () => Budget(route, step),
    ),
  )

  sections = [
    report.margins(plan, trial, margins),
    report.over_time(plan, trial, over_time),
    report.shares(plan, trial, filter.model.sources, split),
  ]

  sections.join("\n")
}

fn find_set(plan: Study, name: Str) -> Size {
  plan.candidates.find_where(candidate => candidate.name == name)
    else fail Invalid { message: "--set: there's no set \"{name}\"" }
}

fn run(options: Options) -> Outcome {
  bytes = io.reader_or_stdin(options.file.path()).read_all() catch e {
    fail Invalid { message: "{e}" }
  }

  text = bytes.utf8() else fail Invalid { message: "the study isn't UTF-8" }
  analyze(study.read(text), options)
}

fn main() -> u8 {
  options = cli.read<Options>("navbudget") catch e { return cli.report(e) }
  outcome = run(options) catch e {
    return io.report(2, "navbudget: {system.unquoted_line(e.message)}")
  }

  io.with_stdout(add => add(outcome.text)) catch e {
    return io.report(3, "navbudget: output was lost: {e}")
  }

  if outcome.has_passing_set { 0 } else { 1 }
}
