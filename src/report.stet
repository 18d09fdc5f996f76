// The sections of the report, as text.
import math
import printf
import unicode { Align, format_table }
import ./budget { Budget }
import ./comparison { Trial }
import ./filter { Accuracy }
import ./history { Row }
import ./legs { Leg }
import ./model { Source }
import ./study { Study }
import ./timeline { Signals }
import ./tolerance { Margin, Tolerance }

const bar_width = 30

fn number(value: F64) -> Text {
  if value.is_finite() { printf.format_double(value, 'g', 5) } else { "overflow" }
}

fn bar(value: F64, full: F64) -> Text {
  share = if value >= full { 1.0 } else { value / full }
  "#".repeat((share * F64(bar_width)).round().to_int_clamped(0, bar_width))
}

pub fn verdicts(study: Study, trials: [Trial], cheapest: Size?) -> Text {
  claim match cheapest {
    some(index) => trials.get(index) is some(chosen)
      and result.ends_with("\nCheapest set that meets the limit: {chosen.name}\n")
    none => result.ends_with("\nNo listed set meets the limit.\n")
  }

  // A set's row says that it passes exactly when it has no breach.
  claim before format_table(rows) {
    rows.size == trials.size + 1 and every index, trial in trials {
      rows[index + 1].first() == trial.name
        and (rows[index + 1].last() == "passes") == (trial.breach is none)
    }
  }

  limit = study.limit
  var headings: List<Text> = ["set", "cost", "worst ({limit.unit})", "at (s)", "verdict"]
  var alignments: List<Align> = [:left, :right, :right, :right]
  if study.has_phases() {
    headings.insert(limit_column, "limit ({limit.unit})")
    alignments.insert(limit_column, :right)
  }

  var rows: List<List<Text>> = [headings]
  for trial in trials { rows.push(verdict_row(study, trial)) }

  choice = match cheapest {
    some(index) => "Cheapest set that meets the limit: {trials[index].name}"
    none => "No listed set meets the limit."
  }

  "Limit: {limit.max} {limit.unit} ({limit.sigmas} sigma of {limit.states.join(", ")})\n"
    + format_table(rows, alignments)
    + "\n{choice}\n"
}

// Only a study with phases has this column.
const limit_column = 3

fn verdict_row(study: Study, trial: Trial) -> List<Text> {
  Trial { name, cost, breach, worst, .. } = trial
  var row: List<Text> = [name, cost.text(), number(worst.error), study.seconds(worst.step)]
  var verdict = verdict_text(study, breach)
  if study.has_phases() {
    row.insert(limit_column, number(study.schedule.phase_at(worst.step).limit))
    if breach is some(step) {
      verdict.add(" in {study.phase_names[study.schedule.phase_index(step)]}")
    }
  }

  row + [verdict]
}

fn verdict_text(study: Study, breach: Size?) -> Text {
  if breach is some(step) { "fails at {study.seconds(step)} s" } else { "passes" }
}

pub fn phases(study: Study, trial: Trial, legs: [Leg]) -> Text {
  unit = study.limit.unit
  var rows: List<List<Text>> = [
    ["phase", "from (s)", "limit ({unit})", "worst ({unit})", "at (s)", "verdict"],
  ]

  for index, phase in study.schedule.phases {
    Leg { breach, worst } = legs[index]
    rows.push([
      study.phase_names[index],
      study.seconds(phase.start),
      number(phase.limit),
      number(worst.error),
      study.seconds(worst.step),
      verdict_text(study, breach),
    ])
  }

  "Phases of {trial.name}\n" + format_table(rows, [:left, :right, :right, :right, :right])
}

pub fn over_time(study: Study, trial: Trial, legs: [Leg], history: [Row], marked: [Bool]) -> Text {
  limit = study.limit
  var full: F64 = limit.max
  for leg in legs { full = max(full, leg.worst.error) }
  var rows: List<List<Text>> = [["up to (s)", "best ({limit.unit})", "worst ({limit.unit})"]]
  for index, row in history {
    Row { last_step, best, worst, .. } = row
    warning = if marked[index] { " over the limit" } else { "" }
    rows.push([study.seconds(last_step), number(best), number(worst), bar(worst, full) + warning])
  }

  "Accuracy of {trial.name} over time\n" + format_table(rows, [:right, :right, :right])
}

pub fn history_csv(study: Study, steps: [Accuracy]) -> Text {
  var csv = "seconds,before_fixes,after_fixes{if study.has_phases() { ",limit" } else { "" }}\n"
  for phase in study.schedule.phases {
    limit = if study.has_phases() { ",{phase.limit}" } else { "" }
    for step in phase.start..phase.end {
      csv.add("{study.seconds(step)},{steps[step].before},{steps[step].after}{limit}\n")
    }
  }

  csv
}

// Contributions have to add up to within this share of the whole variance, or they aren't shown.
const max_mismatch = 1e-4

// Lists the sensors, and then the single sources, with the largest share of the variance first.
pub fn shares(study: Study, trial: Trial, sources: [Source], split: Budget) -> Text {
  Budget { step, whole, variances } = split
  unit = study.limit.unit
  title = "Error budget of {trial.name} at {study.seconds(step)} s, before any fix"
  total = math.sum(variances)
  if not (whole.is_finite() and total.is_finite()) { return "{title}: overflow\n" }
  if total == 0.0 { return "{title}: no error\n" }
  if not total.is_near(whole * whole, max_mismatch * whole * whole) {
    return "{title}: {number(whole)} {unit}, which rounding has blurred too much to split\n"
  }

  var by_sensor = Map<Text, F64>(), by_source = List<Share>()
  for index, source in sources {
    by_sensor.get_or_insert(source.owner(), 0.0) += variances[index]
    by_source.push(Share { label: source.label(), variance: variances[index] })
  }

  sensors = by_sensor.map((label, variance) => Share { label, variance })
  "{title}: {number(whole)} {unit}\n"
    + share_table("sensor", sensors, total, unit)
    + "\n"
    + share_table("source", by_source, total, unit)
}

type Share { label: Text, variance: F64 }

fn share_table(heading: Str, parts: [Share], total: F64, unit: Str) -> Text {
  var rows: List<List<Text>> = [[heading, "error ({unit})", "share"]]
  for share in parts.sorted_by(each => -each.variance) {
    percent = (share.variance / total * 100.0).to_fixed(1)
    rows.push([
      share.label,
      number(share.variance.sqrt()),
      "{percent}%",
      bar(share.variance, total),
    ])
  }

  format_table(rows, [:left, :right, :right])
}

pub fn margins(study: Study, trial: Trial, found: [Margin]) -> Text {
  var rows: List<List<Text>> = [["from (s)", "listed (s)", "with the others (s)", "alone (s)"]]
  for margin in found {
    rows.push([
      study.seconds(margin.start),
      margin.listed_length.map(length => study.seconds(length)) else "-",
      tolerance_text(study, margin.with_others),
      tolerance_text(study, margin.alone),
    ])
  }

  if found.any(margin => margin.signals is not :all) {
    rows[0].push("signals")
    for index, margin in found { rows[index + 1].push(signals_text(study, margin.signals)) }
  }

  "Longest outage that {trial.name} tolerates\n"
    + format_table(rows, [:right, :right, :right, :right])
}

fn signals_text(study: Study, signals: Signals) -> Text {
  match signals {
    :all => "(all)"
    :only(lost) => lost.map(signal => study.signal_names[signal]).join(", ")
  }
}

fn tolerance_text(study: Study, tolerance: Tolerance) -> Text {
  match tolerance {
    :fails_anyway => "fails anyway"
    :steps(length) => study.seconds(length)
    :rest_of_flight => "rest of flight"
    :unknown(_) => "unknown"
  }
}
