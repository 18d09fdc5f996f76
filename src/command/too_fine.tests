// Rule 7: no verdict or outage length rests on a fix that's too fine.
import random
import server/scenarios { CommandResult }
import ../main { run_study }
import ../plain_filter { Case, nudged }
import ../plain_study {
  case_of, random_file, seconds, with_clocks, with_limits_times, with_unknowns,
}
import ../stepwise
import ../study_file { Reading, State, StudyFile }
import ../timeline { Outage }
import ./expected {
  doubtful_figures, late_warnings, plain_cell, plain_refusal, time_text, too_fine, unjudged,
  unknown_outage,
}
import ./printed { cells, csv_rows, table_rows }
import ./studies {
  constant, drawn_file, driving, failing_at_once, outage, phase, reading, sensor, series, small,
  weights, with_max, with_unstable_wind,
}

const range_too_fine = too_fine("receiver: range")

fn refused_from(time: Str) -> CommandResult { unjudged("basic", time, range_too_fine) }

fn both_doubtful_from(time: Str) -> Text {
  doubtful_figures("basic", time, range_too_fine) + doubtful_figures("radar", time, range_too_fine)
}

// The small study's receiver gets these errors, and these measurements after its range.
fn with_receiver(errors: List<State>, measurements: [Reading] = []) -> StudyFile {
  var file = small()
  edit receiver = sensor(edit file, "receiver")
  receiver.errors = errors
  receiver.measurements.extend(measurements)
  file
}

fn range_of(file: StudyFile) -> edit Reading { sensor(edit file, "receiver").measurements[0] }

// The range has two constant errors of this size, which no fix can tell apart.
fn with_unknown_biases(sigma: F64, weight: F64 = 1.0) -> StudyFile {
  var file = with_receiver([constant("clock", sigma), constant("delay", sigma)])
  range_of(edit file).sees = weights([("clock", weight), ("delay", weight), ("position", 1.0)])
  file
}

// The range sees two errors that cancel, since `u` drives both. That grows at this rate.
fn with_common_error(
  sigma: F64,
  random_walk: F64,
  rate: F64,
  measurements: [Reading],
) -> StudyFile {
  errors: List<State> = [
    State { ..driving("u", sigma, [("a", 1.0), ("b", 1.0), ("u", rate)]), random_walk },
    driving("a", 0.0, [("a", -1.0)]),
    driving("b", 0.0, [("b", -1.0)]),
  ]

  var file = with_receiver(errors, measurements)
  range_of(edit file).sees = weights([("position", 1.0), ("a", 1.0), ("b", -1.0)])
  file
}

// The clock's variance is the seconds since its last tick.
fn with_tick(sigma: F64) -> StudyFile {
  clock = State { ..constant("clock", 1.0), random_walk: 1.0 }
  with_receiver([clock], [reading("tick", "beacon", sigma, [("clock", 1.0)])])
}

// It sees nothing.
fn idle() -> Reading { reading("idle", "beacon", 1.0, []) }

fn reset(signal: Str) -> Reading { reading("reset", signal, 1.0, [("u", 1.0)]) }

test "a fix that's lost beside huge errors gets the study refused" with scenarios {
  modest = run_study(with_unknown_biases(1e6))
  expect cells(modest.stdout, "radar") == ["950.00", "8.1238", "70", "passes"]
  expect modest.stderr == ""

  for options in ["", "--csv", "--set radar --at 5 --outage-at 9"] {
    expect run_study(with_unknown_biases(1e12), options) == refused_from("0")
  }
}

test "a large weight makes a fix too fine for modest errors" with scenarios {
  file = with_unknown_biases(1000.0, each(3e8, -3e8))
  expect run_study(file, "--csv --set radar") == refused_from("0")
}

test "a small weight keeps a fix from being too fine for huge errors" with scenarios {
  result = run_study(with_unknown_biases(1e12, each(1e-6, -1e-6)))
  expect result.exit_code == 0 and result.stderr == ""
  expect cells(result.stdout, "radar") == ["950.00", "8.1238", "70", "passes"]
}

test "a weight of 0 on an error that's too large to square hides no fix" with scenarios {
  // After a step, x is about 1e159.
  var file = with_receiver([
    driving("u", 1e50, [("v", 1e50)]),
    driving("v", 0.0, [("w", 1e50)]),
    driving("w", 0.0, [("x", 1e10)]),
    constant("x", 0.0),
    constant("clock", 1e12),
    constant("delay", 1e12),
  ])

  range_of(edit file).sees =
    weights([("x", 0.0), ("clock", 1.0), ("delay", 1.0), ("position", 1.0)])
  file.fixes[0].start = 1
  expect run_study(file) == refused_from("1")
}

test "a set keeps its verdict only if it broke the limit by the too fine fix" with scenarios {
  // The position starts at 3 m.
  at_once = run_study(with_max(with_unknown_biases(1e12), 2.9))
  expect at_once.exit_code == 1 and at_once.stdout.count("fails at 0 s") == 2
  expect at_once.stderr == both_doubtful_from("0")

  expect run_study(with_max(with_unknown_biases(1e12), 3.1)) == refused_from("0")
}

test "a too fine fix gets the study refused unless a step before it broke its own limit"
    with scenarios {
  // The position starts at 3 m.
  var file = with_unknown_biases(1e12)
  file.fixes[0].start = 2
  file.phases = [phase("taxi", 0), phase("climb", 2, max: 3.0)]
  in_time = run_study(file)
  expect in_time.exit_code == 1 and in_time.stdout.count("fails at 2 s in climb\n") == 2
  expect in_time.stderr == both_doubtful_from("2")

  file.phases[1].start = 3
  expect run_study(file) == refused_from("2")

  file.phases = [phase("taxi", 0, max: 9.0), phase("climb", 3)]
  expect run_study(with_max(file, 1.0)) == refused_from("2")
}

test "a failing set's runaway errors only get a warning" with scenarios {
  // The wind grows about e-fold each second, so the outage multiplies it by 1e13.
  result = run_study(with_unstable_wind(1.0))
  expect result.exit_code == 0 and result.stderr == doubtful_figures("basic", "70", range_too_fine)
  expect cells(result.stdout, "basic") == ["150.00", "8.2488e+13", "70", "fails", "at", "4", "s"]
  expect cells(result.stdout, "radar") == ["950.00", "7.2606", "70", "passes"]
}

// An unknown constant that's far larger than all else does the same harm, whatever its size.
test "huge errors give the accuracy that large ones do, or a warning" (seed: u64) with scenarios {
  var rng = random.new(seed)
  steps = 1 + rng.below(60)
  file = random_file(edit rng, steps)
  set = file.sets[rng.below(3)]
  exponent = rng.between(7, if rng.chance(0.7) { 13 } else { 50 })
  huge = failing_at_once(with_unknowns(file, F64.from_decimal(1, exponent), seed))
  result = run_study(huge, "--csv --set {set.name}")
  if exponent > 8 and result.stderr.contains("for \"{set.name}\" may be wrong") { return }

  expect exponent > 8 or result.stderr == late_warnings(file)
  rows = csv_rows(result.stdout)
  for step, expected in stepwise.history(case_of(with_unknowns(file, 1e6, seed), set)) {
    row = rows[step]
    expect row[1].is_near(expected.before, 1e-5 * expected.before)
    expect row[2].is_near(expected.after, 1e-5 * expected.after)
  }
}

test "huge errors give the verdicts that large ones do, or a refusal" (seed: u64) with scenarios {
  var rng = random.new(seed)
  steps = 1 + rng.below(120)
  var file = random_file(edit rng, steps)
  histories = file.sets.map(set => stepwise.history(case_of(with_unknowns(file, 1e6, seed), set)))
  file.limit.max = histories[rng.below(3)][rng.below(steps)].before
    * if rng.chance(0.5) { 1.01 } else { 0.99 }
  exponent = rng.between(7, if rng.chance(0.7) { 13 } else { 50 })
  huge = with_unknowns(file, F64.from_decimal(1, exponent), seed)
  result = run_study(huge)
  if plain_refusal(huge) is some(refusal) {
    expect result == refusal
    return
  }

  passing = histories.map(history => history.all(step => step.before <= file.limit.max))
  expect result.exit_code == if passing.has(true) { 0 } else { 1 }
  expect file.sets.map(set => cells(result.stdout, set.name).last() == "passes") == passing
}

test "a leap doesn't hide a fix that's too fine while errors swell and die away" with scenarios {
  var file = with_common_error(sigma: 3e11, random_walk: 0.0, rate: -1.0, measurements: [idle()])
  file.duration = 1000
  file.outages = []
  expect run_study(file, each("", "--csv")) == refused_from("1")
}

test "a leap doesn't hide a fix that's too fine in the middle of every round" with scenarios {
  var file = with_common_error(sigma: 1.0, random_walk: 1.0, rate: 1.0, measurements: [
    reset("reset"),
    idle(),
  ])
  range_of(edit file).signal = "ranging"
  file.fixes = [series("ranging", 0, 30), series("reset", 1, 30), series("beacon", 2, 1)]
  file.duration = 1000
  file.outages = []
  expect run_study(with_max(file, 1e5)) == refused_from("30")
}

test "an outage's length is unknown if a fix after it is too fine" with scenarios {
  result = run_study(with_tick(6e-10), "--outage-at 90")
  expect result.exit_code == 0
    and result.stderr == unknown_outage("radar", "40", too_fine("receiver: tick"))
  expect result.stdout.contains("""
    from (s)  listed (s)  with the others (s)       alone (s)
          40          30              unknown         unknown
          90           -       rest of flight  rest of flight
    """)
}

test "an outage's length is known if a fix is only too fine once the flight has failed"
    with scenarios {
  // The tick is too fine after 49 s of outage, just as the position breaks the limit.
  result = run_study(with_tick(7.05e-10))
  expect result.stderr == ""
  expect result.stdout.contains("\n      40          30                   48         48\n")
}

test "a lost fix doesn't cut an outage's length short" with scenarios {
  // Radar really tolerates 50 s, but the fix that ends any outage of over 20 s is lost.
  var file =
    with_common_error(sigma: 1.0, random_walk: 1.0, rate: 0.5, measurements: [reset("beacon")])
  file.fixes = [series("beacon", 0, 30)]
  file.outages = [outage(40, 50)]
  result = run_study(with_max(file, 10.5))
  expect result.stdout.contains("\n      40          10              unknown    unknown\n")
  expect result.stderr == unknown_outage("radar", "40", range_too_fine)
}

test "a lost fix doesn't make a set fail anyway" with scenarios {
  // Radar would pass without the outage, by the fixes that it blocks, but they'd be lost.
  sight = reading("sight", "stars", 1.0, [("position", 1.0), ("a", 1.0), ("b", 1.0)])
  var file = with_receiver([constant("a", 1e12), constant("b", 1e12)], [sight])
  file.fixes = [series("beacon", 0, 1, end: 39), series("stars", 40, 1, end: 69)]
  result = run_study(file)
  expect result.stdout.contains("\n      40          30              unknown    unknown\n")
  expect result.exit_code == 1
    and result.stderr == unknown_outage("radar", "40", too_fine("receiver: sight"))
}

test "a drawn outage is unknown just if its length rests on a too fine fix" (
  seed: u64,
  has_phases: Bool,
) with scenarios {
  var rng = random.new(seed)
  steps = 10 + rng.below(20)
  gap = 1 + rng.below(12)
  var file = with_clocks(drawn_file(edit rng, steps, has_phases), edit rng, gap)
  file.sets.truncate(1)
  start = rng.below(steps)
  tried = Outage { start, end: start + rng.below(15) }
  peak = stepwise.largest_share(Case { ..case_of(file, file.sets[0]), outages: [tried] })
  file = with_limits_times(file, nudged(edit rng, peak, chance_above: 0.8))
  case = case_of(file, file.sets[0])
  result = run_study(file, "--outage-at {seconds(start)}")
  if plain_refusal(file) is some(refusal) {
    expect result == refusal
    return
  }

  rows = table_rows(result.stdout, "tolerates")
  time = time_text(start)
  with_others = plain_cell(case, start)
  alone = plain_cell(Case { ..case, outages: [] }, start)
  expect rows.has("{time} - {with_others} {alone}")
  expect result.stderr.count("is unknown") == rows.count(row => row.contains("unknown"))
}
