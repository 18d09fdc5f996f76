// The accuracy over time: the CSV, and rule 11, that a set's rows never contradict its verdict.
import random
import server/scenarios
import ../main { run_main, run_study }
import ../plain_filter { random_starts }
import ../plain_study { case_of, with_lost_signals }
import ../stepwise { is_close }
import ../study_file { Limit, Seconds, StudyFile }
import ./printed { cells, csv_rows, number_in, table_rows }
import ./studies { constant, drawn_file, leveling, phase, set_of, with_max }

test "the CSV has every step" with scenarios {
  lines = run_main("small.json --csv --set basic").stdout.lines().map(line => "{line}")
  expect lines.size == 102
  expect lines[0] == "seconds,before_fixes,after_fixes"
  expect lines[1].starts_with("0,3,2.4")
  expect lines[71].starts_with("70,12.59")
}

test "with phases, the CSV has each step's limit" with scenarios {
  file = StudyFile {
    step: 1,
    duration: 4,
    limit: Limit { states: ["position"], max: 9.0 },
    states: [constant("position", 3.0)],
    sensors: [],
    sets: [set_of("none", [])],
    phases: [phase("align", 0, max: 100.0), phase("cruise", 1), phase("approach", 3, max: 2.5)],
  }

  result = run_study(file, "--csv")
  expect result.exit_code == 1
  expect result.stdout
    == "seconds,before_fixes,after_fixes,limit\n0,3,3,100\n1,3,3,9\n2,3,3,9\n3,3,3,2.5\n4,3,3,2.5\n"
}

test "a drawn study's CSV is what a plain reading of it gives" (
  seed: u64,
  has_phases: Bool,
  has_signals: Bool,
) with scenarios {
  var rng = random.new(seed)
  steps = 1 + rng.below(60)
  var file = drawn_file(edit rng, steps, has_phases)
  if has_signals { file = with_lost_signals(edit rng, file) }
  set = file.sets[rng.below(3)]
  case = case_of(file, set)
  printed = run_study(file, "--csv --set {set.name}").stdout
  rows = csv_rows(printed)
  expect rows.size == steps
  for step, expected in stepwise.history(case) {
    row = rows[step]
    expect row.get(3) == if has_phases { case.phase_at(step).limit } else { none }
    expect is_close(row[0], 0.05 * F64(step))
    expect is_close(row[1], expected.before) and is_close(row[2], expected.after)
  }
}

test "a set that passes just at its limit has no row over it" with scenarios {
  printed = run_study(leveling()).stdout
  expect cells(printed, "A").last() == "passes" and not printed.contains("over the limit")
}

// Returns the time in a row that says "fails at".
fn failure_in(row: Str) -> F64? { number_in((try row.cut_text("fails at ").1).cut(' ').0) }

// Returns the index of the row that covers this time.
fn row_at(rows: [Text], time: F64) -> Size { rows.count(row => number_in(row.cut(' ').0) < time) }

test "the rows and the phases agree with the verdict, even if rounding decides it" with scenarios {
  var rng = random.new(u64(each(0..200)))
  has_phases = each(false, true)
  sigma = F64(1 + rng.below(90)) / 10.0
  var file = with_max(leveling(), F64.from_bits(sigma.bits() + u64(rng.below(2))))
  file.states[0].sigma = sigma
  file.states[0].correlation_time = F64(1 + rng.below(20))
  file.outages[0].end = Seconds(200 + rng.below(400))
  if has_phases {
    file.phases = random_starts(edit rng, 600).map(at => phase("x", Seconds(at)))
  }

  printed = run_study(file).stdout
  failure = failure_in(cells(printed, "A").join(" "))
  rows = table_rows(printed, "over time")
  expect rows.find_where(row => row.ends_with("over the limit"))
    == failure.map(time => row_at(rows, time))
  if not has_phases { return }

  failures = table_rows(printed, "Phases of A").filter_map(row => failure_in(row))
  expect failures.first() == failure
  for time in failures { expect rows[row_at(rows, time)].ends_with("over the limit") }
}
