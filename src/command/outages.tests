// Rule 6: a set passes with each outage that it's said to tolerate.
import random
import server/scenarios
import ../main { run_main, run_study }
import ../plain_filter { Case, nudged }
import ../plain_study { case_of, with_clocks, with_limits_times, with_lost_signals }
import ../stepwise
import ../study_file { FixLine, Limit, StudyFile }
import ../timeline { Outage }
import ./expected { plain_cell, plain_refusal, time_text, whole_report }
import ./printed { table_lines }
import ./studies { drawn_file, outage, phase, series, small, with_camera, with_max }

test "each outage gets its longest length" with scenarios {
  // (9² - 5.842) / 1.5625 is 48.1. An outage from 10 s can't run into the listed one.
  expect run_main("small.json --outage-at 90 --outage-at 10").stdout.contains("""
    Longest outage that radar tolerates
    from (s)  listed (s)  with the others (s)       alone (s)
          10           -                   29              48
          40          30                   48              48
          90           -       rest of flight  rest of flight
    """)

  no_outages = run_study(StudyFile { ..small(), outages: [] }, "--set radar")
  expect no_outages.stdout.contains("\n      50           -                   48         48\n")
}

test "an outage's length goes by uneven fixes, in the study's own steps and units" with scenarios {
  single = FixLine { signal: "beacon", start: 5, period: none, end: none }
  file = StudyFile {
    ..small(),
    step: 0.5,
    duration: 10,
    limit: Limit { states: ["position"], sigmas: 2.0, max: 8.3, unit: "ft" },
    fixes: [series("beacon", 0.5, 1.5, end: 6.5), single, FixLine { ..single, start: 9 }],
    outages: [outage(2, 3.5)],
  }

  result = run_study(file, "--set basic --at 9.5 --outage-at 7")
  expect result.exit_code == 0 and result.stdout == whole_report("uneven_fixes")
}

test "an outage of no length asks how long its signals could be lost" with scenarios {
  file = with_max(with_camera([outage(31, 31, ["beacon"])]), 6.0)
  result = run_study(file, "--set sighted --at 50")
  expect result.exit_code == 0 and result.stderr == ""
  expect result.stdout == whole_report("outage_of_no_length")
}

test "an outage of one signal is cut short by the approach that follows" with scenarios {
  var file = with_camera([outage(40, 70, ["beacon"])])
  file.phases = [phase("cruise", 0), phase("approach", 80, max: 3.5)]
  result = run_study(file)
  expect result.exit_code == 0 and result.stderr == ""
  expect result.stdout == whole_report("one_signal_before_approach")
}

test "an outage of one signal is cut short by one of another that overlaps it" with scenarios {
  file = with_camera([outage(30, 60, ["beacon"]), outage(50, 58, ["landmark"])])
  result = run_study(file, "--set sighted")
  expect result.exit_code == 0 and result.stdout == whole_report("overlapping_outages")
}

test "with signals, a drawn study's table of outages is what single steps give" (
  seed: u64,
  has_phases: Bool,
  has_clocks: Bool,
) with scenarios {
  var rng = random.new(seed)
  steps = 8 + rng.below(16)
  var file = drawn_file(edit rng, steps, has_phases)
  file = with_lost_signals(edit rng, file)
  gap = 1 + rng.below(12)
  if has_clocks { file = with_clocks(file, edit rng, gap) }
  file.sets.truncate(1)

  // The limits are near what the set needs if one of its outages is a little longer.
  var longer = case_of(file, file.sets[0])
  longer.outages[rng.below(file.outages.size)].end += rng.below(8)
  file =
    with_limits_times(file, nudged(edit rng, stepwise.largest_share(longer), chance_above: 0.8))
  case = case_of(file, file.sets[0])
  result = run_study(file)
  if plain_refusal(file) is some(refusal) {
    expect result == refusal
    return
  }

  has_column = file.outages.any(line => line.start <= file.duration and line.signals is not none)
  var expected = List<(Size, Text)>()
  for index, listed in case.outages {
    Outage { start, end, signals } = listed
    if start >= steps { continue }
    var others = copy case.outages
    _ = others.remove(index)
    var row: List<Text> = [
      time_text(start),
      time_text(end - start),
      plain_cell(Case { ..case, outages: others }, start, signals),
      plain_cell(Case { ..case, outages: [] }, start, signals),
    ]

    if has_column {
      row.push(file.outages[index].signals.map(names => names.join(", ")) else "(all)")
    }

    expected.push((start, row.join(" ")))
  }

  rows = table_lines(result.stdout, "tolerates")
  expect rows[0].ends_with("signals") == has_column
  expect rows[1..] == expected.sorted_by(each => each.0).map(each => each.1)
}
