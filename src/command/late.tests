// Rule 10: an outage or a phase that starts after the flight's end gets a warning.
import random
import server/scenarios { CommandResult }
import ../main { run_study }
import ../plain_study { seconds }
import ../study_file { Limit, StudyFile }
import ./expected { late_outage, late_phase, late_warnings, whole_report }
import ./printed { table_rows }
import ./studies {
  aircraft, approach_bytes, constant, decoded, drawn_file, outage, phase, set_of, small,
  with_camera, with_max,
}

fn short_flight() -> StudyFile { StudyFile { ..small(), duration: 40 } }

test "an outage that starts after the flight's end gets a warning" with scenarios {
  result = run_study(StudyFile { ..short_flight(), outages: [outage(10, 14), outage(250, 380)] })
  expect result.exit_code == 0 and result.stderr == late_outage("250")
  expect result.stdout == whole_report("late_outage")
}

test "a late phase gets a warning, and an outage that only ends late doesn't" with scenarios {
  var file = short_flight()
  file.outages = [outage(24, 400)]
  file.phases = [phase("cruise", 0), phase("landing", 41, max: 4.0)]
  result = run_study(file, "--set radar")
  expect result.exit_code == 0 and result.stderr == late_phase("landing", "41")
  expect result.stdout == whole_report("late_phase")
}

test "a late outage of no length gets a warning, even if no set passes" with scenarios {
  var file = with_max(short_flight(), 6.0)
  file.outages = [outage(5, 400), outage(41, 41, ["beacon"])]
  result = run_study(file)
  expect result.exit_code == 1 and result.stderr == late_outage("41")
  expect result.stdout == whole_report("late_outage_of_no_length")
}

test "an outage that's one step late gets a warning beside the CSV" with scenarios {
  file = StudyFile {
    step: 0.25,
    duration: 1,
    limit: Limit { states: ["north", "east"], sigmas: 2.0, max: 11.0 },
    states: [constant("north", 3.0), constant("east", 4.0)],
    sensors: [],
    sets: [set_of("bare", [])],
    outages: [outage(1.25, 2)],
  }

  expect run_study(file, "--csv") == CommandResult {
    exit_code: 0,
    stdout: "seconds,before_fixes,after_fixes\n0,10,10\n0.25,10,10\n0.5,10,10\n0.75,10,10\n1,10,10\n",
    stderr: late_outage("1.25"),
  }
}

test "a late outage adds no column of signals" with scenarios {
  result = run_study(with_camera([outage(40, 70), outage(200, 230, ["beacon"])]))
  expect result.exit_code == 0 and result.stderr == late_outage("200")
  expect result.stdout == whole_report("late_outage_of_one_signal")
}

test "a late outage doesn't change the one that's tried halfway through" with scenarios {
  expect run_study(with_camera([outage(101, 130, ["beacon"])]))
    == CommandResult { ..run_study(with_camera([])), stderr: late_outage("101") }
}

test "one extra 0 in an example gets a warning" with scenarios {
  var level = aircraft()
  level.outages[1] = outage(24000, 27000)
  expect run_study(level).stderr == late_outage("24000")

  var approach = decoded(approach_bytes)
  approach.phases[3].start = 33000
  expect run_study(approach).stderr == late_phase("approach", "33000")
}

test "each outage and each phase has a row or else a warning, whatever the options" (seed: u64)
    with scenarios {
  var rng = random.new(seed)
  steps = 1 + rng.below(6)
  var file = drawn_file(edit rng, steps, true)
  for _ in 0..rng.below(5) {
    start = rng.below(steps + 2)
    file.outages.push(outage(seconds(start), seconds(start + rng.below(3))))
  }

  result = run_study(file, "--set set0 --outage-at 0")
  listed_rows = table_rows(result.stdout, "set0 tolerates").size - 1
  expect listed_rows + result.stderr.count("an outage starts") == file.outages.size
  phase_rows = table_rows(result.stdout, "Phases of set0").size
  expect phase_rows + result.stderr.count("phase \"") == file.phases.size

  for options in ["", "--csv", "--set set1 --at 0"] {
    expect run_study(file, options).stderr == late_warnings(file)
  }
}
