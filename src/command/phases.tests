// Rule 9: every step drifts and is judged as its own phase says.
import json
import random
import server/scenarios { CommandResult }
import ../budget { Budget }
import ../comparison { Comparison, Trial }
import ../filter { Route }
import ../main { run_main, run_study }
import ../plain_study { seconds }
import ../stepwise { is_close }
import ../study
import ../study_file { PhaseLine, StudyFile, Time }
import ../tolerance
import ./expected { late_phase, refused, whole_report }
import ./printed { cells }
import ./studies {
  aircraft_bytes, approach_bytes, borderline_file, constant, driving, edited, phase, sensor, small,
  small_text, weights, with_max,
}

test "an empty list of phases changes no output" with scenarios {
  options = each("-", "- --csv")
  empty = edited(small_text, `"sets"`, `"phases": [], "sets"`)
  expect run_main(options, empty) == run_main(options, small_text)
}

test "if no set passes, the one with the smallest share of a limit is shown" with scenarios {
  var file = small()
  file.duration = 90
  file.phases = [
    phase("cruise", 0, max: 12.0),
    phase("approach", 74, max: 2.6),
    phase("rollout", 83, max: 2.4),
  ]

  sensor(edit file, "doppler").noises[0].density = 1.5
  result = run_study(file)
  expect result.exit_code == 1 and result.stdout == whole_report("smallest_share")
}

test "an outage in cruise is cut short by the approach that follows" with scenarios {
  var file = small()
  file.duration = 90
  file.phases = [
    phase("cruise", 0, max: 15.0),
    phase("descent", 72),
    phase("approach", 80, max: 2.5),
  ]
  result = run_study(file, "--outage-at 10 --outage-at 84")
  expect result.exit_code == 0 and result.stdout == whole_report("outage_before_approach")
}

test "a turn changes what a state, an error and a noise drive" with scenarios {
  var file = with_max(small(), 10.0)
  file.duration = 80
  file.phases = [
    phase("cruise", 0),
    phase("turn", 20),
    phase("cruise", 26),
    phase("turn", 50),
    phase("cruise", 58),
  ]

  var heading = constant("heading", 0.01)
  heading.during["turn"] = weights([("position", 40.0)])
  file.states.push(heading)

  var scale = driving("scale", 0.02, [("position", 2.0), ("heading", 0.01)])
  scale.during["turn"] = weights([("position", -15.0)])
  sensor(edit file, "doppler").errors = [scale]
  sensor(edit file, "doppler").noises[0].during["turn"] = weights([("position", 1.5)])
  sensor(edit file, "air data").errors[0].during["turn"] = weights([("position", 0.0)])

  result = run_study(file)
  expect result.exit_code == 0 and result.stdout == whole_report("turn")

  edit speckle = sensor(edit file, "doppler").noises[0]
  speckle.during = Map()
  speckle.during["tunr"] = weights([("position", 2.0)])
  expect run_study(file) == refused(`during: there's no phase "tunr"`)
}

const touchdown: [u8] = embed "studies/touchdown.json"

test "a phase at the last step is flown, and one after it isn't" with scenarios {
  result = run_main("- --at 2", touchdown)
  expect result.exit_code == 1 and result.stdout == whole_report("touchdown")
}

const long_turn: [u8] = embed "studies/long_turn.json"

test "a turn in an outage of a long flight rules out the cheap set" with scenarios {
  result = run_main("- --outage-at 1700", long_turn)
  expect result.exit_code == 0 and result.stdout == whole_report("long_turn")
}

// Returns every set's trial, and the first set's outage lengths and its budget at this step.
fn outcome_of(file: StudyFile, budget_step: Size) -> (List<Trial>, List<tolerance.Margin>, Budget) {
  plan = study.read(json.encode(file))
  Comparison { trials, filter, .. } = Comparison(plan, 0)
  route = Route { filter, schedule: plan.schedule, outages: plan.outages }
  (trials, tolerance.margins(route, [budget_step]), Budget(route, budget_step))
}

test "cutting a phase in two changes no verdict, outage length or error" (seed: u64) {
  var rng = random.new(seed)
  steps = 2 + rng.below(400)
  whole = borderline_file(edit rng, steps)
  start = seconds(rng.below(steps))
  index = whole.phases.find_last_where(line => line.start <= start) else panic("one is at 0")
  if whole.phases[index].start == start { return }
  var cut = copy whole
  cut.phases.insert(index + 1, PhaseLine { ..whole.phases[index], start })

  step = rng.below(steps)
  (trials, margins, split) = outcome_of(whole, step)
  (cut_trials, cut_margins, cut_split) = outcome_of(cut, step)
  for set, trial in trials {
    expect cut_trials[set].breach == trial.breach
    expect is_close(cut_trials[set].worst.scaled(), trial.worst.scaled())
  }

  expect cut_margins == margins and is_close(cut_split.whole, split.whole)
  for source, variance in split.variances {
    expect cut_split.variances[source].is_near(variance, 1e-10 * split.whole * split.whole)
  }
}

// Its position overflows in a phase that starts at this time.
fn with_spin(start: Time) -> StudyFile {
  var file = small()
  file.states[0].during["spin"] = weights([("position", 1e50)])
  file.phases = [phase("cruise", 0), phase("spin", start)]
  file
}

test "a phase that overflows spoils nothing before it, and nothing at all if it's never flown"
    with scenarios {
  steady = run_study(StudyFile { ..small(), phases: [phase("cruise", 0)] })
  expect run_study(with_spin(101)) == CommandResult { ..steady, stderr: late_phase("spin", "101") }

  printed = run_study(with_spin(80), "--set radar --at 70").stdout
  expect cells(printed, "radar").join(" ") == "950.00 overflow 9 81 fails at 81 s in spin"
  expect cells(printed, "cruise") == ["0", "9", "7.2606", "70", "passes"]
  expect printed.cut_text("Error budget").1
    == run_main("small.json").stdout.cut_text("Error budget").1
}

test "the turn and the approach each rule out sets that can fly straight and level" with scenarios {
  level = run_main("-", aircraft_bytes).stdout
  expect level.contains("meets the limit: fiber+gps\n") and cells(level, "laser+gps")[3] == "passes"

  printed = run_main("-", approach_bytes).stdout
  expect cells(printed, "fiber+gps")[4..].join(" ") == "fails at 2512 s in cruise"
  expect cells(printed, "laser+gps")[4..].join(" ") == "fails at 3300 s in approach"
  expect printed.contains("meets the limit: laser+sbas\n")
}
