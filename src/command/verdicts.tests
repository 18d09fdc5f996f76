// Rules 3 and 4: which sets pass, which is the one to buy, and the exit code.
import json
import random
import server/scenarios
import ../comparison { Comparison }
import ../main { run_main, run_study }
import ../plain_filter { nudged }
import ../plain_study { case_of, random_file, seconds, sensors_of }
import ../stepwise
import ../study
import ./expected { time_text, whole_report }
import ./printed { cells, number_in }
import ./studies { borderline_file, sensor, series, small, with_max, with_unstable_wind }

test "the report picks the cheapest set that passes" with scenarios {
  result = run_main("small.json")
  expect result.exit_code == 0
  expect result.stdout.starts_with("""
    Limit: 9 m (1 sigma of position)
    set      cost  worst (m)  at (s)  verdict
    basic  150.00     12.599      70  fails at 60 s
    radar  950.00     7.2606      70  passes

    Cheapest set that meets the limit: radar

    Longest outage that radar tolerates
    from (s)  listed (s)  with the others (s)  alone (s)
          40          30                   48         48

    Accuracy of radar over time
    up to (s)  best (m)  worst (m)
            0       2.4          3  ##########
            5    2.0826      2.706  #########
    """)
  expect result.stdout.contains("\n      100    2.0687      2.417  ########\n")

  looser = run_study(with_max(small(), 13.0))
  expect looser.stdout.contains("Cheapest set that meets the limit: basic\n")
}

test "if no set passes, it exits with 1 and shows the closest" with scenarios {
  result = run_study(with_max(small(), 7.26))
  expect result.exit_code == 1
  expect result.stdout.contains("No listed set meets the limit.\n\nLongest outage that radar")
  expect result.stdout.count("over the limit") == 1
}

test "a set that overflows fails, and doesn't stop the others" with scenarios {
  result = run_study(with_unstable_wind(50.0), "--set basic")
  expect result.exit_code == 0
  expect result.stdout.contains("basic  150.00   overflow")
  expect result.stdout.contains("meets the limit: radar\n")
  expect result.stdout.contains("before any fix: overflow\n")
}

test "of sets that pass at the same cost, the first listed is chosen" with scenarios {
  var file = with_max(small(), 4.3)
  file.duration = 21
  file.fixes = [series("beacon", 0, 2)]
  file.outages = []
  file.sets.reverse()
  sensor(edit file, "air data").cost = sensor(file, "doppler").cost
  result = run_study(file)
  expect result.exit_code == 0 and result.stdout == whole_report("equal_costs")
}

test "of equal sets, the first is shown, whether or not they pass" {
  var file = with_max(small(), each(9.0, 1.0))
  file.sets[0].sensors = file.sets[1].sensors
  expect Comparison(study.read(json.encode(file)), none).shown == 0
}

test "a drawn study's verdicts, choice and exit code are right" (seed: u64) with scenarios {
  var rng = random.new(seed)
  steps = 1 + rng.below(120)
  var file = random_file(edit rng, steps)
  histories = file.sets.map(set => stepwise.history(case_of(file, set)))
  peak = histories[rng.below(3)].map(step => step.before).max() else panic("it has steps")
  file.limit.max = nudged(edit rng, peak)

  result = run_study(file)
  var passing = List<(Int, Text)>()
  for index, set in file.sets {
    verdict = cells(result.stdout, set.name)[3..]
    if histories[index].find_where(step => step.before > file.limit.max) is some(breach) {
      expect verdict == ["fails", "at", time_text(breach), "s"]
    } else {
      expect verdict == ["passes"]
      passing.push((sensors_of(file, set).sum(sensor => sensor.cost.units), set.name))
    }
  }

  expect result.exit_code == if passing.is_empty() { 1 } else { 0 }
  expect result.stdout.contains(match passing.min() {
    some((_, name)) => "meets the limit: {name}\n\nLongest outage that {name} tolerates"
    none => "No listed set meets the limit."
  })
}

test "with phases, a drawn study's verdicts and the set that's shown are right" (seed: u64)
    with scenarios {
  var rng = random.new(seed)
  steps = 1 + rng.below(300)
  file = borderline_file(edit rng, steps)
  result = run_study(file)
  var passing = List<(Int, Text)>(), shares = List<F64>()
  for set in file.sets {
    case = case_of(file, set)
    row = cells(result.stdout, set.name)
    shares.push(stepwise.largest_share(case))
    share = shares[shares.size - 1]
    expect (number_in(row[1]) / number_in(row[2])).is_near(share, 2e-4 * share)
    if stepwise.first_breach(case) is some(breach) {
      phase =
        file.phases.last_where(line => line.start <= seconds(breach)) else panic("one is at 0")
      expect row[4..].join(" ") == "fails at {time_text(breach)} s in {phase.name}"
    } else {
      expect row[4..] == ["passes"]
      passing.push((sensors_of(file, set).sum(sensor => sensor.cost.units), set.name))
    }
  }

  expect result.exit_code == if passing.is_empty() { 1 } else { 0 }
  shown = file.sets.find_where(set => result.stdout.contains("Phases of {set.name}\n"))
    else panic("one is shown")
  match passing.min() {
    some((_, name)) => expect file.sets[shown].name == name
    none => expect shares.all(share => shares[shown] <= share * (1.0 + 1e-10))
  }
}
