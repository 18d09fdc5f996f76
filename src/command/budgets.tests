// Rule 5: the sources' contributions add up, and each is charged to the right source.
import math
import random
import server/scenarios
import ../main { run_main, run_study }
import ../plain_study { case_of, random_file, seconds, with_unknowns }
import ../stepwise
import ./printed { cells, number_in }
import ./studies {
  constant, drawn_file, edited, failing_at_once, reading, sensor, small, small_text, with_max,
}

test "the budget is for the worst step, or the one that's asked for" with scenarios {
  expect run_main("small.json").stdout.contains("of radar at 70 s, before any fix: 7.2606 m\n")

  // The first fix has a gain of 9/25, which leaves 16/25 of 3 m, and adds 9/25 of 4 m.
  expect run_main("small.json --at 1").stdout.contains("""
    source               error (m)  share
    (vehicle): position       1.92  50.3%  ###############
    receiver: range           1.44  28.3%  ########
    doppler: speckle          1.25  21.3%  ######
    """)
}

test "a flight may be one step with no error" with scenarios {
  var file = small()
  file.duration = 0
  file.states[0].sigma = 0.0
  expect run_study(file).stdout.contains("basic at 0 s, before any fix: no error\n")
}

test "a drawn study's budget charges each source and sensor by name" (seed: u64, has_phases: Bool)
    with scenarios {
  var rng = random.new(seed)
  steps = 1 + rng.below(120)
  file = drawn_file(edit rng, steps, has_phases)
  set = file.sets[rng.below(3)]
  step = rng.below(steps)
  case = case_of(file, set)
  variances = stepwise.budget(case, step)
  var expected = Map<Text, F64>()
  for index, source in case.model.sources {
    sensor = source.sensor else "(vehicle)"
    expected.get_or_insert(sensor, 0.0) += variances[index]
    expected["{sensor}: {source.name}"] = variances[index]
  }

  printed = run_study(file, "--set {set.name} --at {seconds(step)}").stdout
  expect printed.count("%") == expected.size
  for label, variance in expected {
    // The report has five digits.
    allowed = 1e-4 * variance.sqrt() + 1e-10 * math.sum(variances).sqrt()
    expect number_in(cells(printed, label)[0]).is_near(variance.sqrt(), allowed)
  }
}

test "an error that rounding has blurred isn't split" with scenarios {
  // Two ranges find the clock's error at once, so it adds nothing to the position's. The sets
  // fail at 0 s, or those ranges would get the study refused.
  var file = with_max(small(), 2.0)
  edit receiver = sensor(edit file, "receiver")
  receiver.errors = [constant("clock", 1e20)]
  receiver.measurements[0].sees["clock"] = 0.7
  receiver.measurements.push(reading("b", "beacon", 1.0, [("clock", 1.6)]))
  expect run_study(file, "--at 9").stdout
    .ends_with("at 9 s, before any fix: 2.4228 m, which rounding has blurred too much to split\n")
}

test "a printed budget adds up, however large the errors start" (seed: u64) with scenarios {
  var rng = random.new(seed)
  steps = 1 + rng.below(120)
  exponent = rng.between(0, 30)
  file = with_unknowns(random_file(edit rng, steps), F64.from_decimal(1, exponent), seed)
  options = "--set {file.sets[rng.below(3)].name} --at {seconds(rng.below(steps))}"
  printed = run_study(failing_at_once(file), options).stdout
  if exponent > 8 and printed.ends_with("too much to split\n") { return }

  budget = printed.cut_text("before any fix: ").1 else panic("it has a budget")
  whole = number_in(budget.cut(' ').0)
  by_source = budget.cut_text("\n\n").1 else panic("it has two tables")
  parts = by_source.lines()[1..].map(row => number_in(row.words().list()[2]))
  expect math.dot(parts, parts).sqrt().is_near(whole, 2e-4 * whole)
}

test "whatever a sensor is named, it has a row of its own or is refused" with scenarios {
  usual = run_main("small.json").stdout
  for word in Set.of(usual.words().map(word => "{word}")) {
    renamed = run_main("-", edited(small_text, `"doppler"`, "\"{word}\""))
    if renamed.stderr.contains("sensors: the name \"{word}\"") { continue }
    expect renamed.stdout.lines().size == usual.lines().size
  }
}
