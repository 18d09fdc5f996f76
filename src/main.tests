// These tests run the real main on a simulated machine.
//
// The radar set can be worked out by hand. Its variance grows by 1.25² each second, and a fix has a
// variance of 16, so before each fix it settles at 5.842, the root of p² - 1.5625p - 25.
import json
import random
import server/scenarios { CommandResult, run_command }
import ./command/expected {
  plain_cell, plain_refusal, doubtful_figures, late_outage, late_phase, late_warnings, refused,
  time_text, too_alike, too_fine, unjudged, unknown_outage, whole_report,
}
import ./command/printed { cells, csv_rows, number_in, table_lines, table_rows }
import ./command/studies {
  borderline_file, drawn_file, failing_at_once, with_max, leveling, constant, weights,
}
import ./plain_filter { Case }
import ./plain_study {
  case_of, random_file, seconds, sensors_of, with_clocks, with_limits_times, with_lost_signals,
  with_random_phases, with_unknowns,
}
import ./stepwise { is_close }
import ./study_file { OutageLine, PhaseLine, State, StudyFile }
import ./timeline { Outage, Signals }

const small_bytes: [u8] = embed "../examples/small.json"
const small: Text = small_bytes.utf8_lossy()

fn with_tool(scene: fn()) {
  scenarios.run(main, autostart: false, files: [("small.json", small)], scene)
}

// Runs the real main on a new simulated machine, which has small.json.
pub fn run_main(arguments: Str, input: [u8] = []) -> CommandResult {
  var result: CommandResult? = none
  scenarios.run(main, autostart: false, files: [("small.json", small)], () => {
    result = run_command(arguments, input)
  })

  result else panic("the scene has run")
}

// Gives the study to main as its standard input.
pub fn run_study(file: StudyFile, options: Str = "") -> CommandResult {
  run_main("- {options}", json.encode(file))
}

// Each is valid JSON, and odd in some field.
const odd_values: List<Text> = ["0", "-1", "0.5", "7", "1e-50", "1e50", "-1e50", "1e999", "null"]

test "an odd number anywhere in a study is refused or reported on, without a panic" {
  parts = small.split_text(": ").map(part => "{part}")
  var edited = copy parts
  index = each(1..parts.size)
  if not parts[index][0].is_digit() { return }
  end = parts[index].skip(0, ascii_set("0123456789."))
  edited[index] = odd_values[each(0..odd_values.size)] + parts[index][end..]

  plan = study.read(edited.join(": ")) catch _ { return }
  for set in 0..plan.candidates.size {
    Comparison { trials, shown, filter } = Comparison(plan, set)
    expect shown == set
      and details(plan, trials[set], filter, none, []).text.contains("Error budget")
  }
}

// The receiver's range has two constant errors of this size, which no fix can tell apart.
fn with_unknown_biases(sigma: Str, weight: Str = "1") -> Text {
  errors =
    "[\{\"name\": \"clock\", \"sigma\": {sigma}}, \{\"name\": \"delay\", \"sigma\": {sigma}}]"
  small
    .replace(`"cost": 50,`, "\"cost\": 50, \"errors\": {errors},")
    .replace(`"sees": {`, "\"sees\": \{\"clock\": {weight}, \"delay\": {weight}, ")
}

test "a fix that's lost beside huge errors gets the study refused" with scenarios {
  with_tool(() => {
    modest = run_command("-", input: with_unknown_biases("1e6"))
    expect cells(modest.stdout, "radar") == ["950.00", "8.1238", "70", "passes"]
    expect modest.stderr == ""

    for options in ["-", "- --csv", "- --set radar --at 5 --outage-at 9"] {
      expect run_command(options, input: with_unknown_biases("1e12"))
        == unjudged("basic", "0", too_fine("receiver: range"))
    }
  })
}

test "a large weight makes a fix too fine for modest errors" with scenarios {
  with_tool(() => {
    expect run_command(
      "- --csv --set radar",
      input: with_unknown_biases("1000", each("3e8", "-3e8")),
    ) == unjudged("basic", "0", too_fine("receiver: range"))
  })
}

test "a small weight keeps a fix from being too fine for huge errors" with scenarios {
  with_tool(() => {
    result = run_command("-", input: with_unknown_biases("1e12", each("1e-6", "-1e-6")))
    expect result.exit_code == 0 and result.stderr == ""
    expect cells(result.stdout, "radar") == ["950.00", "8.1238", "70", "passes"]
  })
}

test "a weight of 0 on an error that's too large to square hides no fix" with scenarios {
  with_tool(() => {
    // After a step, x is about 1e159.
    chain = `{"name": "u", "sigma": 1e50, "drives": {"v": 1e50}}, `
      + `{"name": "v", "sigma": 0, "drives": {"w": 1e50}}, `
      + `{"name": "w", "sigma": 0, "drives": {"x": 1e10}}, {"name": "x", "sigma": 0}, `
    study = with_unknown_biases("1e12")
      .replace(`{"name": "clock"`, chain + `{"name": "clock"`)
      .replace(`"sees": {`, `"sees": {"x": 0, `)
      .replace(`"start": 0`, `"start": 1`)
    expect run_command("-", input: study) == unjudged("basic", "1", too_fine("receiver: range"))
  })
}

test "a set keeps its verdict only if it broke the limit by that step" with scenarios {
  with_tool(() => {
    // The position starts at 3 m.
    at_once = run_command("-", input: with_unknown_biases("1e12").replace(`"max": 9`, `"max": 2.9`))
    expect at_once.exit_code == 1 and at_once.stdout.count("fails at 0 s") == 2
    expect at_once.stderr
      == doubtful_figures("basic", "0", too_fine("receiver: range"))
        + doubtful_figures("radar", "0", too_fine("receiver: range"))

    expect run_command("-", input: with_unknown_biases("1e12").replace(`"max": 9`, `"max": 3.1`))
      == unjudged("basic", "0", too_fine("receiver: range"))
  })
}

test "a failing set's runaway errors only get a warning" with scenarios {
  with_tool(() => {
    // The wind grows about e-fold each second, so the outage multiplies it by 1e13.
    unstable =
      run_command("-", input: small.replace(`60, "drives": {`, `60, "drives": {"wind": 1, `))
    expect unstable.exit_code == 0
      and unstable.stderr == doubtful_figures("basic", "70", too_fine("receiver: range"))
    expect cells(unstable.stdout, "basic")
      == ["150.00", "8.2488e+13", "70", "fails", "at", "4", "s"]
    expect cells(unstable.stdout, "radar") == ["950.00", "7.2606", "70", "passes"]
  })
}

// An unknown constant that's far larger than all else does the same harm, whatever its size.
test "huge errors give the accuracy that large ones do, or a warning" (seed: u64) with scenarios {
  var rng = random.new(seed)
  steps = 1 + rng.below(60)
  file = random_file(edit rng, steps)
  set = file.sets[rng.below(3)]
  exponent = rng.between(7, if rng.chance(0.7) { 13 } else { 50 })
  huge = failing_at_once(with_unknowns(file, F64.from_decimal(1, exponent), seed))
  with_tool(() => {
    result = run_command("- --csv --set {set.name}", input: json.encode(huge))
    if exponent > 8 and result.stderr.contains("for \"{set.name}\" may be wrong") { return }

    expect exponent > 8 or result.stderr == late_warnings(file)
    rows = csv_rows(result.stdout)
    for step, expected in stepwise.history(case_of(with_unknowns(file, 1e6, seed), set)) {
      row = rows[step]
      expect row[1].is_near(expected.before, 1e-5 * expected.before)
      expect row[2].is_near(expected.after, 1e-5 * expected.after)
    }
  })
}

test "huge errors give the verdicts that large ones do, or a refusal" (seed: u64) with scenarios {
  var rng = random.new(seed)
  steps = 1 + rng.below(120)
  var file = random_file(edit rng, steps)
  histories = file.sets.map(set => stepwise.history(case_of(with_unknowns(file, 1e6, seed), set)))
  file.limit.max = histories[rng.below(3)][rng.below(steps)].before
    * if rng.chance(0.5) { 1.01 } else { 0.99 }
  exponent = rng.between(7, if rng.chance(0.7) { 13 } else { 50 })
  huge = with_unknowns(file, F64.from_decimal(1, exponent), seed)
  with_tool(() => {
    result = run_command("-", input: json.encode(huge))
    if plain_refusal(huge) is some(refusal) {
      expect result == refusal
      return
    }

    passing = histories.map(history => history.all(step => step.before <= file.limit.max))
    expect result.exit_code == if passing.has(true) { 0 } else { 1 }
    expect file.sets.map(set => cells(result.stdout, set.name).last() == "passes") == passing
  })
}

// The receiver gets these errors, and one more measurement after its range.
fn with_measurement(errors: Str, measurement: Str) -> Text {
  small
    .replace(`"cost": 50,`, "\"cost\": 50, \"errors\": [{errors}],")
    .replace(`"sees": {"position": 1}}`, `"sees": {"position": 1}}, ` + measurement)
}

// The clock's variance is the seconds since its last tick.
fn with_tick(sigma: Str) -> Text {
  with_measurement(
    `{"name": "clock", "sigma": 1, "random_walk": 1}`,
    `{"name": "tick", "signal": "beacon", "sees": {"clock": 1}, "sigma": ` + sigma + "}",
  )
}

// The range sees two errors that cancel, since `u` drives both. That grows at this rate.
fn with_common_error(size: Str, rate: Str, measurement: Str) -> Text {
  with_measurement(
    `{"name": "u", `
      + size
      + `, "drives": {"a": 1, "b": 1, "u": `
      + rate
      + "}}, "
      + `{"name": "a", "sigma": 0, "drives": {"a": -1}}, `
      + `{"name": "b", "sigma": 0, "drives": {"b": -1}}`,
    measurement,
  ).replace(`"sees": {"position": 1}`, `"sees": {"position": 1, "a": 1, "b": -1}`)
}

// It sees nothing.
const idle = `{"name": "idle", "signal": "beacon", "sigma": 1, "sees": {}}`

test "a leap doesn't hide a fix that's too fine while errors swell and die away" with scenarios {
  with_tool(() => {
    swelling = with_common_error(`"sigma": 3e11`, "-1", idle)
      .replace(`"duration": 100`, `"duration": 1000`)
      .replace(`{"start": 40, "end": 70}`, "")
    expect run_command(each("-", "- --csv"), input: swelling)
      == unjudged("basic", "1", too_fine("receiver: range"))
  })
}

test "nor one that's too fine in the middle of every round" with scenarios {
  with_tool(() => {
    reset = `{"name": "reset", "signal": "reset", "sigma": 1, "sees": {"u": 1}}`
    fixes = `"ranging", "start": 0, "period": 30}, {"signal": "reset", "start": 1, "period": 30}, `
      + `{"signal": "beacon", "start": 2`
    runaway = with_common_error(`"sigma": 1, "random_walk": 1`, "1", "{reset}, {idle}")
      .replace(`"range", "signal": "beacon"`, `"range", "signal": "ranging"`)
      .replace(`"beacon", "start": 0`, fixes)
      .replace(`"max": 9`, `"max": 1e5`)
      .replace(`"duration": 100`, `"duration": 1000`)
      .replace(`{"start": 40, "end": 70}`, "")
    expect run_command("-", input: runaway) == unjudged("basic", "30", too_fine("receiver: range"))
  })
}

test "an outage's length is unknown if a fix after it is too fine" with scenarios {
  with_tool(() => {
    result = run_command("- --outage-at 90", input: with_tick("6e-10"))
    expect result.exit_code == 0
      and result.stderr == unknown_outage("radar", "40", too_fine("receiver: tick"))
    expect result.stdout.contains("""
      from (s)  listed (s)  with the others (s)       alone (s)
            40          30              unknown         unknown
            90           -       rest of flight  rest of flight
      """)
  })
}

test "it's known if only a flight that has already failed has such a fix" with scenarios {
  with_tool(() => {
    // The tick is too fine after 49 s of outage, just as the position breaks the limit.
    result = run_command("-", input: with_tick("7.05e-10"))
    expect result.stderr == ""
    expect result.stdout.contains("\n      40          30                   48         48\n")
  })
}

test "a lost fix doesn't cut an outage's length short" with scenarios {
  with_tool(() => {
    // Radar really tolerates 50 s, but the fix that ends any outage of over 20 s is lost.
    runaway = with_common_error(
      `"sigma": 1, "random_walk": 1`,
      "0.5",
      `{"name": "reset", "signal": "beacon", "sigma": 1, "sees": {"u": 1}}`,
    )
      .replace(`"period": 1`, `"period": 30`)
      .replace(`"end": 70`, `"end": 50`)
      .replace(`"max": 9`, `"max": 10.5`)
    result = run_command("-", input: runaway)
    expect result.stdout.contains("\n      40          10              unknown    unknown\n")
    expect result.stderr == unknown_outage("radar", "40", too_fine("receiver: range"))
  })
}

test "nor does it make a set fail anyway" with scenarios {
  with_tool(() => {
    // Radar would pass without the outage, by the fixes that it blocks, but they'd be lost.
    blocked = with_measurement(
      `{"name": "a", "sigma": 1e12}, {"name": "b", "sigma": 1e12}`,
      `{"name": "sight", "signal": "stars", "sigma": 1, "sees": {"position": 1, "a": 1, "b": 1}}`,
    )
      .replace(`"period": 1}`, `"period": 1, "end": 39}, STARS`)
      .replace("STARS", `{"signal": "stars", "start": 40, "period": 1, "end": 69}`)
    result = run_command("-", input: blocked)
    expect result.stdout.contains("\n      40          30              unknown    unknown\n")
    expect result.exit_code == 1
      and result.stderr == unknown_outage("radar", "40", too_fine("receiver: sight"))
  })
}

test "a drawn outage is unknown just if its length rests on a too fine fix" (
  seed: u64,
  has_phases: Bool,
) with scenarios {
  var rng = random.new(seed)
  steps = 10 + rng.below(20)
  gap = 1 + rng.below(12)
  var file = with_clocks(drawn_file(edit rng, steps, has_phases), edit rng, gap)
  file.sets.truncate(1)
  start = rng.below(steps)
  outage = Outage { start, end: start + rng.below(15) }
  peak = stepwise.largest_share(Case { ..case_of(file, file.sets[0]), outages: [outage] })
  file = with_limits_times(file, peak * if rng.chance(0.8) { 1.000001 } else { 0.999999 })
  case = case_of(file, file.sets[0])
  with_tool(() => {
    result = run_command("- --outage-at {seconds(start)}", input: json.encode(file))
    if plain_refusal(file) is some(refusal) {
      expect result == refusal
      return
    }

    rows = table_rows(result.stdout, "tolerates")
    time = time_text(start)
    with_others = plain_cell(case, start)
    alone = plain_cell(Case { ..case, outages: [] }, start)
    expect rows.has("{time} - {with_others} {alone}")
    expect result.stderr.count("is unknown") == rows.count(row => row.contains("unknown"))
  })
}

fn with_phases(study: Str, phases: Str) -> Text {
  study.replace(`"sets"`, "\"phases\": [{phases}], \"sets\"")
}

test "a too fine fix gets the study refused unless a step before it broke its own limit"
    with scenarios {
  with_tool(() => {
    // The position starts at 3 m, and the first fix is at 2 s.
    study = with_unknown_biases("1e12").replace(`"start": 0`, `"start": 2`)
    tight = `{"name": "taxi", "start": 0}, {"name": "climb", "start": START, "max": 3}`
    in_time = run_command("-", input: with_phases(study, tight.replace("START", "2")))
    expect in_time.exit_code == 1 and in_time.stdout.count("fails at 2 s in climb\n") == 2
    expect in_time.stderr
      == doubtful_figures("basic", "2", too_fine("receiver: range"))
        + doubtful_figures("radar", "2", too_fine("receiver: range"))

    expect run_command("-", input: with_phases(study, tight.replace("START", "3")))
      == unjudged("basic", "2", too_fine("receiver: range"))

    loose = `{"name": "taxi", "start": 0, "max": 9}, {"name": "climb", "start": 3}`
    expect run_command("-", input: with_phases(study.replace(`"max": 9`, `"max": 1`), loose))
      == unjudged("basic", "2", too_fine("receiver: range"))
  })
}

// No fix can tell the tilt from an accelerometer's bias. The dear one's sigma is 1.
fn tilted_study(tilt: Str, bias: Str) -> Text {
  (
    `{"step": 1, "duration": 36000, "limit": {"states": ["p"], "max": 1}, `
      + `"phases": [{"name": "align", "start": 0, "max": 1e9}, {"name": "fly", "start": 60}], `
      + `"states": [{"name": "p", "sigma": 1}, {"name": "v", "sigma": 1, "drives": {"p": 1}}, `
      + `{"name": "tilt", "sigma": TILT, "drives": {"v": 9.81}}], "sensors": [`
      + `{"name": "cheap", "cost": 100, "errors": [{"name": "bias", "sigma": BIAS, "drives": {"v": 1}}]}, `
      + `{"name": "dear", "cost": 9000, "errors": [{"name": "bias", "sigma": 1, "drives": {"v": 1}}]}, `
      + `{"name": "gps", "cost": 10, `
      + `"measurements": [{"name": "m", "signal": "g", "sigma": 1, "sees": {"p": 1}}]}], `
      + `"sets": [{"name": "A", "sensors": ["cheap", "gps"]}, {"name": "B", "sensors": ["dear", "gps"]}], `
      + `"fixes": [{"signal": "g", "start": 0, "period": 1}], `
      + `"outages": [{"start": 18000, "end": 36000}]}`
  )
    .replace("TILT", tilt)
    .replace("BIAS", bias)
}

test "a tilt and a bias that the fixes can't tell apart" with scenarios {
  with_tool(() => {
    result = run_command("- --at 1", input: tilted_study("10", "10"))
    expect result.exit_code == 0 and result.stderr == ""
    expect result.stdout == whole_report("tilt_and_bias")
  })
}

// The flight is a least-squares fit of a parabola, which was solved in exact fractions.
test "they fail no good set, however unknown they are" with scenarios {
  with_tool(() => {
    sigma = each("1e4", "1e6")
    result = run_command("- --set {each("A", "B")}", input: tilted_study(sigma, sigma))
    expect result.exit_code == 0 and result.stderr == ""
    expect table_rows(result.stdout, "over time").last() == "36000 0.19127 0.22021"
    expect result.stdout.contains("meets the limit: A\n")
    expect table_rows(result.stdout, "tolerates") == ["18000 18000 rest of flight rest of flight"]
  })
}

// Where two unknown errors act alike.
type Meeting = in_speed | in_position | in_the_fix | in_two_speeds | in_turns | beside_a_third

// A flight with no noise, whose fixes stop halfway. Only the sum of `a` and 0.7 of `b` matters.
fn unknown_pair(meeting: Meeting, a: F64, b: F64, duration: Int) -> Text {
  (of_a, of_b) = match meeting {
    :in_speed => (`"drives": {"v": 1}`, `"drives": {"v": 0.7}`)
    :in_position => (`"drives": {"p": 1}`, `"drives": {"p": 0.7}`)
    :in_the_fix => (`"drives": {}`, `"drives": {}`)
    :in_two_speeds => (`"drives": {"v": 1}`, `"drives": {"w": 0.7}`)
    :in_turns => (`"during": {"turn": {"v": 1}}`, `"during": {"turn": {"w": 0.7}}`)
    :beside_a_third => (`"drives": {"v": 1, "idle": 1}`, `"drives": {"v": 0.7}`)
  }

  (
    `{"step": 1, "duration": END, "limit": {"states": ["p"], "max": 1e30}, "states": [`
      + `{"name": "p", "sigma": 1}, {"name": "v", "sigma": 1, "drives": {"p": 1}}, `
      + `{"name": "w", "sigma": 0, "drives": {"p": 1}}, {"name": "idle", "sigma": 0}, `
      + "\{\"name\": \"a\", \"sigma\": {a}, {of_a}}], "
      + `"sensors": [{"name": "r", "cost": 1, `
      + "\"errors\": [\{\"name\": \"b\", \"sigma\": {b}, {of_b}}], "
      + `"measurements": [{"name": "m", "signal": "g", "sigma": 1, "sees": {"p": 1SEEN}}]}], `
      + `"sets": [{"name": "A", "sensors": ["r"]}], `
      + `"fixes": [{"signal": "g", "start": 0, "period": 1}], `
      + `"outages": [{"start": HALF, "end": END}], `
      + `"phases": [{"name": "level", "start": 0}, {"name": "turn", "start": 5}, `
      + `{"name": "level", "start": 9}, {"name": "turn", "start": HALF}]}`
  )
    .replace("SEEN", if meeting is :in_the_fix { `, "a": 1, "b": 0.7` } else { "" })
    .replace("HALF", "{duration / 2}")
    .replace("END", "{duration}")
}

// One error that stands for both has nothing to cancel with, so its figures are right.
test "two unknown errors give the figures that their sum does, or a refusal" with scenarios {
  meeting = each(Meeting.all)
  exponent = each(-1..11)
  var rng = random.new(u64(100 * Int(meeting) + exponent + 1))
  duration = 100 + rng.below(5000)
  sigma = F64.from_decimal(1, exponent) * (1.0 + rng.float())
  with_tool(() => {
    pair = run_command("-", input: unknown_pair(meeting, sigma, sigma, duration))
    if exponent > 1 and pair.stderr.starts_with(`navbudget: set "A" can't be judged from`) {
      expect pair.exit_code == 2 and pair.stdout == ""
      return
    }

    whole = run_command("-", input: unknown_pair(meeting, sigma.hypot(0.7 * sigma), 0.0, duration))
    expected = table_rows(whole.stdout, "over time")
    for index, row in table_rows(pair.stdout, "over time") {
      for column in 1..3 {
        // The report has five digits.
        figure = number_in(expected[index].words().list()[column])
        expect number_in(row.words().list()[column]).is_near(figure, 1e-4 * figure)
      }
    }
  })
}

// The tilt also drives a state that nothing sees, so it isn't exactly like a bias.
fn with_heading(study: Str) -> Text {
  study.replace(`{"v": 9.81}}`, `{"v": 9.81, "heading": 1}}, {"name": "heading", "sigma": 0}`)
}

test "errors that are too alike get the study refused" with scenarios {
  with_tool(() => {
    study = with_heading(tilted_study("1e4", "1e4"))
    expect run_command(each("-", "- --csv", "- --set B"), input: study)
      == unjudged("A", "1618", too_alike("5.3e+10"))
  })
}

test "they don't while either is small enough" with scenarios {
  with_tool(() => {
    (tilt, bias) = each(("10", "10"), ("1e6", "1"))
    result = run_command("-", input: with_heading(tilted_study(tilt, bias)))
    expect result.exit_code == 0 and result.stderr == ""
    expect table_rows(result.stdout, "over time").last() == "36000 0.19127 0.22021"
  })
}

test "a set that has already failed only gets a warning of them" with scenarios {
  with_tool(() => {
    study = with_heading(tilted_study("1e4", "1e4")).replace("1e9", "2000")
    result = run_command("- --csv", input: study)
    expect result.exit_code == 1
    expect result.stderr == doubtful_figures("A", "1618", too_alike("5.3e+10"))
  })
}

test "an outage's length is unknown if it rests on them" with scenarios {
  with_tool(() => {
    // The listed outage stops the fixes before they've found the sum that finely.
    study = with_heading(tilted_study("1e4", "1e4"))
      .replace(`18000, "end": 36000`, `1000, "end": 40000`)
      .replace(`"max": 1}`, `"max": 1000}`)
    result = run_command("- --outage-at 9000", input: study)
    expect result.exit_code == 0
    expect table_rows(result.stdout, "tolerates")
      == ["1000 39000 rest of flight rest of flight", "9000 - rest of flight unknown"]
    expect result.stderr == unknown_outage("A", "9000", too_alike("5.3e+10"))
  })
}

test "one error is never too alike, even if a step's growth is too large to square" with scenarios {
  with_tool(() => {
    var file = with_max(leveling(), 1.0)
    file.states = [State { ..constant("p", 1e-50), drives: weights([("p", 400.0)]) }]
    result = run_command("-", input: json.encode(file))
    expect result.exit_code == 1 and not result.stderr.contains("can't tell")
  })
}
