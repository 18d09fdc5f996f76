// These tests run the real main on a simulated machine.
//
// The radar set can be worked out by hand. Its variance grows by 1.25² each second, and a fix has a
// variance of 16, so before each fix it settles at 5.842, the root of p² - 1.5625p - 25.
import json
import random
import server/scenarios { CommandResult, run_command }
import ./command/expected {
  plain_cell, plain_refusal, doubtful_figures, late_outage, late_phase, late_warnings, refused,
  time_text, too_alike, too_fine, unjudged, unknown_outage, whole_report,
}
import ./command/printed { cells, csv_rows, number_in, table_lines, table_rows }
import ./command/studies {
  borderline_file, drawn_file, failing_at_once, with_max, leveling, constant, weights,
}
import ./study_file { OutageLine, PhaseLine, State, StudyFile }

const small_bytes: [u8] = embed "../examples/small.json"
const small: Text = small_bytes.utf8_lossy()

fn with_tool(scene: fn()) {
  scenarios.run(main, autostart: false, files: [("small.json", small)], scene)
}

// Runs the real main on a new simulated machine, which has small.json.
pub fn run_main(arguments: Str, input: [u8] = []) -> CommandResult {
  var result: CommandResult? = none
  scenarios.run(main, autostart: false, files: [("small.json", small)], () => {
    result = run_command(arguments, input)
  })

  result else panic("the scene has run")
}

// Gives the study to main as its standard input.
pub fn run_study(file: StudyFile, options: Str = "") -> CommandResult {
  run_main("- {options}", json.encode(file))
}

// Each is valid JSON, and odd in some field.
const odd_values: List<Text> = ["0", "-1", "0.5", "7", "1e-50", "1e50", "-1e50", "1e999", "null"]

test "an odd number anywhere in a study is refused or reported on, without a panic" {
  parts = small.split_text(": ").map(part => "{part}")
  var edited = copy parts
  index = each(1..parts.size)
  if not parts[index][0].is_digit() { return }
  end = parts[index].skip(0, ascii_set("0123456789."))
  edited[index] = odd_values[each(0..odd_values.size)] + parts[index][end..]

  plan = study.read(edited.join(": ")) catch _ { return }
  for set in 0..plan.candidates.size {
    Comparison { trials, shown, filter } = Comparison(plan, set)
    expect shown == set
      and details(plan, trials[set], filter, none, []).text.contains("Error budget")
  }
}

// No fix can tell the tilt from an accelerometer's bias. The dear one's sigma is 1.
fn tilted_study(tilt: Str, bias: Str) -> Text {
  (
    `{"step": 1, "duration": 36000, "limit": {"states": ["p"], "max": 1}, `
      + `"phases": [{"name": "align", "start": 0, "max": 1e9}, {"name": "fly", "start": 60}], `
      + `"states": [{"name": "p", "sigma": 1}, {"name": "v", "sigma": 1, "drives": {"p": 1}}, `
      + `{"name": "tilt", "sigma": TILT, "drives": {"v": 9.81}}], "sensors": [`
      + `{"name": "cheap", "cost": 100, "errors": [{"name": "bias", "sigma": BIAS, "drives": {"v": 1}}]}, `
      + `{"name": "dear", "cost": 9000, "errors": [{"name": "bias", "sigma": 1, "drives": {"v": 1}}]}, `
      + `{"name": "gps", "cost": 10, `
      + `"measurements": [{"name": "m", "signal": "g", "sigma": 1, "sees": {"p": 1}}]}], `
      + `"sets": [{"name": "A", "sensors": ["cheap", "gps"]}, {"name": "B", "sensors": ["dear", "gps"]}], `
      + `"fixes": [{"signal": "g", "start": 0, "period": 1}], `
      + `"outages": [{"start": 18000, "end": 36000}]}`
  )
    .replace("TILT", tilt)
    .replace("BIAS", bias)
}

test "a tilt and a bias that the fixes can't tell apart" with scenarios {
  with_tool(() => {
    result = run_command("- --at 1", input: tilted_study("10", "10"))
    expect result.exit_code == 0 and result.stderr == ""
    expect result.stdout == whole_report("tilt_and_bias")
  })
}

// The flight is a least-squares fit of a parabola, which was solved in exact fractions.
test "they fail no good set, however unknown they are" with scenarios {
  with_tool(() => {
    sigma = each("1e4", "1e6")
    result = run_command("- --set {each("A", "B")}", input: tilted_study(sigma, sigma))
    expect result.exit_code == 0 and result.stderr == ""
    expect table_rows(result.stdout, "over time").last() == "36000 0.19127 0.22021"
    expect result.stdout.contains("meets the limit: A\n")
    expect table_rows(result.stdout, "tolerates") == ["18000 18000 rest of flight rest of flight"]
  })
}

// Where two unknown errors act alike.
type Meeting = in_speed | in_position | in_the_fix | in_two_speeds | in_turns | beside_a_third

// A flight with no noise, whose fixes stop halfway. Only the sum of `a` and 0.7 of `b` matters.
fn unknown_pair(meeting: Meeting, a: F64, b: F64, duration: Int) -> Text {
  (of_a, of_b) = match meeting {
    :in_speed => (`"drives": {"v": 1}`, `"drives": {"v": 0.7}`)
    :in_position => (`"drives": {"p": 1}`, `"drives": {"p": 0.7}`)
    :in_the_fix => (`"drives": {}`, `"drives": {}`)
    :in_two_speeds => (`"drives": {"v": 1}`, `"drives": {"w": 0.7}`)
    :in_turns => (`"during": {"turn": {"v": 1}}`, `"during": {"turn": {"w": 0.7}}`)
    :beside_a_third => (`"drives": {"v": 1, "idle": 1}`, `"drives": {"v": 0.7}`)
  }

  (
    `{"step": 1, "duration": END, "limit": {"states": ["p"], "max": 1e30}, "states": [`
      + `{"name": "p", "sigma": 1}, {"name": "v", "sigma": 1, "drives": {"p": 1}}, `
      + `{"name": "w", "sigma": 0, "drives": {"p": 1}}, {"name": "idle", "sigma": 0}, `
      + "\{\"name\": \"a\", \"sigma\": {a}, {of_a}}], "
      + `"sensors": [{"name": "r", "cost": 1, `
      + "\"errors\": [\{\"name\": \"b\", \"sigma\": {b}, {of_b}}], "
      + `"measurements": [{"name": "m", "signal": "g", "sigma": 1, "sees": {"p": 1SEEN}}]}], `
      + `"sets": [{"name": "A", "sensors": ["r"]}], `
      + `"fixes": [{"signal": "g", "start": 0, "period": 1}], `
      + `"outages": [{"start": HALF, "end": END}], `
      + `"phases": [{"name": "level", "start": 0}, {"name": "turn", "start": 5}, `
      + `{"name": "level", "start": 9}, {"name": "turn", "start": HALF}]}`
  )
    .replace("SEEN", if meeting is :in_the_fix { `, "a": 1, "b": 0.7` } else { "" })
    .replace("HALF", "{duration / 2}")
    .replace("END", "{duration}")
}

// One error that stands for both has nothing to cancel with, so its figures are right.
test "two unknown errors give the figures that their sum does, or a refusal" with scenarios {
  meeting = each(Meeting.all)
  exponent = each(-1..11)
  var rng = random.new(u64(100 * Int(meeting) + exponent + 1))
  duration = 100 + rng.below(5000)
  sigma = F64.from_decimal(1, exponent) * (1.0 + rng.float())
  with_tool(() => {
    pair = run_command("-", input: unknown_pair(meeting, sigma, sigma, duration))
    if exponent > 1 and pair.stderr.starts_with(`navbudget: set "A" can't be judged from`) {
      expect pair.exit_code == 2 and pair.stdout == ""
      return
    }

    whole = run_command("-", input: unknown_pair(meeting, sigma.hypot(0.7 * sigma), 0.0, duration))
    expected = table_rows(whole.stdout, "over time")
    for index, row in table_rows(pair.stdout, "over time") {
      for column in 1..3 {
        // The report has five digits.
        figure = number_in(expected[index].words().list()[column])
        expect number_in(row.words().list()[column]).is_near(figure, 1e-4 * figure)
      }
    }
  })
}

// The tilt also drives a state that nothing sees, so it isn't exactly like a bias.
fn with_heading(study: Str) -> Text {
  study.replace(`{"v": 9.81}}`, `{"v": 9.81, "heading": 1}}, {"name": "heading", "sigma": 0}`)
}

test "errors that are too alike get the study refused" with scenarios {
  with_tool(() => {
    study = with_heading(tilted_study("1e4", "1e4"))
    expect run_command(each("-", "- --csv", "- --set B"), input: study)
      == unjudged("A", "1618", too_alike("5.3e+10"))
  })
}

test "they don't while either is small enough" with scenarios {
  with_tool(() => {
    (tilt, bias) = each(("10", "10"), ("1e6", "1"))
    result = run_command("-", input: with_heading(tilted_study(tilt, bias)))
    expect result.exit_code == 0 and result.stderr == ""
    expect table_rows(result.stdout, "over time").last() == "36000 0.19127 0.22021"
  })
}

test "a set that has already failed only gets a warning of them" with scenarios {
  with_tool(() => {
    study = with_heading(tilted_study("1e4", "1e4")).replace("1e9", "2000")
    result = run_command("- --csv", input: study)
    expect result.exit_code == 1
    expect result.stderr == doubtful_figures("A", "1618", too_alike("5.3e+10"))
  })
}

test "an outage's length is unknown if it rests on them" with scenarios {
  with_tool(() => {
    // The listed outage stops the fixes before they've found the sum that finely.
    study = with_heading(tilted_study("1e4", "1e4"))
      .replace(`18000, "end": 36000`, `1000, "end": 40000`)
      .replace(`"max": 1}`, `"max": 1000}`)
    result = run_command("- --outage-at 9000", input: study)
    expect result.exit_code == 0
    expect table_rows(result.stdout, "tolerates")
      == ["1000 39000 rest of flight rest of flight", "9000 - rest of flight unknown"]
    expect result.stderr == unknown_outage("A", "9000", too_alike("5.3e+10"))
  })
}

test "one error is never too alike, even if a step's growth is too large to square" with scenarios {
  with_tool(() => {
    var file = with_max(leveling(), 1.0)
    file.states = [State { ..constant("p", 1e-50), drives: weights([("p", 400.0)]) }]
    result = run_command("-", input: json.encode(file))
    expect result.exit_code == 1 and not result.stderr.contains("can't tell")
  })
}
