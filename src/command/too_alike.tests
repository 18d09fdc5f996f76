// Rule 7: no verdict or outage length rests on errors that are too alike.
import random
import server/scenarios
import ../main { run_study }
import ../study_file { Limit, Seconds, Sensor, StudyFile }
import ./expected { doubtful_figures, too_alike, unjudged, unknown_outage, whole_report }
import ./printed { number_in, table_rows }
import ./studies {
  constant, decoded, driving, leveling, outage, phase, reading, sensor, series, set_of, weights,
  with_max,
}

const tilted_bytes: [u8] = embed "studies/tilted.json"

// No fix can tell the tilt from an accelerometer's bias. These are the sigmas of the tilt and of
// the cheap one's bias.
fn tilted(tilt: F64, bias: F64) -> StudyFile {
  var file = decoded(tilted_bytes)
  file.states[2].sigma = tilt
  sensor(edit file, "cheap").errors[0].sigma = bias
  file
}

// The tilt also drives a state that nothing sees, so it isn't exactly like a bias.
fn with_heading(take file: StudyFile) -> StudyFile {
  file.states[2].drives["heading"] = 1.0
  file.states.push(constant("heading", 0.0))
  file
}

// It lasts 2,000 s in place of ten hours, and the fixes still stop halfway.
fn shortened(take file: StudyFile) -> StudyFile {
  file.duration = 2000
  file.outages = [outage(1000, 2000)]
  file.states[0].sigma = 2.0
  file.phases[1].max = 1.5
  file
}

const too_alike_in_ten_hours = too_alike("5.3e+10")

test "a tilt and a bias that act exactly alike each keep their line in the budget" with scenarios {
  result = run_study(tilted(10.0, 10.0), "--at 1")
  expect result.exit_code == 0 and result.stderr == ""
  expect result.stdout == whole_report("tilt_and_bias")

  uneven = run_study(shortened(tilted(2e4, 3e5)), "--at 1")
  expect uneven.exit_code == 0 and uneven.stdout == whole_report("uneven_tilt_and_bias")
}

// The flight is a least-squares fit of a parabola, which was solved in exact fractions.
test "errors that act exactly alike fail no good set, however unknown they are" with scenarios {
  sigma = each(1e4, 1e6)
  result = run_study(tilted(sigma, sigma), "--set {each("A", "B")}")
  expect result.exit_code == 0 and result.stderr == ""
  expect table_rows(result.stdout, "over time").last() == "36000 0.19127 0.22021"
  expect result.stdout.contains("meets the limit: A\n")
  expect table_rows(result.stdout, "tolerates") == ["18000 18000 rest of flight rest of flight"]
}

test "errors that are too alike get the study refused" with scenarios {
  expect run_study(with_heading(tilted(1e4, 1e4)), each("", "--csv", "--set B"))
    == unjudged("A", "1618", too_alike_in_ten_hours)
}

test "the limit on errors that are too alike is higher in a shorter flight" with scenarios {
  expect run_study(with_heading(shortened(tilted(1e7, 1e7))))
    == unjudged("A", "191", too_alike("2.2e+11"))
}

test "two errors aren't too alike while either is small enough" with scenarios {
  (tilt, bias) = each((10.0, 10.0), (1e6, 1.0))
  result = run_study(with_heading(tilted(tilt, bias)))
  expect result.exit_code == 0 and result.stderr == ""
  expect table_rows(result.stdout, "over time").last() == "36000 0.19127 0.22021"
}

test "a set that has already failed only gets a warning of errors that are too alike"
    with scenarios {
  var file = with_heading(tilted(1e4, 1e4))
  file.phases[0].max = 2000.0
  result = run_study(file, "--csv")
  expect result.exit_code == 1
  expect result.stderr == doubtful_figures("A", "1618", too_alike_in_ten_hours)
}

test "an outage's length is unknown if it rests on errors that are too alike" with scenarios {
  // The listed outage stops the fixes before they've found the sum that finely.
  var file = with_max(with_heading(tilted(1e4, 1e4)), 1000.0)
  file.outages = [outage(1000, 40000)]
  result = run_study(file, "--outage-at 9000")
  expect result.exit_code == 0
  expect table_rows(result.stdout, "tolerates")
    == ["1000 39000 rest of flight rest of flight", "9000 - rest of flight unknown"]
  expect result.stderr == unknown_outage("A", "9000", too_alike_in_ten_hours)
}

test "one error is never too alike, even if a step's growth is too large to square" with scenarios {
  var file = with_max(leveling(), 1.0)
  file.states = [driving("p", 1e-50, [("p", 400.0)])]
  result = run_study(file)
  expect result.exit_code == 1 and not result.stderr.contains("can't tell")
}

// Where two unknown errors act alike.
type Meeting = in_speed | in_position | in_the_fix | in_two_speeds | in_turns | beside_a_third

// A flight with no noise, whose fixes stop halfway. Only the sum of `a` and 0.7 of `b` matters.
fn unknown_pair(meeting: Meeting, sigma_a: F64, sigma_b: F64, duration: Int) -> StudyFile {
  var a = constant("a", sigma_a), b = constant("b", sigma_b)
  var fix = reading("m", "g", 1.0, [("p", 1.0)])
  match meeting {
    :in_speed => {
      a.drives["v"] = 1.0
      b.drives["v"] = 0.7
    }
    :in_position => {
      a.drives["p"] = 1.0
      b.drives["p"] = 0.7
    }
    :in_the_fix => {
      fix.sees["a"] = 1.0
      fix.sees["b"] = 0.7
    }
    :in_two_speeds => {
      a.drives["v"] = 1.0
      b.drives["w"] = 0.7
    }
    :in_turns => {
      a.during["turn"] = weights([("v", 1.0)])
      b.during["turn"] = weights([("w", 0.7)])
    }
    :beside_a_third => {
      a.drives = weights([("v", 1.0), ("idle", 1.0)])
      b.drives["v"] = 0.7
    }
  }

  (half, end) = (Seconds(duration / 2), Seconds(duration))
  StudyFile {
    step: 1,
    duration: end,
    limit: Limit { states: ["p"], max: 1e30 },
    states: [
      constant("p", 1.0),
      driving("v", 1.0, [("p", 1.0)]),
      driving("w", 0.0, [("p", 1.0)]),
      constant("idle", 0.0),
      a,
    ],
    sensors: [Sensor { name: "r", cost: 1, errors: [b], measurements: [fix] }],
    sets: [set_of("A", ["r"])],
    fixes: [series("g", 0, 1)],
    outages: [outage(half, end)],
    phases: [phase("level", 0), phase("turn", 5), phase("level", 9), phase("turn", half)],
  }
}

// One error that stands for both has nothing to cancel with, so its figures are right.
test "two unknown errors give the figures that their sum does, or a refusal" with scenarios {
  meeting = each(Meeting.all)
  exponent = each(-1..11)
  var rng = random.new(u64(100 * Int(meeting) + exponent + 1))
  duration = 100 + rng.below(5000)
  sigma = F64.from_decimal(1, exponent) * (1.0 + rng.float())
  pair = run_study(unknown_pair(meeting, sigma, sigma, duration))
  if exponent > 1 and pair.stderr.starts_with(`navbudget: set "A" can't be judged from`) {
    expect pair.exit_code == 2 and pair.stdout == ""
    return
  }

  whole = run_study(unknown_pair(meeting, sigma.hypot(0.7 * sigma), 0.0, duration))
  expected = table_rows(whole.stdout, "over time")
  for index, row in table_rows(pair.stdout, "over time") {
    for column in 1..3 {
      // The report has five digits.
      figure = number_in(expected[index].words().list()[column])
      expect number_in(row.words().list()[column]).is_near(figure, 1e-4 * figure)
    }
  }
}
