// Rule 2: an outage takes the fixes of its own signals, and no others.
import random
import server/scenarios
import ../main { run_study }
import ../study_file { OutageLine, StudyFile }
import ./expected { whole_report }
import ./printed { cells, number_in }
import ./studies {
  aircraft, borderline_file, outage, reading, sensor, series, with_camera, with_max,
}

test "a set can pass by the signal that an outage leaves alone" with scenarios {
  result = run_study(with_camera([outage(40, 70, ["beacon"])]))
  expect result.exit_code == 0 and result.stderr == ""
  expect result.stdout == whole_report("spared_signal")
}

test "an outage without signals takes them all, and so does one that's asked for" with scenarios {
  var file = with_max(with_camera([outage(70, 80), outage(10, 22, ["beacon"])]), 7.1)
  file.duration = 150
  result = run_study(file, "--outage-at 121")
  expect result.exit_code == 0 and result.stderr == ""
  expect result.stdout == whole_report("unnamed_signals")
}

test "an outage's signals are shown in its own order, and a sensor keeps its others"
    with scenarios {
  var file = with_camera([outage(40, 70, ["landmark", "beacon"])])
  bearing = reading("bearing", "tower", 20.0, [("position", 1.0)])
  sensor(edit file, "receiver").measurements.push(bearing)
  file.fixes.push(series("tower", 4, 10))
  result = run_study(file, "--set sighted --at 66")
  expect result.exit_code == 0 and result.stderr == ""
  expect result.stdout == whole_report("order_of_signals")
}

test "naming every signal gives the figures that naming none does" (seed: u64) with scenarios {
  var rng = random.new(seed)
  steps = 1 + rng.below(300)
  unnamed = borderline_file(edit rng, steps)
  names = Set.of(unnamed.fixes.map(line => line.signal)).keys()
  named = StudyFile {
    ..unnamed,
    outages: unnamed.outages.map(line => OutageLine { ..line, signals: names }),
  }

  printed = run_study(named).stdout
  expect printed.replace("  signals\n", "\n").replace("  {names.join(", ")}\n", "\n")
    == run_study(unnamed).stdout
}

test "the cheapest aircraft set holds its height if it keeps its barometer" with scenarios {
  var file = with_max(aircraft(), 50.0)
  file.limit.states = ["pos_d"]
  expect run_study(file).stdout.contains("meets the limit: fiber+sbas\n")

  file.outages[1].signals = ["gnss"]
  printed = run_study(file).stdout
  expect printed.contains("meets the limit: mems+gps\n")
  expect 30.0 < number_in(cells(printed, "mems+gps")[1]) <= 31.0
}
