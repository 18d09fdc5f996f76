// A mistake in the options or the study exits with 2. study.tests has most of the messages.
import server/scenarios
import ../main { run_main, run_study }
import ./expected { refused }
import ./studies { edited, outage, phase, small, small_text, with_camera }

test "a mistake exits with 2" with scenarios {
  expect run_main("small.json --at 101") == refused("--at: the flight ends at 100 s")
  expect run_main("small.json --outage-at 101") == refused("--outage-at: the flight ends at 100 s")
  expect run_main("small.json --csv --at {each(1, 5)}")
    == refused("--csv can't go with --at or --outage-at (see --help)")
  expect run_main("missing") == refused(`"missing": no such file or folder`)
  expect run_main("-", "") == refused("must be JSON, but is empty")
  expect run_main("small.json --set lidar") == refused(`--set: there's no set "lidar"`)
}

test "two phases can't start together" with scenarios {
  var file = small()
  file.phases = [phase("cruise", 0), phase("turn", 50), phase("approach", 50, max: 3.0)]
  expect run_study(file) == refused(`phase "approach": 50 s isn't later than the phase before it`)
}

test "a mistake in an outage's signals exits with 2" with scenarios {
  expect run_study(with_camera([outage(40, 70, ["beacon", "landmrk"])]))
    == refused(`outages: no fix has the signal "landmrk"`)
  expect run_main("-", edited(small_text, `"end": 70`, `"end": 70, "signals": []`))
    == refused(`"outages[0].signals": needs at least one signal`)
}
