// Rule 8: every set that's judged has exactly one sensor from each `one_of` list.
import server/scenarios
import ../main { run_main, run_study }
import ../study_file { Name, StudyFile }
import ./expected { refused }
import ./studies { aircraft, edited, set_of, small, small_text }

fn with_set(take file: StudyFile, name: Str, sensors: List<Name>) -> StudyFile {
  file.sets.insert(0, set_of(name, sensors))
  file
}

test "the examples refuse a set that can't fly" with scenarios {
  units = `exactly one of "mems", "fiber", "laser"`
  speeds = `exactly one of "air data", "doppler"`
  expect run_study(with_set(aircraft(), "bare", ["gps", "baro"]))
    == refused("set \"bare\": it must have {units}")
  expect run_study(with_set(aircraft(), "twin", ["mems", "laser", "gps"]))
    == refused("set \"twin\": it must have {units}")
  expect run_study(with_set(small(), "bare", ["receiver"]), "--csv")
    == refused("set \"bare\": it must have {speeds}")
  expect run_study(with_set(small(), "twin", ["air data", "doppler", "receiver"]), "--set radar")
    == refused("set \"twin\": it must have {speeds}")
}

test "one_of changes no report of a study that's accepted" with scenarios {
  listed = `"one_of": [["air data", "doppler"]],`
  without = run_main("-", edited(small_text, listed, ""))
  expect without.exit_code == 0
  several = `"one_of": [["air data", "doppler"], ["receiver"], ["doppler", "air data"]],`
  for other in [listed, `"one_of": [],`, several] {
    expect run_main("-", edited(small_text, listed, other)) == without
  }
}
