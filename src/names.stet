// Refuses a study whose names are repeated, or whose sets don't fit its `one_of` lists.
import ./model { vehicle_name }
import ./study_file { Invalid, StudyFile }

pub fn check_names(file: StudyFile) {
  check_distinct(file.sensors.map(sensor => sensor.name), "sensors")
  check_distinct(file.sets.map(set => set.name), "sets")
  check_distinct(file.states.map(state => state.name), "states")
  check_distinct(file.limit.states, "limit")
  if file.sensors.any(sensor => sensor.name == vehicle_name) {
    fail Invalid { message: "sensors: the name \"{vehicle_name}\" is the vehicle's" }
  }
}

pub fn check_distinct(names: [Text], place: Str) {
  var seen = Set<Text>()
  for name in names {
    if seen.has(name) {
      fail Invalid { message: "{place}: the name \"{name}\" is used twice" }
    }

    seen.add(name)
  }
}

pub fn check_one_of(file: StudyFile) {
  claim if succeeds {
    every set in file.sets {
      every choices in file.one_of { set.sensors.count(name => choices.has(name)) == 1 }
    }
  }

  for choices in file.one_of {
    if choices.is_empty() {
      fail Invalid { message: "one_of: a list needs at least one sensor" }
    }

    check_distinct(choices, "one_of")
    for name in choices {
      if not file.sensors.any(sensor => sensor.name == name) {
        fail Invalid { message: "one_of: there's no sensor \"{name}\"" }
      }
    }
  }

  for set in file.sets {
    for choices in file.one_of {
      if set.sensors.count(name => choices.has(name)) == 1 { continue }
      names = choices.map(name => "\"{name}\"").join(", ")
      fail Invalid { message: "set \"{set.name}\": it must have exactly one of {names}" }
    }
  }
}
