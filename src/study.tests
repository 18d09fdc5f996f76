import ./command/studies { edited, small_text }
import ./filter { Filter }
import ./plain_filter { steady_schedule }
import ./timeline { Fixes }

fn read_edited(from: Str, to: Str) -> Study { read(edited(small_text, from, to)) }

fn refusal(from: Str, to: Str) -> Text {
  _ = read_edited(from, to) catch e { return e.message }
  "accepted"
}

test "times become exact steps, and a set costs what its sensors do" {
  study = read_edited(`"step": 1`, `"step": 0.1`)
  expect study.schedule.steps == 1001
  expect study.schedule.fixes == [Fixes { signal: 0, first: 0, period: 10, last: 1000 }]
  expect study.outages == [Outage { start: 400, end: 700 }]
  expect study.seconds(3) == "0.3" and study.seconds(1000) == "100"
  expect study.candidates.map(set => "{set.name} {set.cost}") == ["basic 150.00", "radar 950.00"]
}

test "a line may be one fix, or have an end" {
  expect read_edited(`"start": 0, "period": 1`, `"start": 7`).schedule.fixes
    == [Fixes { signal: 0, first: 7, period: 1, last: 7 }]
  expect read_edited(`"period": 1`, `"period": 2, "end": 9`).schedule.fixes
    == [Fixes { signal: 0, first: 0, period: 2, last: 9 }]
}

// The variance of the basic set's position after 10 s with no fixes.
fn unaided_variance(study: Study) -> F64 {
  schedule = steady_schedule(11, 1, [])
  Filter(study.candidates[0].model, 1.0, schedule).fly(schedule, [])[10].before.powi(2)
}

test "each kind of error grows as the textbook says" {
  start_and_gusts = 9.0 + 10.0
  constant = 0.25 * 100.0
  walk = 4.0 * 1000.0 / 3.0
  markov = 2.0 * 0.25 * 3600.0 * (1.0 / 6.0 + F64(-1.0 / 6.0).expm1())
  expect unaided_variance(read_edited(`"correlation_time": 60,`, ""))
    .is_near(start_and_gusts + constant, 1e-10)
  expect unaided_variance(read_edited(`"correlation_time": 60`, `"random_walk": 2`))
    .is_near(start_and_gusts + constant + walk, 1e-10)
  expect unaided_variance(read_edited(`"max"`, `"sigmas": 2, "max"`))
    .is_near(4.0 * (start_and_gusts + markov), 1e-10)
}

test "a wrong name is refused" {
  expect refusal(`["position"]`, `["wind"]`) == `the vehicle has no state "wind"`
  expect refusal(`"sees": {"position"`, `"sees": {"wind"`)
    == `sensor "receiver" has no state "wind"`
  expect refusal(`["doppler",`, `["lidar",`) == `set "radar": there's no sensor "lidar"`
  expect refusal(`"beacon", "sigma"`, `"gnss", "sigma"`)
    == `sensor "receiver": no fix has the signal "gnss"`
  expect refusal(`"fixes": [`, `"fixes": [{"signal": "gnss", "start": 0}, `)
    == `fixes: no sensor measures the signal "gnss"`
}

test "a repeated name is refused" {
  expect refusal(`["doppler",`, `["receiver",`) == `set "radar": the name "receiver" is used twice`
  expect refusal(`"radar"`, `"basic"`) == `sets: the name "basic" is used twice`
  expect refusal(`"doppler"`, `"air data"`) == `sensors: the name "air data" is used twice`
  expect refusal(`"wind"`, `"position"`) == `sensor "air data": the name "position" is used twice`
  expect refusal(`["position"]`, `["position", "position"]`)
    == `limit: the name "position" is used twice`
}

test "a time that doesn't fit the steps is refused" {
  expect refusal(`"period": 1`, `"period": 1.5`) == "fixes: 1.5 s isn't a whole number of 1 s steps"
  expect refusal(`"end": 70`, `"end": 70.1`) == "outages: 70.1 s isn't a whole number of 1 s steps"
  expect refusal("1,\n  \"duration\": 100", `0.000001, "duration": 9000000000000`)
    == "duration: 9000000000000 s is too many steps"
}

test "a number that's out of range is refused" {
  positive = "must be from 1e-50 to 1e50"
  expect refusal(`"sigma": 4`, `"sigma": 0`) == `"sensors[2].measurements[0].sigma": ` + positive
  expect refusal(`"max": 9`, `"max": "NaN"`) == `"limit.max": ` + positive
  expect refusal(`"sigma": 3`, `"sigma": -3`)
    == `"states[0].sigma": must be 0, or from 1e-50 to 1e50`
  expect refusal(`"sees": {"position": 1`, `"sees": {"position": 1e200`).ends_with("1e50 in size")
  expect refusal(`"step": 1`, `"step": 0`) == `"step": must be more than 0`
  expect refusal(`"cost": 50`, `"cost": -50`) == `"sensors[2].cost": can't be negative`
  expect refusal(`"cost": 50`, `"cost": 92233720368547758`) == `set "basic": its cost is too large`
  expect refusal(`"end": 70`, `"end": 39`) == `"outages[0]": ends before it starts`
  expect refusal(`"period": 1`, `"end": 9`) == `"fixes[0]": has an end, so it needs a period`
}

test "a misspelled field isn't ignored" {
  expect refusal(`"outages"`, `"outage"`)
    == "line 29: outage isn't allowed here. Did you mean outages?"
}

test "a sensor can't have the name that the budget gives the vehicle" {
  expect refusal(`"doppler"`, `"(vehicle)"`) == `sensors: the name "(vehicle)" is the vehicle's`
}

const speeds = `[["air data", "doppler"]]`

test "a one_of list that's empty, or has a wrong or repeated name, is refused" {
  expect refusal(speeds, `[["receiver"], []]`) == "one_of: a list needs at least one sensor"
  expect refusal(speeds, `[["air data", "doppler", "sonar"]]`)
    == `one_of: there's no sensor "sonar"`
  expect refusal(speeds, `[["receiver", "receiver"]]`)
    == `one_of: the name "receiver" is used twice`
}

test "the first set that breaks a one_of list is named, with the first list that it breaks" {
  expect refusal(speeds, `[["receiver"], ["air data"], ["doppler"], ["receiver", "air data"]]`)
    == `set "basic": it must have exactly one of "doppler"`
  expect refusal(speeds, `[["receiver"], ["receiver", "doppler"], ["air data"]]`)
    == `set "radar": it must have exactly one of "receiver", "doppler"`
}

fn with_phases(phases: Str) -> Text { "\"phases\": [{phases}], \"sets\"" }

fn phase_refusal(phases: Str) -> Text { refusal(`"sets"`, with_phases(phases)) }

const cruise = `{"name": "cruise", "start": 0}, `

test "a phase lasts until the next, and has its own limit or else the study's" {
  study = read_edited(
    `"sets"`,
    with_phases(
      `{"name": "a", "start": 0, "max": 20}, {"name": "b", "start": 30}, `
        + `{"name": "a", "start": 31}, {"name": "c", "start": 100, "max": 2}, `
        + `{"name": "late", "start": 101, "max": 1}`
    ),
  )

  expect study.phase_names == ["a", "b", "a", "c"]
  expect study.schedule.phases.map(phase => (phase.start, phase.end, phase.limit))
    == [(0, 30, 20.0), (30, 31, 9.0), (31, 100, 9.0), (100, 101, 2.0)]
}

test "a phase that's out of order or between steps is refused by name, even after the end" {
  expect phase_refusal(`{"name": "cruise", "start": 1}`)
    == `phase "cruise": the first phase must start at 0 s`
  expect phase_refusal(cruise + `{"name": "turn", "start": 0}`)
    == `phase "turn": 0 s isn't later than the phase before it`
  expect phase_refusal(cruise + `{"name": "turn", "start": 200}, {"name": "taxi", "start": 150}`)
    == `phase "taxi": 150 s isn't later than the phase before it`
  expect phase_refusal(cruise + `{"name": "taxi", "start": 200.5}`)
    == `phase "taxi": 200.5 s isn't a whole number of 1 s steps`
}

test "a phase with a number that's out of range is refused by name" {
  expect phase_refusal(cruise + `{"name": "turn", "start": -5}`)
    == `phase "turn": "phases[1].start": can't be negative`
  expect phase_refusal(cruise + `{"name": "turn", "start": 0.3333333}`)
    == `phase "turn": "phases[1].start": must have at most 6 digits after the point`
  expect phase_refusal(cruise + `{"name": "turn", "start": 5, "max": 0}`)
    == `phase "turn": "phases[1].max": must be from 1e-50 to 1e50`
  expect phase_refusal(cruise + `{"start": 5}`) == `"phases[1].name": is needed`
}

// Gives a state, an error and a noise this `during` in turn. The turn is after the flight's end.
fn during_refusal(during: Str, phases: Str = `{"name": "turn", "start": 500}`) -> Text {
  field = [`"sigma": 3`, `"sigma": 0.5`, `"density": 1.25`][each(0..3)]
  listed = with_phases(if phases.is_empty() { "" } else { cruise + phases })
  phased = edited(small_text, `"sets"`, listed)
  _ = read(edited(phased, field, "{field}, \"during\": {during}")) catch e { return e.message }
  "accepted"
}

test "during may name any listed phase, even one that's never flown" {
  expect during_refusal(`{"turn": {"position": 0}, "cruise": {}}`) == "accepted"
}

test "during may not name a phase that isn't listed" {
  expect during_refusal(`{"tunr": {"position": 2}}`) == `during: there's no phase "tunr"`
  expect during_refusal(`{"turn": {}}`, "") == `during: there's no phase "turn"`
}

test "during may name the states that drives may, with weights in the same range" {
  expect during_refusal(`{"turn": {"range": 1}}`).ends_with(`has no state "range"`)
  expect during_refusal(`{"turn": {"position": 1e51}}`).ends_with("1e50 in size")
}

// The outage is replaced by this one, and the receiver gets a second signal, which is listed first.
fn read_outage(outage: Str) -> Study {
  bearing = `{"name": "bearing", "signal": "tower", "sigma": 9, "sees": {}}, `
  measured = edited(small_text, `"measurements": [`, `"measurements": [` + bearing)
  scheduled = edited(measured, `"fixes": [`, `"fixes": [{"signal": "tower", "start": 5}, `)
  read(edited(scheduled, `"start": 40, "end": 70`, outage))
}

test "an outage has the signals that it names, in its own order, or else them all" {
  study = read_outage(`"start": 1, "end": 2, "signals": ["beacon", "tower"]`)
  expect study.signal_names == ["tower", "beacon"]
  expect study.outages == [Outage { start: 1, end: 2, signals: :only([1, 0]) }]
  expect read_outage(`"start": 1, "end": 2` + each("", `, "signals": null`)).outages
    == [Outage { start: 1, end: 2, signals: :all }]
}

fn signals_refusal(signals: Str) -> Text {
  times = each(`"start": 40, "end": 70`, `"start": 9, "end": 9`, `"start": 200, "end": 230`)
  _ = read_outage("{times}, \"signals\": {signals}") catch e { return e.message }
  "accepted"
}

test "an unknown signal is refused, even in an outage that's empty or after the end" {
  expect signals_refusal(`["beacon", "towr"]`) == `outages: no fix has the signal "towr"`
}

test "a repeated signal is refused, even in an outage that's empty or after the end" {
  expect signals_refusal(`["tower", "beacon", "tower"]`)
    == `outages: the name "tower" is used twice`
}

test "an empty list of signals is refused, even in an outage that's empty or after the end" {
  expect signals_refusal("[]") == `"outages[0].signals": needs at least one signal`
}

test "late outages and phases are set aside, and the rest keep their order" {
  outages = `{"start": 101, "end": 102}, {"start": 100, "end": 300}, {"start": 5, "end": 6}`
  phased = edited(small_text, `"sets"`, with_phases(cruise + `{"name": "taxi", "start": 101}`))
  study = read(edited(phased, `{"start": 40, "end": 70}`, outages))
  expect study.outages == [Outage { start: 100, end: 300 }, Outage { start: 5, end: 6 }]
  expect study.phase_names == ["cruise"]
  expect study.late == [:outage(101), :phase("taxi", 101)]
}
