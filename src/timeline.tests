import ./plain_filter { steady_schedule }

fn fix_steps(fixes: [Fixes], outages: [Outage]) -> List<Int> {
  schedule = steady_schedule(11, 2, fixes)
  var steps = List<Int>()
  for step in 0..11 {
    for _ in schedule.due(outages, [0], step) { steps.push(step) }
  }

  steps
}

const every_other = Fixes { signal: 0, first: 0, period: 2, last: 10 }

test "a line includes its first and last fix" {
  expect fix_steps([every_other], []) == [0, 2, 4, 6, 8, 10]
  expect fix_steps([Fixes { signal: 0, first: 1, period: 3, last: 8 }], []) == [1, 4, 7]
  expect fix_steps([], []) == []
}

test "another signal's fixes don't count" {
  expect fix_steps([Fixes { ..every_other, signal: 1 }], []) == []
}

test "a fix that two lines schedule is applied once" {
  late = Fixes { signal: 0, first: 8, period: 1, last: 10 }
  expect fix_steps([late, every_other], []) == [0, 2, 4, 6, 8, 9, 10]
}

test "an outage blocks the fix at its start, but not the one at its end" {
  expect fix_steps([every_other], [Outage { start: 2, end: 6 }]) == [0, 6, 8, 10]
}

test "outages may be unsorted, overlap, be empty or outlast the flight" {
  outages = [Outage { start: 8, end: 99 }, Outage { start: 2, end: 2 }, Outage { start: 5, end: 9 }]
  expect fix_steps([every_other], outages) == [0, 2, 4]
}

test "the next fix is the first that's due" {
  schedule =
    steady_schedule(11, 2, [every_other, Fixes { signal: 1, first: 0, period: 1, last: 10 }])
  outages = [Outage { start: 5, end: 7 }, Outage { start: 2, end: 5 }, Outage { start: 9, end: 99 }]
  expect List.filled_by(12, start => schedule.next_fix(outages, [0], start, 11))
    == [0, 8, 8, 8, 8, 8, 8, 8, 8, 11, 11, 11]
}

test "a phase has its first step, but not the next one's" {
  phases = [(0, 3), (3, 4), (4, 6)].map(((start, end)) => Phase { start, end, limit: 1.0 })
  schedule = Schedule(6, 0, [], phases)
  expect List.filled_by(6, step => schedule.phase_index(step)) == [0, 0, 0, 1, 2, 2]
}
