import random
import ./plain_filter { has_fix, random_case, steady_schedule, with_partial_outages }

fn fix_steps(fixes: [Fixes], outages: [Outage]) -> List<Int> {
  schedule = steady_schedule(11, 2, fixes)
  var steps = List<Int>()
  for step in 0..11 {
    for _ in schedule.due(outages, [0], step) { steps.push(step) }
  }

  steps
}

const every_other = Fixes { signal: 0, first: 0, period: 2, last: 10 }

test "a line includes its first and last fix" {
  expect fix_steps([every_other], []) == [0, 2, 4, 6, 8, 10]
  expect fix_steps([Fixes { signal: 0, first: 1, period: 3, last: 8 }], []) == [1, 4, 7]
  expect fix_steps([], []) == []
}

test "another signal's fixes don't count" {
  expect fix_steps([Fixes { ..every_other, signal: 1 }], []) == []
}

test "a fix that two lines schedule is applied once" {
  late = Fixes { signal: 0, first: 8, period: 1, last: 10 }
  expect fix_steps([late, every_other], []) == [0, 2, 4, 6, 8, 9, 10]
}

test "an outage blocks the fix at its start, but not the one at its end" {
  expect fix_steps([every_other], [Outage { start: 2, end: 6 }]) == [0, 6, 8, 10]
}

test "outages may be unsorted, overlap, be empty or outlast the flight" {
  outages = [Outage { start: 8, end: 99 }, Outage { start: 2, end: 2 }, Outage { start: 5, end: 9 }]
  expect fix_steps([every_other], outages) == [0, 2, 4]
}

test "the next fix is the first that's due" {
  schedule =
    steady_schedule(11, 2, [every_other, Fixes { signal: 1, first: 0, period: 1, last: 10 }])
  outages = [Outage { start: 5, end: 7 }, Outage { start: 2, end: 5 }, Outage { start: 9, end: 99 }]
  expect List.filled_by(12, start => schedule.next_fix(outages, [0], start, 11))
    == [0, 8, 8, 8, 8, 8, 8, 8, 8, 11, 11, 11]
}

test "an outage of some signals leaves the others alone" {
  expect fix_steps([every_other], [Outage { start: 2, end: 6, signals: :only([1, 0]) }])
    == [0, 6, 8, 10]
  expect fix_steps([every_other], [Outage { start: 2, end: 6, signals: :only([1]) }])
    == [0, 2, 4, 6, 8, 10]
}

test "where outages overlap, a signal is lost if any of them takes it" {
  schedule = steady_schedule(11, 2, [every_other, Fixes { ..every_other, signal: 1 }])
  var outages = [
    Outage { start: 2, end: 7, signals: :only([0]) },
    Outage { start: 4, end: 9, signals: :only([1]) },
  ]

  if each(false, true) { outages.reverse() }
  expect List.filled_by(6, half => schedule.due(outages, [0, 1], 2 * half))
    == [[0, 1], [1], [], [], [0], [0, 1]]
  expect [1, 3].map(start => schedule.next_fix(outages, [0, 1], start, 11)) == [2, 8]
}

test "the fixes that are due, and the next one, are those of a plain reading" (seed: u64) {
  var rng = random.new(seed)
  drawn = random_case(edit rng, 1, 30)
  case = with_partial_outages(edit rng, drawn)
  schedule = case.schedule()
  signals = List<Size>.filled_by(rng.below(4), _ => rng.below(3))
  var next = 30
  for step in reverse 0..30 {
    expected = signals.filter(signal => has_fix(case, signal, step))
    if not expected.is_empty() { next = step }
    expect schedule.due(case.outages, signals, step).map(index => signals[index]) == expected
    expect schedule.next_fix(case.outages, signals, step, 30) == next
  }
}

test "a phase has its first step, but not the next one's" {
  phases = [(0, 3), (3, 4), (4, 6)].map(((start, end)) => Phase { start, end, limit: 1.0 })
  schedule = Schedule(6, 0, [], phases)
  expect List.filled_by(6, step => schedule.phase_index(step)) == [0, 0, 0, 1, 2, 2]
}
