import random
import ./plain_filter {
  Case, PlainPhase, random_signals, random_starts, random_walk, steady_schedule,
}
import ./timeline { Phase }

test "a single fix splits a repeat in two, and other signals don't" {
  schedule = steady_schedule(1000, 3, [
    Fixes { signal: 0, first: 1, period: 2, last: 9999 },
    Fixes { signal: 1, first: 500, period: 1, last: 500 },
    Fixes { signal: 2, first: 7, period: 7, last: 800 },
  ])

  stretches: List<Stretch> = [Stretch { start: 1, end: 500 }, Stretch { start: 501, end: 1000 }]
  expect find(schedule, [0, 1]) == [Repeat { steps: 16, stretches }]
}

test "phases cut a repeat, and those with the same motion share one" {
  phases = [(0, 101, 0), (101, 300, 1), (300, 330, 2), (330, 1000, 0)].map(
    ((start, end, motion)) => Phase { start, end, limit: 1.0, motion }
  )
  schedule = Schedule(1000, 1, [Fixes { signal: 0, first: 1, period: 2, last: 999 }], phases)
  expect find(schedule, [0]).map(repeat => repeat.stretches.map(each => (each.start, each.end)))
    == [[(1, 101), (337, 1000)], [(113, 300)]]
}

test "rounds go on through an outage of other signals" {
  repeat = Repeat { steps: 10, stretches: [Stretch { start: 0, end: 1000 }] }
  outages = [
    Outage { start: 55, end: 500, signals: :only([2, 1]) },
    Outage { start: 900, end: 910 },
  ]
  expect [0, 100].map(step => repeat.steps_ahead(step, outages, [0])) == [900, 800]
  expect [0, 100].map(step => repeat.steps_ahead(step, outages, [0, 1])) == [55, 0]
}

test "periods that never come around together don't repeat" {
  periods: List<Period> = [1, (1 << 47) - 1, (1 << 47) + 1]
  fixes = periods.map(period => Fixes { signal: 0, first: 0, period, last: 999 })
  expect find(steady_schedule(1000, 1, fixes), [0]).is_empty()
}

test "every round that's promised has the same fixes due as the first" (seed: u64) {
  var rng = random.new(seed)
  fixes = List.filled_by(rng.below(5), _ => {
    first = rng.below(300) * rng.below(2)
    last = first + if rng.chance(0.2) { 0 } else { rng.below(900) }
    Fixes { signal: rng.below(2), first, period: 1 + rng.below(4), last }
  })

  outages = List.filled_by(rng.below(4), _ => {
    start = rng.below(400)
    Outage { start, end: start + rng.below(30), signals: random_signals(edit rng) }
  })

  starts = if rng.chance(0.5) { random_starts(edit rng, 400) } else { [0] }
  phases = starts.map(start => PlainPhase { start, limit: 1.0, motion: rng.below(2) })
  case = Case { model: random_walk(1.0), steps: 400, fixes, outages, phases }
  schedule = case.schedule()
  due = List.filled_by(400, step => schedule.due(outages, [0, 1], step))
  for repeat in find(schedule, [0, 1]) {
    first = repeat.stretches[0].start
    round = List.filled_by(repeat.steps, offset => schedule.due([], [0, 1], first + offset))
    for step in 0..400 {
      for offset in 0..repeat.steps_ahead(step, outages, [0, 1]) {
        expect due[step + offset] == round[offset % repeat.steps]
        expect case.phase_at(step + offset) == case.phase_at(step)
        expect case.phase_at(step).motion == case.phase_at(first + offset % repeat.steps).motion
      }
    }
  }
}
