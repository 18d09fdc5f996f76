// Why stretches with the same beats have the same rounds.
part of repeat

spec fn is_on_beat(beats: [Beat], signal: Int, offset: Int) -> Bool {
  any beat in beats { beat.signal == signal and offset % beat.period == beat.phase }
}

// These signals are scheduled on the beats, and at no other step of the stretch.
spec fn Stretch.has_beats(self, beats: [Beat], schedule: Schedule, signals: [Size]) -> Bool {
  every step in @start..@end {
    every signal in signals {
      schedule.has(signal, step) == is_on_beat(beats, signal, step - @start)
    }
  }
}

spec fn Repeat.has_beats(self, beats: [Beat], schedule: Schedule, signals: [Size]) -> Bool {
  (every beat in beats { @steps % beat.period == 0 })
    and @stretches.size > 0
    and @stretches[0].start + @steps <= @stretches[0].end
    and every stretch in @stretches { stretch.has_beats(beats, schedule, signals) }
}

// The running lines last from `start` up to `end`, and no other line has a fix there.
spec fn are_running(
  running: [Fixes],
  schedule: Schedule,
  signals: [Size],
  start: Int,
  end: Int,
) -> Bool {
  (every line in running {
    schedule.fixes.has(line) and line.first <= start and end <= line.last + 1
  })
    and every line in schedule.fixes {
      running.has(line) or not signals.has(line.signal) or line.last < start or end <= line.first
    }
}

proof fn only_running_lines_count(
  schedule: Schedule,
  signals: [Size],
  edges: [Size],
  index: Int,
  running: [Fixes],
) {
  require 1 <= index < edges.size,
    edges.is_sorted(),
    edges[index - 1] + 1 < edges[index] <= schedule.steps
  require every line in schedule.fixes {
    if signals.has(line.signal) {
      edges.has(min(line.first, schedule.steps)) and edges.has(min(line.last + 1, schedule.steps))
    }
  }

  require running
    == schedule.fixes
      .filter(line => signals.has(line.signal))
      .filter(line => line.first < line.last)
      .filter(line => line.first <= edges[index - 1] and edges[index] <= line.last + 1)

  claim are_running(running, schedule, signals, edges[index - 1], edges[index])

  prove every edge in edges { edge <= edges[index - 1] or edges[index] <= edge }
}

proof fn lines_give_beats(
  schedule: Schedule,
  signals: [Size],
  running: [Fixes],
  beats: [Beat],
  stretch: Stretch,
) {
  require are_running(running, schedule, signals, stretch.start, stretch.end)
  require beats == running.map(line => Beat(line, stretch.start))

  claim stretch.has_beats(beats, schedule, signals)

  prove every step in stretch.start..stretch.end {
    every index, line in running {
      line.has(line.signal, step)
        == ((step - stretch.start) % beats[index].period == beats[index].phase)
    }
  } by {
    fix_is_on_phase(line.first, line.period, stretch.start, step)
  }
}

proof fn fix_is_on_phase(first: Size, period: Period, start: Size, step: Int) {
  require first <= start <= step

  claim ((step - first) % period == 0)
    == ((step - start) % period == (first - start).floor_mod(period))
}

proof fn beats_repeat(repeat: Repeat, beats: [Beat], schedule: Schedule, signals: [Size]) {
  require repeat.has_beats(beats, schedule, signals)

  claim repeat.is_in(schedule, signals)

  prove every stretch in repeat.stretches {
    repeat.fills(schedule, signals, stretch.start, stretch.end)
  } by {
    prove every step in stretch.start..stretch.end {
      every signal in signals {
        schedule.has(signal, step)
          == schedule.has(signal, repeat.first_step() + (step - stretch.start) % repeat.steps)
      }
    } by {
      offset = step - stretch.start
      prove every beat in beats { offset % repeat.steps % beat.period == offset % beat.period } by {
        rounds_keep_phase(offset, repeat.steps, beat.period)
      }

      prove repeat.stretches[0].has_beats(beats, schedule, signals)
    }
  }
}

proof fn rounds_keep_phase(offset: Int, round: Int, period: Int) {
  require offset >= 0, round >= 1, period >= 1, round % period == 0

  claim offset % round % period == offset % period

  rest = offset % round
  division_is_unique(
    offset,
    period,
    offset / round * (round / period) + rest / period,
    rest % period,
  )
}

proof fn multiples_come_around(steps: Int, times: Int, lines: [Fixes]) {
  require steps >= 0, times >= 0, every line in lines { steps % line.period == 0 }

  claim every line in lines { steps * times % line.period == 0 } by {
    division_is_unique(steps * times, line.period, steps / line.period * times, 0)
  }
}

proof fn common_multiple(steps: Int, period: Period, lines: [Fixes]) {
  require 1 <= steps <= Int.max_value(), every line in lines { steps % line.period == 0 }

  spec common = steps / steps.gcd(period) * period
  claim common >= 1 and common % period == 0 and every line in lines { common % line.period == 0 }

  prove common == steps * (period / steps.gcd(period))
  multiples_come_around(steps, period / steps.gcd(period), lines)
}
