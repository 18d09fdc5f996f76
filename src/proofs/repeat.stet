// Why stretches with the same beats have the same rounds, and why they still do once the phases
// have cut them.
part of repeat

spec fn is_on_beat(beats: [Beat], signal: Int, offset: Int) -> Bool {
  any beat in beats {
    beat.signal == signal and offset % beat.period == beat.offset
  }
}

// These signals are scheduled on the beats, and at no other step of the stretch.
spec fn Stretch.has_beats(self, beats: [Beat], schedule: Schedule, signals: [Size]) -> Bool {
  every step in @start..@end {
    every signal in signals {
      schedule.has(signal, step) == is_on_beat(beats, signal, step - @start)
    }
  }
}

spec fn Repeat.has_beats(self, beats: [Beat], schedule: Schedule, signals: [Size]) -> Bool {
  (every beat in beats { @steps % beat.period == 0 })
    and @stretches.size > 0
    and @stretches[0].start + @steps <= @stretches[0].end
    and every stretch in @stretches { stretch.has_beats(beats, schedule, signals) }
}

// The running lines last from `start` up to `end`, and no other line has a fix there.
spec fn are_running(
  running: [Fixes],
  schedule: Schedule,
  signals: [Size],
  start: Int,
  end: Int,
) -> Bool {
  (every line in running {
    schedule.fixes.has(line) and line.first <= start and end <= line.last + 1
  })
    and every line in schedule.fixes {
      running.has(line) or not signals.has(line.signal) or line.last < start or end <= line.first
    }
}

proof fn only_running_lines_count(
  schedule: Schedule,
  signals: [Size],
  edges: [Size],
  index: Int,
  running: [Fixes],
) {
  require 1 <= index < edges.size,
    edges.is_sorted(),
    edges[index - 1] + 1 < edges[index] <= schedule.steps
  require every line in schedule.fixes {
    if signals.has(line.signal) {
      edges.has(min(line.first, schedule.steps)) and edges.has(min(line.last + 1, schedule.steps))
    }
  }

  require running
    == schedule.fixes
      .filter(line => signals.has(line.signal))
      .filter(line => line.first < line.last)
      .filter(line => line.first <= edges[index - 1] and edges[index] <= line.last + 1)

  claim are_running(running, schedule, signals, edges[index - 1], edges[index])

  // No line starts or ends between two edges in a row.
  prove every edge in edges { edge <= edges[index - 1] or edges[index] <= edge }
}

proof fn lines_give_beats(
  schedule: Schedule,
  signals: [Size],
  running: [Fixes],
  beats: [Beat],
  stretch: Stretch,
) {
  require are_running(running, schedule, signals, stretch.start, stretch.end)
  require beats == running.map(line => Beat(line, stretch.start))

  claim stretch.has_beats(beats, schedule, signals)
}

proof fn beats_repeat(repeat: Repeat, beats: [Beat], schedule: Schedule, signals: [Size]) {
  require repeat.has_beats(beats, schedule, signals)

  claim repeat.has_fixes_of(schedule, signals)
}

// It begins with a whole round of one of the whole's stretches, and is in a phase with this motion.
spec fn Stretch.is_cut_from(self, whole: Repeat, schedule: Schedule, motion: Int) -> Bool {
  @start + whole.steps <= @end
    and (any phase in schedule.phases { phase.covers(@start, @end) and phase.motion == motion })
    and any outer in whole.stretches {
      outer.start <= @start and @end <= outer.end and (@start - outer.start) % whole.steps == 0
    }
}

spec fn Repeat.is_cut_from(self, whole: Repeat, schedule: Schedule, motion: Int) -> Bool {
  @steps == whole.steps
    and @stretches.size > 0
    and every stretch in @stretches { stretch.is_cut_from(whole, schedule, motion) }
}
