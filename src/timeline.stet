// When each signal gives a fix, when outages block them, and which phase each step is in. Times
// here are counted in steps.
import bitset { BitSet }

// A line of the schedule: a fix at `first`, and every `period` steps after it, as far as `last`.
pub data Fixes { signal: Size, first: Size, period: Period, last: Size }

pub type Period = Size where it >= 1

// It blocks its signals' fixes at `start`, but not those at `end`.
pub data Outage { start: Size, end: Size, signals: Signals = :all }

// The signals that are lost. A list is in the order that the study gave it.
pub type Signals = all | only(List<Size>)

pub fn Signals.has(self, signal: Int) -> Bool {
  match self {
    :all => true
    :only(listed) => listed.any(each => each == signal)
  }
}

fn Outage.covers(self, step: Int) -> Bool { @start <= step < @end }

// It has the steps from `start` up to `end`. From each to the next, the errors drift as the
// model's motion with this index says.
pub data Phase { start: Size, end: Size, limit: F64, motion: Size = 0 }

pub spec fn Phase.has(self, step: Int) -> Bool { @start <= step < @end }

pub spec fn Phase.covers(self, start: Int, end: Int) -> Bool { @start <= start and end <= @end }

// The phases lie end to end, so each step is in just one.
pub fn fill_flight(phases: [Phase], steps: Size) -> Bool {
  phases.first()?.start == 0 and every index, phase in phases {
    phase.start < phase.end and phase.end == (phases.get(index + 1)?.start else steps)
  }
}

pub spec fn Fixes.has(self, signal: Int, step: Int) -> Bool {
  @signal == signal and @first <= step <= @last and (step - @first) % @period == 0
}

// The schedule, with a table that answers for any step at once, however many lines it has.
pub type Schedule {
  pub readonly steps: Size,
  pub readonly fixes: List<Fixes>,
  pub readonly phases: List<Phase>,
  by_signal: List<BitSet>,
}
  claim fill_flight(@phases, @steps)

  // No step is in two phases.
  claim every later, phase in @phases {
    every earlier in 0..later { @phases[earlier].end <= phase.start }
  }

  claim every signal, marks in @by_signal {
    every step in 0..@steps {
      marks.has(step) == any line in @fixes { line.has(signal, step) }
    }
  }

pub fn Schedule.new(steps: Size, signals: Size, fixes: [Fixes], phases: [Phase]) -> Schedule {
  require fill_flight(phases, steps)

  claim result.steps == steps and result.fixes == fixes and identical(result.phases[..], phases)

  Schedule {
    steps,
    fixes,
    phases,
    by_signal: List.filled_by(signals, signal => marks_for(signal, steps, fixes)),
  }
}

fn marks_for(signal: Size, steps: Size, fixes: [Fixes]) -> BitSet {
  claim every step in 0..steps {
    result.has(step) == any line in fixes { line.has(signal, step) }
  }

  var marks = BitSet()
  for line in fixes {
    if line.signal == signal { line.mark(edit marks, steps) }
  }

  marks
}

fn Fixes.mark(self, edit marks: BitSet, steps: Size) {
  claim every step in 0..steps {
    marks.has(step) == ((old marks).has(step) or @has(@signal, step))
  }

  // The last comes first, so that the set only grows once.
  end = min(@last + 1, steps)
  if end <= @first { return }
  var fix = end - 1 - (end - 1 - @first) % @period
  while fix >= @first {
    invariant fix < end and (fix - @first) % @period == 0
    invariant every step in 0..steps {
      marks.has(step) == ((old marks).has(step) or (step > fix and @has(@signal, step)))
    }

    marks.add(fix)
    fix -= @period
  }
}

pub fn Schedule.phase_index(self, step: Size) -> Size {
  require step < @steps

  claim @phases.get(result) is some(phase) and phase.has(step)

  @phases.partition_point(phase => phase.end <= step)
}

pub fn Schedule.phase_at(self, step: Size) -> Phase {
  claim result.has(step) and any phase in @phases { identical(phase, result) }
  claim every phase in @phases {
    if phase.has(step) { identical(phase, result) }
  }

  @phases[@phase_index(step)]
}

// Returns how many steps the longest phase with this motion has.
pub fn Schedule.longest_phase(self, motion: Size) -> Int {
  @phases.filter(phase => phase.motion == motion).map(phase => phase.end - phase.start).max() else 0
}

pub spec fn Schedule.has(self, signal: Int, step: Int) -> Bool {
  any line in @fixes { line.has(signal, step) }
}

pub spec fn is_blocked(outages: [Outage], signal: Int, step: Int) -> Bool {
  any outage in outages {
    outage.start <= step < outage.end and outage.signals.has(signal)
  }
}

pub spec fn agree_before(outages: [Outage], others: [Outage], end: Int) -> Bool {
  every step in 0..end {
    every signal: Size {
      is_blocked(outages, signal, step) == is_blocked(others, signal, step)
    }
  }
}

// A fix is due if some line schedules it, and no outage of its signal covers it.
pub spec fn is_due(schedule: Schedule, outages: [Outage], signal: Int, step: Int) -> Bool {
  schedule.has(signal, step) and not is_blocked(outages, signal, step)
}

pub spec fn is_rising(numbers: [Size]) -> Bool {
  every later in 0..numbers.size {
    every earlier in 0..later { numbers[earlier] < numbers[later] }
  }
}

// Given the signal that each measurement needs, returns the measurements to apply at this step.
pub fn Schedule.due(self, outages: [Outage], signals: [Size], step: Size) -> List<Size> {
  require step < @steps

  claim every index, signal in signals {
    result.count(listed => listed == index)
      == if is_due(self, outages, signal, step) { 1 } else { 0 }
  }

  claim is_rising(result) and every index in result { index < signals.size }

  // No fix of a lost signal gets through an outage.
  claim every outage in outages {
    if outage.start <= step < outage.end {
      match outage.signals {
        :all => result.is_empty()
        :only(lost) => every index in result { not lost.has(signals[index]) }
      }
    }
  }

  // No outage takes away a fix of a signal that it leaves out. That's part of rule 2.
  claim every index, signal in signals {
    result.has(index) or not @has(signal, step) or any outage in outages {
      outage.start <= step < outage.end and (outage.signals is not :only(lost) or lost.has(signal))
    }
  }

  current = outages.filter(outage => outage.covers(step))
  var due = List<Size>()
  for index, signal in signals {
    invariant every listed in due { listed < index }

    is_lost = current.any(outage => outage.signals.has(signal))
    if @by_signal[signal].has(step) and not is_lost { due.push(index) }
  }

  due
}

// Returns the first step from `start` on at which one of these signals is due, or else `end`.
pub fn Schedule.next_fix(self, outages: [Outage], signals: [Size], start: Size, end: Size) -> Size {
  require end <= @steps

  claim min(start, end) <= result <= end
  claim if result < end {
    any signal in signals { is_due(self, outages, signal, result) }
  }

  claim every step in start..result {
    every signal in signals { not is_due(self, outages, signal, step) }
  }

  var step = start
  while step < end {
    if not signals.any(signal => @by_signal[signal].has(step)) {
      step += 1
    } else {
      outage = outages.first_where(each => each.covers(step)) else return step
      if signals.all(signal => outage.signals.has(signal)) {
        step = outage.end
      } else if @due(outages, signals, step).is_empty() {
        step += 1
      } else {
        return step
      }
    }
  }

  end
}

// Returns the period of the line that gives these signals the most fixes.
pub fn Schedule.usual_period(self, signals: [Size]) -> Period {
  lines = @fixes.filter(line => signals.has(line.signal))
  lines.max_by(line => (min(line.last, @steps) - line.first) / line.period)?.period else 1
}
