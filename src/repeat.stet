// Finds where a schedule repeats itself.
part proofs/repeat

import ./timeline { Fixes, Outage, Period, Schedule, is_blocked }

// A round of fixes that comes again and again. Each stretch begins with a fix that begins a round,
// and has nothing but rounds, of which the last may be cut short. The stretches are in order.
pub data Repeat { steps: Period, stretches: List<Stretch> }

pub data Stretch { start: Size, end: Size }

pub spec fn Repeat.first_step(self) -> Int { @stretches.first()?.start else 0 }

// From `start` up to `end`, these signals are scheduled as in the first round, again and again.
pub spec fn Repeat.fills(self, schedule: Schedule, signals: [Size], start: Int, end: Int) -> Bool {
  every step in start..end {
    every signal in signals {
      schedule.has(signal, step) == schedule.has(signal, @first_step() + (step - start) % @steps)
    }
  }
}

// The steps from `start` up to `end` are in one phase. So is the first round, with the same motion.
pub spec fn Repeat.moves_alike(self, schedule: Schedule, start: Int, end: Int) -> Bool {
  any phase in schedule.phases {
    phase.covers(start, end) and any first in schedule.phases {
      first.covers(@first_step(), @first_step() + @steps) and first.motion == phase.motion
    }
  }
}

spec fn Repeat.has_fixes_of(self, schedule: Schedule, signals: [Size]) -> Bool {
  every stretch in @stretches { @fills(schedule, signals, stretch.start, stretch.end) }
}

pub spec fn Repeat.is_in(self, schedule: Schedule, signals: [Size]) -> Bool {
  @has_fixes_of(schedule, signals)
    and every stretch in @stretches { @moves_alike(schedule, stretch.start, stretch.end) }
}

pub fn Repeat.rounds(self) -> Int { @stretches.sum(each => (each.end - each.start) / @steps) }

// If a round begins at `step`, returns how many steps the rounds go on for with no outage of one of
// these signals. Otherwise it returns 0.
pub fn Repeat.steps_ahead(self, step: Size, outages: [Outage], signals: [Size]) -> Size {
  claim every ahead in step..step + result {
    every signal in signals { not is_blocked(outages, signal, ahead) }
  }

  claim result == 0 or any stretch in @stretches {
    stretch.start <= step and step + result <= stretch.end and (step - stretch.start) % @steps == 0
  }

  stretch = @stretches.get(@stretches.partition_point(each => each.end <= step)) else return 0
  if step < stretch.start or (step - stretch.start) % @steps != 0 { return 0 }

  var end = stretch.end
  for outage in outages {
    if outage.end > step
        and outage.start < end
        and signals.any(signal => outage.signals.has(signal)) {
      end = max(outage.start, step)
    }
  }

  end - step
}

// These only affect speed and memory. Leaping over a round costs as much as flying through a few
// fixes, and getting ready to costs as much as several rounds.
const min_fixes_in_round = 8
const min_rounds = 6
const max_repeats = 8

// Returns how many fixes a round may have. A long one is slow to get ready, and has to be worth the
// stops that the rarest line's fixes would otherwise take.
fn max_fixes_in_round(rare_fixes: Size) -> Int { (30 * rare_fixes).clamp(300, 100_000) }

// Returns the repeats in these signals' fixes that are most worth leaping over.
pub fn find(schedule: Schedule, signals: [Size]) -> List<Repeat> {
  claim every repeat in result { repeat.is_in(schedule, signals) }

  in_fixes(schedule, signals)
    .flat_map(repeat => repeat.by_motion(schedule))
    .filter(repeat => repeat.rounds() >= min_rounds)
}

// Cuts the stretches so that each is in one phase, and returns a repeat for each motion.
fn Repeat.by_motion(self, schedule: Schedule) -> List<Repeat> {
  claim every signals: List<Size> {
    if @has_fixes_of(schedule, signals) {
      every part in result { part.is_in(schedule, signals) }
    }
  }

  var parts = Map<Size, Repeat>()
  for stretch in @stretches {
    invariant every motion, part in parts { part.is_cut_from(self, schedule, motion) }

    for index in schedule.phase_index(stretch.start)..schedule.phase_index(stretch.end - 1) + 1 {
      phase = schedule.phases[index]
      start = stretch.start + max(phase.start - stretch.start, 0).round_up(@steps)
      end = min(stretch.end, phase.end)
      if start + @steps > end { continue }
      edit part = parts.get_or_insert(phase.motion, Repeat { steps: @steps, stretches: [] })
      part.stretches.push(Stretch { start, end })
    }
  }

  prove every signals: List<Size> {
    if @has_fixes_of(schedule, signals) {
      every _, part in parts { part.is_in(schedule, signals) }
    }
  }

  parts.values()
}

// These repeats take no notice of the phases.
fn in_fixes(schedule: Schedule, signals: [Size]) -> List<Repeat> {
  claim every repeat in result { repeat.has_fixes_of(schedule, signals) }

  lines = schedule.fixes.filter(line => signals.has(line.signal))
  edges = edges_of(lines, schedule.steps)

  // Between two edges, the same lines run all the way. A single fix has a step to itself.
  series = lines.filter(line => line.first < line.last)
  var found = Map<List<Beat>, Repeat>()
  for index in 1..edges.size {
    invariant every beats, repeat in found { repeat.has_beats(beats, schedule, signals) }

    (start, end) = (edges[index - 1], edges[index])
    if end - start < min_fixes_in_round { continue }
    running = series.filter(line => line.first <= start and end <= line.last + 1)
    lead = running.min_by(line => line.period) else continue

    // A leap over more frequent signals stops at the rarest one's fix, so that's where a round
    // begins.
    rarest = running.max_by(line => line.period) else lead
    first = start + (rarest.first - start).floor_mod(rarest.period)
    most = max_fixes_in_round((end - start) / rarest.period)
    steps = round_steps(running, lead.period, end - first, most) else continue
    beats = running.map(line => Beat(line, first))
    proof only_running_lines_count(schedule, signals, edges, index, running)
    proof lines_give_beats(schedule, signals, running, beats, Stretch { start: first, end })
    edit repeat = found.get_or_insert(beats, Repeat { steps, stretches: [] })
    repeat.stretches.push(Stretch { start: first, end })
  }

  prove every beats, repeat in found { repeat.has_fixes_of(schedule, signals) } by {
    beats_repeat(repeat, beats, schedule, signals)
  }

  var repeats = found.values().filter(repeat => repeat.rounds() >= min_rounds)
  repeats.sort_by(repeat => -repeat.rounds())
  repeats.truncate(max_repeats)
  repeats
}

// Returns the steps at which a line starts or has just ended, in order.
fn edges_of(lines: [Fixes], steps: Size) -> List<Size> {
  claim result.is_sorted() and every edge in result { edge <= steps }
  claim every line in lines {
    result.has(min(line.first, steps)) and result.has(min(line.last + 1, steps))
  }

  var edges = List<Size>()
  for line in lines {
    edges.push(min(line.first, steps))
    edges.push(min(line.last + 1, steps))
  }

  edges.sort()
  edges
}

// A line's part in a round. Its first fix is `offset` steps in.
type Beat { signal: Size, period: Period, offset: Size }

fn Beat.new(line: Fixes, round_start: Size) -> Beat {
  offset = (line.first - round_start).floor_mod(line.period)
  Beat { signal: line.signal, period: line.period, offset }
}

// Returns a length in which every line comes around, if there's one that fits in `room`.
fn round_steps(lines: [Fixes], shortest: Period, room: Int, max_fixes: Int) -> Period? {
  claim if result is some(steps) {
    steps <= room and every line in lines { steps % line.period == 0 }
  }

  var steps = 1
  for index, line in lines {
    invariant steps >= 1 and every done in lines[..index] { steps % done.period == 0 }

    steps = try (steps / steps.gcd(line.period)).checked_mul(line.period)
    if steps > room or steps / shortest > max_fixes { return none }
  }

  times = min_fixes_in_round.ceil_div(steps / shortest)
  steps *= times
  if steps <= room { steps } else { none }
}
