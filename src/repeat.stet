// Finds where a schedule repeats itself.
import ./timeline { Fixes, Outage, Period, Schedule }

// A round of fixes that comes again and again. Each stretch begins with a fix that begins a round,
// and has nothing but rounds, of which the last may be cut short. The stretches are in order.
pub data Repeat { steps: Period, stretches: List<Stretch> }

pub data Stretch { start: Size, end: Size }

pub fn Repeat.rounds(self) -> Int { @stretches.sum(each => (each.end - each.start) / @steps) }

// If a round begins at `step`, returns how many steps the rounds go on for with no outage.
// Otherwise it returns 0.
pub fn Repeat.steps_ahead(self, step: Size, outages: [Outage]) -> Size {
  stretch = @stretches.get(@stretches.partition_point(each => each.end <= step)) else return 0
  if step < stretch.start or (step - stretch.start) % @steps != 0 { return 0 }

  var end = stretch.end
  for outage in outages {
    if outage.end > step { end = min(end, max(outage.start, step)) }
  }

  end - step
}

// These only affect speed and memory. Leaping over a round costs as much as flying through a few
// fixes, and getting ready to costs as much as several rounds.
const min_fixes_in_round = 8
const max_fixes_in_round = 300
const min_rounds = 6
const max_repeats = 8

// Returns the repeats in these signals' fixes that are most worth leaping over.
pub fn find(schedule: Schedule, signals: [Size]) -> List<Repeat> {
  lines = schedule.fixes.filter(line => signals.has(line.signal))
  var edges = List<Size>()
  for line in lines {
    edges.push(min(line.first, schedule.steps))
    edges.push(min(line.last + 1, schedule.steps))
  }

  edges.sort()

  // Between two edges, the same lines run all the way. A single fix has a step to itself.
  series = lines.filter(line => line.first < line.last)
  var found = Map<List<Beat>, Repeat>()
  for index in 1..edges.size {
    (start, end) = (edges[index - 1], edges[index])
    if end - start < min_fixes_in_round { continue }
    running = series.filter(line => line.first <= start and end <= line.last + 1)
    lead = running.min_by(line => line.period) else continue
    first = start + (lead.first - start).floor_mod(lead.period)
    steps = round_steps(running, lead.period, end - first) else continue
    beats = running.map(
      line => (line.signal, Int(line.period), (line.first - first).floor_mod(line.period))
    )
    edit repeat = found.get_or_insert(beats, Repeat { steps, stretches: [] })
    repeat.stretches.push(Stretch { start: first, end })
  }

  var repeats = found.values().filter(repeat => repeat.rounds() >= min_rounds)
  repeats.sort_by(repeat => -repeat.rounds())
  repeats.truncate(max_repeats)
  repeats
}

// A line's signal, its period, and the step of its first fix in a round.
type Beat = (Size, Int, Int)

// Returns a length in which every line comes around, if there's one that fits in `room`.
fn round_steps(lines: [Fixes], shortest: Period, room: Int) -> Period? {
  var steps = 1
  for line in lines {
    steps = try (steps / steps.gcd(line.period)).checked_mul(line.period)
    if steps > room or steps / shortest > max_fixes_in_round { return none }
  }

  steps *= min_fixes_in_round.ceil_div(steps / shortest)
  if steps <= room { steps } else { none }
}
