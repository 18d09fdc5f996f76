// Turns continuous dynamics into their effect over one step.
//
// The errors are a row x, and dx/dt = x·rates, so `rates.at(from, to)` is how fast one drives
// another. Both functions solve a short interval, and double it until it's as long as the step.
import ./matrix { Matrix, Root }

// With a norm of at most a half, the first term that's left out is below 1e-22.
const max_short_norm = 0.5
const series_terms = 18

// The 8-point Gauss-Legendre rule on -1..1. Each node also has a mirror image.
type Node { offset: F64, weight: F64 }

const nodes = [
  Node { offset: 0.1834346424956498, weight: 0.362683783378362 },
  Node { offset: 0.525532409916329, weight: 0.31370664587788727 },
  Node { offset: 0.7966664774136267, weight: 0.22238103445337448 },
  Node { offset: 0.9602898564975363, weight: 0.10122853629037626 },
]

// Returns exp(rates·seconds), which carries the errors forward by that time.
pub fn transition(rates: Matrix, seconds: F64) -> Matrix {
  doublings = doublings_for(rates, seconds)
  var change = short_change(rates, seconds.ldexp(-doublings))
  for _ in 0..doublings { change = doubled(change) }

  plus_identity(change)
}

// Returns the covariance that builds up in that time, if each row of `inputs` is driven by its own
// white noise of unit density. That's the integral of MᵀM, where M = inputs·exp(rates·t).
pub fn accumulated_noise(rates: Matrix, inputs: Matrix, seconds: F64) -> Root {
  doublings = doublings_for(rates, seconds)
  short = seconds.ldexp(-doublings)
  var noise = short_noise(rates, inputs, short)
  if doublings == 0 { return noise }

  var change = short_change(rates, short)
  for _ in 0..doublings {
    noise.absorb(noise.upper.times(plus_identity(copy change)))
    change = doubled(change)
  }

  noise
}

// The integral's nodes all use the same terms of the series for M, each with its own weights.
fn short_noise(rates: Matrix, inputs: Matrix, seconds: F64) -> Root {
  var samples = List<Sample>(), term = Root.of(inputs).upper
  for node in nodes {
    factor = (node.weight * seconds / 2.0).sqrt()
    for offset in [-node.offset, node.offset] {
      samples.push(Sample { share: (1.0 + offset) / 2.0, factor, rows: term.scaled(factor) })
    }
  }

  short_rates = rates.scaled(seconds)
  for power in 1..=series_terms {
    term = term.times(short_rates)
    for edit sample in samples {
      sample.factor *= sample.share / F64(power)
      sample.rows.add_scaled(term, sample.factor)
    }
  }

  var noise = Root.zeros(rates.width)
  for sample in take samples { noise.absorb(sample.rows) }
  noise
}

// M at a share of the interval, as far as it's been summed. `factor` weighs the latest term.
type Sample { share: F64, factor: F64, rows: Matrix }

fn doublings_for(rates: Matrix, seconds: F64) -> Int {
  var norm = 0.0
  for row in 0..rates.height {
    var sum = 0.0
    for column in 0..rates.width { sum += rates.at(row, column).abs() }
    norm = max(norm, sum * seconds)
  }

  if not norm.is_finite() { panic("a study's rates are far from overflow") }
  (_, exponent) = (norm / max_short_norm).frexp()
  max(exponent, 0)
}

// Returns exp(rates·seconds) - I. Leaving out the identity keeps the digits of a slow drift when a
// fast one forces a very short interval.
fn short_change(rates: Matrix, seconds: F64) -> Matrix {
  var change = Matrix.zeros(rates.height, rates.width)
  for term in reverse 1..series_terms + 1 {
    change = plus_identity(change).times(rates).scaled(seconds / F64(term))
  }

  change
}

// (I + C)² - I
fn doubled(change: Matrix) -> Matrix { change.scaled(2.0).plus(change.times(change)) }

fn plus_identity(take change: Matrix) -> Matrix { change.plus(Matrix.identity(change.width)) }
