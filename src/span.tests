import random
import ./matrix { Term }
import ./plain_matrix { expect_near, random_matrix, squared }

type Some = Int where 1 <= it <= 19

// A measurement for each column of `seen`, and then a coast.
type Round { seen: Matrix, transition: Matrix, noise: Root }

fn random_round(edit rng: random.Rng, size: Size) -> Round {
  Round {
    seen: random_matrix(edit rng, size, 3),
    transition: random_matrix(edit rng, size, size).scaled(1.0 / F64(size).sqrt()),
    noise: Root.of(random_matrix(edit rng, size, size)),
  }
}

fn Round.span(self) -> Span {
  size = @seen.height
  zeros = List.filled(size, 0.0)
  Span.of(1, Evidence.zeros(size).plus(@seen), @transition, @noise, zeros, Strain {
    weights: zeros,
  }) else panic("it's well scaled")
}

fn Round.fly(self, take covariance: Root) -> Root {
  for column in 0..@seen.width {
    terms = List.filled_by(@seen.height, index => Term { index, weight: @seen.at(index, column) })
    _ = covariance.observe(terms, 1.0)
  }

  @noise.plus(covariance.upper.times(@transition))
}

test "a span and its doubles do what their rounds would" (seed: u64, size: Some) {
  var rng = random.new(seed)
  round = random_round(edit rng, size)
  start = Root.of(random_matrix(edit rng, size, size))
  var span = round.span(), expected = round.fly(start)
  for rounds in [1, 2, 4] {
    carried = span.carry(start) else panic("it's well scaled")
    expect_near(squared(carried.upper), squared(expected.upper), 1e-11)
    span = span.doubled() else panic("it's well scaled")
    for _ in 0..rounds { expected = round.fly(expected) }
  }
}

test "a span refuses errors that dwarf what it can see, or have overflowed" {
  one = Matrix.identity(1)
  span = Round { seen: one, transition: one, noise: Root.of(one) }.span()
  expect span.carry(Root.of(one.scaled(1e4))) is not none
  expect span.carry(Root.of(one.scaled(each(1e6, 1e200)))) is none
}
