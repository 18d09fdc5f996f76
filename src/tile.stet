// Arithmetic on one tile. A row is one AVX-512 vector, so a tile that's being summed stays in
// registers, as eight independent chains of additions.
part of matrix

const lanes = 8

type Lanes = [F64; lanes]
type Tile = [Lanes; lanes]

// An entry that's smaller than this counts as zero, since its square would be close to underflow.
pub const negligible = 1e-140

inline fn zero_tile() -> Tile { [[0.0; lanes]; lanes] }

inline fn add_multiple(edit sum: Lanes, factor: F64, values: Lanes) {
  for k in 0..lanes { sum[k] = factor.mul_add(values[k], sum[k]) }
}

inline fn add_product(edit sum: Tile, left: Tile, right: Tile) {
  for inner in 0..lanes {
    for row in 0..lanes { add_multiple(edit sum[row], left[row][inner], right[inner]) }
  }
}

// Adds leftᵀ·right.
inline fn add_transposed_product(edit sum: Tile, left: Tile, right: Tile) {
  for inner in 0..lanes {
    for row in 0..lanes { add_multiple(edit sum[row], left[inner][row], right[inner]) }
  }
}

// Three perfect shuffles transpose a tile, and each takes one instruction for a row.
inline fn transposed(tile: Tile) -> Tile { shuffled(shuffled(shuffled(loaded(tile)))) }

inline fn shuffled(tile: Tile) -> Tile {
  var out = zero_tile()
  for row in 0..lanes {
    for k in 0..lanes {
      from = row % 2 * 4 + k / 2
      out[row][k] = if k % 2 == 0 { tile[row / 2][from] } else { tile[row / 2 + 4][from] }
    }
  }

  out
}

inline fn upside_down(tile: Tile) -> Tile {
  var out = zero_tile()
  for row in 0..lanes {
    for k in 0..lanes { out[row][k] = tile[lanes - 1 - row][k] }
  }

  out
}

// Copies a tile into registers.
inline fn loaded(tile: Tile) -> Tile {
  var out = zero_tile()
  for row in 0..lanes {
    for k in 0..lanes { out[row][k] = tile[row][k] }
  }

  out
}

inline fn store(edit place: Tile, tile: Tile) {
  for row in 0..lanes {
    for k in 0..lanes { place[row][k] = tile[row][k] }
  }
}

// Correlations decay all through an outage. If they were left to become subnormal numbers, the
// processor would take some 25 times as long over each step.
inline fn without_negligible(tile: Tile) -> Tile {
  var kept = zero_tile()
  for row in 0..lanes {
    for k in 0..lanes {
      kept[row][k] = if tile[row][k].abs() < negligible { 0.0 } else { tile[row][k] }
    }
  }

  kept
}

inline fn total(values: Lanes) -> F64 {
  ((values[0] + values[1]) + (values[2] + values[3]))
    + ((values[4] + values[5]) + (values[6] + values[7]))
}

// Returns the first `size` numbers, without the padding.
inline fn unpacked(vectors: [Lanes], size: Size) -> List<F64> {
  var numbers = List<F64>()
  numbers.reserve(vectors.size * lanes)
  for values in vectors { numbers.extend(values) }
  numbers.truncate(size)
  numbers
}

inline fn packed(numbers: [F64]) -> List<Lanes> {
  var vectors = List.filled(numbers.size.ceil_div(lanes), [0.0; lanes])
  whole = numbers.size / lanes
  for index in 0..whole {
    vectors[index].copy_from(numbers[index * lanes..index * lanes + lanes])
  }

  for k, number in numbers[whole * lanes..] { vectors[whole][k] = number }
  vectors
}

inline fn sum_of_rows(tile: Tile) -> Lanes {
  var sum = [0.0; lanes]
  for row in 0..lanes {
    for k in 0..lanes { sum[k] += tile[row][k] }
  }

  sum
}

inline fn spread_lane(values: Lanes, lane: Int) -> Lanes {
  var spread = [0.0; lanes]
  for k in 0..lanes { spread[k] = values[lane + k / lanes] }
  spread
}
