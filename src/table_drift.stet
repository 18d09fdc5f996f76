// Carries a table through a coast: P becomes ΦᵀPΦ + Q. Most states are only scaled by Φ, so nearly
// all the work is in the few rows and columns of the driven ones.
part of matrix

// This many driven states are summed at once, in registers.
const group_size = 12

// What one state adds to each of a group.
type Shares = [F64; group_size]

pub type Drift {
  first_driver: Size,
  first_driven: Size,
  decay: List<Lanes>,          // Φ's diagonal.
  groups: List<List<Shares>>,  // Φ's columns for the driven states, from the first driver's row on.
  noise: List<Strip>,
}

pub fn Drift.new(layout: Layout, transition: Matrix, noise: Root) -> Drift {
  Layout { bands, first_driver, first_driven, .. } = layout
  rows = List.filled(bands * lanes - first_driver, [0.0; group_size])
  var groups = List.filled((bands * lanes - first_driven).ceil_div(group_size), rows)
  var placed_noise = Matrix.zeros(bands * lanes, bands * lanes)
  added = noise.squared()
  for to, column in layout.places {
    for from, row in layout.places {
      placed_noise.add(row, column, added.at(from, to))
      if row >= first_driver and column >= first_driven {
        driven = column - first_driven
        groups[driven / group_size][row - first_driver][driven % group_size] =
          transition.at(from, to)
      }
    }
  }

  decay = layout.vector(state => transition.at(state, state)).bands
  Drift { first_driver, first_driven, decay, groups, noise: placed_noise.strips }
}

// Correlations that decay are dropped this often, before they can linger as subnormal numbers.
const drifts_between_sweeps = 16

pub simd fn Table.drift(edit self, drift: Drift) {
  simd512.enable()
  bands = @strips.size
  corner = drift.first_driven / lanes

  // ΦᵀP's last rows are PΦ's last columns, and Φᵀ times those are the result's.
  for edit strip in @strips { drift.carry(edit strip, corner * lanes, edit @scratch) }
  for index in corner..bands {
    for band in 0..=index {
      upper = tile_at(@strips[index], band)
      set_tile(edit @strips[index], band, transposed(tile_at(@strips[band], index)))
      if corner <= band < index { set_tile(edit @strips[band], index, transposed(upper)) }
    }
  }

  for edit strip in @strips[corner..] { drift.carry(edit strip, 0, edit @scratch) }

  // The other columns are only scaled. Finish each tile above the diagonal, and mirror it.
  for index, noise in drift.noise {
    for band in 0..=index {
      var tile = tile_at(@strips[index], band)
      if index < corner {
        (left, right) = (drift.decay[band], drift.decay[index])
        for row in 0..lanes {
          for k in 0..lanes { tile[row][k] *= left[row] * right[k] }
        }
      } else if band == index {
        mirror = transposed(tile)
        for row in 0..lanes {
          for k in 0..lanes { tile[row][k] = 0.5 * (tile[row][k] + mirror[row][k]) }
        }
      }

      if noise.has(band) {
        added = noise.tiles[band - noise.first]
        for row in 0..lanes { add_multiple(edit tile[row], 1.0, added[row]) }
      }

      if @drifts % drifts_between_sweeps == 0 { tile = without_negligible(tile) }
      set_tile(edit @strips[index], band, tile)
      if band < index { set_tile(edit @strips[band], index, transposed(tile)) }
    }
  }

  @drifts += 1
}

// Multiplies a strip by Φᵀ, but leaves the rows before `first` as they were.
simd fn Drift.carry(self, edit strip: [Lanes], first: Size, edit scratch: List<Lanes>) {
  simd512.enable()
  driven = strip.size - @first_driven
  scratch.grow_to(@groups.size * group_size, [0.0; lanes])
  for index, group in @groups {
    edit out = scratch.chunk(index, group_size)
    drivers = strip[@first_driver..]
    match driven - index * group_size {
      1..=6 => sum_group<6>(group, drivers, edit out)
      7..=9 => sum_group<9>(group, drivers, edit out)
      else => sum_group<12>(group, drivers, edit out)
    }
  }

  strip[@first_driven..].copy_from(scratch[..driven])
  for offset, edit values in strip[first..@first_driven] {
    decay = @decay[(first + offset) / lanes][(first + offset) % lanes]
    for k in 0..lanes { values[k] *= decay }
  }
}

inline fn sum_group<count>(group: [Shares], drivers: [Lanes], edit out: [Lanes]) {
  require drivers.size == group.size, count <= group_size, count <= out.size

  var sums = [[0.0; lanes]; count]
  for index, shares in group {
    for row in 0..count { add_multiple(edit sums[row], shares[row], drivers[index]) }
  }

  for row in 0..count {
    for k in 0..lanes { out[row][k] = sums[row][k] }
  }
}
