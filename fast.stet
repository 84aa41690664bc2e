// Runs a program an instruction at a time, with vector arithmetic.
//
// The schedule only overlaps instructions that can't affect each other, so running each to its end
// in the order written gives the same product as moving every value through the grid.
import ./design { Axis, Tiling }
import ./matrix { Matrix }
import ./product { Output, Product, RunError }
import ./program { Program }
import ./schedule { Load }

// The inner loop keeps the sums for a strip of columns in registers. It takes two steps of depth
// at a time, since one instruction multiplies pairs of i16s and adds each pair's products.
const lanes = 16
const vectors = 2
const strip = lanes * vectors

// A strip's weights for two steps of depth, with the two for each column side by side.
type WeightPairs = [[i16; 2 * lanes]; vectors]

pub fn run(program: Program, left: Matrix<i8>, right: Matrix<i8>) -> Product fails RunError {
  var output = Output.new(program, left, right)
  tiling = program.tiling
  stride = tiling.columns.longest().round_up(strip)
  values = pack_left(left, tiling.depth)
  var weights = List<WeightPairs>()
  var accumulators = List.filled(program.schedule.design.accumulators, List<Int>())
  for step in program.schedule.steps {
    match step {
      :load(load) => pack_weights(right, tiling, load, edit weights)
      :pass(pass) => {
        edit sums = accumulators[pass.accumulator]
        if pass.is_first {
          sums.clear()
          sums.grow_by(pass.height * stride, 0)
        }

        depth = tiling.depth.length(pass.depth_tile).round_up(2)
        first = tiling.rows.first(pass.tile.row) * depth
        add_products(
          values[pass.depth_tile][first..first + pass.height * depth],
          weights,
          edit sums,
          depth / 2,
          stride,
        )
      }
      :store(store) => {
        first_row = tiling.rows.first(store.tile.row)
        first_column = tiling.columns.first(store.tile.column)
        width = tiling.columns.length(store.tile.column)
        for row in 0..store.height {
          sums = accumulators[store.accumulator][row * stride..row * stride + width]
          output.store_row(first_row + row, first_column, sums)
        }
      }
    }
  }

  output.into_product()
}

// Returns the rows of each depth tile, one after another, and each padded to an even length.
simd fn pack_left(left: Matrix<i8>, depth: Axis) -> List<List<i16>> {
  var tiles = List<List<i16>>()
  for tile in 0..depth.tiles() {
    first = depth.first(tile)
    length = depth.length(tile)
    padded = length.round_up(2)
    var values = List.filled(left.rows * padded, i16(0))
    for row in 0..left.rows {
      edit packed = values[row * padded..row * padded + length]
      for at, value in left.row(row)[first..first + length] { packed[at] = value }
    }

    tiles.push(values)
  }

  tiles
}

// Lays out a tile of weights a strip at a time, padded with zeros.
simd fn pack_weights(
  right: Matrix<i8>,
  tiling: Tiling,
  load: Load,
  edit weights: List<WeightPairs>,
) {
  first_row = tiling.depth.first(load.depth_tile)
  end_row = first_row + tiling.depth.length(load.depth_tile)
  first_column = tiling.columns.first(load.column_tile)
  end_column = first_column + tiling.columns.length(load.column_tile)
  weights.clear()
  for from in first_column..end_column by strip {
    until = min(from + strip, end_column)
    for row in first_row..end_row by 2 {
      upper = padded_strip(right.row(row)[from..until])
      lower = if row + 1 < end_row {
        padded_strip(right.row(row + 1)[from..until])
      } else {
        [i8(0); strip]
      }

      var pairs: WeightPairs = [[0; 2 * lanes]; vectors]
      for vector in 0..vectors {
        for lane in 0..lanes {
          pairs[vector][2 * lane] = upper[vector * lanes + lane]
          pairs[vector][2 * lane + 1] = lower[vector * lanes + lane]
        }
      }

      weights.push(pairs)
    }
  }
}

inline fn padded_strip(weights: [i8]) -> [i8; strip] {
  var padded = [i8(0); strip]
  if weights.size == strip {
    for at in 0..strip { padded[at] = weights[at] }
  } else {
    padded[..weights.size].copy_from(weights)
  }

  padded
}

// Multiplies rows of `2 * pair_count` values by the weights, and adds to rows of `stride` sums.
//
// The wrapping operators keep guards out of the vector code, and never wrap. A product is at most
// 2^14, a grid has at most 2^16 rows, and a whole depth that fits in memory is under 2^49.
simd fn add_products(
  values: [i16],
  weights: [WeightPairs],
  edit sums: [Int],
  pair_count: Size,
  stride: Size,
) {
  require pair_count > 0

  depth = 2 * pair_count
  for strip_index in 0..weights.size / pair_count {
    strip_weights = weights[strip_index * pair_count..][..pair_count]
    for row in 0..values.size / depth {
      row_values = values[row * depth..][..depth]
      var totals = [[i32(0); lanes]; vectors]
      for at, pairs in strip_weights {
        upper = row_values[2 * at]
        lower = row_values[2 * at + 1]
        var both = [i16(0); 2 * lanes]
        for k in 0..2 * lanes {
          both[k] = if k % 2 == 0 { upper } else { lower }
        }

        for vector in 0..vectors {
          for k in 0..lanes {
            even = i32(both[2 * k]) * i32(pairs[vector][2 * k])
            odd = i32(both[2 * k + 1]) * i32(pairs[vector][2 * k + 1])
            totals[vector][k] = totals[vector][k] +% (even +% odd)
          }
        }
      }

      edit row_sums = sums[row * stride + strip_index * strip..][..strip]
      for vector in 0..vectors {
        for k in 0..lanes {
          at = vector * lanes + k
          row_sums[at] = row_sums[at] +% Int(totals[vector][k])
        }
      }
    }
  }
}
