// Lays out both matrices for the vector code.
import ./design { Axis, Tiling }
import ./exact { Block, entry, entry_in }
import ./layout { neighbors, place }
import ./matrix { Matrix }
import ./schedule { Load }

// The inner loop keeps the sums for a strip of columns in registers. It takes two steps of depth
// at a time, since one instruction multiplies pairs of i16s and adds each pair's products.
internal const lanes = 16
internal const vectors = 2
internal const strip = lanes * vectors

// An i8, widened for that instruction.
internal type Wide = i16 where -128 <= it <= 127

// A strip's weights for two steps of depth, with the two for each column side by side.
internal type WeightPairs = [[Wide; 2 * lanes]; vectors]

// A strip's weight for one of its columns, at the upper (0) or the lower (1) step of a pair.
internal spec fn packed_weight(pairs: WeightPairs, column: Int, half: Int) -> Int {
  require 0 <= column < strip, 0 <= half <= 1

  pairs[column / lanes][2 * (column % lanes) + half]
}

// Returns the rows of each depth tile, one after another, and each padded to an even length.
internal simd fn pack_left(left: Matrix<i8>, depth: Axis) -> List<List<Wide>> {
  claim result.size == depth.tiles()
  claim every tile, values in result { holds_values(values, left, left_block(left, depth, tile)) }

  var tiles = List<List<Wide>>()
  for tile in 0..depth.tiles() {
    tiles.push(pack_columns(left, depth.first(tile), depth.length(tile)))
  }

  tiles
}

inline fn pack_columns(left: Matrix<i8>, first: Size, length: Size) -> List<Wide> {
  spec block = Block { first_row: 0, first_column: first, rows: left.rows, columns: length }

  claim holds_values(result, left, block)

  padded = length.round_up(2)
  var values = List<Wide>.filled(left.rows * padded, 0)
  for row in 0..left.rows {
    invariant every r in 0..left.rows {
      every k in 0..padded {
        value_at(values, r, k, padded) == if r < row { entry_in(left, block, r, k) } else { 0 }
      }
    }

    edit packed = values[row * padded..row * padded + length]
    for at, value in left.row(row)[first..first + length] { packed[at] = value }
  }

  values
}

// Lays out a tile of weights a strip at a time, padded with zeros.
internal simd fn pack_weights(
  right: Matrix<i8>,
  tiling: Tiling,
  load: Load,
  edit weights: List<WeightPairs>,
) {
  spec block = right_block(tiling, load.depth_tile, load.column_tile)

  claim holds_weights(weights, right, block)

  (first_row, rows) = (tiling.depth.first(load.depth_tile), tiling.depth.length(load.depth_tile))
  first_column = tiling.columns.first(load.column_tile)
  columns = tiling.columns.length(load.column_tile)
  pair_count = rows.ceil_div(2)
  weights.clear()
  for strip_index in 0..columns.ceil_div(strip) {
    from = first_column + strip_index * strip
    until = min(from + strip, first_column + columns)
    for pair in 0..pair_count {
      invariant weights.size == strip_index * pair_count + pair
      invariant every at, pairs in weights {
        holds_pairs(pairs, right, block, at / pair_count, at % pair_count)
      }

      row = first_row + 2 * pair
      upper = padded_strip(right, row, from, until)
      lower = if 2 * pair + 1 < rows {
        padded_strip(right, row + 1, from, until)
      } else {
        [i8(0); strip]
      }

      pairs = interleaved(upper, lower)
      weights.push(pairs)
    }
  }
}

inline fn padded_strip(right: Matrix<i8>, row: Size, from: Size, until: Size) -> [i8; strip] {
  claim every at in 0..strip {
    result[at] == if from + at < until { entry(right, row, from + at) } else { 0 }
  }

  weights = right.row(row)[from..until]
  var padded = [i8(0); strip]
  if weights.size == strip {
    for at in 0..strip { padded[at] = weights[at] }
  } else {
    padded[..weights.size].copy_from(weights)
  }

  padded
}

inline fn interleaved(upper: [i8; strip], lower: [i8; strip]) -> WeightPairs {
  claim every column in 0..strip {
    packed_weight(result, column, 0) == upper[column]
      and packed_weight(result, column, 1) == lower[column]
  }

  var pairs: WeightPairs = [[0; 2 * lanes]; vectors]
  for vector in 0..vectors {
    for lane in 0..lanes {
      pairs[vector][2 * lane] = upper[vector * lanes + lane]
      pairs[vector][2 * lane + 1] = lower[vector * lanes + lane]
    }
  }

  pairs
}

internal spec fn left_block(left: Matrix<i8>, depth: Axis, tile: Int) -> Block {
  Block {
    first_row: 0,
    first_column: depth.start(tile),
    rows: left.rows,
    columns: depth.end(tile) - depth.start(tile),
  }
}

internal spec fn right_block(tiling: Tiling, depth_tile: Int, column_tile: Int) -> Block {
  Block {
    first_row: tiling.depth.start(depth_tile),
    first_column: tiling.columns.start(column_tile),
    rows: tiling.depth.end(depth_tile) - tiling.depth.start(depth_tile),
    columns: tiling.columns.end(column_tile) - tiling.columns.start(column_tile),
  }
}

spec fn value_at(values: [Wide], row: Int, column: Int, width: Int) -> Int {
  values.get(place(row, column, width)) else 0
}

internal spec fn holds_values(values: [Wide], left: Matrix<i8>, block: Block) -> Bool {
  padded = (block.columns + 1) / 2 * 2
  values.size == block.rows * padded and every row in 0..block.rows {
    every k in 0..padded {
      value_at(values, row, k, padded) == entry_in(left, block, row, k)
    }
  }
}

internal spec fn holds_pairs(
  pairs: WeightPairs,
  right: Matrix<i8>,
  block: Block,
  strip_index: Int,
  pair: Int,
) -> Bool {
  every column in 0..strip {
    packed_weight(pairs, column, 0)
        == entry_in(right, block, 2 * pair, strip_index * strip + column)
      and packed_weight(pairs, column, 1)
        == entry_in(right, block, 2 * pair + 1, strip_index * strip + column)
  }
}

internal spec fn holds_weights(weights: [WeightPairs], right: Matrix<i8>, block: Block) -> Bool {
  pair_count = (block.rows + 1) / 2
  pair_count > 0
    and weights.size == (block.columns + strip - 1) / strip * pair_count
    and every at, pairs in weights {
      holds_pairs(pairs, right, block, at / pair_count, at % pair_count)
    }
}
