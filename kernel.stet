// The vector code that multiplies packed rows by a packed tile of weights.
import ./exact { Block, dot, entry, entry_in }
import ./layout { item_at, row_of }
import ./matrix { Matrix }
import ./packing {
  WeightPairs, Wide, holds_pairs, holds_values, holds_weights, lanes, packed_weight, strip, vectors,
}

// Multiplies rows of `2 * pair_count` values by the weights, and adds to rows of `stride` sums.
internal simd fn add_products(
  values: [Wide],
  weights: [WeightPairs],
  edit sums: [Int],
  pair_count: Size,
  stride: Size,
) {
  require pair_count > 0

  spec height = values.size / (2 * pair_count)
  spec strips = weights.size / pair_count

  proved require pair_count <= max_pairs
    and strips * strip <= stride
    and sums.size == height * stride
  proved require every row in 0..height {
    every column in 0..stride { has_room(item_at(sums, row, column, stride)) }
  }

  claim every row in 0..height {
    every column in 0..stride {
      item_at(sums, row, column, stride)
        == item_at(old sums, row, column, stride)
          + if column / strip < strips {
            added(values, weights, pair_count, row, column)
          } else {
            0
          }
    }
  }

  depth = 2 * pair_count
  for strip_index in 0..weights.size / pair_count {
    strip_weights = weights[strip_index * pair_count..][..pair_count]
    for row in 0..values.size / depth {
      invariant every r in 0..height {
        every column in 0..stride {
          is_done = column / strip < strip_index or (column / strip == strip_index and r < row)
          item_at(sums, r, column, stride)
            == item_at(old sums, r, column, stride)
              + if is_done { added(values, weights, pair_count, r, column) } else { 0 }
        }
      }

      first = row * stride + strip_index * strip
      prove every k in 0..strip {
        sums[first + k] == item_at(sums, row, strip_index * strip + k, stride)
      }

      add_strip(values[row * depth..][..depth], strip_weights, edit sums[first..][..strip])
    }
  }
}

// Multiplies one row by one strip of weights. The wrapping operators keep guards out of the vector
// code. The claim's arithmetic is exact, so it shows that they never wrap.
inline fn add_strip(values: [Wide], weights: [WeightPairs], edit sums: [Int]) {
  proved require values.size == 2 * weights.size
    and weights.size <= max_pairs
    and sums.size == strip
  proved require every column in 0..strip { has_room(sums[column]) }
  claim every column in 0..strip {
    sums[column] == (old sums)[column] + packed_dot(values, weights, column, weights.size)
  }

  var totals = [[i32(0); lanes]; vectors]
  for at, pairs in weights {
    invariant every vector in 0..vectors {
      every k in 0..lanes {
        totals[vector][k] == packed_dot(values, weights, vector * lanes + k, at)
      }
    }

    upper = values[2 * at]
    lower = values[2 * at + 1]
    var both = [i16(0); 2 * lanes]
    for k in 0..2 * lanes {
      both[k] = if k % 2 == 0 { upper } else { lower }
    }

    for vector in 0..vectors {
      for k in 0..lanes {
        even = i32(both[2 * k]) * i32(pairs[vector][2 * k])
        odd = i32(both[2 * k + 1]) * i32(pairs[vector][2 * k + 1])
        totals[vector][k] = totals[vector][k] +% (even +% odd)
      }
    }
  }

  for vector in 0..vectors {
    for k in 0..lanes {
      at = vector * lanes + k
      sums[at] = sums[at] +% Int(totals[vector][k])
    }
  }
}

// A grid has at most 65,536 rows.
const max_pairs = 32_768

internal spec fn has_room(sum: Int) -> Bool { -(1 << 62) <= sum <= 1 << 62 }

// The first `count` pairs of values, times the weights of one of a strip's columns.
spec fn packed_dot(values: [Wide], weights: [WeightPairs], column: Int, count: Int) -> Int {
  require 0 <= column < strip

  claim -32_768 * max(count, 0) <= result <= 32_768 * max(count, 0)

  if not (0 < count <= weights.size and 2 * count <= values.size) { return 0 }
  at = count - 1
  packed_dot(values, weights, column, at)
    + values[2 * at] * packed_weight(weights[at], column, 0)
    + values[2 * at + 1] * packed_weight(weights[at], column, 1)
}

internal spec fn added(
  values: [Wide],
  weights: [WeightPairs],
  pair_count: Int,
  row: Int,
  column: Int,
) -> Int {
  require column >= 0

  packed_dot(
    row_of(values, row, 2 * pair_count),
    row_of(weights, column / strip, pair_count),
    column % strip,
    pair_count,
  )
}

// On packed matrices, what `add_products` adds is one depth tile's part of the ordinary product.
// `values` are the rows from `first_row` on, out of the `tile` that was packed from the left
// matrix.
internal proof fn packed_products_are_exact(
  left: Matrix<i8>,
  right: Matrix<i8>,
  block: Block,
  tile: [Wide],
  weights: [WeightPairs],
  first_row: Int,
  height: Int,
  row: Int,
  column: Int,
) {
  spec pair_count = (block.rows + 1) / 2
  spec depth = 2 * pair_count

  require holds_values(tile, left, Block {
    first_row: 0,
    first_column: block.first_row,
    rows: left.rows,
    columns: block.rows,
  })

  require holds_weights(weights, right, block)
  require 0 <= first_row, first_row + height <= left.rows, 0 <= row < height
  require 0 <= column, column / strip < weights.size / pair_count

  claim added(
    tile[first_row * depth..first_row * depth + height * depth],
    weights,
    pair_count,
    row,
    column,
  )
    == if column < block.columns {
      dot(
        left,
        right,
        first_row + row,
        block.first_column + column,
        block.first_row,
        block.first_row + block.rows,
      )
    } else {
      0
    }

  spec values = row_of(tile[first_row * depth..first_row * depth + height * depth], row, depth)
  spec pairs = row_of(weights, column / strip, pair_count)
  each_pair_is_exact(left, right, block, values, pairs, first_row + row, column, pair_count)
}

proof fn each_pair_is_exact(
  left: Matrix<i8>,
  right: Matrix<i8>,
  block: Block,
  values: [Wide],
  weights: [WeightPairs],
  row: Int,
  column: Int,
  count: Int,
) {
  require 0 <= column,
    0 <= count <= weights.size,
    values.size == 2 * weights.size,
    0 <= block.rows,
    2 * count <= block.rows + 1
  require every k in 0..values.size {
    values[k] == if k < block.rows { entry(left, row, block.first_row + k) } else { 0 }
  }

  require every at, pairs in weights { holds_pairs(pairs, right, block, column / strip, at) }

  claim packed_dot(values, weights, column % strip, count)
    == if column < block.columns {
      dot(
        left,
        right,
        row,
        block.first_column + column,
        block.first_row,
        block.first_row + min(2 * count, block.rows),
      )
    } else {
      0
    }

  if count > 0 {
    each_pair_is_exact(left, right, block, values, weights, row, column, count - 1)
    prove packed_weight(weights[count - 1], column % strip, 0)
      == entry_in(right, block, 2 * count - 2, column)
  }
}
