// Runs a program an instruction at a time, with vector arithmetic.
//
// The schedule only overlaps instructions that can't affect each other, so running each to its end
// in the order written gives the same product as moving every value through the grid.
import ./layout { item_at, neighbors, row_of }
import ./matrix { Matrix }
import ./packing {
  WeightPairs, Wide, lanes, pack_left, pack_weights, packed_weight, strip, vectors,
}
import ./product { Output, Product, RunError }
import ./program { Program }

pub fn run(program: Program, left: Matrix<i8>, right: Matrix<i8>) -> Product fails RunError {
  var output = Output.new(program, left, right)
  tiling = program.tiling
  stride = tiling.columns.longest().round_up(strip)
  values = pack_left(left, tiling.depth)
  var weights = List<WeightPairs>()
  var accumulators = List.filled(program.schedule.design.accumulators, List<Int>())
  for step in program.schedule.steps {
    match step {
      :load(load) => pack_weights(right, tiling, load, edit weights)
      :pass(pass) => {
        edit sums = accumulators[pass.accumulator]
        if pass.is_first {
          sums.clear()
          sums.grow_by(pass.height * stride, 0)
        }

        depth = tiling.depth.length(pass.depth_tile).round_up(2)
        first = tiling.rows.first(pass.tile.row) * depth
        add_products(
          values[pass.depth_tile][first..first + pass.height * depth],
          weights,
          edit sums,
          depth / 2,
          stride,
        )
      }
      :store(store) => {
        first_row = tiling.rows.first(store.tile.row)
        first_column = tiling.columns.first(store.tile.column)
        width = tiling.columns.length(store.tile.column)
        for row in 0..store.height {
          sums = accumulators[store.accumulator][row * stride..row * stride + width]
          output.store_row(first_row + row, first_column, sums)
        }
      }
    }
  }

  output.into_product()
}

// Multiplies rows of `2 * pair_count` values by the weights, and adds to rows of `stride` sums.
simd fn add_products(
  values: [Wide],
  weights: [WeightPairs],
  edit sums: [Int],
  pair_count: Size,
  stride: Size,
) {
  require pair_count > 0

  spec height = values.size / (2 * pair_count)
  spec strips = weights.size / pair_count

  proved require pair_count <= max_pairs
    and strips * strip <= stride
    and sums.size == height * stride
  proved require every row in 0..height {
    every column in 0..stride { has_room(item_at(sums, row, column, stride)) }
  }

  claim every row in 0..height {
    every column in 0..stride {
      item_at(sums, row, column, stride)
        == item_at(old sums, row, column, stride)
          + if column / strip < strips {
            added(values, weights, pair_count, row, column)
          } else {
            0
          }
    }
  }

  depth = 2 * pair_count
  for strip_index in 0..weights.size / pair_count {
    invariant every row in 0..height {
      every column in 0..stride {
        item_at(sums, row, column, stride)
          == item_at(old sums, row, column, stride)
            + if column / strip < strip_index {
              added(values, weights, pair_count, row, column)
            } else {
              0
            }
      }
    }

    strip_weights = weights[strip_index * pair_count..][..pair_count]
    for row in 0..values.size / depth {
      invariant every r in 0..height {
        every column in 0..stride {
          is_done = column / strip < strip_index or (column / strip == strip_index and r < row)
          item_at(sums, r, column, stride)
            == item_at(old sums, r, column, stride)
              + if is_done { added(values, weights, pair_count, r, column) } else { 0 }
        }
      }

      first = row * stride + strip_index * strip
      proof neighbors(row, strip_index * strip, strip, height, stride)
      prove every k in 0..strip {
        sums[first + k] == item_at(sums, row, strip_index * strip + k, stride)
      }

      spec before = sums
      add_strip(values[row * depth..][..depth], strip_weights, edit sums[first..][..strip])
      prove strip_weights == row_of(weights, strip_index, pair_count)
      prove values[row * depth..][..depth] == row_of(values, row, depth)
      prove every r in 0..height {
        every column in 0..stride {
          item_at(sums, r, column, stride)
            == item_at(before, r, column, stride)
              + if r == row and column / strip == strip_index {
                added(values, weights, pair_count, r, column)
              } else {
                0
              }
        }
      }
    }
  }
}

// Multiplies one row by one strip of weights. The wrapping operators keep guards out of the vector
// code. The claim's arithmetic is exact, so it shows that they never wrap.
inline fn add_strip(values: [Wide], weights: [WeightPairs], edit sums: [Int]) {
  proved require values.size == 2 * weights.size
    and weights.size <= max_pairs
    and sums.size == strip
  proved require every column in 0..strip { has_room(sums[column]) }
  claim every column in 0..strip {
    sums[column] == (old sums)[column] + packed_dot(values, weights, column, weights.size)
  }

  var totals = [[i32(0); lanes]; vectors]
  for at, pairs in weights {
    invariant every vector in 0..vectors {
      every k in 0..lanes {
        totals[vector][k] == packed_dot(values, weights, vector * lanes + k, at)
      }
    }

    upper = values[2 * at]
    lower = values[2 * at + 1]
    var both = [i16(0); 2 * lanes]
    for k in 0..2 * lanes {
      both[k] = if k % 2 == 0 { upper } else { lower }
    }

    for vector in 0..vectors {
      for k in 0..lanes {
        even = i32(both[2 * k]) * i32(pairs[vector][2 * k])
        odd = i32(both[2 * k + 1]) * i32(pairs[vector][2 * k + 1])
        totals[vector][k] = totals[vector][k] +% (even +% odd)
      }
    }
  }

  for vector in 0..vectors {
    for k in 0..lanes {
      at = vector * lanes + k
      sums[at] = sums[at] +% Int(totals[vector][k])
    }
  }
}

// A grid has at most 65,536 rows.
const max_pairs = 32_768

spec fn has_room(sum: Int) -> Bool { -(1 << 62) <= sum <= 1 << 62 }

// The first `count` pairs of values, times the weights of one of a strip's columns.
spec fn packed_dot(values: [Wide], weights: [WeightPairs], column: Int, count: Int) -> Int {
  require 0 <= column < strip

  claim -32_768 * max(count, 0) <= result <= 32_768 * max(count, 0)

  if not (0 < count <= weights.size and 2 * count <= values.size) { return 0 }
  at = count - 1
  packed_dot(values, weights, column, at)
    + values[2 * at] * packed_weight(weights[at], column, 0)
    + values[2 * at + 1] * packed_weight(weights[at], column, 1)
}

spec fn added(
  values: [Wide],
  weights: [WeightPairs],
  pair_count: Int,
  row: Int,
  column: Int,
) -> Int {
  require column >= 0

  packed_dot(
    row_of(values, row, 2 * pair_count),
    row_of(weights, column / strip, pair_count),
    column % strip,
    pair_count,
  )
}
