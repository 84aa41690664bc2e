// Runs a program an instruction at a time, with vector arithmetic.
//
// The schedule only overlaps instructions that can't affect each other, so running each to its end
// in the order written gives the same product as moving every value through the grid.
part proofs/fast

import ./design { Tiling }
import ./exact { dot, dot_splits }
import ./kernel { add_products, added, has_room, packed_products_are_exact }
import ./layout { item_at, neighbors, place, place_is_inside }
import ./matrix { Matrix }
import ./packing {
  WeightPairs, Wide, holds_values, holds_weights, left_block, pack_left, pack_weights, right_block,
  strip,
}
import ./product { Output, Product, RunError }
import ./program { Program }
import ./rules { is_whole, times_added }
import ./schedule { Pass, Store, Tile }

pub fn run(program: Program, left: Matrix<i8>, right: Matrix<i8>) -> Product fails RunError {
  var output = Output.new(program, left, right)
  tiling = program.tiling
  spec job = Job { left, right, tiling }
  stride = tiling.columns.longest().round_up(strip)
  values = pack_left(left, tiling.depth)
  var weights = List<WeightPairs>()
  var accumulators = List.filled(program.schedule.design.accumulators, List<Int>())
  for step in program.schedule.steps {
    match step {
      :load(load) => pack_weights(right, tiling, load, edit weights)
      :pass(pass) => run_pass(
        pass,
        tiling,
        stride,
        values[pass.depth_tile],
        weights,
        edit accumulators[pass.accumulator],
        proof_only(job),
        proof_only([]),
      )
      :store(store) =>
        run_store(store, tiling, stride, accumulators[store.accumulator], edit output)
    }
  }

  output.into_product()
}

// `held` is the passes whose sums the accumulator has already.
fn run_pass(
  pass: Pass,
  tiling: Tiling,
  stride: Size,
  values: [Wide],
  weights: [WeightPairs],
  edit sums: List<Int>,
  job: ProofOnly<Job>,
  held: ProofOnly<List<Pass>>,
) {
  spec block = right_block(tiling, pass.depth_tile, pass.tile.column)

  proved require job.tiling == tiling and job.suits(stride)
  proved require tiling.depth.has(pass.depth_tile) and is_whole(tiling, pass.tile, pass.height)
  proved require holds_values(values, job.left, left_block(job.left, tiling.depth, pass.depth_tile))
  proved require holds_weights(weights, job.right, block)
  proved require times_added(held, pass.depth_tile) == 0
  proved require if pass.is_first {
    held.size == 0
  } else {
    job.holds_sums(sums, stride, pass.tile, pass.height, held)
  }

  claim job.holds_sums(sums, stride, pass.tile, pass.height, held + [pass])

  if pass.is_first {
    sums.clear()
    sums.grow_by(pass.height * stride, 0)
    proof job.zeros_are_no_sums(sums, stride, pass.tile, pass.height, held)
  }

  pair_count = tiling.depth.length(pass.depth_tile).ceil_div(2)
  depth = 2 * pair_count
  first_row = tiling.rows.first(pass.tile.row)
  rows = values[first_row * depth..first_row * depth + pass.height * depth]
  spec strips = weights.size / pair_count
  prove pair_count == (block.rows + 1) / 2
  prove strips == (block.columns + strip - 1) / strip
  prove rows.size / depth == pass.height
  prove job.left.entries.size >= job.left.columns
  prove tiling.depth.size <= 1 << 48
  prove job.holds_sums(sums, stride, pass.tile, pass.height, held)
  spec before = sums
  add_products(rows, weights, edit sums, pair_count, stride)
  prove every row in 0..pass.height {
    every column in 0..stride {
      item_at(sums, row, column, stride) == job.sum_in(pass.tile, row, column, held + [pass])
    }
  } by {
    if column / strip < strips {
      packed_products_are_exact(
        job.left, job.right, block, values, weights, first_row, pass.height, row, column,
      )
    }

    job.a_pass_adds_its_part(
      held,
      pass,
      first_row + row,
      block.first_column + column,
      tiling.depth.tiles(),
    )
  }
}

fn run_store(store: Store, tiling: Tiling, stride: Size, sums: [Int], edit output: Output) {
  first_row = tiling.rows.first(store.tile.row)
  first_column = tiling.columns.first(store.tile.column)
  width = tiling.columns.length(store.tile.column)
  for row in 0..store.height {
    output.store_row(first_row + row, first_column, sums[row * stride..row * stride + width])
  }
}
