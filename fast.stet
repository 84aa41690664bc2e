// Runs a program an instruction at a time, with vector arithmetic.
//
// The schedule only overlaps instructions that can't affect each other, so running each to its end
// in the order written gives the same product as moving every value through the grid.
part proofs/fast

import ./design { Tiling }
import ./exact { dot, dot_splits, exact_entries, exact_entry }
import ./kernel { add_products, packed_products_are_exact }
import ./layout { item_at, neighbors, place_is_inside }
import ./matrix { Matrix }
import ./packing {
  WeightPairs, Wide, holds_values, holds_weights, left_block, pack_left, pack_weights, right_block,
  strip,
}
import ./product { Output, Product, RunError, can_run }
import ./program { Program }
import ./rules {
  each_step_keeps_the_rules, enough_stores_miss_no_tile, held_in, is_whole, keeps_the_rules,
  last_load, stored_tiles, times_added,
}
import ./schedule { Pass, Step, Store, Tile }

pub fn run(program: Program, left: Matrix<i8>, right: Matrix<i8>) -> Product fails RunError {
  claim succeeds == can_run(program, left, right)
  claim if succeeds {
    result.is_exact(left, right, program.schedule.design.accumulator_bits)
  }

  var output = Output.new(program, left, right)
  tiling = program.tiling
  spec job = Job { left, right, tiling }
  spec steps = program.schedule.steps
  stride = tiling.columns.longest().round_up(strip)

  // A program with no steps may still have any number of depth tiles.
  values = if program.schedule.steps.is_empty() {
    List<List<Wide>>()
  } else {
    pack_left(left, tiling.depth)
  }

  var weights = List<WeightPairs>()
  var accumulators = List.filled(program.schedule.design.accumulators, List<Int>())
  for at, step in program.schedule.steps {
    invariant output.bits == program.schedule.design.accumulator_bits
    invariant accumulators.size == program.schedule.design.accumulators
    invariant if last_load(steps[..at]) is some(load) {
      holds_weights(weights, right, right_block(tiling, load.depth_tile, load.column_tile))
    }

    invariant every accumulator, sums in accumulators {
      held = held_in(steps[..at], accumulator)
      held.size == 0 or job.holds_sums(sums, stride, held[0].tile, held[0].height, held)
    }

    invariant job.has_stored(output, stored_tiles(steps[..at]))

    proof each_step_keeps_the_rules(tiling, steps, at)
    prove steps[..at + 1] == steps[..at] + [step]
    match step {
      :load(load) => pack_weights(right, tiling, load, edit weights)
      :pass(pass) => run_pass(
        pass,
        tiling,
        stride,
        values[pass.depth_tile],
        weights,
        edit accumulators[pass.accumulator],
        proof_only(job),
        proof_only(held_in(steps[..at], pass.accumulator)),
      )
      :store(store) => {
        proof job.all_parts_make_the_tile(
          accumulators[store.accumulator],
          stride,
          store,
          held_in(steps[..at], store.accumulator),
        )
        run_store(
          store,
          tiling,
          stride,
          accumulators[store.accumulator],
          edit output,
          proof_only(job),
          proof_only(stored_tiles(steps[..at])),
        )

        // A plan takes every accumulator in turn, so this one may not be needed for a long time.
        accumulators[store.accumulator] = []
      }
    }
  }

  proof job.all_tiles_make_the_product(output, steps)
  spec sums = output.sums
  product = output.into_product()
  prove every row in 0..left.rows {
    every column in 0..right.columns {
      at = row * right.columns + column
      0 <= at < sums.size and sums[at] == exact_entry(left, right, row, column)
    }
  } by {
    place_is_inside(row, column, left.rows, right.columns)
  }

  product
}

// `held` is the passes whose sums the accumulator has already.
fn run_pass(
  pass: Pass,
  tiling: Tiling,
  stride: Size,
  values: [Wide],
  weights: [WeightPairs],
  edit sums: List<Int>,
  job: ProofOnly<Job>,
  held: ProofOnly<List<Pass>>,
) {
  spec block = right_block(tiling, pass.depth_tile, pass.tile.column)

  proved require job.tiling == tiling and job.suits(stride)
  proved require tiling.depth.has(pass.depth_tile) and is_whole(tiling, pass.tile, pass.height)
  proved require holds_values(values, job.left, left_block(job.left, tiling.depth, pass.depth_tile))
  proved require holds_weights(weights, job.right, block)
  proved require times_added(held, pass.depth_tile) == 0
  proved require if pass.is_first {
    held.size == 0
  } else {
    job.holds_sums(sums, stride, pass.tile, pass.height, held)
  }

  claim job.holds_sums(sums, stride, pass.tile, pass.height, held + [pass])

  if pass.is_first {
    sums.clear()
    sums.grow_by(pass.height * stride, 0)
  }

  pair_count = tiling.depth.length(pass.depth_tile).ceil_div(2)
  depth = 2 * pair_count
  first_row = tiling.rows.first(pass.tile.row)
  rows = values[first_row * depth..first_row * depth + pass.height * depth]
  spec strips = weights.size / pair_count
  prove pair_count == (block.rows + 1) / 2
  prove strips == (block.columns + strip - 1) / strip
  prove rows.size / depth == pass.height

  // A row of the left matrix fits in a list, and a product is at most 2^14, so the sums have room.
  prove tiling.depth.size <= 1 << 48
  spec before = sums
  add_products(rows, weights, edit sums, pair_count, stride)
  prove every row in 0..pass.height {
    every column in 0..stride {
      item_at(sums, row, column, stride) == job.sum_in(pass.tile, row, column, held + [pass])
    }
  } by {
    if column / strip < strips {
      packed_products_are_exact(
        job.left, job.right, block, values, weights, first_row, pass.height, row, column,
      )
    }

    job.a_pass_adds_its_part(
      held,
      pass,
      first_row + row,
      block.first_column + column,
      tiling.depth.tiles(),
    )
  }
}

// `stored` is the tiles that the output has already.
fn run_store(
  store: Store,
  tiling: Tiling,
  stride: Size,
  sums: [Int],
  edit output: Output,
  job: ProofOnly<Job>,
  stored: ProofOnly<List<Tile>>,
) {
  proved require job.tiling == tiling and is_whole(tiling, store.tile, store.height)
  proved require job.holds_tile(sums, stride, store)
  proved require job.has_stored(output, stored) and not stored.has(store.tile)

  claim job.has_stored(output, stored + [store.tile]) and output.bits == old output.bits

  first_row = tiling.rows.first(store.tile.row)
  first_column = tiling.columns.first(store.tile.column)
  width = tiling.columns.length(store.tile.column)
  spec (rows, columns) = (tiling.rows.size, tiling.columns.size)
  prove every r in 0..rows {
    every c in 0..columns {
      (job.tile_of(r, c) == store.tile)
        == (first_row <= r < first_row + store.height and first_column <= c < first_column + width)
    }
  }

  for row in 0..store.height {
    invariant output.shape == old output.shape
      and output.bits == old output.bits
      and output.has_right_count()
    invariant every r in 0..rows {
      every c in 0..columns {
        item_at(output.sums, r, c, columns)
          == if first_row <= r < first_row + row and first_column <= c < first_column + width {
            exact_entry(job.left, job.right, r, c)
          } else {
            item_at(old output.sums, r, c, columns)
          }
      }
    }

    spec start = (first_row + row) * columns + first_column
    proof neighbors(row, 0, width, store.height, stride)
    proof neighbors(first_row + row, first_column, width, rows, columns)
    prove every at in start..start + width {
      output.sums[at] == item_at(output.sums, first_row + row, first_column + at - start, columns)
        and output.sums[at] == 0
    }

    spec before = output.sums
    output.store_row(first_row + row, first_column, sums[row * stride..row * stride + width])
    prove every r in 0..rows {
      every c in 0..columns {
        item_at(output.sums, r, c, columns)
          == if r == first_row + row and first_column <= c < first_column + width {
            exact_entry(job.left, job.right, r, c)
          } else {
            item_at(before, r, c, columns)
          }
      }
    }
  }
}
