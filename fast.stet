// Runs a program an instruction at a time, with vector arithmetic.
//
// The schedule only overlaps instructions that can't affect each other, so running each to its end
// in the order written gives the same product as moving every value through the grid.
import ./kernel { add_products }
import ./matrix { Matrix }
import ./packing { WeightPairs, pack_left, pack_weights, strip }
import ./product { Output, Product, RunError }
import ./program { Program }

pub fn run(program: Program, left: Matrix<i8>, right: Matrix<i8>) -> Product fails RunError {
  var output = Output.new(program, left, right)
  tiling = program.tiling
  stride = tiling.columns.longest().round_up(strip)
  values = pack_left(left, tiling.depth)
  var weights = List<WeightPairs>()
  var accumulators = List.filled(program.schedule.design.accumulators, List<Int>())
  for step in program.schedule.steps {
    match step {
      :load(load) => pack_weights(right, tiling, load, edit weights)
      :pass(pass) => {
        edit sums = accumulators[pass.accumulator]
        if pass.is_first {
          sums.clear()
          sums.grow_by(pass.height * stride, 0)
        }

        depth = tiling.depth.length(pass.depth_tile).round_up(2)
        first = tiling.rows.first(pass.tile.row) * depth
        add_products(
          values[pass.depth_tile][first..first + pass.height * depth],
          weights,
          edit sums,
          depth / 2,
          stride,
        )
      }
      :store(store) => {
        first_row = tiling.rows.first(store.tile.row)
        first_column = tiling.columns.first(store.tile.column)
        width = tiling.columns.length(store.tile.column)
        for row in 0..store.height {
          sums = accumulators[store.accumulator][row * stride..row * stride + width]
          output.store_row(first_row + row, first_column, sums)
        }
      }
    }
  }

  output.into_product()
}
