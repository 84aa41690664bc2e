// The rules about tiles and timing, in terms of single entries, cells and cycles. They hold for
// every Program, and `earlier` and `later` are any two of its instructions, in the order that they
// were written.
import ./design { Axis }
import ./program { Program }
import ./schedule { Load, Pass }

spec fn covers(axis: Axis, tile: Size, index: Int) -> Bool {
  axis.has(tile) and axis.first(tile) <= index < axis.first(tile) + axis.length(tile)
}

// Each index along an axis is in exactly one tile, and no tile reaches past the edge.
pub proof fn tiles_cover_an_axis_exactly(axis: Axis, tile: Size, index: Size) {
  claim covers(axis, tile, index) == (index < axis.size and tile == index / axis.step)
}

// The cycle on which a pass's row is in a cell. The row below the grid is the accumulator.
spec fn visit(pass: Pass, left_row: Int, row: Int, column: Int) -> Int {
  pass.start + left_row + row + column
}

// The cycle on which a load first changes a weight in one of the grid's rows.
spec fn first_change(load: Load, row: Int) -> Int { load.start + row }

pub proof fn weights_outlast_the_rows_that_need_them(
  program: Program,
  earlier: Size,
  later: Size,
  left_row: Size,
  row: Size,
  column: Size,
) {
  spec steps = program.schedule.steps

  require earlier < later < steps.size, column < program.schedule.design.columns

  claim if steps[earlier] is :pass(pass)
      and steps[later] is :load(load)
      and load.bank == pass.bank
      and left_row < pass.height {
    visit(pass, left_row, row, column) < first_change(load, row)
  }
}

pub proof fn no_row_meets_half_loaded_weights(program: Program, earlier: Size, later: Size) {
  spec steps = program.schedule.steps

  require earlier < later < steps.size

  claim if steps[earlier] is :load(load) and steps[later] is :pass(pass) {
    first_change(load, program.schedule.design.rows - 1) < visit(pass, 0, 0, 0)
  }
}

pub proof fn a_store_waits_for_every_sum(
  program: Program,
  earlier: Size,
  later: Size,
  left_row: Size,
  column: Size,
) {
  spec steps = program.schedule.steps

  require earlier < later < steps.size, column < program.schedule.design.columns

  claim if steps[earlier] is :pass(pass)
      and steps[later] is :store(store)
      and store.accumulator == pass.accumulator
      and left_row < pass.height {
    visit(pass, left_row, program.schedule.design.rows, column) < store.start
  }
}

pub proof fn no_sum_disturbs_a_store(program: Program, earlier: Size, later: Size) {
  spec steps = program.schedule.steps

  require earlier < later < steps.size

  claim if steps[earlier] is :store(store)
      and steps[later] is :pass(pass)
      and store.accumulator == pass.accumulator {
    store.start + store.height <= visit(pass, 0, 0, 0)
  }
}
