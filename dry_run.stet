// Times a grouped plan without building it.
part repeats

import ./design { Axis, Count, Design, Shape, Tiling }
import ./order { Order }
import ./schedule { Cycle }
import ./timeline { Causes, Tally }

internal data Totals { cycles: Cycle, loads: Int, tally: Tally }

internal fn totals_of(design: Design, shape: Shape, group_size: Count) -> Totals {
  // A dry run adds parts as it comes to them, so that spare ones cost nothing.
  tiling = design.tiling(shape)
  var run = DryRun {
    design,
    order: Order { tiling, accumulators: design.accumulators, group_size },
    causes: Causes.new(design, tiling, banks: 0, accumulators: 0),
  }

  // A ragged last column tile has more padding, so it's never a repeat of the others.
  repeats = run.follow_to_repeats(until: shape.columns / design.columns)
  while run.columns + repeats.columns < tiling.columns.tiles() {
    run.add_column(run.columns + repeats.columns)
  }

  last = run.causes.last_stretch()
  run.tally.add_stretch(last, design)
  Totals { cycles: last.start + repeats.cycles, loads: run.loads + repeats.loads, tally: run.tally }
}

// Some of a plan's column tiles, timed as if there were no others, with the code that Schedule and
// Timeline use. It keeps none of the steps.
type DryRun {
  design: Design,
  order: Order,
  causes: Causes,
  columns: Size = 0,
  loads: Int = 0,
  tally: Tally = Tally.new(),
}

// What the column tiles that a dry run leaves out would add. Its tally has them already.
data Repeats { columns: Size = 0, cycles: Cycle = 0, loads: Int = 0 }

// A group needs following a pass at a time only on its first and last depth tiles. On those
// between, nothing holds up any pass but the first, so the whole group streams by like one tall
// tile.
fn DryRun.add_column(edit self, column_tile: Size) {
  @add_parts_for_column()
  tiling = @order.tiling
  last_depth = tiling.depth.tiles() - 1
  ends = Axis { size: min(tiling.depth.tiles(), 2), step: 1 }
  outline = Order { ..@order, tiling: Tiling { ..tiling, depth: ends } }
  var group_height: Size = 0, latest_accumulator: Size = 0
  outline.each_instruction(@columns, (instruction, _) => match instruction {
    :load(0) => {
      @add_load(0, column_tile)
      group_height = 0
    }
    :multiply(tile, accumulator) => {
      height = tiling.rows.length(tile.row)
      @add_pass(height, accumulator, is_first: true)
      group_height += height
      latest_accumulator = accumulator
    }
    :load(_) => {
      for depth_tile in 1..last_depth {
        @add_load(depth_tile, column_tile)
        @add_pass(group_height, latest_accumulator, is_first: false)
      }

      @add_load(last_depth, column_tile)
    }
    :accumulate(tile, accumulator) =>
      @add_pass(tiling.rows.length(tile.row), accumulator, is_first: false)
    :store(tile, accumulator) => @causes.add_store(tile, tiling.rows.length(tile.row), accumulator)
  })

  @columns += 1
}

inline fn DryRun.add_load(edit self, depth_tile: Size, column_tile: Size) {
  @causes.add_load(depth_tile, column_tile)
  @loads += 1
}

// Only a pass's height affects its timing, and not which rows it has.
inline fn DryRun.add_pass(edit self, height: Count, accumulator: Size, is_first: Bool) {
  @tally.add_stretch(@causes.add_pass(row_tile: 0, height, accumulator, is_first), @design)
}

fn DryRun.add_parts_for_column(edit self) {
  row_tiles = @order.tiling.rows.tiles()
  most_loads = row_tiles.ceil_div(@order.group_size) * @order.tiling.depth.tiles()
  banks = min(@design.weight_banks, @loads + most_loads)
  accumulators = min(@design.accumulators, (@columns + 1) * row_tiles)
  @causes.grow_to(banks, accumulators)
}
