// Times a grouped plan without building it.
//
// It follows the plan's own Order through the Causes that a Timeline uses, and takes three
// shortcuts: `add_middle_sweeps`, `add_parts_for_column` and `skip_repeats`. They're only tested,
// so each says why it changes no figure.
part repeats

import ./design { Count, Design, Shape }
import ./order { Group, Order }
import ./schedule { Cycle, bank_after }
import ./timeline { Causes, Tally }

// What a plan's first `column_tiles` add up to.
internal data Totals {
  column_tiles: Size = 0,
  cycles: Cycle = 0,
  loads: Int = 0,
  tally: Tally = Tally.new(),
}

// `totals` counts every column tile so far, up to the end of the latest pass. `order` and `causes`
// never hear of those that are skipped, so the clock in `causes` may be behind `totals.cycles`.
type DryRun { design: Design, order: Order, causes: Causes, totals: Totals = Totals {} }

internal fn totals_of(design: Design, shape: Shape, group_size: Count) -> Totals {
  if shape.rows == 0 or shape.depth == 0 or shape.columns == 0 { return Totals {} }

  tiling = design.tiling(shape)
  var run = DryRun {
    design,
    order: Order { tiling, accumulators: design.accumulators, group_size },
    causes: Causes.new(design, tiling, banks: 0, accumulators: 0),
  }

  // A ragged last column tile has more padding, so it's never a repeat of the others.
  run.follow_to_repeats(until: shape.columns / design.columns)
  while run.totals.column_tiles < tiling.columns.tiles() { run.add_column() }

  last = run.causes.last_stretch()
  run.totals.cycles += last.start - last.feeder_free
  run.totals.tally.add_stretch(last, design)
  run.totals
}

fn DryRun.add_column(edit self) {
  @add_parts_for_column()
  start = @causes.units.feeder_free
  last_depth = @order.tiling.depth.tiles() - 1
  for first_row in 0..@order.tiling.rows.tiles() by @order.group_size {
    group = @order.begin_group(@totals.column_tiles, first_row)
    @add_sweep(group, 0)
    if last_depth > 1 { @add_middle_sweeps(group, last_depth) }
    if last_depth > 0 { @add_sweep(group, last_depth) }
  }

  @totals.cycles += @causes.units.feeder_free - start
  @totals.column_tiles += 1
}

inline fn DryRun.add_sweep(edit self, group: Group, depth_tile: Size) {
  order = copy @order
  rows = order.tiling.rows
  order.each_in_sweep(group, depth_tile, (instruction, _) => match instruction {
    :load(_) => @add_load(depth_tile, group.column)
    :multiply(tile, accumulator) =>
      @add_pass(tile.row, rows.length(tile.row), accumulator, is_first: true)
    :accumulate(tile, accumulator) =>
      @add_pass(tile.row, rows.length(tile.row), accumulator, is_first: false)
    :store(tile, accumulator) => @causes.add_store(tile, rows.length(tile.row), accumulator)
  })
}

// Times each sweep between a group's first and last as one pass that's as tall as the group.
//
// The first sweep has waited for each of the group's accumulators, and none is stored again until
// the last. So only the weights can hold up a middle sweep, and its passes then follow each other
// with no gap. One tall pass does the same work, and frees the feeder and the bank on the same
// cycles. It doesn't record when each accumulator's sums arrive, but the last sweep does that anew
// before any store asks.
inline fn DryRun.add_middle_sweeps(edit self, group: Group, last_depth: Size) {
  (rows, last_row) = (@order.tiling.rows, group.end_row - 1)
  height = rows.first(last_row) + rows.length(last_row) - rows.first(group.first_row)
  for depth_tile in 1..last_depth {
    @add_load(depth_tile, group.column)
    @add_pass(group.first_row, height, group.first_accumulator, is_first: false)
  }
}

inline fn DryRun.add_load(edit self, depth_tile: Size, column_tile: Size) {
  @causes.add_load(depth_tile, column_tile)
  @totals.loads += 1
}

inline fn DryRun.add_pass(
  edit self,
  row_tile: Size,
  height: Count,
  accumulator: Size,
  is_first: Bool,
) {
  @totals.tally.add_stretch(@causes.add_pass(row_tile, height, accumulator, is_first), @design)
}

// Makes room for just the banks and accumulators that the next column tile can reach, so that spare
// ones cost nothing. They're taken in turn from 0, so any that has no room yet is unused, and has
// been free since cycle 0.
fn DryRun.add_parts_for_column(edit self) {
  row_tiles = @order.tiling.rows.tiles()
  most_loads = row_tiles.ceil_div(@order.group_size) * @order.tiling.depth.tiles()
  @causes.grow_to(
    banks: min(@design.weight_banks, @next_bank() + most_loads),
    accumulators: min(@design.accumulators, @order.next_accumulator + row_tiles),
  )
}

fn DryRun.next_bank(self) -> Size { bank_after(@design, @causes.latest_load) }
