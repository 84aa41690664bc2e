// The order of a plan's instructions, apart from what's done with them.
import ./design { Count, Tiling }
import ./schedule { Tile }

// A load names a depth tile. The others name a tile of the product and its accumulator.
internal type Instruction =
  | load(Size)
  | multiply(Tile, Size)
  | accumulate(Tile, Size)
  | store(Tile, Size)

// The plan that streams `group_size` row tiles past each load. Its groups must be begun in order,
// since tiles take the accumulators in turn, carrying on across groups and column tiles.
internal data Order {
  tiling: Tiling,
  accumulators: Count,
  group_size: Count,
  next_accumulator: Size = 0,
} where group_size <= accumulators

// The row tiles that share each load, from `first_row` up to, but not including, `end_row`.
internal data Group { column: Size, first_row: Size, end_row: Size, first_accumulator: Size }

internal inline fn Order.begin_group(edit self, column: Size, first_row: Size) -> Group {
  end_row = min(first_row + @group_size, @tiling.rows.tiles())
  first_accumulator = @next_accumulator
  @next_accumulator = @accumulator_after(first_accumulator, end_row - first_row)
  Group { column, first_row, end_row, first_accumulator }
}

// No group goes round the accumulators twice, so this needs no division.
inline fn Order.accumulator_after(self, accumulator: Size, turns: Size) -> Size {
  next = accumulator + turns
  if next < @accumulators { next } else { next - @accumulators }
}

// Gives `follow` each instruction for one column tile. It's also given the number of that column's
// stores that came before the instruction, so that a proof can count them.
internal inline fn Order.each_instruction(edit self, column: Size, follow: fn(Instruction, Int)) {
  (row_tiles, depth_tiles) = (@tiling.rows.tiles(), @tiling.depth.tiles())
  var first_row: Size = 0, stores = 0
  while first_row < row_tiles {
    invariant first_row <= row_tiles and (depth_tiles == 0 or stores == first_row)

    group = @begin_group(column, first_row)
    for depth in 0..depth_tiles {
      invariant depth_tiles == 0
        or stores == if depth < depth_tiles { first_row } else { group.end_row }

      @each_in_sweep(group, depth, (instruction, sweep_stores) => {
        invariant stores == first_row + sweep_stores

        follow(instruction, stores)
        if instruction is :store(_, _) { stores += 1 }
      })
    }

    first_row = group.end_row
  }
}

// The same for one sweep, which is a group's instructions for one depth tile: its load, a pass for
// each row tile, and on the last depth tile their stores.
internal inline fn Order.each_in_sweep(
  self,
  group: Group,
  depth: Size,
  follow: fn(Instruction, Int),
) {
  depth_tiles = @tiling.depth.tiles()
  is_last = depth == depth_tiles - 1

  // With one depth tile, a column tile's first load serves all of its groups.
  if depth_tiles > 1 or group.first_row == 0 { follow(:load(depth), 0) }
  var stores = 0
  for row in group.first_row..group.end_row {
    invariant stores == if is_last { row - group.first_row } else { 0 }

    tile = Tile { row, column: group.column }
    accumulator = @accumulator_after(group.first_accumulator, row - group.first_row)
    if depth == 0 {
      follow(:multiply(tile, accumulator), stores)
    } else {
      follow(:accumulate(tile, accumulator), stores)
    }

    if is_last {
      follow(:store(tile, accumulator), stores)
      stores += 1
    }
  }
}
