// The order of a plan's instructions, apart from what's done with them.
import ./design { Count, Tiling }
import ./schedule { Tile }

// A load names a depth tile. The others name a tile of the product and its accumulator.
internal type Instruction =
  | load(Size)
  | multiply(Tile, Size)
  | accumulate(Tile, Size)
  | store(Tile, Size)

// The plan that streams `group_size` row tiles past each load. It takes the column tiles in order.
internal data Order { tiling: Tiling, accumulators: Count, group_size: Count }

// Tiles take the accumulators in turn as they're begun, carrying on across column tiles.
internal fn Order.first_accumulator(self, column: Size) -> Size {
  column * @tiling.rows.tiles() % @accumulators
}

// Gives `follow` each instruction for one column tile. It's also given the number of that column's
// stores that came before the instruction, so that a proof can count them.
internal inline fn Order.each_instruction(self, column: Size, follow: fn(Instruction, Int)) {
  (row_tiles, depth_tiles) = (@tiling.rows.tiles(), @tiling.depth.tiles())
  var loaded: Size? = none, next_accumulator = @first_accumulator(column)
  var first_row: Size = 0, stores = 0
  while first_row < row_tiles {
    invariant first_row <= row_tiles and (depth_tiles == 0 or stores == first_row)

    end_row = min(first_row + @group_size, row_tiles)
    first_accumulator = next_accumulator
    for depth in 0..depth_tiles {
      invariant depth_tiles == 0 or stores == if depth < depth_tiles { first_row } else { end_row }

      if loaded != depth { follow(:load(depth), stores) }
      loaded = depth
      is_last = depth == depth_tiles - 1
      next_accumulator = first_accumulator
      for row in first_row..end_row {
        invariant stores == if is_last { row } else { first_row }

        (tile, accumulator) = (Tile { row, column }, next_accumulator)
        next_accumulator += 1
        if next_accumulator == @accumulators { next_accumulator = 0 }
        if depth == 0 {
          follow(:multiply(tile, accumulator), stores)
        } else {
          follow(:accumulate(tile, accumulator), stores)
        }

        if is_last {
          follow(:store(tile, accumulator), stores)
          stores += 1
        }
      }
    }

    first_row = end_row
  }
}
