// The order of a plan's instructions, apart from what's done with them.
import ./design { Count, Design, Shape }
import ./schedule { Tile }

// A load names a depth tile and a column tile. The others name a tile and its accumulator.
internal type Instruction =
  | load(Size, Size)
  | multiply(Tile, Size)
  | accumulate(Tile, Size)
  | store(Tile, Size)

// Gives `follow` each instruction of the plan that streams `group_size` row tiles past each load.
// It's also given the number of stores before that instruction, so that a proof can count them.
internal inline fn each_instruction(
  design: Design,
  shape: Shape,
  group_size: Count,
  follow: fn(Instruction, Int),
) {
  tiling = design.tiling(shape)
  if tiling.tiles_to_store() == 0 { return }

  (row_tiles, depth_tiles) = (tiling.rows.tiles(), tiling.depth.tiles())
  var loaded: (Size, Size)? = none, next_accumulator: Size = 0, stores = 0
  for column in 0..tiling.columns.tiles() {
    invariant stores == column * row_tiles

    var first_row: Size = 0
    while first_row < row_tiles {
      invariant first_row <= row_tiles and stores == column * row_tiles + first_row

      end_row = min(first_row + group_size, row_tiles)
      first_accumulator = next_accumulator
      for depth in 0..depth_tiles {
        invariant stores
          == column * row_tiles + if depth < depth_tiles { first_row } else { end_row }

        if loaded != (depth, column) { follow(:load(depth, column), stores) }
        loaded = (depth, column)
        is_last = depth == depth_tiles - 1
        next_accumulator = first_accumulator
        for row in first_row..end_row {
          invariant stores == column * row_tiles + if is_last { row } else { first_row }

          (tile, accumulator) = (Tile { row, column }, next_accumulator)
          next_accumulator += 1
          if next_accumulator == design.accumulators { next_accumulator = 0 }
          if depth == 0 {
            follow(:multiply(tile, accumulator), stores)
          } else {
            follow(:accumulate(tile, accumulator), stores)
          }

          if is_last {
            follow(:store(tile, accumulator), stores)
            stores += 1
          }
        }
      }

      first_row = end_row
    }
  }
}
