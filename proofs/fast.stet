// What the accumulators and the product hold partway through a run, and why.
part of fast

spec data Job { left: Matrix<i8>, right: Matrix<i8>, tiling: Tiling }

// Whether the tiling is for these matrices and a real grid, and a row of `stride` sums has room for
// a tile's strips.
spec fn Job.suits(self, stride: Int) -> Bool {
  @left.rows == @tiling.rows.size
    and @left.columns == @tiling.depth.size
    and @tiling.depth.step <= 65_536
    and stride % strip == 0
    and stride >= @tiling.columns.longest()
}

spec fn Job.part(self, depth_tile: Int, row: Int, column: Int) -> Int {
  dot(@left, @right, row, column, @tiling.depth.start(depth_tile), @tiling.depth.end(depth_tile))
}

// What these passes give one entry of the product, from the first `count` depth tiles.
spec fn Job.total(self, held: [Pass], row: Int, column: Int, count: Int) -> Int {
  spec depth = min(@tiling.depth.start(max(count, 0)), @tiling.depth.size)

  claim -16_384 * depth <= result <= 16_384 * depth
  claim if held.size == 0 { result == 0 }

  if count <= 0 { return 0 }
  @total(held, row, column, count - 1)
    + if times_added(held, count - 1) > 0 { @part(count - 1, row, column) } else { 0 }
}

// The same from every depth tile, for a row and a column of a tile.
spec fn Job.sum_in(self, tile: Tile, row: Int, column: Int, held: [Pass]) -> Int {
  product_column = @tiling.columns.start(tile.column) + column
  if product_column >= @tiling.columns.end(tile.column) { return 0 }
  @total(held, @tiling.rows.start(tile.row) + row, product_column, @tiling.depth.tiles())
}

spec fn Job.holds_sums(
  self,
  sums: [Int],
  stride: Int,
  tile: Tile,
  height: Int,
  held: [Pass],
) -> Bool {
  sums.size == height * stride and every row in 0..height {
    every column in 0..stride {
      item_at(sums, row, column, stride) == @sum_in(tile, row, column, held)
    }
  }
}

proof fn Job.a_pass_adds_its_part(
  self,
  held: [Pass],
  pass: Pass,
  row: Int,
  column: Int,
  count: Int,
) {
  require times_added(held, pass.depth_tile) == 0

  claim @total(held + [pass], row, column, count)
    == @total(held, row, column, count)
      + if pass.depth_tile < count { @part(pass.depth_tile, row, column) } else { 0 }

  if count > 0 { @a_pass_adds_its_part(held, pass, row, column, count - 1) }
}

proof fn Job.all_parts_make_the_entry(self, held: [Pass], row: Int, column: Int, count: Int) {
  require 0 <= count <= @tiling.depth.tiles(),
    every depth_tile in 0..count { times_added(held, depth_tile) == 1 }

  claim @total(held, row, column, count)
    == dot(@left, @right, row, column, 0, min(@tiling.depth.start(count), @tiling.depth.size))

  if count > 0 {
    @all_parts_make_the_entry(held, row, column, count - 1)
    dot_splits(
      @left,
      @right,
      row,
      column,
      @tiling.depth.start(count - 1),
      @tiling.depth.end(count - 1),
    )
  }
}

// Whether an accumulator has the finished entries of a store's tile.
spec fn Job.holds_tile(self, sums: [Int], stride: Int, store: Store) -> Bool {
  first_row = @tiling.rows.start(store.tile.row)
  first_column = @tiling.columns.start(store.tile.column)
  width = @tiling.columns.end(store.tile.column) - first_column
  width <= stride and sums.size == store.height * stride and every row in 0..store.height {
    every column in 0..width {
      item_at(sums, row, column, stride)
        == exact_entry(@left, @right, first_row + row, first_column + column)
    }
  }
}

proof fn Job.all_parts_make_the_tile(self, sums: [Int], stride: Int, store: Store, held: [Pass]) {
  require @suits(stride), @holds_sums(sums, stride, store.tile, store.height, held)
  require every depth_tile in 0..@tiling.depth.tiles() { times_added(held, depth_tile) == 1 }

  claim @holds_tile(sums, stride, store)

  spec first_row = @tiling.rows.start(store.tile.row)
  spec first_column = @tiling.columns.start(store.tile.column)
  prove every row in 0..store.height {
    every column in 0..@tiling.columns.end(store.tile.column) - first_column {
      @sum_in(store.tile, row, column, held)
        == exact_entry(@left, @right, first_row + row, first_column + column)
    }
  } by {
    @all_parts_make_the_entry(held, first_row + row, first_column + column, @tiling.depth.tiles())
  }
}

spec fn Job.tile_of(self, row: Size, column: Size) -> Tile {
  Tile { row: row / @tiling.rows.step, column: column / @tiling.columns.step }
}

// Whether the output has these tiles of the product, and zeros everywhere else.
spec fn Job.has_stored(self, output: Output, stored: [Tile]) -> Bool {
  output.shape == @tiling.shape()
    and output.has_right_count()
    and every row in 0..@tiling.rows.size {
      every column in 0..@tiling.columns.size {
        item_at(output.sums, row, column, @tiling.columns.size)
          == if stored.has(@tile_of(row, column)) {
            exact_entry(@left, @right, row, column)
          } else {
            0
          }
      }
    }
}

proof fn Job.all_tiles_make_the_product(self, output: Output, steps: [Step]) {
  spec (rows, columns) = (@tiling.rows.size, @tiling.columns.size)

  require @left.rows == rows, @left.columns == @tiling.depth.size, @right.columns == columns
  require keeps_the_rules(@tiling, steps), @has_stored(output, stored_tiles(steps))
  require @tiling.depth.size == 0
    or stored_tiles(steps).size == @tiling.rows.tiles() * @tiling.columns.tiles()

  claim output.sums == exact_entries(@left, @right)

  prove every row in 0..rows {
    every column in 0..columns {
      item_at(output.sums, row, column, columns) == exact_entry(@left, @right, row, column)
    }
  } by {
    if @tiling.depth.size > 0 {
      enough_stores_miss_no_tile(@tiling, steps, @tile_of(row, column))
    }
  }
}
