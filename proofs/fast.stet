// What the accumulators and the product hold partway through a run, and why.
part of fast

spec data Job { left: Matrix<i8>, right: Matrix<i8>, tiling: Tiling }

// Whether the tiling is for these matrices and a real grid, and a row of `stride` sums has room for
// a tile's strips.
spec fn Job.suits(self, stride: Int) -> Bool {
  @left.rows == @tiling.rows.size
    and @left.columns == @tiling.depth.size
    and @tiling.depth.step <= 65_536
    and stride % strip == 0
    and stride >= @tiling.columns.longest()
}

spec fn Job.part(self, depth_tile: Int, row: Int, column: Int) -> Int {
  dot(@left, @right, row, column, @tiling.depth.start(depth_tile), @tiling.depth.end(depth_tile))
}

// What these passes give one entry of the product, from the first `count` depth tiles.
spec fn Job.total(self, held: [Pass], row: Int, column: Int, count: Int) -> Int {
  spec depth = min(@tiling.depth.start(max(count, 0)), @tiling.depth.size)

  claim -16_384 * depth <= result <= 16_384 * depth
  claim if held.size == 0 { result == 0 }

  if count <= 0 { return 0 }
  @total(held, row, column, count - 1)
    + if times_added(held, count - 1) > 0 { @part(count - 1, row, column) } else { 0 }
}

// The same from every depth tile, for a row and a column of a tile.
spec fn Job.sum_in(self, tile: Tile, row: Int, column: Int, held: [Pass]) -> Int {
  product_column = @tiling.columns.start(tile.column) + column
  if product_column >= @tiling.columns.end(tile.column) { return 0 }
  @total(held, @tiling.rows.start(tile.row) + row, product_column, @tiling.depth.tiles())
}

spec fn Job.holds_sums(
  self,
  sums: [Int],
  stride: Int,
  tile: Tile,
  height: Int,
  held: [Pass],
) -> Bool {
  sums.size == height * stride and every row in 0..height {
    every column in 0..stride {
      item_at(sums, row, column, stride) == @sum_in(tile, row, column, held)
    }
  }
}

proof fn Job.zeros_are_no_sums(
  self,
  sums: [Int],
  stride: Int,
  tile: Tile,
  height: Int,
  held: [Pass],
) {
  require held.size == 0, sums.size == height * stride, every sum in sums { sum == 0 }

  claim @holds_sums(sums, stride, tile, height, held)
}

proof fn Job.a_pass_adds_its_part(
  self,
  held: [Pass],
  pass: Pass,
  row: Int,
  column: Int,
  count: Int,
) {
  require times_added(held, pass.depth_tile) == 0

  claim @total(held + [pass], row, column, count)
    == @total(held, row, column, count)
      + if pass.depth_tile < count { @part(pass.depth_tile, row, column) } else { 0 }

  if count > 0 { @a_pass_adds_its_part(held, pass, row, column, count - 1) }
}
