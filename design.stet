// The processor's hardware, and how it cuts a multiplication into tiles.

// A column of the grid adds up its products in 32 bits, which is enough for this many of them.
pub type Side = Int where 1 <= it <= 65_536
pub type Count = Size where it >= 1
pub type Bits = Int where 1 <= it <= 64
pub type Speed = Int where it >= 1

pub data Design {
  rows: Side = 32,
  columns: Side = 32,

  // The most rows that one instruction streams through the grid, and that an accumulator holds.
  tile_height: Count = 128,

  // How many weights each cell holds. With two, one tile can load while another is in use.
  weight_banks: Count = 2,
  accumulators: Count = 2,
  accumulator_bits: Bits = 32,

  // The rows of weights that a load shifts in on each cycle.
  load_speed: Speed = 1,
}

// How long every load takes, even of a ragged tile.
internal fn Design.load_cycles(self) -> Side {
  claim (result - 1) * @load_speed < @rows <= result * @load_speed

  // This is called for each load and pass, where a division would slow planning by a tenth.
  if @load_speed == 1 { return @rows }
  @rows.ceil_div(@load_speed)
}

internal spec fn fits(sum: Int, bits: Bits) -> Bool {
  opaque

  claim if sum == 0 { result }

  -(1 << bits) <= 2 * sum < 1 << bits
}

// Whether `held` fits the accumulator and has the same low bits as `sum`.
internal spec fn wraps_to(sum: Int, held: Int, bits: Bits) -> Bool {
  opaque

  claim if sum == held { result == fits(sum, bits) }

  fits(held, bits) and (sum - held) % (1 << bits) == 0
}

// What an accumulator holds when the exact sum is `sum`: its low bits, in two's complement.
internal fn wrap(sum: Int, bits: Bits) -> Int {
  claim wraps_to(sum, result, bits)
  claim (result == sum) == fits(sum, bits)

  (sum <<% (64 - bits)) >> (64 - bits)
}

// The sizes in a multiplication of a `rows` by `depth` matrix and a `depth` by `columns` one.
pub data Shape { rows: Size, depth: Size, columns: Size }

Shape is Shown {
  fn text(self) -> Text { "{@rows}x{@depth} times {@depth}x{@columns}" }
}

// One of those sizes, cut into tiles of `step`. The last tile is short if they don't fit evenly.
pub data Axis { size: Size, step: Count }

pub fn Axis.tiles(self) -> Size { @size.ceil_div(@step) }

pub fn Axis.has(self, tile: Int) -> Bool { 0 <= tile < @tiles() }

// Where a tile starts and ends, for claims.
internal spec fn Axis.start(self, tile: Int) -> Int { tile * @step }

internal spec fn Axis.end(self, tile: Int) -> Int { min(@start(tile) + @step, @size) }

pub fn Axis.first(self, tile: Size) -> Size { tile * @step }

pub fn Axis.length(self, tile: Size) -> Count {
  require @has(tile)

  min(@step, @size - @first(tile))
}

pub fn Axis.longest(self) -> Size { min(@step, @size) }

pub data Tiling { rows: Axis, depth: Axis, columns: Axis }

pub fn Tiling.shape(self) -> Shape {
  Shape { rows: @rows.size, depth: @depth.size, columns: @columns.size }
}

// The depth runs down the grid's rows, since that's the way that sums move.
pub fn Design.tiling(self, shape: Shape) -> Tiling {
  Tiling {
    rows: Axis { size: shape.rows, step: @tile_height },
    depth: Axis { size: shape.depth, step: @rows },
    columns: Axis { size: shape.columns, step: @columns },
  }
}
