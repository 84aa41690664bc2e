// Inputs and a plain multiplication, for the tests of each way to run a program.
import random
import sim
import tasks
import ./design { Bits, Design, Shape }
import ./matrix { Matrix }
import ./product { Product }
import ./program { Program }
import ./schedule { Schedule, Tile }
import ./timeline { Activity, Tally }

pub const small = Design { rows: 2, columns: 2, tile_height: 2 }
pub const origin = Tile { row: 0, column: 0 }

pub type Few = Int where 1 <= it <= 6
type Length = Int where 0 <= it <= 11

// Small enough to watch every cell, and large enough for several tiles along each axis.
pub data Case {
  grid: (Few, Few),
  tile_height: Few,
  weight_banks: Few,
  accumulators: Few,
  bits: Bits,
  load_speed: Few,
  sizes: (Length, Length, Length),
  seed: u32,
}

pub fn Case.design(self) -> Design {
  Design {
    rows: @grid.0,
    columns: @grid.1,
    tile_height: @tile_height,
    weight_banks: @weight_banks,
    accumulators: @accumulators,
    accumulator_bits: @bits,
    load_speed: @load_speed,
  }
}

pub fn Case.shape(self) -> Shape { Shape { rows: @sizes.0, depth: @sizes.1, columns: @sizes.2 } }

pub fn Case.left(self) -> Matrix<i8> { random_matrix(@sizes.0, @sizes.1, @seed) }

pub fn Case.right(self) -> Matrix<i8> { random_matrix(@sizes.1, @sizes.2, Int(@seed) + 1) }

// Tries random instructions until the program is complete, so only its refusals keep it right.
pub fn Case.random_program(self) -> Program {
  var program = Program.new(@design(), @shape()), rng = random.new(@seed)
  tiling = program.tiling
  while program.tiles_left() > 0 {
    program.load(rng.below(tiling.depth.tiles()), rng.below(tiling.columns.tiles()))
    for _ in 0..rng.below(40) {
      row_tile = rng.below(tiling.rows.tiles())
      accumulator = rng.below(@accumulators)
      match rng.below(3) {
        0 => program.multiply(row_tile, accumulator)
        1 => program.accumulate(row_tile, accumulator)
        else => program.store(accumulator)
      } catch _ {}
    }
  }

  // A load that nothing uses is allowed too.
  if rng.below(4) == 0 {
    program.load(0, 0) catch _ {}
  }

  program
}

pub fn Case.program(self, is_planned: Bool) -> Program {
  if is_planned { Program.plan(@design(), @shape()) } else { @random_program() }
}

pub fn starts(schedule: Schedule) -> List<Int> {
  schedule.steps.map(step => match step {
    :load(load) => Int(load.start)
    :pass(pass) => Int(pass.start)
    :store(store) => Int(store.start)
  })
}

pub fn counts(tally: Tally) -> List<i128> { Activity.all.map(activity => tally.of(activity)) }

pub fn random_matrix(rows: Size, columns: Size, seed: Int) -> Matrix<i8> {
  var rng = random.new(seed)
  Matrix<i8>.filled_by(rows, columns, (_, _) => i8(rng.below(256) - 128))
}

// The schoolbook method, with an accumulator that overflows after each addition.
pub fn plain_product(left: Matrix<i8>, right: Matrix<i8>, bits: Bits) -> Product {
  turn = i128(1) << bits
  var entries = List<Int>(), wrapped = 0
  for row in 0..left.rows {
    for column in 0..right.columns {
      var held = i128(0), exact = i128(0)
      for k in 0..left.columns {
        term = i128(left.at(row, k)) * i128(right.at(k, column))
        exact += term
        held = (held + term) % turn
        if 2 * held >= turn { held -= turn }
        if 2 * held < -turn { held += turn }
      }

      entries.push(Int(held))
      if held != exact { wrapped += 1 }
    }
  }

  Product { matrix: Matrix.new(left.rows, right.columns, entries), wrapped }
}

pub fn expect_panic(call: concurrent fn()) {
  sim.allow_panics(1)
  expect tasks.isolated(() => call()) fails tasks.StopReport { .. }
}

// Fails the test if the call needs much more memory than this, or too long. A test measures time in
// steps, so a slow machine doesn't matter.
pub fn expect_cheap(call: concurrent fn(), megabytes: Size = 16) {
  tasks.isolated(limits: tasks.Limits { cpu: :total(5s), memory: megabytes << 20 }, () => call())
}
