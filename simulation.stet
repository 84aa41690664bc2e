// Runs a program a cycle at a time, moving every value from cell to cell.
//
// Nothing here checks for hazards. Like the hardware, it starts each instruction when the schedule
// says to, so a schedule that was too eager would give a wrong product.
import ./design { Design, Tiling }
import ./matrix { Matrix }
import ./product { Output, Product, RunError }
import ./program { Program }
import ./schedule { Cycle, Load, Pass, Store }

// What a cell did on one cycle. `sum` is the sum from above plus `value * weight`, before any
// wrapping. A value or a weight that's none is padding, from beyond the edge of its matrix.
pub data Cell { left_row: Size, value: i8?, weight: i8?, sum: i32 }

// One row of a pass. It's skewed, so it occupies a diagonal of the grid.
data Wave { pass: Pass, row: Size }

pub type Simulation {
  pub readonly cycles_run: Cycle = 0,
  total_cycles: Cycle,
  design: Design,
  tiling: Tiling,
  left: Matrix<i8>,
  right: Matrix<i8>,
  output: Output,

  // Each unit's unfinished instructions.
  loads: Deque<Load> = Deque(),
  passes: Deque<Pass> = Deque(),
  stores: Deque<Store> = Deque(),

  // The cell (r, c) is on the diagonal r + c, and its registers are at r * columns + c.
  diagonals: List<Wave?>,
  values: List<i8?>,
  sums: List<i32>,

  // A bank is empty until its first load, and an accumulator unless it holds some of a tile's sums.
  banks: List<List<i8?>>,
  accumulators: List<List<Int>>,
}

pub fn Simulation.new(program: Program, take left: Matrix<i8>, take right: Matrix<i8>) -> Simulation
    fails RunError {
  output = Output.new(program, left, right)
  design = program.schedule.design
  cells = design.rows * design.columns
  var simulation = Simulation {
    total_cycles: program.schedule.cycles(),
    design,
    tiling: program.tiling,
    left,
    right,
    output,
    diagonals: List<Wave?>.filled(design.rows + design.columns - 1, none),
    values: List<i8?>.filled(cells, none),
    sums: List.filled(cells, i32(0)),
    banks: List.filled(design.weight_banks, List<i8?>()),
    accumulators: List.filled(design.accumulators, List<Int>()),
  }

  for step in program.schedule.steps {
    match step {
      :load(load) => simulation.loads.push_back(load)
      :pass(pass) => simulation.passes.push_back(pass)
      :store(store) => simulation.stores.push_back(store)
    }
  }

  simulation
}

// Runs one cycle, or returns false if the program had already ended.
pub fn Simulation.step(edit self) -> Bool {
  if @cycles_run == @total_cycles { return false }

  @store_row()
  @collect_sums()
  @shift_weights()
  @feed_row()
  @march()
  @cycles_run += 1
  true
}

// What a cell did on the cycle that was just run, or none if it waited.
pub fn Simulation.cell(self, row: Size, column: Size) -> Cell? {
  require row < @design.rows, column < @design.columns

  wave = try @diagonals[row + column]
  at = row * @design.columns + column
  Cell {
    left_row: @left_row(wave),
    value: @values[at],
    weight: @banks[wave.pass.bank][at],
    sum: @sums[at],
  }
}

// Runs the cycles that are left.
pub fn Simulation.finish(take self) -> Product {
  while @step() {}
  (take @output).into_product()
}

fn Simulation.left_row(self, wave: Wave) -> Size {
  @tiling.rows.first(wave.pass.tile.row) + wave.row
}

fn Simulation.store_row(edit self) {
  store = @stores.first() else return
  row = Size.of(@cycles_run - store.start) else return
  sums = @accumulators[store.accumulator][row * @design.columns..]
  @output.store_row(
    @tiling.rows.first(store.tile.row) + row,
    @tiling.columns.first(store.tile.column),
    sums[..@tiling.columns.length(store.tile.column)],
  )

  if row + 1 == store.height {
    @accumulators[store.accumulator] = []
    _ = @stores.pop_front()
  }
}

// Moves the sums that the bottom row made on the last cycle into the accumulators.
fn Simulation.collect_sums(edit self) {
  bottom = @design.rows - 1
  for column in 0..@design.columns {
    wave = @diagonals[bottom + column] else continue
    sum = Int(@sums[bottom * @design.columns + column])
    edit accumulator = @accumulators[wave.pass.accumulator]
    if accumulator.is_empty() {
      accumulator = List.filled(wave.pass.height * @design.columns, 0)
    }

    edit held = accumulator[wave.row * @design.columns + column]
    held = if wave.pass.is_first { sum } else { held + sum }
  }
}

// Moves the weights that have entered down, and puts the next ones in the rows above them.
fn Simulation.shift_weights(edit self) {
  load = @loads.first() else return
  elapsed = Size.of(@cycles_run - load.start) else return
  (rows, columns) = (@design.rows, @design.columns)
  entered = elapsed * @design.load_speed
  entering = min(@design.load_speed, rows - entered)
  edit bank = @banks[load.bank]
  bank.grow_to(rows * columns, none)
  bank.copy_items(0, entering * columns, entered * columns)

  first_row = @tiling.depth.first(load.depth_tile) + rows - entered - entering
  first_column = @tiling.columns.first(load.column_tile)
  for row in 0..entering {
    for column in 0..columns {
      bank[row * columns + column] = entry(@right, first_row + row, first_column + column)
    }
  }

  if entered + entering == rows { _ = @loads.pop_front() }
}

fn Simulation.feed_row(edit self) {
  var entering: Wave? = none
  if @passes.first() is some(pass) and Size.of(@cycles_run - pass.start) is some(row) {
    entering = Wave { pass, row }
    if row + 1 == pass.height { _ = @passes.pop_front() }
  }

  _ = @diagonals.pop()
  @diagonals.insert(0, entering)
}

// Each cell takes a value from its left and a sum from above. They're visited in reverse, so that
// each reads what its neighbors held on the last cycle.
fn Simulation.march(edit self) {
  columns = @design.columns
  for row in reverse 0..@design.rows {
    for column in reverse 0..columns {
      wave = @diagonals[row + column] else continue
      at = row * columns + column
      value = if column > 0 {
        @values[at - 1]
      } else {
        entry(@left, @left_row(wave), @tiling.depth.first(wave.pass.depth_tile) + row)
      }

      above = if row > 0 { @sums[at - columns] } else { 0 }
      @values[at] = value
      @sums[at] = above + i32(value else 0) * i32(@banks[wave.pass.bank][at] else 0)
    }
  }
}

fn entry(matrix: Matrix<i8>, row: Size, column: Size) -> i8? {
  if row < matrix.rows and column < matrix.columns { matrix.at(row, column) } else { none }
}
