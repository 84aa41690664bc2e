import ./design { Shape }
import ./helpers { Case, expect_panic, plain_product, random_matrix }

test "a row marches through the grid, skewed" {
  left = Matrix<i8>.from_rows([[2, 3]])
  right = Matrix<i8>.from_rows([[10], [100]])
  plan = Program.plan(Design { rows: 2, columns: 2 }, Shape { rows: 1, depth: 2, columns: 1 })
  var simulation = Simulation.new(plan, left, right)
  var frames = List<List<Cell?>>()
  while simulation.step() {
    frames.push(
      [(0, 0), (0, 1), (1, 0), (1, 1)].map(((row, column)) => simulation.cell(row, column))
    )
  }

  expect frames.map(frame => frame.count(cell => cell is not none)) == [0, 0, 1, 2, 1, 0, 0]
  expect frames[2][0] == Cell { left_row: 0, value: 2, weight: 10, sum: 20 }
  expect frames[3][1] == Cell { left_row: 0, value: 2, weight: none, sum: 0 }
  expect frames[3][2] == Cell { left_row: 0, value: 3, weight: 100, sum: 320 }
  expect frames[4][3] == Cell { left_row: 0, value: 3, weight: none, sum: 0 }
  expect not simulation.step() and simulation.cycles_run == 7
  expect simulation.finish().matrix.entries == [320]
}

test "every accepted program gives the ordinary product, cycle by cycle" (case: Case) {
  expected = plain_product(case.left(), case.right(), case.bits)
  for program in [Program.plan(case.design(), case.shape()), case.random_program()] {
    expect Simulation.new(program, case.left(), case.right()).finish() == expected
  }
}

test "a load takes the rows divided by the speed, rounded up, and gives the same product" {
  (load_speed, cycles) =
    each((1, 20), (2, 18), (3, 17), (4, 17), (5, 16), (1000, 16), (Int.max_value(), 16))
  (left, right) = (random_matrix(4, 5, 1), random_matrix(5, 3, 2))
  design = Design { rows: 5, columns: 3, load_speed }
  plan = Program.plan(design, Shape { rows: 4, depth: 5, columns: 3 })
  var simulation = Simulation.new(plan, left, right)
  while simulation.step() {}
  expect plan.schedule.cycles() == cycles and simulation.cycles_run == cycles
  expect simulation.finish() == plain_product(left, right, 32)
}

// What the README says that a cell holds, from the matrices and the schedule alone.
fn expected_cell(
  program: Program,
  left: Matrix<i8>,
  right: Matrix<i8>,
  row: Size,
  column: Size,
  cycle: Int,
) -> Cell? {
  design = program.schedule.design
  for step in program.schedule.steps {
    :pass(pass) = step else continue
    row_in_tile = cycle - pass.start - row - column
    if not 0 <= row_in_tile < pass.height { continue }

    left_row = pass.tile.row * design.tile_height + row_in_tile
    right_column = pass.tile.column * design.columns + column
    top = pass.depth_tile * design.rows
    var cell = Cell { left_row, value: none, weight: none, sum: 0 }
    for k in top..=top + row {
      cell.value = left.row(left_row).get(k)
      cell.weight = if k < right.rows { right.row(k).get(right_column) } else { none }
      if cell.value is some(value) and cell.weight is some(weight) {
        cell.sum += i32(value) * i32(weight)
      }
    }

    return cell
  }

  none
}

test "every cell shows its row, value, weight and sum on every cycle" (case: Case) {
  (left, right) = (case.left(), case.right())
  for program in [Program.plan(case.design(), case.shape()), case.random_program()] {
    var simulation = Simulation.new(program, left, right)
    expect simulation.cell(0, 0) is none
    while simulation.step() {
      cycle = simulation.cycles_run - 1
      for row in 0..case.grid.0 {
        for column in 0..case.grid.1 {
          expect simulation.cell(row, column)
            == expected_cell(program, left, right, row, column, cycle)
        }
      }
    }
  }
}

test "a cell numbers rows through the whole matrix, and shows an accumulate's sum unwrapped" {
  left = Matrix<i8>.from_rows([[1, 2], [3, 4]])
  right = Matrix<i8>.from_rows([[10], [100]])
  design = Design { rows: 1, columns: 1, tile_height: 1, accumulator_bits: 4 }
  plan = Program.plan(design, Shape { rows: 2, depth: 2, columns: 1 })
  var simulation = Simulation.new(plan, left, right), seen = List<Cell>()
  while simulation.step() {
    if simulation.cell(0, 0) is some(cell) { seen.push(cell) }
  }

  expect seen == [
    Cell { left_row: 0, value: 1, weight: 10, sum: 10 },
    Cell { left_row: 0, value: 2, weight: 100, sum: 200 },
    Cell { left_row: 1, value: 3, weight: 10, sum: 30 },
    Cell { left_row: 1, value: 4, weight: 100, sum: 400 },
  ]
}

// The product's test only means something if breaking the rules would show in it.
test "starting a load or a store one cycle early spoils the product" {
  left = random_matrix(3, 4, 1)
  right = random_matrix(4, 3, 2)
  design = Design { rows: 2, columns: 3, weight_banks: 1 }
  plan = Program.plan(design, Shape { rows: 3, depth: 4, columns: 3 })
  var early_load = Simulation.new(plan, left, right)
  early_load.loads[1].start -= 1
  expect early_load.finish() != plain_product(left, right, 32)

  // A store reads a row at a time, so only a tile of one row needs its last sum at once.
  row = random_matrix(1, 4, 1)
  var early_store =
    Simulation.new(Program.plan(design, Shape { rows: 1, depth: 4, columns: 3 }), row, right)
  early_store.stores[0].start -= 1
  expect early_store.finish() != plain_product(row, right, 32)
}

// The first pass's last row has left the top row by then, which is all that speed 1 waits for.
test "a fast load that started one cycle early would overtake a row, and spoil the product" {
  (left, right) = (random_matrix(3, 10, 1), random_matrix(10, 3, 2))
  design = Design { rows: 5, columns: 3, weight_banks: 1, load_speed: each(2, 3, 4, 5, 1000) }
  plan = Program.plan(design, Shape { rows: 3, depth: 10, columns: 3 })
  expect Simulation.new(plan, left, right).finish() == plain_product(left, right, 32)

  var early_load = Simulation.new(plan, left, right)
  early_load.loads[1].start -= 1
  expect early_load.finish() != plain_product(left, right, 32)
}

test "weights enter bottom row first, and a load's last cycle moves whatever is left" {
  right = Matrix<i8>.from_rows([[1], [2], [3], [4], [5]])
  design = Design { rows: 5, columns: 1, load_speed: 2 }
  plan = Program.plan(design, Shape { rows: 1, depth: 5, columns: 1 })
  var simulation = Simulation.new(plan, random_matrix(1, 5, 0), right)
  frames: List<List<i8?>> = [[4, 5, none, none, none], [2, 3, 4, 5, none], [1, 2, 3, 4, 5]]
  for frame in frames { expect simulation.step() and simulation.banks[0] == frame }

  expect simulation.loads.is_empty()
}

test "an unfinished program isn't simulated" {
  program = Program.new(Design {}, Shape { rows: 1, depth: 1, columns: 1 })
  one = random_matrix(1, 1, 0)
  expect Simulation.new(program, one, one) fails :tiles_not_stored(1)
}

test "a cell that doesn't exist is a panic" {
  one = random_matrix(1, 1, 0)
  plan = Program.plan(Design { rows: 2, columns: 3 }, Shape { rows: 1, depth: 1, columns: 1 })
  (row, column) = each((2, 0), (0, 3))
  expect_panic(() => { _ = Simulation.new(plan, one, one).cell(row, column) })
}
