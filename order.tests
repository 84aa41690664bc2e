import ./design { Design, Shape }
import ./fast { run }
import ./helpers { Case, plain_product, random_matrix }
import ./program { BadGroupSize, Program }
import ./simulation { Simulation }
import ./timeline { Timeline }

const one_bank = Design { rows: 2, columns: 2, tile_height: 2, weight_banks: 1 }

fn listing(program: Program) -> List<Text> {
  program.schedule.steps.map(step => match step {
    :load(load) => "{load.start}: load depth {load.depth_tile}"
    :pass(pass) => {
      verb = if pass.is_first { "multiply" } else { "accumulate" }
      "{pass.start}: {verb} row {pass.tile.row} in {pass.accumulator}"
    }
    :store(store) => "{store.start}: store {store.accumulator}"
  })
}

test "a group shares each load, and each store directly follows its tile's last pass" {
  program = Program.grouped_plan(one_bank, Shape { rows: 4, depth: 4, columns: 2 }, 2)
  expect listing(program) == [
    "0: load depth 0",
    "2: multiply row 0 in 0",
    "4: multiply row 1 in 1",
    "7: load depth 1",
    "9: accumulate row 0 in 0",
    "14: store 0",
    "11: accumulate row 1 in 1",
    "16: store 1",
  ]
  expect Timeline.new(program).chart(0, 100).contains("\n0,0    ww####.ww####...ss\n")
}

test "a size below 1 or above the accumulators is refused, even for an empty shape" {
  shape = Shape { rows: each(4, 0), depth: each(4, 0), columns: 2 }
  size = each(0, -1, 3, Int.min_value(), Int.max_value())
  expect Program.grouped_plan(one_bank, shape, size) fails BadGroupSize { size, accumulators: 2 }
}

test "a refused size says which are allowed" {
  refusal = BadGroupSize { size: 3, accumulators: 2 }
  expect "{refusal}" == "the group size is 3, but must be from 1 to 2, the number of accumulators"
}

test "tiles take the accumulators in turn, across groups and column tiles" {
  design = Design { ..one_bank, accumulators: 3 }
  program = Program.grouped_plan(design, Shape { rows: 5, depth: 3, columns: 3 }, 2)
  used = program.schedule.steps.filter_map(step => if step is :pass(pass) and pass.is_first {
    Int(pass.accumulator)
  } else {
    none
  })

  expect used == [0, 1, 2, 0, 1, 2]
}

test "a size above the number of row tiles makes one group" {
  shape = Shape { rows: 100, depth: 64, columns: 64 }
  expect Program.grouped_plan(Design {}, shape, 2).schedule.steps
    == Program.plan(Design {}, shape).schedule.steps
}

test "with one depth tile, every size gives the same program" {
  (design, shape) = (Design { accumulators: 4 }, Shape { rows: 1024, depth: 32, columns: 1024 })
  expect Program.grouped_plan(design, shape, each(1..=4)).schedule.steps
    == Program.plan(design, shape).schedule.steps
}

// A grouped plan as NOTES.md words it, written a call at a time.
fn modeled_plan(design: Design, shape: Shape, size: Count) -> Program {
  var program = Program.new(design, shape)
  tiling = design.tiling(shape)
  rows = List.filled_by(tiling.rows.tiles(), row => row)
  for column in 0..tiling.columns.tiles() {
    for group in rows.chunks(size) {
      for depth in 0..tiling.depth.tiles() {
        latest = program.schedule.latest_load
        if latest?.depth_tile != depth or latest?.column_tile != column {
          program.load(depth, column)
        }

        for row in group {
          accumulator = (column * rows.size + row) % design.accumulators
          if depth == 0 { program.multiply(row, accumulator) }
          if depth > 0 { program.accumulate(row, accumulator) }
          if depth + 1 == tiling.depth.tiles() { program.store(accumulator) }
        }
      }
    }
  }

  program
}

test "a grouped plan has the order that's described, and size 1 is the plain plan" (case: Case) {
  (design, shape) = (case.design(), case.shape())
  for size in 1..=design.accumulators {
    expect Program.grouped_plan(design, shape, size).schedule.steps
      == modeled_plan(design, shape, size).schedule.steps
  }

  expect Program.plan(design, shape).schedule.steps == modeled_plan(design, shape, 1).schedule.steps
}

fn expect_schoolbook_products(design: Design, shape: Shape, seed: Int) {
  left = random_matrix(shape.rows, shape.depth, seed)
  right = random_matrix(shape.depth, shape.columns, seed + 1)
  expected = plain_product(left, right, design.accumulator_bits)
  for size in 1..=design.accumulators {
    program = Program.grouped_plan(design, shape, size)
    expect program.tiles_left() == 0
    expect run(program, left, right) == expected
    expect Simulation.new(program, left, right).finish() == expected
  }
}

test "every size gives the schoolbook product with ragged tiles and a short group" {
  design = Design { ..one_bank, accumulators: 3, accumulator_bits: each(32, 8) }
  expect_schoolbook_products(design, Shape { rows: 5, depth: 3, columns: 3 }, 0)
}

test "every grouped plan gives the schoolbook product, both run and simulated" (case: Case) {
  expect_schoolbook_products(case.design(), case.shape(), case.seed)
}
