import ./fast { run }
import ./helpers { Case, plain_product, random_matrix, small, starts }
import ./simulation { Simulation }
import ./timeline { Timeline }

const one_bank = Design { ..small, weight_banks: 1 }

test "a plan stores every tile" {
  shape = Shape { rows: each(0..6), depth: each(0..6), columns: each(0..6) }
  expect Program.plan(small, shape).tiles_left() == 0
}

test "a plan is empty if any size is 0, however large the others are" {
  huge = 1 << 56
  (rows, depth, columns) = each((0, huge, huge), (huge, 0, huge), (huge, huge, 0))
  expect Program.plan(small, Shape { rows, depth, columns }).schedule.steps.is_empty()
  expect Program.grouped_plan(small, Shape { rows, depth, columns }, 2).schedule.steps.is_empty()
  expect Program.best_plan(small, Shape { rows, depth, columns }).schedule.steps.is_empty()
}

test "a plan doesn't load the weights that are already there" {
  plan = Program.plan(small, Shape { rows: 9, depth: 2, columns: 4 })
  expect plan.schedule.steps.count(step => step is :load(_)) == 2
}

// 2,048 passes of 128 rows, after one load of 32 cycles, and before one drain of 63 and one store.
test "a plan keeps the default grid fed from its first row to its last" {
  plan = Program.plan(Design {}, Shape { rows: 1024, depth: 256, columns: 1024 })
  expect plan.schedule.cycles() == 262_367
}

// A short tile can't hide a load or a store, so the sizes here are whole tiles.
test "with tall tiles and two of each part, a plan leaves no gap between passes" {
  design = Design { rows: each(1, 3), columns: each(1, 3), tile_height: 5 }
  (row_tiles, depth_tiles, column_tiles) = (each(1..4), each(2..4), each(1..4))
  plan = Program.plan(design, Shape {
    rows: 5 * row_tiles,
    depth: design.rows * depth_tiles,
    columns: design.columns * column_tiles,
  })

  feeding = 5 * row_tiles * depth_tiles * column_tiles
  expect plan.schedule.cycles() == design.rows + feeding + (design.rows + design.columns - 1) + 5
}

test "a ragged tile takes as long to load as a whole one, at any speed" {
  plan = Program.plan(Design { load_speed: 8 }, Shape { rows: 1, depth: 33, columns: 1 })
  expect starts(plan.schedule) == [0, 4, 4, 8, 72] and plan.schedule.cycles() == 73
}

fn listing(program: Program) -> List<Text> {
  program.schedule.steps.map(step => match step {
    :load(load) => "{load.start}: load depth {load.depth_tile}"
    :pass(pass) => {
      verb = if pass.is_first { "multiply" } else { "accumulate" }
      "{pass.start}: {verb} row {pass.tile.row} in {pass.accumulator}"
    }
    :store(store) => "{store.start}: store {store.accumulator}"
  })
}

test "a group shares each load, and each store directly follows its tile's last pass" {
  program = Program.grouped_plan(one_bank, Shape { rows: 4, depth: 4, columns: 2 }, 2)
  expect listing(program) == [
    "0: load depth 0",
    "2: multiply row 0 in 0",
    "4: multiply row 1 in 1",
    "7: load depth 1",
    "9: accumulate row 0 in 0",
    "14: store 0",
    "11: accumulate row 1 in 1",
    "16: store 1",
  ]
  expect Timeline.new(program).chart(0, 100).contains("\n0,0    ww####.ww####...ss\n")
}

test "a size below 1 or above the accumulators is refused, even for an empty shape" {
  shape = Shape { rows: each(4, 0), depth: each(4, 0), columns: 2 }
  size = each(0, -1, 3, Int.min_value(), Int.max_value())
  expect Program.grouped_plan(one_bank, shape, size) fails BadGroupSize { size, accumulators: 2 }
}

test "a refused size says which are allowed" {
  refusal = BadGroupSize { size: 3, accumulators: 2 }
  expect "{refusal}" == "the group size is 3, but must be from 1 to 2, the number of accumulators"
}

test "tiles take the accumulators in turn, across groups and column tiles" {
  design = Design { ..small, weight_banks: each(1, 2), accumulators: each(1, 2, 3, 7) }
  shape = Shape { rows: 5, depth: 3, columns: 3 }
  grouped = Program.grouped_plan(design, shape, each(1..=design.accumulators))
  in_turn = List.filled_by(6, tile => tile % design.accumulators)
  for program in [Program.plan(design, shape), grouped] {
    var begun = List<Int>(), stored = List<Int>()
    for step in program.schedule.steps {
      if step is :pass(pass) and pass.is_first { begun.push(pass.accumulator) }
      if step is :store(store) { stored.push(store.accumulator) }
    }

    expect begun == in_turn and stored == in_turn
  }
}

test "a size above the number of row tiles makes one group" {
  shape = Shape { rows: 100, depth: 64, columns: 64 }
  expect Program.grouped_plan(Design {}, shape, 2).schedule.steps
    == Program.plan(Design {}, shape).schedule.steps
}

test "with one depth tile, every size gives the same program" {
  (design, shape) = (Design { accumulators: 4 }, Shape { rows: 1024, depth: 32, columns: 1024 })
  expect Program.grouped_plan(design, shape, each(1..=4)).schedule.steps
    == Program.plan(design, shape).schedule.steps
}

// A grouped plan as NOTES.md words it, written a call at a time.
fn modeled_plan(design: Design, shape: Shape, size: Count) -> Program {
  var program = Program.new(design, shape)
  tiling = design.tiling(shape)
  rows = List.filled_by(tiling.rows.tiles(), row => row)
  for column in 0..tiling.columns.tiles() {
    for group in rows.chunks(size) {
      for depth in 0..tiling.depth.tiles() {
        latest = program.schedule.latest_load
        if latest?.depth_tile != depth or latest?.column_tile != column {
          program.load(depth, column)
        }

        for row in group {
          accumulator = (column * rows.size + row) % design.accumulators
          if depth == 0 { program.multiply(row, accumulator) }
          if depth > 0 { program.accumulate(row, accumulator) }
          if depth + 1 == tiling.depth.tiles() { program.store(accumulator) }
        }
      }
    }
  }

  program
}

test "a grouped plan has the order that's described, and size 1 is the plain plan" (case: Case) {
  (design, shape) = (case.design(), case.shape())
  for size in 1..=design.accumulators {
    expect Program.grouped_plan(design, shape, size).schedule.steps
      == modeled_plan(design, shape, size).schedule.steps
  }

  expect Program.plan(design, shape).schedule.steps == modeled_plan(design, shape, 1).schedule.steps
}

fn expect_schoolbook_products(design: Design, shape: Shape, seed: Int) {
  left = random_matrix(shape.rows, shape.depth, seed)
  right = random_matrix(shape.depth, shape.columns, seed + 1)
  expected = plain_product(left, right, design.accumulator_bits)
  for size in 1..=design.accumulators {
    program = Program.grouped_plan(design, shape, size)
    expect program.tiles_left() == 0
    expect run(program, left, right) == expected
    expect Simulation.new(program, left, right).finish() == expected
  }
}

test "every size gives the schoolbook product with ragged tiles and a short group" {
  design = Design { ..one_bank, accumulators: 3, accumulator_bits: each(32, 8) }
  expect_schoolbook_products(design, Shape { rows: 5, depth: 3, columns: 3 }, 0)
}

test "every grouped plan gives the schoolbook product, both run and simulated" (case: Case) {
  expect_schoolbook_products(case.design(), case.shape(), case.seed)
}

test "the best plan is the grouped plan of the best size" {
  (design, shape, size) = each(
    (Design { ..one_bank, accumulators: 3 }, Shape { rows: 5, depth: 3, columns: 3 }, 3),
    (Design {}, Shape { rows: 129, depth: 2048, columns: 1000 }, 2),
    (
      Design { rows: 128, columns: 128, accumulators: 8 },
      Shape { rows: 1024, depth: 2048, columns: 1024 },
      8,
    ),
  )
  expect Program.best_plan(design, shape).schedule.steps
    == Program.grouped_plan(design, shape, size).schedule.steps
}

test "the best plan is the plain one if no group helps" {
  shape = Shape { rows: 1024, depth: 256, columns: 1024 }
  expect Program.best_plan(Design {}, shape).schedule.steps
    == Program.plan(Design {}, shape).schedule.steps
}

test "the best plan for an empty shape is empty" {
  (rows, depth) = each((0, 5), (300, 0))
  expect Program.best_plan(Design {}, Shape { rows, depth, columns: 5 }).schedule.steps.is_empty()
}

test "no plan that the design allows takes fewer cycles than the best" (case: Case) {
  (design, shape) = (case.design(), case.shape())
  cycles = Program.best_plan(design, shape).schedule.cycles()
  expect cycles <= Program.plan(design, shape).schedule.cycles()
  for size in 1..=design.accumulators {
    expect cycles <= Program.grouped_plan(design, shape, size).schedule.cycles()
  }
}

test "the best plan is as fast as grouping by hand, where the plain one mostly waits for loads" {
  design = Design { rows: 256, columns: 256, accumulators: 8 }
  shape = Shape { rows: 5000, depth: 2048, columns: 5000 }
  expect Program.plan(design, shape).schedule.cycles() == 2_035_720
  expect Program.best_plan(design, shape).schedule.cycles() <= 800_895
}
