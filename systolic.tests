import ./helpers { Few, expect_cheap, plain_product, random_matrix, starts }

const design_2x2 = Design { rows: 2, columns: 2, weight_banks: 1 }

test "the README's program by hand is the same as its plan" {
  left = Matrix<i8>.from_rows([[1, 2, 3], [4, 5, 6], [7, 8, 9]])
  right = Matrix<i8>.from_rows([[1, 0], [0, 1], [-1, 2]])
  var by_hand = Program.new(design_2x2, shape_of(left, right))
  by_hand.load(depth_tile: 0, column_tile: 0)
  by_hand.multiply(row_tile: 0, accumulator: 0)
  by_hand.load(depth_tile: 1, column_tile: 0)
  by_hand.accumulate(row_tile: 0, accumulator: 0)
  by_hand.store(accumulator: 0)
  expect by_hand.schedule.steps == Program.plan(design_2x2, shape_of(left, right)).schedule.steps
  expect run(by_hand, left, right).matrix.entries == [-2, 8, -2, 17, -2, 26]
}

test "the README's table of banks and load speeds" {
  (weight_banks, cycles) = each(
    (2, [65_601, 65_569, 65_553]),
    (4, [65_601, 32_833, 32_801]),
    (16, [65_601, 32_833, 16_449]),
  )
  shape = Shape { rows: 1, depth: 2048, columns: 1000 }
  for at, load_speed in [1, 2, 4] {
    expect Program.plan(Design { weight_banks, load_speed }, shape).schedule.cycles() == cycles[at]
  }
}

test "a program by hand may take its tiles out of order, and end with unused loads" {
  design = Design { ..design_2x2, tile_height: 2, accumulators: 9, accumulator_bits: 8 }
  left = Matrix<i8>.from_rows([[1, 2], [3, 4], [100, 100]])
  right = Matrix<i8>.from_rows([[1, 1], [1, -1]])
  var by_hand = Program.new(design, shape_of(left, right))
  by_hand.load(0, 0)
  for row_tile in [1, 0] {
    by_hand.multiply(row_tile, accumulator: 8)
    by_hand.store(accumulator: 8)
  }

  by_hand.load(0, 0)
  by_hand.load(0, 0)
  expect starts(by_hand.schedule) == [0, 2, 6, 7, 12, 10, 12]
  expect Timeline.new(by_hand).chart(0, 100).contains("\n0,0    ww#...s##...ww\n")

  expected = Product { matrix: Matrix<Int>.from_rows([[3, -1], [7, -1], [-56, 0]]), wrapped: 1 }
  expect run(by_hand, left, right) == expected
  expect Simulation.new(by_hand, left, right).finish() == expected
}

test "a failure says what's wrong" {
  planned = Shape { rows: 3, depth: 4, columns: 5 }
  errors: List<RunError> = [
    :depths_differ(1, 3),
    :wrong_shape(planned, Shape { ..planned, rows: 2 }),
    :tiles_not_stored(2),
  ]
  expect errors.map(error => "{error}") == [
    "the left matrix has 1 column, but the right one has 3 rows",
    "the program is for 3x4 times 4x5, but the matrices are 2x4 times 4x5",
    "the program leaves 2 tiles unstored",
  ]

  uneven = UnevenRow { row: 2, length: 1, expected: 3 }
  expect "{uneven}" == "row 2 has length 1, but row 0 has length 3"
}

test "a simulation keeps no sums for the accumulators that its program doesn't use" {
  expect_cheap(() => {
    (left, right) = (random_matrix(128, 1, 0), random_matrix(1, 1, 1))
    plan = Program.plan(Design { accumulators: 10_000 }, shape_of(left, right))
    expect Simulation.new(plan, left, right).finish() == run(plan, left, right)
  })
}

type GroupSize = Int where 1 <= it <= 4
type Accumulators = Int where 4 <= it <= 1000

// The job has 160 tiles whose sums take 4 MB in all, and a group's take 100 KB at most.
test "only the tiles in progress keep their sums, however many accumulators a plan takes" (
  accumulators: Accumulators,
  group_size: GroupSize,
  depth: Few,
) {
  is_simulated = each(false, true)
  (left, right) = (random_matrix(16_000, depth, 0), random_matrix(depth, 1, 1))
  design = Design { rows: 2, tile_height: 100, accumulators }
  plan = Program.grouped_plan(design, shape_of(left, right), group_size)
  expected = plain_product(left, right, 32)
  expect_cheap(() => {
    product = if is_simulated {
      Simulation.new(plan, left, right).finish()
    } else {
      run(plan, left, right)
    }

    expect product == expected
  }, megabytes: 1)
}

test "matrices with no entries cost nothing to multiply, however deep they are" {
  expect_cheap(() => {
    (left, right) = (Matrix<i8>.new(0, 1 << 30, []), Matrix<i8>.new(1 << 30, 0, []))
    plan = Program.plan(Design {}, shape_of(left, right))
    expect run(plan, left, right).matrix == Matrix<Int>.new(0, 0, [])
  })
}

// Multiplies, times and draws random matrices of this shape, in each way that the package can.
fn use_everything(design: Design, shape: Shape) {
  left = random_matrix(shape.rows, shape.depth, 0)
  right = random_matrix(shape.columns, shape.depth, 1).transposed()
  plan = Program.plan(design, shape)
  product = run(plan, left, right)
  expect product.matrix.rows == shape.rows and product.matrix.columns == shape.columns
  expect Simulation.new(plan, left, right).finish() == product

  timeline = Timeline.new(plan)
  expect timeline.tally().of(:working) == shape.rows * shape.depth * shape.columns
  expect timeline.cell_tally(0, 0).total() == timeline.cycles
  for picture in [timeline.chart(0, timeline.cycles), timeline.film(0, timeline.cycles)] {
    expect picture.count("#") == shape.rows * shape.depth * shape.columns
  }
}

test "a small job is cheap on a design with parts to spare" {
  design = Design {
    tile_height: each(128, 1 << 56),
    weight_banks: each(1, 50_000),
    accumulators: each(1, 50_000),
  }

  expect_cheap(() => use_everything(design, Shape { rows: 9, depth: 33, columns: 33 }))
}

test "a job with no entries is cheap, whichever of its sizes is huge" {
  huge = 1 << 56
  (rows, depth, columns) = each((huge, 0, 0), (0, huge, 0), (0, 0, huge))
  design = Design { tile_height: each(1, huge) }
  expect_cheap(() => use_everything(design, Shape { rows, depth, columns }))
}

test "no call's time grows with the square of a job's length" {
  long = 50_000
  (rows, depth, columns) = each((long, 1, 1), (1, 2 * long, 1), (1, 1, long))
  design = Design { rows: 2, columns: 1, tile_height: 1, weight_banks: 1, accumulators: 1 }
  expect_cheap(() => use_everything(design, Shape { rows, depth, columns }), megabytes: 256)
}
