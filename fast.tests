import ./design { Design, Shape }
import ./helpers { Case, plain_product, random_matrix }
import ./product { shape_of }

fn run_plan(design: Design, left: Matrix<i8>, right: Matrix<i8>) -> Product {
  run(Program.plan(design, shape_of(left, right)), left, right)
}

test "a product that was worked out by hand" {
  left = Matrix<i8>.from_rows([[1, 2, 3], [-4, 5, 6]])
  right = Matrix<i8>.from_rows([[7, 8, 0], [9, -10, 0], [11, 12, 1]])
  product = run_plan(Design { rows: 2, columns: 2 }, left, right)
  expect product.matrix == Matrix<Int>.from_rows([[58, 24, 3], [83, -10, 6]])
  expect product.wrapped == 0
}

test "every accepted program gives the ordinary product" (case: Case) {
  expected = plain_product(case.left(), case.right(), case.bits)
  expect run_plan(case.design(), case.left(), case.right()) == expected
  expect run(case.random_program(), case.left(), case.right()) == expected
}

test "tiles may be narrower or wider than a strip, and of odd depth" {
  design = Design { rows: each(1, 5, 32), columns: each(31, 32, 33, 64, 70), tile_height: 2 }
  left = random_matrix(3, 37, 1)
  right = random_matrix(37, 101, 2)
  expect run_plan(design, left, right) == plain_product(left, right, 32)
}

test "the largest sums that the tallest grid can make are exact, or counted as wrapped" {
  depth = 1 << 17
  left = Matrix<i8>.filled_by(1, depth, (_, _) => -128)
  right = Matrix<i8>.filled_by(depth, 2, (_, column) => if column == 0 { -128 } else { 127 })
  wide = run_plan(Design { rows: 65_536, accumulator_bits: 33 }, left, right)
  expect wide.matrix.entries == [2_147_483_648, -2_130_706_432] and wide.wrapped == 0
  narrow = run_plan(Design { rows: 65_536, accumulator_bits: 32 }, left, right)
  expect narrow.matrix.entries == [-2_147_483_648, -2_130_706_432] and narrow.wrapped == 1
}

test "a program runs only if it's complete, and on matrices of its shape" {
  design = Design { rows: 2, columns: 2 }
  shape = Shape { rows: 3, depth: 4, columns: 5 }
  left = random_matrix(3, 4, 0)
  plan = Program.plan(design, shape)
  expect run(plan, left, random_matrix(3, 5, 0)) fails :depths_differ(4, 3)
  expect run(plan, left, random_matrix(4, 6, 0)) fails :wrong_shape(_, Shape { columns: 6, .. })
  expect run(Program.new(design, shape), left, random_matrix(4, 5, 0)) fails :tiles_not_stored(3)
}
