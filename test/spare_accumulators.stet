// Runs a plan that takes thousands of accumulators in turn, in little more than its product's
// memory.
import systolic { Design, Matrix, Program }
import tasks

fn multiply_ones() {
  left = Matrix<i8>.filled_by(3000, 8, (_, _) => 1)
  right = Matrix<i8>.filled_by(8, 3000, (_, _) => 1)
  design = Design { rows: 8, columns: 8, accumulators: 100_000 }
  product = systolic.run(Program.plan(design, systolic.shape_of(left, right)), left, right)
  if product.wrapped != 0 or product.matrix.entries.count(entry => entry == 8) != 3000 * 3000 {
    panic("the product is wrong")
  }
}

fn main() {
  product_bytes = 8 * 3000 * 3000
  tasks.isolated(limits: tasks.Limits { memory: product_bytes * 5 / 4 }, () => multiply_ones())
}
