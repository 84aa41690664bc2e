// Times the package on large tables, and checks a sample of each product's entries.
import random
import systolic { Design, Matrix, Program, Shape, Timeline }

fn random_matrix(rows: Size, columns: Size, edit rng: random.Rng) -> Matrix<i8> {
  Matrix<i8>.filled_by(rows, columns, (_, _) => i8(rng.below(256) - 128))
}

fn measure(side: systolic.Side, shape: Shape) {
  var rng = random.new(1)
  left = random_matrix(shape.rows, shape.depth, edit rng)
  right = random_matrix(shape.depth, shape.columns, edit rng)

  start = Clock.monotonic()
  program = Program.plan(Design { rows: side, columns: side }, shape)
  planned = Clock.monotonic()
  product = systolic.run(program, left, right)
  ran = Clock.monotonic()
  tally = Timeline.new(program).tally()
  tallied = Clock.monotonic()

  for _ in 0..1000 {
    (row, column) = (rng.below(shape.rows), rng.below(shape.columns))
    var sum = 0
    for k, value in left.row(row) { sum += Int(value) * Int(right.at(k, column)) }
    if product.matrix.at(row, column) != sum { panic("entry ({row}, {column}) is wrong") }
  }

  Console.print("{shape} on {side}x{side}, {tally.total().text().with_commas()} cell-cycles")
  Console.print("  plan {planned - start}, run {ran - planned}, tally {tallied - ran}")
}

fn main() {
  for side in [8, 32, 128] {
    measure(side, Shape { rows: 2001, depth: 2048, columns: 2001 })
  }

  measure(32, Shape { rows: 10_000, depth: 2048, columns: 10_000 })
}
