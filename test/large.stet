// Checks both ways of running a program on a full-sized grid, with ragged tiles on every edge.
import random
import systolic { Design, Matrix, Program, Simulation, Timeline }

fn main() {
  var rng = random.new(7)
  left = Matrix<i8>.filled_by(301, 515, (_, _) => i8(rng.below(256) - 128))
  right = Matrix<i8>.filled_by(515, 263, (_, _) => i8(rng.below(256) - 128))
  expected = Matrix<Int>.filled_by(left.rows, right.columns, (row, column) => {
    var sum = 0
    for k, value in left.row(row) { sum += Int(value) * Int(right.at(k, column)) }
    sum
  })

  program = Program.plan(Design {}, systolic.shape_of(left, right))
  if systolic.run(program, left, right).matrix != expected { panic("the run's product is wrong") }

  start = Clock.monotonic()
  simulated = Simulation.new(program, left, right).finish()
  elapsed = Clock.monotonic() - start
  if simulated.matrix != expected { panic("the simulation's product is wrong") }

  tally = Timeline.new(program).tally()
  if tally.of(:working) != 301 * 515 * 263 { panic("the tally has the wrong amount of work") }
  Console.print("simulated {tally.total().text().with_commas()} cell-cycles in {elapsed}")
}
