import system { FakeLog, FakeStdout }

test "the demo prints the dot products, and where the time goes" {
  var stdout = FakeStdout.new()
  code = with Console = edit stdout, Log = FakeLog.new() { main() }
  printed = stdout.out.utf8_lossy()
  expect code == 0
  expect printed.contains("aspirin   70  66  45 161  91\n")
  expect printed.contains("# working   125 ")
}

test "reusing weights saves cycles, and gives the same product" {
  design = Design { rows: 2, columns: 2, tile_height: 2, weight_banks: 1, accumulators: 2 }
  compounds = Matrix<i8>.from_rows(formulas)
  shape = systolic.shape_of(compounds, compounds)
  (reusing, planned) = (reusing_weights(design, shape), Program.plan(design, shape))
  expect Timeline.new(reusing).cycles < Timeline.new(planned).cycles
  expect systolic.run(reusing, compounds, compounds) == systolic.run(planned, compounds, compounds)
}
