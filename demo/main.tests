import system { FakeLog, FakeStdout }

test "the demo prints the dot products, and where the time goes" {
  var stdout = FakeStdout.new()
  code = with Console = edit stdout, Log = FakeLog.new() { main() }
  printed = stdout.out.utf8_lossy()
  expect code == 0
  expect printed.contains("aspirin   70  66  45 161  91\n")
  expect printed.contains("# working   125 ")
  expect printed.contains("in groups of 2            326,816 ")
  expect printed.contains("in the best groups        278,432 ")
  expect printed.ends_with("""
    <- best
    The best size saves 112,896 cycles against size 1.

    One compound against 1,000, with 2,048 features and 16 weight banks:
    On a 32x32 grid  cycles  working  padding  filling  draining  loading  storing
    load speed 1     65,601       3%       0%       0%        0%      97%       0%
    load speed 4     16,449      12%       0%       0%        0%      87%       0%

    """)
}

test "reusing weights saves cycles, and gives the same product" {
  design = Design { rows: 2, columns: 2, tile_height: 2, weight_banks: 1, accumulators: 2 }
  compounds = Matrix<i8>.from_rows(formulas)
  shape = systolic.shape_of(compounds, compounds)
  (reusing, planned) = (Program.grouped_plan(design, shape, 2), Program.plan(design, shape))
  expect Timeline.new(reusing).cycles < Timeline.new(planned).cycles
  expect systolic.run(reusing, compounds, compounds) == systolic.run(planned, compounds, compounds)
}
