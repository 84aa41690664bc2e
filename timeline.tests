import ./design { Shape, Side, Speed }
import ./helpers { Case, counts, expect_panic, starts }

test "a single row leaves the grid waiting for weights, and fills it only once" {
  design = Design { rows: 4, columns: 4 }
  tally = Timeline.new(Program.plan(design, Shape { rows: 1, depth: 400, columns: 4 })).tally()
  expect tally.of(:filling) == 48 and tally.of(:loading) > 2 * tally.of(:working)
}

test "at speed 2, a short tile hides the next load" {
  (design, shape) =
    (Design { rows: 4, columns: 2, tile_height: 2 }, Shape { rows: 2, depth: 8, columns: 2 })
  plan = Program.plan(Design { ..design, load_speed: 2 }, shape)
  timeline = Timeline.new(plan)
  expect starts(plan.schedule) == [0, 2, 2, 4, 11] and timeline.cycles == 13
  expect counts(timeline.tally()) == [32, 0, 16, 24, 16, 16]
  expect timeline.chart(0, 100).contains("\n0,0    ww####.....ss\n")

  slow = Timeline.new(Program.plan(each(design, Design { ..design, load_speed: 1 }), shape))
  expect slow.cycles == 17 and slow.chart(0, 100).contains("\n0,0    wwww##ww##.....ss\n")
}

test "faster loads speed up one row against many, if there are banks to spare" {
  (load_speed, cycles) = each((1, 65_601), (2, 32_833), (4, 16_449))
  design = Design { weight_banks: 16, load_speed }
  timeline = Timeline.new(Program.plan(design, Shape { rows: 1, depth: 2048, columns: 1000 }))
  expect timeline.cycles == cycles
  if load_speed == 4 {
    expect counts(timeline.tally()) == [2_048_000, 49_152, 31_744, 32_768, 14_681_088, 1024]
  }
}

test "spans and tallies count each cycle of each cell once" (case: Case, is_planned: Bool) {
  program = case.program(is_planned)
  timeline = Timeline.new(program)
  var whole = Tally {}
  for row in 0..case.grid.0 {
    for column in 0..case.grid.1 {
      var counted = Tally {}, cycle = 0, previous: Activity? = none
      for span in timeline.spans(row, column) {
        expect span.from == cycle and span.until > cycle and previous != span.activity
        previous = span.activity
        while cycle < span.until {
          expect timeline.activity(row, column, cycle) == span.activity
          counted.add(span.activity, 1)
          whole.add(span.activity, 1)
          cycle += 1
        }
      }

      expect cycle == timeline.cycles and timeline.cell_tally(row, column) == counted
    }
  }

  expect timeline.tally() == whole
  expect whole.of(:working) == case.sizes.0 * case.sizes.1 * case.sizes.2
  expect whole.waiting()
    == whole.of(:filling) + whole.of(:draining) + whole.of(:loading) + whole.of(:storing)
}

test "the largest grid has a summary, though its cell-cycles don't fit an Int" {
  shape = Shape { rows: 300_000, depth: 300_000, columns: 300_000 }
  timeline = Timeline.new(Program.plan(Design { rows: 65_536, columns: 65_536 }, shape))
  expect timeline.summary().contains(" 27,000,000,000,000,000   0.2%  multiplying two real numbers")
}

test "a tally is exact on any grid, however many rows there are" (
  rows: Side,
  columns: Side,
  height: Count,
  speed: Speed,
) {
  design = Design {
    rows,
    columns,
    tile_height: height,
    weight_banks: 1,
    accumulators: 1,
    load_speed: each(1, speed),
  }

  shape = Shape { rows: height, depth: rows + 1, columns: columns + 1 }
  timeline = Timeline.new(Program.plan(design, shape))
  tally = timeline.tally()
  expect tally.total() == i128(timeline.cycles) * rows * columns
  expect tally.of(:working) == i128(height) * shape.depth * shape.columns
  expect tally.waiting() == i128(timeline.cycles - 4 * height) * rows * columns
}

test "a cell or a cycle that doesn't exist is a panic" {
  design = Design { rows: 2, columns: 3 }
  timeline = Timeline.new(Program.plan(design, Shape { rows: 2, depth: 2, columns: 2 }))
  (row, column) = each((2, 0), (0, 3))
  expect_panic(() => { _ = timeline.activity(row, column, 0) })
  expect_panic(() => { _ = timeline.spans(row, column) })
  expect_panic(() => { _ = timeline.cell_tally(row, column) })
  expect_panic(() => { _ = timeline.activity(0, 0, timeline.cycles) })
}
