import ./design { Side }
import ./helpers { Case, Few, counts, expect_cheap }
import ./program { Program }
import ./timeline { Timeline }

const readme_design = Design {
  rows: 2,
  columns: 2,
  tile_height: 2,
  weight_banks: 1,
  accumulators: 3,
}

const readme_shape = Shape { rows: 5, depth: 3, columns: 3 }

fn cycles_and_loads(comparison: Comparison) -> List<(Int, Int)> {
  comparison.entries.map(entry => (Int(entry.cycles), entry.loads))
}

test "an entry gives its size, cycles, loads and tally" {
  comparison = Comparison.new(readme_design, readme_shape)
  expect comparison.entries.map(entry => entry.group_size) == [1, 2, 3]
  expect cycles_and_loads(comparison) == [(59, 12), (47, 8), (36, 4)]
  expect comparison.entries.map(entry => counts(entry.tally))
    == [[45, 35, 4, 52, 96, 4], [45, 35, 4, 36, 64, 4], [45, 35, 4, 20, 32, 8]]
  expect comparison.best.group_size == 3 and comparison.cycles_saved() == 23
}

test "a job with middle depth tiles, repeats and a ragged edge on each axis" {
  design = Design { rows: 3, columns: 2, tile_height: 2, accumulators: 3, load_speed: 2 }
  comparison = Comparison.new(design, Shape { rows: 7, depth: 13, columns: 21 })
  expect cycles_and_loads(comparison) == [(643, 220), (467, 110), (490, 110)]
  expect comparison.entries.map(entry => counts(entry.tally))
    == [[1911, 399, 9, 81, 1452, 6], [1911, 399, 9, 75, 144, 264], [1911, 399, 9, 15, 468, 138]]
  expect comparison.best.group_size == 2 and comparison.cycles_saved() == 176
}

test "a group hides the loads that a short row tile can't" {
  comparison = Comparison.new(Design {}, Shape { rows: 129, depth: 2048, columns: 1000 })
  expect cycles_and_loads(comparison) == [(328_737, 4096), (270_305, 2048)]
  expect comparison.best.group_size == 2 and comparison.cycles_saved() == 58_432
}

test "fewer cycles beat fewer loads" {
  comparison = Comparison.new(Design {}, Shape { rows: 1024, depth: 256, columns: 1024 })
  expect cycles_and_loads(comparison) == [(262_367, 2048), (270_368, 1024)]
  expect comparison.best.group_size == 1 and comparison.cycles_saved() == 0
}

test "a tie in cycles goes to the fewest loads" {
  design = Design { rows: 128, columns: 128, accumulators: 8 }
  comparison = Comparison.new(design, Shape { rows: 1024, depth: 2048, columns: 1024 })
  expect comparison.entries.map(entry => entry.cycles)
    == [196_480, 131_583, 131_583, 131_583, 131_583, 131_583, 139_711, 131_583]
  expect comparison.entries.map(entry => entry.loads) == [1024, 512, 384, 256, 256, 256, 256, 128]
  expect comparison.best.group_size == 8
}

test "a tie in cycles and loads goes to the smallest size" {
  shape = Shape { rows: 1024, depth: 32, columns: 1024 }
  comparison = Comparison.new(Design { accumulators: 4 }, shape)
  expect cycles_and_loads(comparison) == List.filled(4, (32_991, 32))
  expect comparison.best.group_size == 1
}

test "the best size may differ from one load speed to another" {
  (load_speed, costs, best) = each((1, (109, 63), 2), (4, (42, 46), 1))
  design = Design { rows: 8, columns: 2, tile_height: 2, weight_banks: 8, load_speed }
  shape = Shape { rows: 4, depth: 24, columns: 4 }
  comparison = Comparison.new(design, shape)
  expect cycles_and_loads(comparison) == [(costs.0, 12), (costs.1, 6)]
  expect comparison.best.group_size == best
  expect Program.best_plan(design, shape).schedule.steps
    == Program.grouped_plan(design, shape, best).schedule.steps
}

test "the sizes stop at the number of row tiles, but always include 1" {
  (rows, depth, columns, sizes) = each((0, 5, 5, 1), (300, 0, 5, 2), (100, 64, 64, 1))
  comparison = Comparison.new(Design {}, Shape { rows, depth, columns })
  expect comparison.entries.size == sizes and comparison.best.group_size == 1
}

test "a shape with nothing to do costs nothing, however large its other sizes are" {
  huge = 1 << 56
  (rows, depth, columns) =
    each((0, 5, 5), (300, 0, 5), (0, huge, huge), (huge, 0, huge), (huge, huge, 0))
  design = Design { accumulators: each(2, 50_000) }
  expect_cheap(() => {
    comparison = Comparison.new(design, Shape { rows, depth, columns })
    for entry in comparison.entries {
      expect entry.cycles == 0 and entry.loads == 0 and entry.tally.total() == 0
    }
  })
}

fn built_cost(design: Design, shape: Shape, group_size: Count) -> PlanCost {
  program = Program.grouped_plan(design, shape, group_size)
  timeline = Timeline.new(program)
  loads = program.schedule.steps.count(step => step is :load(_))
  PlanCost { group_size, cycles: timeline.cycles, loads, tally: timeline.tally() }
}

fn expect_built_costs(design: Design, shape: Shape) {
  for entry in Comparison.new(design, shape).entries {
    expect entry == built_cost(design, shape, entry.group_size)
  }
}

test "each figure is what building that plan gives" (case: Case) {
  expect_built_costs(case.design(), case.shape())
}

type Height = Int where 1 <= it <= 1 << 53

test "the figures are exact on any grid, however tall the tiles are" (
  rows: Side,
  columns: Side,
  height: Height,
  speed: Side,
) {
  design = Design { rows, columns, tile_height: height, load_speed: each(1, speed) }
  expect_built_costs(design, Shape {
    rows: 2 * height + 1,
    depth: rows + 1,
    columns: 9 * columns + 1,
  })
}

test "a comparison keeps no instructions" {
  expect_cheap(() => {
    design = Design { rows: 1, columns: 1, tile_height: 1 }
    comparison = Comparison.new(design, Shape { rows: 500, depth: 500, columns: 1 })
    expect comparison.entries.map(entry => entry.loads) == [250_000, 125_000]
  }, megabytes: 1)
}

type Many = Int where 1 <= it <= 60

// The case's shape, but never empty, and with this many columns.
fn wide_shape(case: Case, columns: Count) -> Shape {
  Shape { rows: case.sizes.0 + 1, depth: case.sizes.1 + 1, columns }
}

test "each figure is what building that plan gives, when there are columns enough to repeat" (
  case: Case,
  columns: Many,
) {
  design = Design { ..case.design(), load_speed: each(1, case.load_speed) }
  expect_built_costs(design, wide_shape(case, 2 * columns - 1))
}

// The loader is a cycle quicker than the feeder, so it gains on it until it has filled the banks.
test "a rhythm that takes many columns to settle isn't counted as repeating before it does" {
  design = Design {
    rows: 9,
    columns: 1,
    tile_height: 10,
    weight_banks: each(2, 3, 5),
    accumulators: each(1, 3, 8),
  }

  expect_built_costs(design, Shape {
    rows: each(10, 19),
    depth: each(9, 18),
    columns: each(1, 2, 9, 40, 131),
  })
}

// In each of these, the banks and accumulators come round again while the waits are still changing.
test "a column isn't a repeat just because it begins with the same bank and accumulator" {
  (rows, columns, tile_height, weight_banks, accumulators, shape) = each(
    (36, 13, 76, 5, 3, Shape { rows: 95, depth: 33, columns: 978 }),
    (36, 6, 51, 4, 2, Shape { rows: 61, depth: 122, columns: 552 }),
    (13, 31, 6, 2, 7, Shape { rows: 30, depth: 7, columns: 1759 }),
    (8, 7, 55, 2, 1, Shape { rows: 1, depth: 16, columns: 630 }),
  )
  expect_built_costs(Design { rows, columns, tile_height, weight_banks, accumulators }, shape)
}

test "an accumulator beyond the number of row tiles can still save cycles" {
  (accumulators, cycles, best) = each((3, 1520, 2), (4, 1320, 3), (5, 1120, 3), (7, 1020, 3))
  design = Design {
    rows: 4,
    columns: 3,
    tile_height: 2,
    weight_banks: 3,
    accumulators,
    load_speed: 2,
  }

  comparison = Comparison.new(design, Shape { rows: 5, depth: 6, columns: 301 })
  expect comparison.entries.map(entry => entry.cycles) == [1622, 1420, cycles]
  expect comparison.best.group_size == best
}

test "a rhythm of three column tiles is exact, however many are left over" {
  (columns, cycles, loads) =
    each((8000, 3008, 1000), (8008, 3009, 1001), (8016, 3010, 1002), (8024, 3017, 1003))
  design = Design { rows: 1, columns: 8, weight_banks: 3, accumulators: 50 }
  comparison = Comparison.new(design, Shape { rows: 1, depth: 1, columns })
  expect cycles_and_loads(comparison) == [(cycles, loads)]
}

test "the repeats of a rhythm are counted, and not followed" {
  expect_cheap(() => {
    comparison = Comparison.new(Design {}, Shape { rows: 256, depth: 256, columns: 32 << 40 })

    // The grid is fed from its first row to its last, by 16 passes for each column tile.
    expect cycles_and_loads(comparison)[0] == (32 + (16 << 40) * 128 + 63 + 128, 16 << 40)
    expect comparison.entries[1].tally.of(:working) == i128(256 * 256) * (32 << 40)
  })
}

// No Case can keep this many of a part busy, however wide it is.
const plenty = 64

type Spare = Int where plenty <= it <= 1 << 40

test "spare accumulators change no figure of a long comparison, and cost little" (
  case: Case,
  accumulators: Spare,
) {
  design = Design { ..case.design(), accumulators }
  shape = wide_shape(case, columns: 1 << 45)
  expect_cheap(() => {
    expect Comparison.new(design, shape).entries
      == Comparison.new(Design { ..design, accumulators: plenty }, shape).entries
  }, megabytes: 1)
}

test "spare banks change no figure of a long comparison, and cost little" (
  case: Case,
  weight_banks: Spare,
  spare: Spare,
) {
  accumulators = each(Int(case.accumulators), Int(spare))
  design = Design { ..case.design(), weight_banks, accumulators }
  shape = wide_shape(case, columns: 1 << 45)
  expect_cheap(() => {
    expect Comparison.new(design, shape).entries
      == Comparison.new(Design { ..design, weight_banks: plenty }, shape).entries
  }, megabytes: 1)
}

// The waits for five accumulators vary at first, and the banks keep a record of that for a long
// time.
test "a repeat is found while spare banks are still as the first column tiles left them" {
  design = Design { rows: 128, columns: 128, tile_height: 8, accumulators: 5, load_speed: 32 }
  shape = Shape { rows: 27_819, depth: 64, columns: 1_000_000_001 }
  expect_cheap(() => {
    expect Comparison.new(Design { ..design, weight_banks: 10_000 }, shape).entries
      == Comparison.new(Design { ..design, weight_banks: 4 }, shape).entries
  })
}

// The grid is so wide that every bank or accumulator is taken before the first is free again.
test "the search for a long rhythm doesn't compare every part after each column tile" {
  (weight_banks, accumulators) = each((30_000, 1_000_000), (1_000_000, 30_000))
  design = Design { rows: 1, columns: 32_768, weight_banks, accumulators }
  expect_cheap(() => {
    comparison = Comparison.new(design, Shape { rows: 1, depth: 1, columns: 1 << 50 })
    expect comparison.best.loads == 1 << 35
  })
}

test "more sizes cost next to nothing when there's one depth tile" {
  expect_cheap(() => {
    shape = Shape { rows: 10_000 * 128, depth: 8, columns: 1000 }
    expect Comparison.new(Design { accumulators: 100_000 }, shape).entries.size == 10_000
  })
}

test "each figure is what building that plan gives, from too few parts to more than enough" (
  case: Case,
  weight_banks: Many,
  accumulators: Many,
  columns: Many,
) {
  design = Design { ..case.design(), weight_banks, accumulators }
  expect_built_costs(design, wide_shape(case, 3 * columns))
}

test "the text has a line for each size, marks the best, and says what it saves" {
  expect "{Comparison.new(readme_design, readme_shape)}" == """
    size  cycles  loads  working  padding  filling  draining  loading  storing
       1      59     12    19.1%    14.8%     1.7%     22.0%    40.7%     1.7%
       2      47      8    23.9%    18.6%     2.1%     19.1%    34.0%     2.1%
       3      36      4    31.3%    24.3%     2.8%     13.9%    22.2%     5.6%  <- best
    The best size saves 23 cycles against size 1.

    """
}

test "a share is rounded as in that plan's summary" (case: Case) {
  (design, shape) = (case.design(), case.shape())
  lines = Comparison.new(design, shape).text().lines().map(line => copy line)
  for size in 1..lines.size - 1 {
    summary = Timeline.new(Program.grouped_plan(design, shape, size)).summary()
    expect lines[size].words().filter(word => word.ends_with("%"))
      == summary.words().filter(word => word.ends_with("%"))
  }
}

test "the text says so if the best size saves no cycles" {
  text = Comparison.new(Design {}, Shape { rows: 1024, depth: 256, columns: 1024 }).text()
  expect text.lines()[1].ends_with("<- best") and text.count("<- best") == 1
  expect text.ends_with("\nThe best size saves no cycles against size 1.\n")
}

test "a saving of one cycle is in the singular" {
  design = Design { rows: 2, columns: 2, tile_height: 2 }
  comparison = Comparison.new(design, Shape { rows: 4, depth: 4, columns: 2 })
  expect comparison.entries.map(entry => entry.cycles) == [16, 15]
  expect comparison.text().ends_with("\nThe best size saves 1 cycle against size 1.\n")
}

test "a best size that only saves loads saves no cycles" {
  comparison =
    Comparison.new(Design { accumulators: 4 }, Shape { rows: 256, depth: 64, columns: 64 })
  expect comparison.best.group_size == 2
  expect comparison.text().ends_with("\nThe best size saves no cycles against size 1.\n")
}

test "an empty shape has shares of 0.0%" {
  expect Comparison.new(Design {}, Shape { rows: 300, depth: 0, columns: 5 }).text() == """
    size  cycles  loads  working  padding  filling  draining  loading  storing
       1       0      0     0.0%     0.0%     0.0%      0.0%     0.0%     0.0%  <- best
       2       0      0     0.0%     0.0%     0.0%      0.0%     0.0%     0.0%
    The best size saves no cycles against size 1.

    """
}
