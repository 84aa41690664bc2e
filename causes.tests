import ./design { Shape }
import ./helpers { Case, starts }
import ./schedule { Pass }
import ./simulation { Simulation }

fn history(timeline: Timeline, row: Size, column: Size) -> Text {
  var text = ""
  for cycle in 0..timeline.cycles { text.push_char(timeline.activity(row, column, cycle).symbol) }
  text
}

test "with one bank, the grid drains before each tile's weights load" {
  design = Design { rows: 2, columns: 3, weight_banks: 1 }
  timeline = Timeline.new(Program.plan(design, Shape { rows: 3, depth: 3, columns: 3 }))
  expect history(timeline, 0, 0) == "ww###..ww###....sss"
  expect history(timeline, 1, 2) == "ww>>>###..wwooo.sss"
}

test "with one accumulator, the next tile waits for the store" {
  design = Design { rows: 2, columns: 2, tile_height: 2, accumulators: 1 }
  timeline = Timeline.new(Program.plan(design, Shape { rows: 3, depth: 2, columns: 1 }))
  expect history(timeline, 0, 0) == "ww##...ss#...s"
  expect history(timeline, 1, 1) == "ww>>oo...sso.s"
}

// The third pass needs both the bank's next weights and its accumulator's store.
test "a wait for both a load and a store goes to the load first" {
  design = Design { rows: 1, columns: 1, tile_height: 2, weight_banks: 1, accumulators: 2 }
  timeline = Timeline.new(Program.plan(design, Shape { rows: 3, depth: 1, columns: 2 }))
  expect history(timeline, 0, 0) == "w###ws###.ss"
}

test "a wait with all three causes goes to draining, then to loading, then to storing" {
  design = Design { rows: 2, columns: 2, tile_height: 3, weight_banks: 1, accumulators: 1 }
  var program = Program.new(design, Shape { rows: 3, depth: 2, columns: 4 })
  program.load(0, 0)
  program.multiply(0, 0)
  program.store(0)
  program.load(0, 0)
  program.load(0, 1)
  program.multiply(0, 0)
  expect history(Timeline.new(program), 0, 0) == "ww###...wws###..."
}

// The second tile's last sum arrives just as the first tile's store ends, so that store costs
// nothing.
test "a wait for rows is draining, even if the storer is busy meanwhile" {
  design = Design { rows: 2, columns: 2, tile_height: 4 }
  var program = Program.new(design, Shape { rows: 12, depth: 2, columns: 2 })
  program.load(0, 0)
  program.multiply(0, 0)
  program.multiply(1, 1)
  if each(false, true) { program.store(0) }
  program.store(1)
  program.multiply(2, 1)
  expect history(Timeline.new(program), 0, 0) == "ww########...ssss####..."
}

// The third load needs the first one's bank, which the row leaves just as the second load ends.
test "a wait for rows is draining, even if the loader is busy meanwhile" {
  var program = Program.new(Design { rows: 3, columns: 3 }, Shape { rows: 1, depth: 6, columns: 3 })
  program.load(0, 0)
  program.multiply(0, 0)
  program.load(0, 0)
  program.load(1, 0)
  program.accumulate(0, 0)
  expect history(Timeline.new(program), 0, 0) == "www#..www#....."
}

test "a program has a timeline before it's complete" {
  var program = Program.new(Design { rows: 2, columns: 2 }, Shape { rows: 1, depth: 4, columns: 2 })
  expect Timeline.new(program).spans(1, 1).is_empty() and Timeline.new(program).tally().total() == 0
  program.load(0, 0)
  expect history(Timeline.new(program), 1, 1) == "ww"
  program.multiply(0, 0)
  expect history(Timeline.new(program), 1, 1) == "ww>>#."
}

test "a load that follows a load of the same bank waits only for that load" {
  design = Design { rows: 4, columns: 2, weight_banks: 1, load_speed: 2 }
  var program = Program.new(design, Shape { rows: 2, depth: 8, columns: 2 })
  program.load(0, 0)
  program.load(1, 0)
  timeline = Timeline.new(program)
  expect starts(program.schedule) == [0, 2] and timeline.cycles == 4
  expect history(timeline, each(0..4), each(0..2)) == "wwww"
}

test "with one bank, what a faster load saves between passes is spent draining" {
  (load_speed, expected) =
    each((1, "wwww##.wwww##.....ss"), (2, "ww##...ww##.....ss"), (4, "w##....w##.....ss"))
  design = Design { rows: 4, columns: 2, weight_banks: 1, load_speed }
  timeline = Timeline.new(Program.plan(design, Shape { rows: 2, depth: 8, columns: 2 }))
  expect history(timeline, 0, 0) == expected
}

// The cycle after a load's last, which moves whatever rows are left.
fn end_of(load: Load, design: Design) -> Int {
  has_rows_left = design.rows % design.load_speed > 0
  load.start + design.rows / design.load_speed + Int(has_rows_left)
}

// Whether the thing that a waiting cell is said to be waiting for was really happening. For a gap
// between two passes, that's when the gap entered the grid.
fn is_real_cause(activity: Activity, program: Program, diagonal: Int, cycle: Int) -> Bool {
  design = program.schedule.design
  steps = program.schedule.steps
  has_had_rows = steps.any(step => step is :pass(pass) and pass.start + diagonal < cycle)
  has_rows_coming = steps.any(step => step is :pass(pass) and pass.start + diagonal > cycle)
  time = if has_had_rows and has_rows_coming { cycle - diagonal } else { cycle }
  steps.any(step => match (activity, step) {
    (:filling, :pass(pass)) => not has_had_rows and pass.start <= time
    (:draining, :pass(pass)) =>
      0 <= time - pass.start - pass.height < design.rows + design.columns - 1
    (:loading, :load(load)) => load.start <= time < end_of(load, design)
    (:storing, :store(store)) => store.start <= time < store.start + store.height
    else => false
  })
}

test "the timeline says what each simulated cell did" (case: Case, is_planned: Bool) {
  program = case.program(is_planned)
  timeline = Timeline.new(program)
  var simulation = Simulation.new(program, case.left(), case.right())
  while simulation.step() {
    cycle = simulation.cycles_run - 1
    for row in 0..case.grid.0 {
      for column in 0..case.grid.1 {
        activity = timeline.activity(row, column, cycle)
        if simulation.cell(row, column) is some(cell) {
          is_real = cell.value is not none and cell.weight is not none
          expect activity == if is_real { :working } else { :padding }
        } else {
          expect is_real_cause(activity, program, row + column, cycle)
        }
      }
    }
  }

  expect simulation.cycles_run == timeline.cycles
}

// A load or a store, and the last pass before it that used its bank or its accumulator.
data Transfer { end: Int, awaited: Pass? }

// Whether the last row that the transfer waits for has yet to reach this diagonal.
fn Transfer.waits_for_rows(self, diagonal: Int, cycle: Int) -> Bool {
  @awaited is some(pass) and cycle - (pass.start + pass.height - 1) < diagonal
}

// The time before, between or after passes, and the transfers that may be unfinished in it.
data Gap {
  previous: Pass? = none,
  next: Pass? = none,
  loads: List<Transfer> = [],
  stores: List<Transfer> = [],
}

fn gaps_in(program: Program) -> List<Gap> {
  var gaps = List<Gap>(), gap = Gap {}, passes = List<Pass>()
  for step in program.schedule.steps {
    match step {
      :load(load) => gap.loads.push(Transfer {
        end: end_of(load, program.schedule.design),
        awaited: passes.last_where(pass => pass.bank == load.bank),
      })
      :store(store) => gap.stores.push(Transfer {
        end: store.start + store.height,
        awaited: passes.last_where(pass => pass.accumulator == store.accumulator),
      })
      :pass(pass) => {
        gaps.push(Gap { ..gap, next: pass })
        passes.push(pass)
        gap.previous = pass
        gap.loads.retain(transfer => pass.start < transfer.end)
        gap.stores.retain(transfer => pass.start < transfer.end)
      }
    }
  }

  gaps + [gap]
}

// Every reason that a cell has to wait on this cycle, in the order that NOTES.md gives them.
fn causes(design: Design, gaps: [Gap], diagonal: Int, cycle: Int) -> List<Activity> {
  gap = gaps[
    gaps.partition_point(each => each.next is some(pass) and pass.start + diagonal <= cycle)
  ]
  var stores = copy gap.stores, found = List<Activity>()
  time = if gap.previous is not none and gap.next is not none { cycle - diagonal } else { cycle }
  if gap.next is some(pass) {
    // A pass waits for its accumulator's last store, and so for the stores ahead of that.
    own_store =
      stores.find_last_where(transfer => transfer.awaited?.accumulator == pass.accumulator)
    stores.truncate((own_store else -1) + 1)

    // A load waits while it would reach one of the grid's rows before the old rows had left that
    // one. A store waits for them to be in the accumulator.
    is_load_held = gap.loads.any(
      transfer => design.rows.any_below(
        row => transfer.waits_for_rows(row + design.columns, time + row / design.load_speed)
      )
    )
    if is_load_held
        or stores.any(transfer => transfer.waits_for_rows(design.rows + design.columns, time)) {
      found.push(:draining)
    }
  } else if gap.previous is some(pass) {
    if time < pass.start + pass.height + design.rows + design.columns - 1 { found.push(:draining) }
  }

  if gap.loads.any(transfer => time < transfer.end) { found.push(:loading) }
  if stores.any(transfer => time < transfer.end) { found.push(:storing) }
  if gap.next is some(pass) and pass.start <= time { found.push(:filling) }
  found
}

fn expect_first_causes(program: Program) {
  timeline = Timeline.new(program)
  gaps = gaps_in(program)
  (rows, columns) = (timeline.design.rows, timeline.design.columns)
  for (row, column) in [(0, 0), (rows - 1, 0), (rows - 1, columns - 1)] {
    for cycle in 0..timeline.cycles {
      activity = timeline.activity(row, column, cycle)
      if activity is :working | :padding { continue }
      expect causes(timeline.design, gaps, row + column, cycle).first() == activity
    }
  }
}

test "each wait in a random program goes to the first of its causes" (case: Case) {
  expect_first_causes(case.random_program())
}

test "each wait in a small plan goes to the first of its causes" {
  design = Design {
    rows: each(1, 3),
    columns: each(1, 2),
    tile_height: each(1, 2, 4),
    weight_banks: each(1, 2),
    accumulators: each(1, 2, 3),
    load_speed: each(1, 2, 3),
  }

  expect_first_causes(Program.plan(design, Shape { rows: 5, depth: each(1, 4), columns: 3 }))
}
