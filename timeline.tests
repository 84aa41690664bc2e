import ./design { Shape }
import ./helpers { Case }
import ./simulation { Simulation }

fn history(timeline: Timeline, row: Size, column: Size) -> Text {
  var text = ""
  for cycle in 0..timeline.cycles { text.push_char(timeline.activity(row, column, cycle).symbol) }
  text
}

test "with one bank, the grid drains and fills again for each tile" {
  design = Design { rows: 2, columns: 3, weight_banks: 1 }
  timeline = Timeline.new(Program.plan(design, Shape { rows: 3, depth: 3, columns: 3 }))
  expect history(timeline, 0, 0) == "ww###..ww###....sss"
  expect history(timeline, 1, 2) == "ww>>>###w>>>ooo.sss"
}

test "with one accumulator, the next tile waits for the store" {
  design = Design { rows: 2, columns: 2, tile_height: 2, accumulators: 1 }
  timeline = Timeline.new(Program.plan(design, Shape { rows: 3, depth: 2, columns: 1 }))
  expect history(timeline, 0, 0) == "ww##...ss#...s"
  expect history(timeline, 1, 1) == "ww>>oo.ss>>o.s"
}

test "a program has a timeline before it's complete" {
  var program = Program.new(Design { rows: 2, columns: 2 }, Shape { rows: 1, depth: 4, columns: 2 })
  expect Timeline.new(program).spans(1, 1).is_empty() and Timeline.new(program).tally().total() == 0
  program.load(0, 0)
  expect history(Timeline.new(program), 1, 1) == "ww"
  program.multiply(0, 0)
  expect history(Timeline.new(program), 1, 1) == "ww>>#."
}

// Whether the thing that a waiting cell is said to be waiting for is really happening.
fn is_real_cause(activity: Activity, program: Program, diagonal: Int, cycle: Int) -> Bool {
  design = program.schedule.design
  program.schedule.steps.any(step => match (activity, step) {
    (:filling, :pass(pass)) => pass.start <= cycle < pass.start + diagonal
    (:draining, :pass(pass)) =>
      0 <= cycle - pass.start - pass.height - diagonal < design.rows + design.columns - 1 - diagonal
    (:loading, :load(load)) => load.start <= cycle < load.start + design.rows
    (:storing, :store(store)) => store.start <= cycle < store.start + store.height
    else => false
  })
}

test "the timeline says what each simulated cell did" (case: Case, is_planned: Bool) {
  program = if is_planned {
    Program.plan(case.design(), case.shape())
  } else {
    case.random_program()
  }

  timeline = Timeline.new(program)
  var simulation = Simulation.new(program, case.left(), case.right())
  while simulation.step() {
    cycle = simulation.cycles_run - 1
    for row in 0..case.grid.0 {
      for column in 0..case.grid.1 {
        activity = timeline.activity(row, column, cycle)
        if simulation.cell(row, column) is some(cell) {
          is_real = cell.value is not none and cell.weight is not none
          expect activity == if is_real { :working } else { :padding }
        } else {
          expect is_real_cause(activity, program, row + column, cycle)
        }
      }
    }
  }

  expect simulation.cycles_run == timeline.cycles
}

test "spans and tallies count each cycle of each cell once" (case: Case, is_planned: Bool) {
  program = if is_planned {
    Program.plan(case.design(), case.shape())
  } else {
    case.random_program()
  }

  timeline = Timeline.new(program)
  var whole = Tally {}
  for row in 0..case.grid.0 {
    for column in 0..case.grid.1 {
      var counted = Tally {}, cycle = 0, previous: Activity? = none
      for span in timeline.spans(row, column) {
        expect span.from == cycle and span.until > cycle and previous != span.activity
        previous = span.activity
        while cycle < span.until {
          expect timeline.activity(row, column, cycle) == span.activity
          counted.add(span.activity, 1)
          whole.add(span.activity, 1)
          cycle += 1
        }
      }

      expect cycle == timeline.cycles and timeline.cell_tally(row, column) == counted
    }
  }

  expect timeline.tally() == whole
  expect whole.of(:working) == case.sizes.0 * case.sizes.1 * case.sizes.2
  expect whole.waiting()
    == whole.of(:filling) + whole.of(:draining) + whole.of(:loading) + whole.of(:storing)
}

fn ragged_timeline() -> Timeline {
  design = Design { rows: 2, columns: 2, weight_banks: 1 }
  Timeline.new(Program.plan(design, Shape { rows: 3, depth: 3, columns: 2 }))
}

test "a summary has a line for each activity" {
  expect ragged_timeline().summary() == """
    17 cycles on a grid of 2x2
    # working   18  26.5%  multiplying two real numbers
    o padding    6   8.8%  multiplying zeros beyond a matrix's edge
    > filling    8  11.8%  waiting for rows that are on their way in
    . draining   9  13.2%  waiting for earlier rows to get out
    w loading   15  22.1%  waiting for weights to shift in
    s storing   12  17.6%  waiting for a tile to be stored

    """
}

test "a chart has a line for each cell" {
  expect ragged_timeline().chart(1, 1000) == """
    cycle           10
    0,0    w###.ww###...sss
    0,1    w>###ww>###..sss
    1,0    w>###ww>ooo..sss
    1,1    w>>###w>>ooo.sss

    """
}

test "a film has a frame for each cycle" {
  expect ragged_timeline().film(7, 12) == """
    7   8   9   10  11
    ww  #>  ##  ##  .#
    ww  >>  o>  oo  oo

    """
}

test "there's nothing to draw after a program's end" {
  empty = Timeline.new(
    Program.plan(Design { rows: 1, columns: 1 }, Shape { rows: 0, depth: 1, columns: 1 })
  )
  expect empty.summary().contains("# working   0  0.0%")
  expect empty.chart(5, 9) == "cycle\n0,0\n" and empty.film(5, 9) == ""
}
