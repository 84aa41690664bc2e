// The rules about tiles and timing, in terms of single entries, cells and cycles. They hold for
// every Program, and `earlier` and `later` are any two of its instructions, in the order that they
// were written.
import ./design { Axis, Design }
import ./program { Program }
import ./rules { each_step_keeps_the_rules, held_in, last_load, times_added }
import ./schedule { Load, Pass, Schedule, Step, Store }

spec fn covers(axis: Axis, tile: Size, index: Int) -> Bool {
  axis.has(tile) and axis.first(tile) <= index < axis.first(tile) + axis.length(tile)
}

// Each index along an axis is in exactly one tile, and no tile reaches past the edge.
pub proof fn tiles_cover_an_axis_exactly(axis: Axis, tile: Size, index: Size) {
  claim covers(axis, tile, index) == (index < axis.size and tile == index / axis.step)
}

// The cycle on which a pass's row is in a cell. The row below the grid is the accumulator.
spec fn visit(pass: Pass, left_row: Int, row: Int, column: Int) -> Int {
  pass.start + left_row + row + column
}

// The cycle on which a load first changes a weight in one of the grid's rows.
spec fn first_change(design: Design, load: Load, row: Int) -> Int {
  load.start + row / design.load_speed
}

// A load's last cycle is the one on which its weights reach the bottom row.
spec fn last_change(design: Design, load: Load) -> Int {
  first_change(design, load, design.rows - 1)
}

pub proof fn weights_outlast_the_rows_that_need_them(
  program: Program,
  earlier: Size,
  later: Size,
  left_row: Size,
  row: Size,
  column: Size,
) {
  spec steps = program.schedule.steps
  spec design = program.schedule.design

  require earlier < later < steps.size, row < design.rows, column < design.columns

  claim if steps[earlier] is :pass(pass)
      and steps[later] is :load(load)
      and load.bank == pass.bank
      and left_row < pass.height {
    visit(pass, left_row, row, column) < first_change(design, load, row)
  }
}

pub proof fn no_row_meets_half_loaded_weights(program: Program, earlier: Size, later: Size) {
  spec steps = program.schedule.steps

  require earlier < later < steps.size

  claim if steps[earlier] is :load(load) and steps[later] is :pass(pass) {
    last_change(program.schedule.design, load) < visit(pass, 0, 0, 0)
  }
}

// A load starts just after the one ahead of it ends, or else reaches the bottom right cell just
// after a row that needed the old weights there.
pub proof fn a_load_waits_no_longer_than_it_must(program: Program, at: Size) {
  spec steps = program.schedule.steps
  spec design = program.schedule.design

  require at < steps.size

  claim if steps[at] is :load(load) and load.start > 0 {
    any earlier in 0..at {
      match steps[earlier] {
        :load(ahead) => load.start == last_change(design, ahead) + 1
        :pass(pass) => pass.bank == load.bank
          and last_change(design, load)
            == visit(pass, pass.height - 1, design.rows - 1, design.columns - 1) + 1
        :store(_) => false
      }
    }
  }
}

// Where the latest load is among the first `count` steps, or -1 if there's none.
spec fn last_load_at(steps: [Step], count: Int) -> Int {
  require 0 <= count <= steps.size

  claim -1 <= result < count
  claim every at in result + 1..count { steps[at] is not :load(_) }
  claim if last_load(steps[..count]) is some(load) { result >= 0 and steps[result] == :load(load) }

  if count == 0 or steps[count - 1] is :load(_) {
    count - 1
  } else {
    last_load_at(steps, count - 1)
  }
}

// When a row is in a cell, the pass's bank holds the tile that the pass needs. A load of that tile
// has finished, and any other load of the bank either ended before that one or hasn't got there.
pub proof fn a_row_meets_the_weights_of_its_own_tile(
  program: Program,
  at: Size,
  left_row: Size,
  row: Size,
  column: Size,
) {
  spec steps = program.schedule.steps
  spec design = program.schedule.design

  require at < steps.size, row < design.rows, column < design.columns

  spec source = last_load_at(steps, at)

  claim if steps[at] is :pass(pass) and left_row < pass.height {
    source >= 0
      and steps[source] is :load(load)
      and load.bank == pass.bank
      and load.depth_tile == pass.depth_tile
      and load.column_tile == pass.tile.column
      and last_change(design, load) < pass.start
      and every other_at, step in steps {
        if other_at != source and step is :load(other) and other.bank == pass.bank {
          last_change(design, other) < load.start
            or visit(pass, left_row, row, column) < first_change(design, other, row)
        }
      }
  }

  each_step_keeps_the_rules(program.tiling, steps, at)
}

// What a store copies out is each of its tile's contributions exactly once, over all of the tile's
// rows, and nothing else. `held_in` counts from the accumulator's last multiply.
pub proof fn a_stored_tile_got_each_contribution_once(program: Program, at: Size) {
  spec steps = program.schedule.steps
  spec tiling = program.tiling

  require at < steps.size

  claim if steps[at] is :store(store) {
    held = held_in(steps[..at], store.accumulator)
    store.height == tiling.rows.length(store.tile.row)
      and (every depth_tile in 0..tiling.depth.tiles() { times_added(held, depth_tile) == 1 })
      and every pass in held {
        pass.tile == store.tile
          and pass.height == store.height
          and tiling.depth.has(pass.depth_tile)
      }
  }

  each_step_keeps_the_rules(tiling, steps, at)
}

pub proof fn a_store_waits_for_every_sum(
  program: Program,
  earlier: Size,
  later: Size,
  left_row: Size,
  column: Size,
) {
  spec steps = program.schedule.steps

  require earlier < later < steps.size, column < program.schedule.design.columns

  claim if steps[earlier] is :pass(pass)
      and steps[later] is :store(store)
      and store.accumulator == pass.accumulator
      and left_row < pass.height {
    visit(pass, left_row, program.schedule.design.rows, column) < store.start
  }
}

pub proof fn no_sum_disturbs_a_store(program: Program, earlier: Size, later: Size) {
  spec steps = program.schedule.steps

  require earlier < later < steps.size

  claim if steps[earlier] is :store(store)
      and steps[later] is :pass(pass)
      and store.accumulator == pass.accumulator {
    store.start + store.height <= visit(pass, 0, 0, 0)
  }
}

spec fn is_same_instruction(first: Step, second: Step) -> Bool {
  match (first, second) {
    (:load(a), :load(b)) => a == Load { ..b, start: a.start }
    (:pass(a), :pass(b)) => a == Pass { ..b, start: a.start }
    (:store(a), :store(b)) => a == Store { ..b, start: a.start }
    else => false
  }
}

// Whether `fast` has the instructions and the design of `slow`, but a load speed that may be
// higher.
spec fn is_sped_up(slow: Schedule, fast: Schedule) -> Bool {
  fast.design == Design { ..slow.design, load_speed: fast.design.load_speed }
    and fast.design.load_speed >= slow.design.load_speed
    and fast.steps.size == slow.steps.size
    and every at in 0..slow.steps.size { is_same_instruction(slow.steps[at], fast.steps[at]) }
}

// This is about ends, since a faster load may start later.
proof fn no_step_ends_later(slow: Schedule, fast: Schedule, count: Int) {
  require is_sped_up(slow, fast), 0 <= count <= slow.steps.size

  claim every at in 0..count {
    fast.steps[at].end(fast.design) <= slow.steps[at].end(slow.design)
  }

  if count > 0 { no_step_ends_later(slow, fast, count - 1) }
}

pub proof fn a_higher_load_speed_never_adds_cycles(slow: Program, fast: Program) {
  require is_sped_up(slow.schedule, fast.schedule)

  claim fast.schedule.cycles() <= slow.schedule.cycles()

  no_step_ends_later(slow.schedule, fast.schedule, slow.schedule.steps.size)
}
