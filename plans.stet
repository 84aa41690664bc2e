// Complete programs, written in an Order with the same checked calls that a user has.
part of program

// A complete program, which finishes one tile of the product at a time. The tiles take the
// accumulators in turn, so that one can be stored while the next is added up.
pub fn Program.plan(design: Design, shape: Shape) -> Program {
  claim result.schedule.design == design and result.tiling.shape() == shape
  claim result.is_complete()

  Program.in_groups(design, shape, 1)
}

// Each tile of a group needs an accumulator of its own.
pub data BadGroupSize { size: Int, accumulators: Count }

BadGroupSize is Shown {
  fn text(self) -> Text {
    "the group size is {@size}, but must be from 1 to {@accumulators}, the number of accumulators"
  }
}

// A complete program, which streams a group of row tiles past each load. That needs fewer loads,
// but may leave no accumulator free while a group is stored. Size 1 gives `Program.plan`.
pub fn Program.grouped_plan(design: Design, shape: Shape, group_size: Int) -> Program
    fails BadGroupSize {
  claim succeeds == (1 <= group_size <= design.accumulators)
  claim if succeeds {
    result.schedule.design == design and result.tiling.shape() == shape and result.is_complete()
  }

  if not 1 <= group_size <= design.accumulators {
    fail BadGroupSize { size: group_size, accumulators: design.accumulators }
  }

  Program.in_groups(design, shape, group_size)
}

// The grouped plan of a Comparison's best size. A program with some other order may be faster
// still.
pub fn Program.best_plan(design: Design, shape: Shape) -> Program {
  claim result.schedule.design == design and result.tiling.shape() == shape
  claim result.is_complete()

  Program.in_groups(design, shape, Comparison.new(design, shape).best.group_size)
}

// This is inline so that `Program.plan` pays nothing for groups.
inline fn Program.in_groups(design: Design, shape: Shape, group_size: Count) -> Program {
  claim result.schedule.design == design and result.tiling.shape() == shape
  claim result.is_complete()

  var program = Program.new(design, shape)
  if program.tiles_left() == 0 { return program }

  tiling = design.tiling(shape)
  var order = Order { tiling, accumulators: design.accumulators, group_size }
  for column in 0..tiling.columns.tiles() {
    invariant program.schedule.design == design and program.tiling == tiling
    invariant stored_tiles(program.schedule.steps).size == column * tiling.rows.tiles()

    order.each_instruction(column, (instruction, stores) => {
      invariant program.schedule.design == design and program.tiling == tiling
      invariant stored_tiles(program.schedule.steps).size == column * tiling.rows.tiles() + stores

      match instruction {
        :load(depth_tile) => program.load(depth_tile, column)
        :multiply(tile, accumulator) => program.multiply(tile.row, accumulator)
        :accumulate(tile, accumulator) => program.accumulate(tile.row, accumulator)
        :store(_, accumulator) => program.store(accumulator)
      } catch refusal {
        panic("the plan is a valid program, but {refusal}")
      }
    })
  }

  program
}
