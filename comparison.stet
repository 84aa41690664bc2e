// Compares the grouped plans for one job, without building them.
import ./design { Count, Design, Shape }
import ./order { each_instruction }
import ./schedule { Cycle, Load, Units }
import ./timeline { Causes, Tally }

// What the grouped plan of one size costs.
pub data PlanCost { group_size: Count, cycles: Cycle, loads: Int, tally: Tally }

// `entries` has each group size in order, from 1. `best` is the best of those, and a program with
// some other order may be faster still.
pub type Comparison { pub readonly entries: List<PlanCost>, pub readonly best: PlanCost }
  claim @entries.get(@best.group_size - 1) == @best
  claim every at, entry in @entries { entry.group_size == at + 1 }
  claim every entry in @entries {
    @best.cycles <= entry.cycles
      and (@best.cycles < entry.cycles or @best.loads <= entry.loads)
      and (@best.cycles < entry.cycles
        or @best.loads < entry.loads
        or @best.group_size <= entry.group_size)
  }

pub fn Comparison.new(design: Design, shape: Shape) -> Comparison {
  claim result.entries.size
    == max(1, min(design.accumulators, shape.rows.ceil_div(design.tile_height)))

  // A size above the number of row tiles makes the same one group.
  largest = max(1, min(design.accumulators, design.tiling(shape).rows.tiles()))
  entries = List.filled_by(largest, at => cost_of(design, shape, at + 1))
  best = entries.min_by(entry => (entry.cycles, entry.loads, entry.group_size))
    else panic("size 1 has an entry")
  Comparison { best, entries }
}

// The cycles that the best size saves against size 1, which is `Program.plan`.
pub fn Comparison.cycles_saved(self) -> Cycle { @entries[0].cycles - @best.cycles }

// Times a plan with the code that Schedule and Timeline use, but keeps none of its steps.
fn cost_of(design: Design, shape: Shape, group_size: Count) -> PlanCost {
  claim result.group_size == group_size

  tiling = design.tiling(shape)
  if tiling.tiles_to_store() == 0 {
    return PlanCost { group_size, cycles: 0, loads: 0, tally: Tally.new() }
  }

  var units = Units.new(design), causes = Causes.new(design, tiling)
  var latest_load: Load? = none, loads = 0, tally = Tally.new()
  each_instruction(design, shape, group_size, (instruction, _) => match instruction {
    :load(depth_tile, column_tile) => {
      load = units.start_load(design, latest_load, depth_tile, column_tile)
      causes.add_load(load)
      latest_load = load
      loads += 1
    }
    :multiply(tile, accumulator) | :accumulate(tile, accumulator) => {
      height = tiling.rows.length(tile.row)
      is_first = instruction is :multiply(_, _)
      pass = units.start_pass(design, latest_load, tile.row, height, accumulator, is_first)
      tally.add_stretch(causes.add_pass(pass), design)
    }
    :store(tile, accumulator) =>
      causes.add_store(units.start_store(tile, tiling.rows.length(tile.row), accumulator))
  })

  cycles = units.cycles()
  tally.add_stretch(causes.last_stretch(units.drained(), cycles), design)
  PlanCost { group_size, cycles, loads, tally }
}
