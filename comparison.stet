// Compares the grouped plans for one job, without building them.
import unicode
import ./design { Count, Design, Shape }
import ./order { Order }
import ./schedule { Cycle, Load, Units }
import ./timeline { Activity, Causes, Tally }

// What the grouped plan of one size costs.
pub data PlanCost { group_size: Count, cycles: Cycle, loads: Int, tally: Tally }

// `entries` has each group size in order, from 1. `best` is the best of those, and a program with
// some other order may be faster still.
pub type Comparison { pub readonly entries: List<PlanCost>, pub readonly best: PlanCost }
  claim @entries.get(@best.group_size - 1) == @best
  claim every at, entry in @entries { entry.group_size == at + 1 }
  claim every entry in @entries {
    @best.cycles <= entry.cycles
      and (@best.cycles < entry.cycles or @best.loads <= entry.loads)
      and (@best.cycles < entry.cycles
        or @best.loads < entry.loads
        or @best.group_size <= entry.group_size)
  }

pub fn Comparison.new(design: Design, shape: Shape) -> Comparison {
  claim result.entries.size
    == max(1, min(design.accumulators, shape.rows.ceil_div(design.tile_height)))

  // A size above the number of row tiles makes the same one group.
  largest = max(1, min(design.accumulators, design.tiling(shape).rows.tiles()))
  entries = List.filled_by(largest, at => cost_of(design, shape, at + 1))
  best = entries.min_by(entry => (entry.cycles, entry.loads, entry.group_size))
    else panic("size 1 has an entry")
  Comparison { best, entries }
}

// The cycles that the best size saves against size 1, which is `Program.plan`.
pub fn Comparison.cycles_saved(self) -> Cycle { @entries[0].cycles - @best.cycles }

// A table with a line for each size.
Comparison is Shown {
  fn text(self) -> Text {
    var heading: List<Text> = ["size", "cycles", "loads"]
    for activity in Activity.all { heading.push(activity.name) }
    var lines = [heading].list()
    for entry in @entries {
      var line: List<Text> = [
        entry.group_size.with_commas(),
        entry.cycles.with_commas(),
        entry.loads.with_commas(),
      ]

      for activity in Activity.all { line.push(entry.tally.share(activity)) }
      if entry.group_size == @best.group_size { line.push("<- best") }
      lines.push(line)
    }

    saved: Text = if @cycles_saved() == 0 {
      "no cycles"
    } else {
      @cycles_saved().with_noun("cycle")
    }

    unicode.format_table(lines, List.filled(heading.size, unicode.Align.right))
      + "The best size saves {saved} against size 1.\n"
  }
}

fn cost_of(design: Design, shape: Shape, group_size: Count) -> PlanCost {
  claim result.group_size == group_size

  if shape.rows == 0 or shape.depth == 0 or shape.columns == 0 {
    return PlanCost { group_size, cycles: 0, loads: 0, tally: Tally.new() }
  }

  tiling = design.tiling(shape)
  var dry_run = DryRun {
    design,
    order: Order { tiling, accumulators: design.accumulators, group_size },
    units: Units.new(design),
    causes: Causes.new(design, tiling),
  }

  // A ragged last column tile has more padding, so it's never a repeat of the others.
  dry_run.add_whole_columns(until: shape.columns / design.columns)
  if dry_run.column < tiling.columns.tiles() { dry_run.add_column() }

  cycles = dry_run.units.cycles()
  dry_run.tally.add_stretch(dry_run.causes.last_stretch(dry_run.units.drained(), cycles), design)
  PlanCost { group_size, cycles, loads: dry_run.loads, tally: dry_run.tally }
}

// A plan that's been timed up to the start of a column tile, with the code that Schedule and
// Timeline use. It keeps none of the steps.
type DryRun {
  design: Design,
  order: Order,
  units: Units,
  causes: Causes,
  latest_load: Load? = none,
  column: Size = 0,
  loads: Int = 0,
  tally: Tally = Tally.new(),
}

fn DryRun.add_column(edit self) {
  (design, order, column) = (@design, @order, @column)
  order.each_instruction(column, (instruction, _) => match instruction {
    :load(depth_tile) => {
      load = @units.start_load(design, @latest_load, depth_tile, column)
      @causes.add_load(load)
      @latest_load = load
      @loads += 1
    }
    :multiply(tile, accumulator) | :accumulate(tile, accumulator) => {
      height = order.tiling.rows.length(tile.row)
      is_first = instruction is :multiply(_, _)
      pass = @units.start_pass(design, @latest_load, tile.row, height, accumulator, is_first)
      @tally.add_stretch(@causes.add_pass(pass), design)
    }
    :store(tile, accumulator) => {
      height = order.tiling.rows.length(tile.row)
      @causes.add_store(@units.start_store(tile, height, accumulator))
    }
  })

  @column += 1
}

// Most plans soon settle into a rhythm that repeats every few column tiles. This finds it by
// Brent's method, which keeps just one earlier state, and then counts the repeats without following
// them.
fn DryRun.add_whole_columns(edit self, until: Size) {
  var kept: DryRun? = none, next_to_keep = 1
  while @column < until {
    @add_column()
    if kept is some(earlier) and @is_repeat_of(earlier) {
      @repeat_since(earlier, times: (until - @column) / (@column - earlier.column))
    }

    if @column >= next_to_keep and @has_used_every_part() {
      kept = self
      next_to_keep = 2 * @column
    }
  }
}

// Until then there's no repeat to find, so spare parts aren't worth copying.
fn DryRun.has_used_every_part(self) -> Bool {
  @loads >= @design.weight_banks and @column * @order.tiling.rows.tiles() >= @design.accumulators
}

// Whether all that affects the next instructions is as it was, but later. Whole column tiles have
// the same instructions, and only differences between cycles matter, so the same will happen again.
fn DryRun.is_repeat_of(self, earlier: DryRun) -> Bool {
  delay = @units.feeder_free - earlier.units.feeder_free
  @latest_load?.bank == earlier.latest_load?.bank
    and @order.first_accumulator(@column) == @order.first_accumulator(earlier.column)
    and @units == earlier.units.delayed(delay)
    and @causes == earlier.causes.delayed(delay)
}

// This leaves `latest_load` alone, since a column tile begins with a load, which only needs its
// bank.
fn DryRun.repeat_since(edit self, earlier: DryRun, times: Size) {
  delay = times * (@units.feeder_free - earlier.units.feeder_free)
  @units = @units.delayed(delay)
  @causes = @causes.delayed(delay)
  @column += times * (@column - earlier.column)
  @loads += times * (@loads - earlier.loads)
  @tally.repeat_since(earlier.tally, times)
}
