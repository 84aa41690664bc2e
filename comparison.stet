// Compares the grouped plans for one job, without building them.
import unicode
import ./design { Axis, Count, Design, Shape, Tiling }
import ./order { Order }
import ./schedule { Cycle }
import ./timeline { Activity, Causes, Tally }

// What the grouped plan of one size costs.
pub data PlanCost { group_size: Count, cycles: Cycle, loads: Int, tally: Tally }

// `entries` has each group size in order, from 1. `best` is the best of those, and a program with
// some other order may be faster still.
pub type Comparison { pub readonly entries: List<PlanCost>, pub readonly best: PlanCost }
  claim @entries.get(@best.group_size - 1) == @best
  claim every at, entry in @entries { entry.group_size == at + 1 }
  claim every entry in @entries {
    @best.cycles <= entry.cycles
      and (@best.cycles < entry.cycles or @best.loads <= entry.loads)
      and (@best.cycles < entry.cycles
        or @best.loads < entry.loads
        or @best.group_size <= entry.group_size)
  }

pub fn Comparison.new(design: Design, shape: Shape) -> Comparison {
  claim result.entries.size
    == max(1, min(design.accumulators, shape.rows.ceil_div(design.tile_height)))

  // A size above the number of row tiles makes the same one group.
  tiling = design.tiling(shape)
  largest = max(1, min(design.accumulators, tiling.rows.tiles()))

  // With one depth tile, every size gives the same program.
  plain = cost_of(design, shape, 1)
  entries = List.filled_by(largest, at => if at == 0 or tiling.depth.tiles() == 1 {
    PlanCost { ..plain, group_size: at + 1 }
  } else {
    cost_of(design, shape, at + 1)
  })

  best = entries.min_by(entry => (entry.cycles, entry.loads, entry.group_size))
    else panic("size 1 has an entry")
  Comparison { best, entries }
}

// The cycles that the best size saves against size 1, which is `Program.plan`.
pub fn Comparison.cycles_saved(self) -> Cycle { @entries[0].cycles - @best.cycles }

// A table with a line for each size.
Comparison is Shown {
  fn text(self) -> Text {
    var heading: List<Text> = ["size", "cycles", "loads"]
    for activity in Activity.all { heading.push(activity.name) }
    var lines = [heading].list()
    for entry in @entries {
      var line: List<Text> = [
        entry.group_size.with_commas(),
        entry.cycles.with_commas(),
        entry.loads.with_commas(),
      ]

      for activity in Activity.all { line.push(entry.tally.share(activity)) }
      if entry.group_size == @best.group_size { line.push("<- best") }
      lines.push(line)
    }

    saved: Text = if @cycles_saved() == 0 {
      "no cycles"
    } else {
      @cycles_saved().with_noun("cycle")
    }

    unicode.format_table(lines, List.filled(heading.size, unicode.Align.right))
      + "The best size saves {saved} against size 1.\n"
  }
}

fn cost_of(design: Design, shape: Shape, group_size: Count) -> PlanCost {
  claim result.group_size == group_size

  if shape.rows == 0 or shape.depth == 0 or shape.columns == 0 {
    return PlanCost { group_size, cycles: 0, loads: 0, tally: Tally.new() }
  }

  // A dry run adds parts as it comes to them, so that spare ones cost nothing.
  tiling = design.tiling(shape)
  var dry_run = DryRun {
    design,
    order: Order { tiling, accumulators: design.accumulators, group_size },
    causes: Causes.new(design, tiling, banks: 0, accumulators: 0),
  }

  // A ragged last column tile has more padding, so it's never a repeat of the others.
  repeats = dry_run.follow_to_repeats(until: shape.columns / design.columns)
  while dry_run.columns + repeats.columns < tiling.columns.tiles() {
    dry_run.add_column(dry_run.columns + repeats.columns)
  }

  last = dry_run.causes.last_stretch()
  dry_run.tally.add_stretch(last, design)
  PlanCost {
    group_size,
    cycles: last.start + repeats.cycles,
    loads: dry_run.loads + repeats.loads,
    tally: dry_run.tally,
  }
}

// Some of a plan's column tiles, timed as if there were no others, with the code that Schedule and
// Timeline use. It keeps none of the steps.
type DryRun {
  design: Design,
  order: Order,
  causes: Causes,
  columns: Size = 0,
  loads: Int = 0,
  tally: Tally = Tally.new(),
}

// What the column tiles that a dry run leaves out would add. Its tally has them already.
data Repeats { columns: Size = 0, cycles: Cycle = 0, loads: Int = 0 }

// A group needs following a pass at a time only on its first and last depth tiles. On those
// between, nothing holds up any pass but the first, so the whole group streams by like one tall
// tile.
fn DryRun.add_column(edit self, column_tile: Size) {
  @add_parts_for_column()
  tiling = @order.tiling
  last_depth = tiling.depth.tiles() - 1
  ends = Axis { size: min(tiling.depth.tiles(), 2), step: 1 }
  outline = Order { ..@order, tiling: Tiling { ..tiling, depth: ends } }
  var group_height: Size = 0, latest_accumulator: Size = 0
  outline.each_instruction(@columns, (instruction, _) => match instruction {
    :load(0) => {
      @add_load(0, column_tile)
      group_height = 0
    }
    :multiply(tile, accumulator) => {
      height = tiling.rows.length(tile.row)
      @add_pass(height, accumulator, is_first: true)
      group_height += height
      latest_accumulator = accumulator
    }
    :load(_) => {
      for depth_tile in 1..last_depth {
        @add_load(depth_tile, column_tile)
        @add_pass(group_height, latest_accumulator, is_first: false)
      }

      @add_load(last_depth, column_tile)
    }
    :accumulate(tile, accumulator) =>
      @add_pass(tiling.rows.length(tile.row), accumulator, is_first: false)
    :store(tile, accumulator) => @causes.add_store(tile, tiling.rows.length(tile.row), accumulator)
  })

  @columns += 1
}

inline fn DryRun.add_load(edit self, depth_tile: Size, column_tile: Size) {
  @causes.add_load(depth_tile, column_tile)
  @loads += 1
}

// Only a pass's height affects its timing, and not which rows it has.
inline fn DryRun.add_pass(edit self, height: Count, accumulator: Size, is_first: Bool) {
  @tally.add_stretch(@causes.add_pass(row_tile: 0, height, accumulator, is_first), @design)
}

fn DryRun.add_parts_for_column(edit self) {
  row_tiles = @order.tiling.rows.tiles()
  most_loads = row_tiles.ceil_div(@order.group_size) * @order.tiling.depth.tiles()
  banks = min(@design.weight_banks, @loads + most_loads)
  accumulators = min(@design.accumulators, (@columns + 1) * row_tiles)
  @causes.grow_to(banks, accumulators)
}

// Most plans soon settle into a rhythm that repeats every few column tiles. This finds it by
// Brent's method, which keeps just one earlier state, and then counts the repeats that fit before
// `until` without following them.
fn DryRun.follow_to_repeats(edit self, until: Size) -> Repeats {
  var kept: DryRun? = none, next_to_keep = 1
  while @columns < until {
    @add_column(@columns)
    if kept is some(earlier) and @is_repeat_of(earlier) {
      period = @columns - earlier.columns
      times = (until - @columns) / period
      @tally.repeat_since(earlier.tally, times)
      return Repeats {
        columns: times * period,
        cycles: times * (@causes.units.feeder_free - earlier.causes.units.feeder_free),
        loads: times * (@loads - earlier.loads),
      }
    }

    if @columns >= next_to_keep {
      kept = self
      next_to_keep = 2 * @columns
    }
  }

  Repeats {}
}

// Whether the same waits will come again. Whole column tiles have the same instructions, and only
// differences between cycles matter. Parts are taken in turn, so it matters how soon each one's
// turn comes, and not which it is.
fn DryRun.is_repeat_of(self, earlier: DryRun) -> Bool {
  @stores_repeat(earlier)
    and @loads_repeat(earlier)
    and @lag(@causes.store_held_until) == earlier.lag(earlier.causes.store_held_until)
    and max(@lag(@causes.load_held_until), 0) == max(earlier.lag(earlier.causes.load_held_until), 0)
}

// How long after the feeder is free a cycle comes. It's negative for an earlier one.
fn DryRun.lag(self, cycle: Cycle) -> Int { cycle - @causes.units.feeder_free }

fn DryRun.stores_repeat(self, earlier: DryRun) -> Bool {
  storer_lag = @lag(@causes.units.storer_free)
  if storer_lag != earlier.lag(earlier.causes.units.storer_free) { return false }

  // The unused accumulators come first, and none is busy for longer than the storer.
  unused = @design.accumulators - @causes.units.accumulator_free.size
  all_turns(unused, min(@design.accumulators, storer_lag), turn => {
    @accumulator_lags(turn) == earlier.accumulator_lags(turn)
  })
}

// Until when an accumulator is held, and when it's free, if `turn` others are taken before it. Each
// of those gets a pass first, so a lag of up to `turn` cycles is as good as none.
fn DryRun.accumulator_lags(self, turn: Size) -> (Int, Int) {
  accumulator = (@order.first_accumulator(@columns) + turn) % @design.accumulators
  if accumulator >= @causes.units.accumulator_free.size { return (turn, turn) }
  (
    max(@lag(@causes.accumulator_held_until[accumulator]), turn),
    max(@lag(@causes.units.accumulator_free[accumulator]), turn),
  )
}

// A loader that outruns the feeder gains on it until it has filled the banks, however many there
// are. But once no pass waits for weights, loading them sooner still changes nothing.
fn DryRun.loads_repeat(self, earlier: DryRun) -> Bool {
  is_ahead = @tally.of(:loading) == earlier.tally.of(:loading)
  gain = earlier.lag(earlier.causes.units.loader_free) - @lag(@causes.units.loader_free)
  if gain < 0 or (gain > 0 and not is_ahead) { return false }

  // A loader that's ahead can't fall behind for a bank that's been free for as long as all of a
  // repeat's loads take.
  long_free = (earlier.loads - @loads) * @design.load_cycles()
  unused = @design.weight_banks - @causes.units.bank_free.size
  all_turns(unused, @design.weight_banks, turn => {
    (lag, earlier_lag) = (@bank_lag(turn), earlier.bank_lag(turn))
    lag == earlier_lag or (is_ahead and lag <= max(earlier_lag, long_free))
  })
}

// When a bank is free, if `turn` others are taken before it. Each of those gets a load and a pass
// first, so a lag that's over by the time that both could be done is as good as none.
fn DryRun.bank_lag(self, turn: Size) -> i128 {
  after_loads = @lag(@causes.units.loader_free) + i128(turn) * @design.load_cycles()
  harmless = min(after_loads, turn)
  free = @causes.units.bank_free.get((@loads + turn) % @design.weight_banks) else return harmless
  max(@lag(free), harmless)
}

// Two states of a long rhythm agree over long runs of turns, so this tries distant ones first.
fn all_turns(from: Size, until: Int, agrees: fn(Size) -> Bool) -> Bool {
  for step in [4096, 64, 1] {
    for turn in from..until by step {
      if not agrees(turn) { return false }
    }
  }

  true
}
