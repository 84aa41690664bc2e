// Decides the cycle on which each instruction starts.
//
// The processor has three units, which work side by side: the loader, the feeder and the storer.
// Each runs its own instructions in order, and starts one as soon as that's safe.
import ./design { Count, Design }

pub type Cycle = Int where it >= 0

// A tile of the product.
pub data Tile { row: Size, column: Size }

// Weights enter at the top of the grid, bottom row first, and shift down `load_speed` rows in each
// cycle. So a load first disturbs the grid's row r on cycle `start + r / load_speed`.
pub data Load { start: Cycle, bank: Size, depth_tile: Size, column_tile: Size }

// A multiply or an accumulate. Its row i is in the cell (r, c) on cycle `start + i + r + c`, and
// the sum for column c is in the accumulator a cycle after it was in the bottom row.
pub data Pass {
  start: Cycle,
  height: Count,
  bank: Size,
  accumulator: Size,
  tile: Tile,
  depth_tile: Size,
  is_first: Bool,  // A multiply's sums replace what the accumulator held.
}

// The first cycle on which a load may begin to replace the pass's weights. A load moves down the
// grid at least as fast as the pass does, so it comes closest in the bottom row. It gets there on
// its own last cycle, and the pass's last row must have left the bottom right cell by then.
internal fn Pass.bank_free(self, design: Design) -> Cycle {
  @sums_arrived(design) - design.load_cycles()
}

// The first cycle on which all of the pass's sums are in the accumulator.
internal fn Pass.sums_arrived(self, design: Design) -> Cycle {
  @start + @height + design.columns - 1 + design.rows
}

// Copies a row of an accumulator to the product in each cycle.
pub data Store { start: Cycle, height: Count, accumulator: Size, tile: Tile }

pub type Step = load(Load) | pass(Pass) | store(Store)

// All that decides when the next instruction can start, so a program can be timed without keeping
// its steps. Each Cycle here is the first on which that part is free.
internal type Units {
  internal readonly loader_free: Cycle = 0,
  internal readonly feeder_free: Cycle = 0,
  internal readonly storer_free: Cycle = 0,
  internal readonly bank_free: List<Cycle>,
  internal readonly sums_arrived: List<Cycle>,
  internal readonly accumulator_free: List<Cycle>,
}

internal fn Units.new(banks: Size, accumulators: Size) -> Units {
  Units {
    bank_free: List<Cycle>.filled(banks, 0),
    sums_arrived: List<Cycle>.filled(accumulators, 0),
    accumulator_free: List<Cycle>.filled(accumulators, 0),
  }
}

// Loads take the banks in turn.
internal inline fn bank_after(design: Design, latest_load: Load?) -> Size {
  next = if latest_load is some(latest) { latest.bank + 1 } else { 0 }
  if next < design.weight_banks { next } else { 0 }
}

internal inline fn Units.start_load(
  edit self,
  design: Design,
  latest_load: Load?,
  depth_tile: Size,
  column_tile: Size,
) -> Load {
  bank = bank_after(design, latest_load)
  start = max(@loader_free, @bank_free[bank])
  @loader_free = start + design.load_cycles()
  Load { start, bank, depth_tile, column_tile }
}

// A pass uses the weights of the latest load.
internal inline fn Units.start_pass(
  edit self,
  design: Design,
  latest_load: Load?,
  row_tile: Size,
  height: Count,
  accumulator: Size,
  is_first: Bool,
) -> Pass {
  load = latest_load else panic("a pass follows a load")
  start = max(max(@feeder_free, @loader_free), @accumulator_free[accumulator])
  tile = Tile { row: row_tile, column: load.column_tile }
  pass = Pass {
    start,
    height,
    bank: load.bank,
    accumulator,
    tile,
    depth_tile: load.depth_tile,
    is_first,
  }

  @feeder_free = start + height
  @bank_free[load.bank] = pass.bank_free(design)
  @sums_arrived[accumulator] = pass.sums_arrived(design)
  pass
}

internal inline fn Units.start_store(
  edit self,
  tile: Tile,
  height: Count,
  accumulator: Size,
) -> Store {
  start = max(@storer_free, @sums_arrived[accumulator])
  @storer_free = start + height
  @accumulator_free[accumulator] = @storer_free
  Store { start, height, accumulator, tile }
}

// Adds parts that have never been used, until there are this many.
internal fn Units.grow_to(edit self, banks: Size, accumulators: Size) {
  @bank_free.grow_to(banks, 0)
  @sums_arrived.grow_to(accumulators, 0)
  @accumulator_free.grow_to(accumulators, 0)
}

internal fn Units.drained(self) -> Cycle {
  @sums_arrived.max() else panic("there's an accumulator")
}

internal fn Units.cycles(self) -> Cycle { max(@drained(), max(@loader_free, @storer_free)) }

pub type Schedule {
  pub readonly design: Design,
  pub readonly steps: List<Step> = [],
  pub readonly latest_load: Load? = none,
  units: Units,
}
  claim @units.bank_free.size == @design.weight_banks
  claim @units.sums_arrived.size == @design.accumulators
    and @units.accumulator_free.size == @design.accumulators
  claim every step in @steps { @is_covered(step) }
  claim every later in 0..@steps.size {
    every earlier in 0..later {
      is_safe_start(@design, @steps[earlier], @steps[later], @steps[later].start())
    }
  }

  // No instruction could start a cycle sooner.
  claim every later, step in @steps {
    step.start() == 0 or any earlier in 0..later {
      not is_safe_start(@design, @steps[earlier], step, step.start() - 1)
    }
  }

  // No part is marked as busy for longer than some step needs it.
  claim @units.loader_free == 0
    or any step in @steps { step is :load(_) and @units.loader_free == step.end(@design) }
  claim @units.feeder_free == 0 or any step in @steps {
    step is :pass(pass) and @units.feeder_free == pass.start + pass.height
  }
  claim @units.storer_free == 0 or any step in @steps {
    step is :store(_) and @units.storer_free == step.end(@design)
  }
  claim every bank, free in @units.bank_free {
    free == 0 or any step in @steps {
      step is :pass(pass)
        and pass.bank == bank
        and free + @design.load_cycles() == step.end(@design)
    }
  }
  claim every accumulator, arrived in @units.sums_arrived {
    arrived == 0 or any step in @steps {
      step is :pass(pass) and pass.accumulator == accumulator and arrived == step.end(@design)
    }
  }
  claim every accumulator, free in @units.accumulator_free {
    free == 0 or any step in @steps {
      step is :store(store) and store.accumulator == accumulator and free == step.end(@design)
    }
  }

spec fn Step.start(self) -> Int {
  match self {
    :load(load) => load.start
    :pass(pass) => pass.start
    :store(store) => store.start
  }
}

// The first cycle on which a step is over. A pass is over when its sums have arrived. The claims
// check `Pass.sums_arrived` and `Pass.bank_free` against this, so it mustn't call them.
internal spec fn Step.end(self, design: Design) -> Int {
  match self {
    :load(load) => load.start + design.load_cycles()
    :pass(pass) => pass.start + pass.height + design.columns - 1 + design.rows
    :store(store) => store.start + store.height
  }
}

// Whether a later instruction of a program waits long enough for an earlier one, if it begins on
// the cycle `start`.
spec fn is_safe_start(design: Design, earlier: Step, later: Step, start: Int) -> Bool {
  end = earlier.end(design)
  match (earlier, later) {
    (:load(_), :load(_)) | (:load(_), :pass(_)) | (:store(_), :store(_)) => start >= end
    (:pass(a), :pass(_)) => start >= a.start + a.height
    (:pass(a), :load(b)) => a.bank != b.bank or start + design.load_cycles() >= end
    (:pass(a), :store(b)) => a.accumulator != b.accumulator or start >= end
    (:store(a), :pass(b)) => a.accumulator != b.accumulator or start >= end
    (:load(_), :store(_)) | (:store(_), :load(_)) => true
  }
}

// Whether each part that a step uses is marked as busy until the step is done with it.
spec fn Schedule.is_covered(self, step: Step) -> Bool {
  end = step.end(@design)
  match step {
    :load(_) => @units.loader_free >= end
    :pass(pass) => pass.bank < @units.bank_free.size
      and pass.accumulator < @units.sums_arrived.size
      and @units.feeder_free >= pass.start + pass.height
      and @units.bank_free[pass.bank] + @design.load_cycles() >= end
      and @units.sums_arrived[pass.accumulator] >= end
    :store(store) => store.accumulator < @units.accumulator_free.size
      and @units.storer_free >= end
      and @units.accumulator_free[store.accumulator] >= end
  }
}

internal fn Schedule.new(design: Design) -> Schedule {
  Schedule { design, units: Units.new(design.weight_banks, design.accumulators) }
}

internal fn Schedule.add_load(edit self, depth_tile: Size, column_tile: Size) {
  load = @units.start_load(@design, @latest_load, depth_tile, column_tile)
  @latest_load = load
  @steps.push(:load(load))
}

internal fn Schedule.add_pass(
  edit self,
  row_tile: Size,
  height: Count,
  accumulator: Size,
  is_first: Bool,
) {
  require @latest_load is not none, accumulator < @design.accumulators

  pass = @units.start_pass(@design, @latest_load, row_tile, height, accumulator, is_first)
  @steps.push(:pass(pass))
}

internal fn Schedule.add_store(edit self, tile: Tile, height: Count, accumulator: Size) {
  require accumulator < @design.accumulators

  @steps.push(:store(@units.start_store(tile, height, accumulator)))
}

// The first cycle on which every sum is in its accumulator.
pub fn Schedule.drained(self) -> Cycle { @units.drained() }

// The cycles until every instruction has finished.
pub fn Schedule.cycles(self) -> Cycle {
  claim every step in @steps { step.end(@design) <= result }
  claim result == 0 or any step in @steps { step.end(@design) == result }

  @units.cycles()
}
