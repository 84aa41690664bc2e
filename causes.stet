// Works out why each pass waits.
part of timeline

// Times instructions as a Schedule does, but keeps none of them. `units` says when each part is
// free, and this adds how much of that wait was for rows to get out.
internal type Causes {
  design: Design,
  tiling: Tiling,
  internal readonly units: Units,
  internal readonly latest_load: Load? = none,

  // The part of the grid that the latest load gave real weights.
  depth: Size = 0,
  width: Size = 0,

  // A load or a store is held until the rows that it waits for are out, and so are those that are
  // behind it in its unit. An accumulator is held as long as its last store was.
  internal readonly load_held_until: Cycle = 0,
  internal readonly store_held_until: Cycle = 0,
  internal readonly accumulator_held_until: List<Cycle>,
}

// It starts with room for this many of the design's banks and accumulators.
internal fn Causes.new(design: Design, tiling: Tiling, banks: Size, accumulators: Size) -> Causes {
  Causes {
    design,
    tiling,
    units: Units.new(banks, accumulators),
    accumulator_held_until: List<Cycle>.filled(accumulators, 0),
  }
}

internal fn Causes.grow_to(edit self, banks: Size, accumulators: Size) {
  @units.grow_to(banks, accumulators)
  @accumulator_held_until.grow_to(accumulators, 0)
}

internal inline fn Causes.add_load(edit self, depth_tile: Size, column_tile: Size) {
  load = @units.start_load(@design, @latest_load, depth_tile, column_tile)
  @latest_load = load
  @depth = @tiling.depth.length(depth_tile)
  @width = @tiling.columns.length(column_tile)
  @load_held_until = max(@load_held_until, @units.bank_free[load.bank])
}

internal inline fn Causes.add_store(edit self, tile: Tile, height: Count, accumulator: Size) {
  _ = @units.start_store(tile, height, accumulator)
  @store_held_until = max(@store_held_until, @units.sums_arrived[accumulator])
  @accumulator_held_until[accumulator] = @store_held_until
}

internal inline fn Causes.add_pass(
  edit self,
  row_tile: Size,
  height: Count,
  accumulator: Size,
  is_first: Bool,
) -> Stretch {
  feeder_free = @units.feeder_free
  pass = @units.start_pass(@design, @latest_load, row_tile, height, accumulator, is_first)
  drained = max(@load_held_until, @accumulator_held_until[accumulator])
  Stretch {
    feeder_free,
    drained,
    loaded: max(drained, @units.loader_free),
    start: pass.start,
    height,
    depth: @depth,
    width: @width,
  }
}

// The wait that ends the program.
internal fn Causes.last_stretch(self) -> Stretch {
  drained = @units.drained()
  loaded = max(drained, @units.loader_free)
  start = max(loaded, @units.storer_free)
  Stretch { feeder_free: @units.feeder_free, drained, loaded, start }
}
