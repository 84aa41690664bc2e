// Programs for the processor, which are built a call at a time.
//
// A program may visit the tiles in any order, but an instruction that would spoil the product is
// refused. So every complete program for the same matrices gives the same answer.
part plans

import ./comparison { Comparison }
import ./design { Count, Design, Shape, Tiling }
import ./order { Order }
import ./rules {
  held_in, is_whole, keeps_the_rules, last_load, may_store, stored_tiles, times_added,
}
import ./schedule { Load, Pass, Schedule, Step, Tile }

// An accumulator's tile, and which depth tiles have been added to it.
type Partial { tile: Tile, is_added: List<Bool> }

pub type Program {
  pub readonly tiling: Tiling,
  pub readonly schedule: Schedule,
  partials: List<Partial?>,
  begun: Set<Tile>,
}
  // Each pass has its weights, and each store comes after all of its tile's contributions.
  claim keeps_the_rules(@tiling, @schedule.steps)

  // The tiles are the size of the hardware.
  claim @tiling.rows.step == @schedule.design.tile_height
    and @tiling.depth.step == @schedule.design.rows
    and @tiling.columns.step == @schedule.design.columns

  // What the calls check against is what the steps have really done.
  claim @schedule.latest_load == last_load(@schedule.steps)
  claim if @schedule.latest_load is some(load) {
    @tiling.depth.has(load.depth_tile) and @tiling.columns.has(load.column_tile)
  }
  claim @partials.size == @schedule.design.accumulators
  claim every accumulator, slot in @partials {
    describes(@tiling, slot, held_in(@schedule.steps, accumulator))
  }

  // A tile that's begun is either stored or in one accumulator.
  claim @begun.size
    == stored_tiles(@schedule.steps).size + @partials.count(slot => slot is not none)
  claim every tile: Tile { @begun.has(tile) == is_begun(@schedule.steps, tile) }
  claim every tile in stored_tiles(@schedule.steps) { @begun.has(tile) }
  claim every accumulator, slot in @partials {
    if slot is some(partial) {
      @begun.has(partial.tile)
        and not stored_tiles(@schedule.steps).has(partial.tile)
        and every other in 0..accumulator { @partials[other]?.tile != partial.tile }
    }
  }

  // A program stays with the hardware and the matrices that it was made for.
  claim every pub method {
    @tiling == old @tiling and @schedule.design == old @schedule.design
  }

spec fn is_begun(steps: [Step], tile: Tile) -> Bool {
  any step in steps { step is :pass(pass) and pass.tile == tile }
}

// The step that a call added, if it added just one and left the others alone.
spec fn added_step(before: Program, after: Program) -> Step? {
  last = try after.schedule.steps.last()
  if after.schedule.steps == before.schedule.steps + [last] { last } else { none }
}

// The tile that a pass would work on, if its rows, its weights and its accumulator all exist.
spec fn Program.target(self, row_tile: Int, accumulator: Int) -> Tile? {
  load = try last_load(@schedule.steps)
  if not (@tiling.rows.has(row_tile) and 0 <= accumulator < @schedule.design.accumulators) {
    return none
  }

  Tile { row: row_tile, column: load.column_tile }
}

// Whether `slot` is a true record of the passes that its accumulator holds.
spec fn describes(tiling: Tiling, slot: Partial?, held: [Pass]) -> Bool {
  partial = slot else return held.size == 0
  held.size > 0
    and (every pass in held {
      pass.tile == partial.tile
        and is_whole(tiling, pass.tile, pass.height)
        and tiling.depth.has(pass.depth_tile)
    })
    and partial.is_added.size == tiling.depth.tiles()
    and every depth_tile, is_added in partial.is_added {
      times_added(held, depth_tile) == Int(is_added)
    }
}

pub type Refusal =
  | no_such_weights(Int, Int)
  | no_such_rows(Int)
  | no_such_accumulator(Int)
  | no_weights_loaded
  | accumulator_empty
  | accumulator_holds(Tile)
  | already_begun(Tile)
  | already_added(Size)
  | contribution_missing(Size)

Refusal is Shown {
  fn text(self) -> Text {
    match self {
      :no_such_weights(depth, column) => "there's no tile of weights at ({depth}, {column})"
      :no_such_rows(row_tile) => "there's no row tile {row_tile}"
      :no_such_accumulator(accumulator) => "there's no accumulator {accumulator}"
      :no_weights_loaded => "no weights have been loaded"
      :accumulator_empty => "the accumulator is empty, so it needs a multiply first"
      :accumulator_holds(tile) => "the accumulator is in use for tile ({tile.row}, {tile.column})"
      :already_begun(tile) => "tile ({tile.row}, {tile.column}) has already had its multiply"
      :already_added(depth_tile) => "depth tile {depth_tile} is already in the accumulator"
      :contribution_missing(depth_tile) => "depth tile {depth_tile} isn't in the accumulator yet"
    }
  }
}

pub fn Program.new(design: Design, shape: Shape) -> Program {
  claim result.schedule.design == design and result.tiling.shape() == shape
  claim result.schedule.steps.size == 0

  Program {
    tiling: design.tiling(shape),
    schedule: Schedule.new(design),
    partials: List<Partial?>.filled(design.accumulators, none),
    begun: Set(),
  }
}

// Loads a tile of the right matrix into the grid, as the weights for the instructions that follow.
pub fn Program.load(edit self, depth_tile: Int, column_tile: Int) fails Refusal {
  claim if fails { identical(self, old self) }
  claim succeeds == (@tiling.depth.has(depth_tile) and @tiling.columns.has(column_tile))
  claim if succeeds {
    added_step(old self, self) is some(:load(load))
      and load.depth_tile == depth_tile
      and load.column_tile == column_tile
  }

  if not (@tiling.depth.has(depth_tile) and @tiling.columns.has(column_tile)) {
    fail :no_such_weights(depth_tile, column_tile)
  }

  @schedule.add_load(depth_tile, column_tile)
}

// Streams a tile of the left matrix past the weights, to begin a tile of the product in an empty
// accumulator.
pub fn Program.multiply(edit self, row_tile: Int, accumulator: Int) fails Refusal {
  claim if fails { identical(self, old self) }
  claim succeeds
    == ((old self).target(row_tile, accumulator) is some(wanted)
      and held_in(old @schedule.steps, accumulator).size == 0
      and not is_begun(old @schedule.steps, wanted))
  claim if succeeds {
    added_step(old self, self) is some(:pass(pass))
      and pass.is_first
      and pass.tile.row == row_tile
      and pass.accumulator == accumulator
  }

  weights = @weights_for(row_tile)
  tile = Tile { row: row_tile, column: weights.column_tile }
  if @partial_in(accumulator) is some(partial) { fail :accumulator_holds(partial.tile) }
  if @begun.has(tile) { fail :already_begun(tile) }

  var is_added = List.filled(@tiling.depth.tiles(), false)
  is_added[weights.depth_tile] = true
  @partials[accumulator] = Partial { tile, is_added }
  @begun.add(tile)
  @schedule.add_pass(row_tile, @tiling.rows.length(row_tile), accumulator, is_first: true)
}

// Streams a tile of the left matrix past the weights, and adds the sums to a tile that's begun.
pub fn Program.accumulate(edit self, row_tile: Int, accumulator: Int) fails Refusal {
  claim if fails { identical(self, old self) }
  claim succeeds
    == ((old self).target(row_tile, accumulator) is some(wanted)
      and last_load(old @schedule.steps) is some(load)
      and held_in(old @schedule.steps, accumulator).first()?.tile == wanted
      and times_added(held_in(old @schedule.steps, accumulator), load.depth_tile) == 0)
  claim if succeeds {
    added_step(old self, self) is some(:pass(pass))
      and not pass.is_first
      and pass.tile.row == row_tile
      and pass.accumulator == accumulator
  }

  weights = @weights_for(row_tile)
  tile = Tile { row: row_tile, column: weights.column_tile }
  edit slot = @partials.get(accumulator) else fail :no_such_accumulator(accumulator)
  edit partial = slot else fail :accumulator_empty
  if partial.tile != tile { fail :accumulator_holds(partial.tile) }
  if partial.is_added[weights.depth_tile] { fail :already_added(weights.depth_tile) }

  partial.is_added[weights.depth_tile] = true
  @schedule.add_pass(row_tile, @tiling.rows.length(row_tile), accumulator, is_first: false)
}

// Copies a finished tile to the product, and empties its accumulator.
pub fn Program.store(edit self, accumulator: Int) fails Refusal {
  claim if fails { identical(self, old self) }
  claim succeeds
    == (0 <= accumulator < @schedule.design.accumulators
      and held_in(old @schedule.steps, accumulator).size > 0
      and every depth_tile in 0..@tiling.depth.tiles() {
        times_added(held_in(old @schedule.steps, accumulator), depth_tile) > 0
      })

  claim if succeeds {
    added_step(old self, self) is some(:store(store)) and store.accumulator == accumulator
  }

  partial = @partial_in(accumulator) else fail :accumulator_empty
  if partial.is_added.find(false) is some(depth_tile) { fail :contribution_missing(depth_tile) }

  tile = partial.tile
  spec before = @schedule.steps
  spec held = held_in(before, accumulator)
  prove held.size > 0 and held[0].tile == tile and is_whole(@tiling, tile, held[0].height)

  @schedule.add_store(tile, @tiling.rows.length(tile.row), accumulator)
  prove @schedule.steps[before.size] is :store(store) and may_store(@tiling, before, store)
  @partials[accumulator] = none
}

// Whether there's a store for each tile. No tile is stored twice, so it's enough to count them.
internal spec fn Program.is_complete(self) -> Bool {
  @tiling.depth.size == 0
    or stored_tiles(@schedule.steps).size == @tiling.rows.tiles() * @tiling.columns.tiles()
}

// How many tiles of the product have yet to be stored. With no depth there's nothing to add up,
// and the product is the zeros that it starts as.
pub fn Program.tiles_left(self) -> Size {
  claim result
    == if @tiling.depth.size == 0 {
      0
    } else {
      @tiling.rows.tiles() * @tiling.columns.tiles() - stored_tiles(@schedule.steps).size
    }

  if @tiling.depth.size == 0 { return 0 }
  stored = @begun.size - @partials.count(partial => partial is not none)
  @tiling.rows.tiles() * @tiling.columns.tiles() - stored
}

fn Program.weights_for(self, row_tile: Int) -> Load fails Refusal {
  if not @tiling.rows.has(row_tile) { fail :no_such_rows(row_tile) }
  @schedule.latest_load else fail :no_weights_loaded
}

fn Program.partial_in(self, accumulator: Int) -> read Partial? fails Refusal {
  if not 0 <= accumulator < @partials.size { fail :no_such_accumulator(accumulator) }
  try @partials[accumulator]
}
