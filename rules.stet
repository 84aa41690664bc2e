// What a list of instructions does to the banks and the accumulators, and which instruction may
// come next. It's all for proofs: Program claims to keep these rules, and `run` relies on them.
import ./design { Tiling }
import ./layout { place }
import ./schedule { Load, Pass, Step, Store, Tile }

internal spec fn last_load(steps: [Step]) -> Load? {
  last = try steps.last()
  if last is :load(load) { load } else { last_load(steps[..steps.size - 1]) }
}

// The passes whose sums an accumulator holds after these steps. A multiply replaces what was there,
// and a store empties it.
internal spec fn held_in(steps: [Step], accumulator: Int) -> [Pass] {
  last = steps.last() else return []
  held = held_in(steps[..steps.size - 1], accumulator)
  match last {
    :pass(pass) if pass.accumulator == accumulator => if pass.is_first {
      [pass]
    } else {
      held + [pass]
    }
    :store(store) if store.accumulator == accumulator => []
    else => held
  }
}

internal spec fn stored_tiles(steps: [Step]) -> [Tile] {
  last = steps.last() else return []
  stored = stored_tiles(steps[..steps.size - 1])
  if last is :store(store) { stored + [store.tile] } else { stored }
}

internal spec fn times_added(passes: [Pass], depth_tile: Int) -> Int {
  passes.count(pass => pass.depth_tile == depth_tile)
}

// Whether the product has this tile, and `height` is all of its rows.
internal spec fn is_whole(tiling: Tiling, tile: Tile, height: Int) -> Bool {
  tiling.rows.has(tile.row)
    and tiling.columns.has(tile.column)
    and height == tiling.rows.length(tile.row)
}

// A pass has the weights that it needs, and neither wipes out a sum nor adds one twice.
internal spec fn may_pass(tiling: Tiling, before: [Step], pass: Pass) -> Bool {
  held = held_in(before, pass.accumulator)
  last_load(before) is some(load)
    and load.bank == pass.bank
    and load.depth_tile == pass.depth_tile
    and load.column_tile == pass.tile.column
    and tiling.depth.has(pass.depth_tile)
    and is_whole(tiling, pass.tile, pass.height)
    and pass.is_first == (held.size == 0)
    and times_added(held, pass.depth_tile) == 0
    and every other in held { other.tile == pass.tile and other.height == pass.height }
}

// A store is its tile's first, and its accumulator holds each of the tile's contributions once, and
// nothing else.
internal spec fn may_store(tiling: Tiling, before: [Step], store: Store) -> Bool {
  held = held_in(before, store.accumulator)
  held.size > 0
    and is_whole(tiling, store.tile, store.height)
    and not stored_tiles(before).has(store.tile)
    and (every depth_tile in 0..tiling.depth.tiles() { times_added(held, depth_tile) == 1 })
    and every pass in held {
      pass.tile == store.tile and pass.height == store.height and tiling.depth.has(pass.depth_tile)
    }
}

internal spec fn may_follow(tiling: Tiling, before: [Step], step: Step) -> Bool {
  match step {
    :load(load) => tiling.depth.has(load.depth_tile) and tiling.columns.has(load.column_tile)
    :pass(pass) => may_pass(tiling, before, pass)
    :store(store) => may_store(tiling, before, store)
  }
}

internal spec fn keeps_the_rules(tiling: Tiling, steps: [Step]) -> Bool {
  last = steps.last() else return true
  before = steps[..steps.size - 1]
  keeps_the_rules(tiling, before) and may_follow(tiling, before, last)
}

internal proof fn each_step_keeps_the_rules(tiling: Tiling, steps: [Step], at: Int) {
  require keeps_the_rules(tiling, steps), 0 <= at < steps.size

  claim may_follow(tiling, steps[..at], steps[at])

  if at < steps.size - 1 {
    each_step_keeps_the_rules(tiling, steps[..steps.size - 1], at)
  }
}

proof fn no_tile_is_stored_twice(tiling: Tiling, steps: [Step]) {
  require keeps_the_rules(tiling, steps)

  spec stored = stored_tiles(steps)

  claim stored.all_distinct(tile => tile)
  claim every tile in stored {
    tiling.rows.has(tile.row) and tiling.columns.has(tile.column)
  }

  if steps.size > 0 { no_tile_is_stored_twice(tiling, steps[..steps.size - 1]) }
}

// Since no tile is stored twice, counting the stores shows whether one is missing.
internal proof fn enough_stores_miss_no_tile(tiling: Tiling, steps: [Step], tile: Tile) {
  spec stored = stored_tiles(steps)
  spec across = tiling.columns.tiles()

  require keeps_the_rules(tiling, steps), stored.size == tiling.rows.tiles() * across
  require tiling.rows.has(tile.row), tiling.columns.has(tile.column)

  claim stored.has(tile)

  no_tile_is_stored_twice(tiling, steps)

  pigeonhole_in_range(stored, each => place(each.row, each.column, across), 0, stored.size)
  spec wanted = place(tile.row, tile.column, across)
  prove any each in stored { place(each.row, each.column, across) == wanted }
}
