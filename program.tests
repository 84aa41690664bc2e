// There are two tiles along each axis, and the second is short.
const small = Design { rows: 2, columns: 2, tile_height: 2 }
const ragged = Shape { rows: 3, depth: 3, columns: 3 }
const origin = Tile { row: 0, column: 0 }

test "a tile or an accumulator that doesn't exist is refused" {
  var program = Program.new(small, ragged)
  outside = each(-1, 2, Int.max_value())
  expect program.load(outside, 0) fails :no_such_weights(_, 0)
  expect program.load(0, outside) fails :no_such_weights(0, _)
  program.load(0, 0)
  expect program.multiply(outside, 0) fails :no_such_rows(_)
  expect program.accumulate(outside, 0) fails :no_such_rows(_)
  expect program.multiply(0, outside) fails :no_such_accumulator(_)
  expect program.accumulate(0, outside) fails :no_such_accumulator(_)
  expect program.store(outside) fails :no_such_accumulator(_)
  expect program.schedule.steps.size == 1
}

test "a tile is stored only when each contribution has been added once" {
  var program = Program.new(small, ragged)
  expect program.multiply(0, 0) fails :no_weights_loaded
  program.load(1, 0)
  expect program.accumulate(0, 0) fails :accumulator_empty
  expect program.store(0) fails :accumulator_empty
  program.multiply(0, 0)
  expect program.accumulate(0, 0) fails :already_added(1)
  expect program.store(0) fails :contribution_missing(0)
  program.load(0, 0)
  program.accumulate(0, 0)
  expect program.tiles_left() == 4
  program.store(0)
  expect program.tiles_left() == 3
  expect program.store(0) fails :accumulator_empty
  expect program.multiply(0, 0) fails :already_begun(Tile { row: 0, column: 0 })
}

test "one tile's sums never mix with another's" {
  var program = Program.new(small, ragged)
  program.load(0, 0)
  program.multiply(0, 0)
  expect program.multiply(1, 0) fails :accumulator_holds(Tile { row: 0, column: 0 })
  expect program.multiply(0, 1) fails :already_begun(Tile { row: 0, column: 0 })
  program.load(1, 0)
  expect program.accumulate(1, 0) fails :accumulator_holds(Tile { row: 0, column: 0 })
  program.load(1, 1)
  expect program.accumulate(0, 0) fails :accumulator_holds(Tile { row: 0, column: 0 })
}

test "a plan stores every tile" {
  shape = Shape { rows: each(0..6), depth: each(0..6), columns: each(0..6) }
  expect Program.plan(small, shape).tiles_left() == 0
}

test "a plan doesn't load the weights that are already there" {
  plan = Program.plan(small, Shape { rows: 9, depth: 2, columns: 4 })
  expect plan.schedule.steps.count(step => step is :load(_)) == 2
}

test "a refusal says what's wrong" {
  refusals: List<Refusal> = [
    :no_such_weights(2, 0),
    :accumulator_holds(origin),
    :contribution_missing(1),
  ]
  expect refusals.map(refusal => "{refusal}") == [
    "there's no tile of weights at (2, 0)",
    "the accumulator is in use for tile (0, 0)",
    "depth tile 1 isn't in the accumulator yet",
  ]
}
