import ./helpers { Case, origin, small }
import ./schedule { Store }

// On the small design, there are two tiles along each axis, and the second is short.
const ragged = Shape { rows: 3, depth: 3, columns: 3 }

test "a tile or an accumulator that doesn't exist is refused" {
  var program = Program.new(small, ragged)
  outside = each(-1, 2, Int.max_value())
  expect program.load(outside, 0) fails :no_such_weights(_, 0)
  expect program.load(0, outside) fails :no_such_weights(0, _)
  program.load(0, 0)
  expect program.multiply(outside, 0) fails :no_such_rows(_)
  expect program.accumulate(outside, 0) fails :no_such_rows(_)
  expect program.multiply(0, outside) fails :no_such_accumulator(_)
  expect program.accumulate(0, outside) fails :no_such_accumulator(_)
  expect program.store(outside) fails :no_such_accumulator(_)
  expect program.schedule.steps.size == 1
}

test "a tile is stored only when each contribution has been added once" {
  var program = Program.new(small, ragged)
  expect program.multiply(0, 0) fails :no_weights_loaded
  program.load(1, 0)
  expect program.accumulate(0, 0) fails :accumulator_empty
  expect program.store(0) fails :accumulator_empty
  program.multiply(0, 0)
  expect program.accumulate(0, 0) fails :already_added(1)
  expect program.store(0) fails :contribution_missing(0)
  program.load(0, 0)
  program.accumulate(0, 0)
  expect program.tiles_left() == 4
  program.store(0)
  expect program.tiles_left() == 3
  expect program.store(0) fails :accumulator_empty
  expect program.multiply(0, 0) fails :already_begun(Tile { row: 0, column: 0 })
}

test "one tile's sums never mix with another's" {
  var program = Program.new(small, ragged)
  program.load(0, 0)
  program.multiply(0, 0)
  expect program.multiply(1, 0) fails :accumulator_holds(Tile { row: 0, column: 0 })
  expect program.multiply(0, 1) fails :already_begun(Tile { row: 0, column: 0 })
  program.load(1, 0)
  expect program.accumulate(1, 0) fails :accumulator_holds(Tile { row: 0, column: 0 })
  program.load(1, 1)
  expect program.accumulate(0, 0) fails :accumulator_holds(Tile { row: 0, column: 0 })
}

test "a refusal says what's wrong" {
  refusals: List<Refusal> = [
    :no_such_weights(2, 0),
    :accumulator_holds(origin),
    :contribution_missing(1),
  ]
  expect refusals.map(refusal => "{refusal}") == [
    "there's no tile of weights at (2, 0)",
    "the accumulator is in use for tile (0, 0)",
    "depth tile 1 isn't in the accumulator yet",
  ]
}

fn refusal_of(call: fn() fails Refusal) -> Text? {
  call() catch refusal { return "{refusal}" }
  none
}

test "a call with several faults is refused for the first, in words" {
  var program = Program.new(Design { rows: 2, columns: 2 }, Shape { rows: 3, depth: 3, columns: 2 })
  expect refusal_of(() => program.multiply(5, 7)) == "there's no row tile 5"
  expect refusal_of(() => program.multiply(0, 7)) == "no weights have been loaded"
  program.load(0, 0)
  expect refusal_of(() => program.multiply(0, 7)) == "there's no accumulator 7"
  expect refusal_of(() => program.accumulate(0, 0))
    == "the accumulator is empty, so it needs a multiply first"
  program.multiply(0, 0)
  expect refusal_of(() => program.multiply(0, 1)) == "tile (0, 0) has already had its multiply"
  expect refusal_of(() => program.accumulate(0, 0)) == "depth tile 0 is already in the accumulator"
}

fn instructions(program: Program) -> List<Step> {
  program.schedule.steps.map(step => match step {
    :load(load) => Step.load(Load { ..load, start: 0 })
    :pass(pass) => Step.pass(Pass { ..pass, start: 0 })
    :store(store) => Step.store(Store { ..store, start: 0 })
  })
}

// A random program, and then the plan of each group size.
fn programs_for(case: Case) -> List<Program> {
  var programs = [case.random_program()].list()
  for size in 1..=case.accumulators {
    programs.push(Program.grouped_plan(case.design(), case.shape(), size))
  }

  programs
}

test "raising the load speed keeps the instructions, and never adds cycles" (case: Case) {
  var slower = programs_for(Case { ..case, load_speed: 1 })
  for load_speed in 2..=6 {
    faster = programs_for(Case { ..case, load_speed })
    for at, program in faster {
      expect instructions(program) == instructions(slower[at])
      expect program.schedule.cycles() <= slower[at].schedule.cycles()
    }

    slower = faster
  }
}
