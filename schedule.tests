import ./design { Speed }
import ./helpers { Few, origin, starts }

fn two_tiles(weight_banks: Count, load_speed: Speed = 1) -> Schedule {
  var schedule = Schedule.new(Design { rows: 3, columns: 4, weight_banks, load_speed })
  for depth_tile in 0..2 {
    schedule.add_load(depth_tile, 0)
    schedule.add_pass(0, 5, 0, depth_tile == 0)
  }

  schedule.add_store(origin, 5, 0)
  schedule
}

// The first pass feeds on cycles 3 to 7, so its last row is in the top right cell on cycle 10.
test "with one bank, a load waits for the rows that need the old weights" {
  expect starts(two_tiles(1)) == [0, 3, 11, 14, 25]
  expect two_tiles(1).cycles() == 30
}

test "with two banks, one pass follows another with no gap" {
  expect starts(two_tiles(2)) == [0, 3, 3, 8, 19]
}

// The first pass feeds on cycles 1 to 5, so its last row is in the bottom right cell on cycle 10.
test "a load of one cycle waits for the old rows to leave the whole grid" {
  expect starts(two_tiles(1, load_speed: each(3, 4, Int.max_value()))) == [0, 1, 11, 12, 23]
}

// The model works out no times. It moves markers through a grid, and on each cycle it starts
// whatever the markers that it can see don't rule out.
type Which = Int where 0 <= it <= 1
type Call = load | pass(Few, Which) | store(Few, Which)
type Calls = List<Call> where it.size <= 16

// A call, and how far it has got.
data Operation { call: Call, bank: Int, start: Int? = none, rows_left: Int }

// One value of an operation's row. Its sum is on the way to the accumulator when it's below the
// grid.
data Marker { operation: Size, row: Int, column: Int }

// Whether weights that began to shift in now would ever be in a row of the grid with a marker.
fn would_overtake(markers: [Marker], design: Design) -> Bool {
  var ahead = copy markers, rows_changed = 0
  while rows_changed < design.rows {
    rows_changed = min(rows_changed + design.load_speed, design.rows)
    if ahead.any(marker => marker.row < rows_changed) { return true }
    ahead = marched(ahead, design)
  }

  false
}

fn must_wait(
  design: Design,
  operation: Operation,
  earlier: Operation,
  earlier_markers: [Marker],
) -> Bool {
  is_unfinished = earlier.rows_left > 0
  match (earlier.call, operation.call) {
    (:load, :load) | (:load, :pass(_, _)) => is_unfinished
    (:pass(_, _), :pass(_, _)) | (:store(_, _), :store(_, _)) => is_unfinished
    (:pass(_, _), :load) =>
      earlier.bank == operation.bank and (is_unfinished or would_overtake(earlier_markers, design))
    (:pass(_, a), :store(_, b)) => a == b and (is_unfinished or not earlier_markers.is_empty())
    (:store(_, a), :pass(_, b)) => a == b and is_unfinished
    (:load, :store(_, _)) | (:store(_, _), :load) => false
  }
}

fn marched(markers: [Marker], design: Design) -> List<Marker> {
  var next = List<Marker>()
  for marker in markers {
    if marker.row == 0 and marker.column + 1 < design.columns {
      next.push(Marker { ..marker, column: marker.column + 1 })
    }

    if marker.row < design.rows { next.push(Marker { ..marker, row: marker.row + 1 }) }
  }

  next
}

fn modeled_starts(design: Design, calls: [Call]) -> List<Int> {
  var operations = List<Operation>(), loads = 0
  for call in calls {
    if call is :load { loads += 1 }
    rows_left: Int = match call {
      :load => design.rows
      :pass(height, _) | :store(height, _) => height
    }

    operations.push(Operation { call, bank: (loads - 1) % design.weight_banks, rows_left })
  }

  var markers = List<Marker>(), cycle = 0
  while operations.any(operation => operation.start is none) {
    for at in 0..operations.size {
      if operations[at].start is not none { continue }
      is_held = at.any_below(
        earlier => must_wait(
          design,
          operations[at],
          operations[earlier],
          markers.filter(marker => marker.operation == earlier),
        )
      )
      if not is_held { operations[at].start = cycle }
    }

    for at, edit operation in operations {
      if operation.start is none or operation.rows_left == 0 { continue }
      operation.rows_left -= if operation.call is :load {
        min(design.load_speed, operation.rows_left)
      } else {
        1
      }

      if operation.call is :pass(_, _) { markers.push(Marker { operation: at, row: 0, column: 0 }) }
    }

    markers = marched(markers, design)
    cycle += 1
  }

  operations.filter_map(operation => operation.start)
}

test "each instruction starts on the first cycle that a watcher of the grid would allow" (
  rows: Few,
  columns: Few,
  weight_banks: Few,
  load_speed: Few,
  rest: Calls,
) {
  design = Design { rows, columns, weight_banks, accumulators: 2, load_speed }
  var calls: List<Call> = [:load]
  calls.extend(rest)
  var schedule = Schedule.new(design)
  for call in calls {
    match call {
      :load => schedule.add_load(0, 0)
      :pass(height, accumulator) => schedule.add_pass(0, height, accumulator, false)
      :store(height, accumulator) => schedule.add_store(origin, height, accumulator)
    }
  }

  expect starts(schedule) == modeled_starts(design, calls)
}
