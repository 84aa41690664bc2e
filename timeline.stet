// What each cell does on each cycle.
//
// Timing doesn't depend on the numbers, so this needs only the program. Every cell sees what the
// top left one saw, `row + column` cycles later, so one record for each pass covers the whole grid.
part causes, pictures

import unicode
import ./design { Count, Design, Tiling }
import ./program { Program }
import ./schedule { Cycle, Load, Tile, Units }

// The last four are the reasons for waiting.
pub table Activity | symbol: Char | meaning: Str {
  working          | '#'          | "multiplying two real numbers"
  padding          | 'o'          | "multiplying zeros beyond a matrix's edge"
  filling          | '>'          | "waiting for the first row to reach it"
  draining         | '.'          | "waiting for earlier rows to get out"
  loading          | 'w'          | "waiting for weights to shift in"
  storing          | 's'          | "waiting for a tile to be stored"
}

// The cycles from `from` up to, but not including, `until`.
pub data Span { activity: Activity, from: Cycle, until: Cycle }

// Counts of cell-cycles, each of which is one cell for one cycle. The largest grid has too many
// for an Int after 2^31 cycles.
pub type Tally { counts: [i128; 6] = [0; 6] }

Tally is Equal

internal fn Tally.new() -> Tally { Tally {} }

pub fn Tally.of(self, activity: Activity) -> i128 { @counts[Int(activity)] }

pub fn Tally.total(self) -> i128 { @counts.sum() }

pub fn Tally.waiting(self) -> i128 { @total() - @of(:working) - @of(:padding) }

fn Tally.add(edit self, activity: Activity, count: i128) { @counts[Int(activity)] += count }

fn Tally.add_spans(edit self, spans: [Span], cells: Size) {
  for span in spans { @add(span.activity, i128(cells) * (span.until - span.from)) }
}

// Counts what's been added since it was `earlier`, that many times more.
internal fn Tally.repeat_since(edit self, earlier: Tally, times: Size) {
  for activity in Activity.all {
    @add(activity, times * (@of(activity) - earlier.of(activity)))
  }
}

// A wait and the pass that ends it, as the top left cell sees them. The last one has no pass, and
// its `start` is where the program ends.
internal data Stretch {
  feeder_free: Cycle,
  drained: Cycle,
  loaded: Cycle,
  start: Cycle,
  height: Size = 0,

  // The part of the grid that has real weights.
  depth: Size = 0,
  width: Size = 0,
}

// Every pass has a row, so the feeder is free on cycle 0 only before the first.
fn Stretch.follows_a_pass(self) -> Bool { @feeder_free > 0 }

fn Stretch.is_between_passes(self) -> Bool { @follows_a_pass() and @height > 0 }

pub type Timeline {
  pub readonly design: Design,
  pub readonly cycles: Cycle,
  stretches: List<Stretch>,
}

pub fn Timeline.new(program: Program) -> Timeline {
  design = program.schedule.design
  var causes = Causes.new(design, program.tiling, design.weight_banks, design.accumulators)
  var stretches = List<Stretch>()
  for step in program.schedule.steps {
    match step {
      :load(load) => causes.add_load(load.depth_tile, load.column_tile)
      :store(store) => causes.add_store(store.tile, store.height, store.accumulator)
      :pass(pass) =>
        stretches.push(causes.add_pass(pass.tile.row, pass.height, pass.accumulator, pass.is_first))
    }
  }

  last = causes.last_stretch()
  stretches.push(last)
  Timeline { design, cycles: last.start, stretches }
}

pub fn Timeline.activity(self, row: Size, column: Size, cycle: Cycle) -> Activity {
  require row < @design.rows, column < @design.columns, cycle < @cycles

  at = @stretches.partition_point(each => each.start + each.height + row + column <= cycle)
  spans = @stretches[at].spans(row, column)
  span = spans.first_where(each => cycle < each.until) else panic("a stretch covers its cycles")
  span.activity
}

// One cell's whole history, in order. Neighboring spans have different activities.
pub fn Timeline.spans(self, row: Size, column: Size) -> List<Span> {
  require row < @design.rows, column < @design.columns

  var spans = List<Span>()
  for stretch in @stretches {
    for span in stretch.spans(row, column) {
      if span.from == span.until { continue }
      if edit spans.last() is some(last) and last.activity == span.activity {
        last.until = span.until
      } else {
        spans.push(span)
      }
    }
  }

  spans
}

pub fn Timeline.cell_tally(self, row: Size, column: Size) -> Tally {
  var tally = Tally {}
  tally.add_spans(@spans(row, column), 1)
  tally
}

// The sum of every cell's tally.
pub fn Timeline.tally(self) -> Tally {
  var tally = Tally {}
  for stretch in @stretches { tally.add_stretch(stretch, @design) }
  tally
}

internal inline fn Tally.add_stretch(edit self, stretch: Stretch, design: Design) {
  (rows, columns) = (design.rows, design.columns)
  real_cells = stretch.depth * stretch.width
  @add(:working, i128(stretch.height) * real_cells)
  @add(:padding, i128(stretch.height) * (rows * columns - real_cells))
  if stretch.is_between_passes() {
    // Most passes don't wait at all.
    if stretch.feeder_free != stretch.start { @add_spans(stretch.waits(0), rows * columns) }
    return
  }

  for diagonal in 0..rows + columns - 1 {
    cells = min(diagonal, rows - 1) - max(diagonal - columns + 1, 0) + 1
    @add_spans(stretch.waits(diagonal), cells)
  }
}

// Some of these may be empty.
fn Stretch.spans(self, row: Size, column: Size) -> [Span; 5] {
  waits = @waits(row + column)
  from = waits[3].until
  activity: Activity = if row < @depth and column < @width { :working } else { :padding }

  [waits[0], waits[1], waits[2], waits[3], Span { activity, from, until: from + @height }]
}

// A gap between two passes marches through the grid as rows do, and keeps the cause that held the
// feeder up. Before the first pass and after the last, a cause ends for every cell at once.
fn Stretch.waits(self, diagonal: Size) -> [Span; 4] {
  from = if @follows_a_pass() { @feeder_free + diagonal } else { 0 }
  until = if @height > 0 { @start + diagonal } else { @start }
  delay = if @is_between_passes() { diagonal } else { 0 }
  drained = max(@drained + delay, from)
  loaded = max(@loaded + delay, from)
  started = max(@start + delay, from)
  [
    Span { activity: :draining, from, until: drained },
    Span { activity: :loading, from: drained, until: loaded },
    Span { activity: :storing, from: loaded, until: started },
    Span { activity: :filling, from: started, until },
  ]
}
