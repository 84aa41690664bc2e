// What each cell does on each cycle.
//
// Timing doesn't depend on the numbers, so this needs only the program. Every cell sees what the
// top left one saw, `row + column` cycles later, so one record for each pass covers the whole grid.
part pictures

import unicode
import ./design { Design, Tiling }
import ./program { Program }
import ./schedule { Cycle, Load, Pass, Store }

// The last four are the reasons for waiting.
pub table Activity | symbol: Char | meaning: Str {
  working          | '#'          | "multiplying two real numbers"
  padding          | 'o'          | "multiplying zeros beyond a matrix's edge"
  filling          | '>'          | "waiting for the first row to reach it"
  draining         | '.'          | "waiting for earlier rows to get out"
  loading          | 'w'          | "waiting for weights to shift in"
  storing          | 's'          | "waiting for a tile to be stored"
}

// The cycles from `from` up to, but not including, `until`.
pub data Span { activity: Activity, from: Cycle, until: Cycle }

// Counts of cell-cycles, each of which is one cell for one cycle. The largest grid has too many
// for an Int after 2^31 cycles.
pub type Tally { counts: [i128; 6] = [0; 6] }

Tally is Equal

internal fn Tally.new() -> Tally { Tally {} }

pub fn Tally.of(self, activity: Activity) -> i128 { @counts[Int(activity)] }

pub fn Tally.total(self) -> i128 { @counts.sum() }

pub fn Tally.waiting(self) -> i128 { @total() - @of(:working) - @of(:padding) }

fn Tally.add(edit self, activity: Activity, count: i128) { @counts[Int(activity)] += count }

fn Tally.add_spans(edit self, spans: [Span], cells: Size) {
  for span in spans { @add(span.activity, i128(cells) * (span.until - span.from)) }
}

// Counts what's been added since it was `earlier`, that many times more.
internal fn Tally.repeat_since(edit self, earlier: Tally, times: Size) {
  for activity in Activity.all {
    @add(activity, times * (@of(activity) - earlier.of(activity)))
  }
}

// A wait and the pass that ends it, as the top left cell sees them. The last one has no pass.
internal data Stretch {
  previous_end: Cycle?,
  drained: Cycle,
  loaded: Cycle,
  start: Cycle,
  height: Size = 0,

  // The part of the grid that has real weights.
  depth: Size = 0,
  width: Size = 0,
}

fn Stretch.is_between_passes(self) -> Bool { @previous_end is not none and @height > 0 }

// Follows a program's steps in order, and works out why each pass waited. It keeps none of them.
internal type Causes {
  design: Design,
  tiling: Tiling,
  previous_end: Cycle? = none,
  loader_free: Cycle = 0,
  bank_free: List<Cycle>,
  sums_arrived: List<Cycle>,

  // A load or a store is held until the rows that it waits for are out, and so are those that are
  // behind it in its unit.
  load_held_until: Cycle = 0,
  store_held_until: Cycle = 0,
  accumulator_held_until: List<Cycle>,
}

internal fn Causes.new(design: Design, tiling: Tiling) -> Causes {
  Causes {
    design,
    tiling,
    bank_free: List<Cycle>.filled(design.weight_banks, 0),
    sums_arrived: List<Cycle>.filled(design.accumulators, 0),
    accumulator_held_until: List<Cycle>.filled(design.accumulators, 0),
  }
}

internal inline fn Causes.add_load(edit self, load: Load) {
  @load_held_until = max(@load_held_until, @bank_free[load.bank])
  @loader_free = load.start + @design.load_cycles()
}

internal inline fn Causes.add_store(edit self, store: Store) {
  @store_held_until = max(@store_held_until, @sums_arrived[store.accumulator])
  @accumulator_held_until[store.accumulator] = @store_held_until
}

internal inline fn Causes.add_pass(edit self, pass: Pass) -> Stretch {
  drained = max(@load_held_until, @accumulator_held_until[pass.accumulator])
  stretch = Stretch {
    previous_end: @previous_end,
    drained,
    loaded: max(drained, @loader_free),
    start: pass.start,
    height: pass.height,
    depth: @tiling.depth.length(pass.depth_tile),
    width: @tiling.columns.length(pass.tile.column),
  }

  @previous_end = pass.start + pass.height
  @bank_free[pass.bank] = pass.bank_free(@design)
  @sums_arrived[pass.accumulator] = pass.sums_arrived(@design)
  stretch
}

// Adds parts that have never been used, until there are this many.
internal fn Causes.grow_to(edit self, banks: Size, accumulators: Size) {
  @bank_free.grow_to(banks, 0)
  @sums_arrived.grow_to(accumulators, 0)
  @accumulator_held_until.grow_to(accumulators, 0)
}

internal fn Causes.last_stretch(self, drained: Cycle, cycles: Cycle) -> Stretch {
  Stretch {
    previous_end: @previous_end,
    drained,
    loaded: max(drained, @loader_free),
    start: cycles,
  }
}

pub type Timeline {
  pub readonly design: Design,
  pub readonly cycles: Cycle,
  stretches: List<Stretch>,
}

pub fn Timeline.new(program: Program) -> Timeline {
  design = program.schedule.design
  var causes = Causes.new(design, program.tiling), stretches = List<Stretch>()
  for step in program.schedule.steps {
    match step {
      :load(load) => causes.add_load(load)
      :store(store) => causes.add_store(store)
      :pass(pass) => stretches.push(causes.add_pass(pass))
    }
  }

  cycles = program.schedule.cycles()
  stretches.push(causes.last_stretch(program.schedule.drained(), cycles))
  Timeline { design, cycles, stretches }
}

pub fn Timeline.activity(self, row: Size, column: Size, cycle: Cycle) -> Activity {
  require row < @design.rows, column < @design.columns, cycle < @cycles

  at = @stretches.partition_point(each => each.start + each.height + row + column <= cycle)
  spans = @stretches[at].spans(row, column)
  span = spans.first_where(each => cycle < each.until) else panic("a stretch covers its cycles")
  span.activity
}

// One cell's whole history, in order. Neighboring spans have different activities.
pub fn Timeline.spans(self, row: Size, column: Size) -> List<Span> {
  require row < @design.rows, column < @design.columns

  var spans = List<Span>()
  for stretch in @stretches {
    for span in stretch.spans(row, column) {
      if span.from == span.until { continue }
      if edit spans.last() is some(last) and last.activity == span.activity {
        last.until = span.until
      } else {
        spans.push(span)
      }
    }
  }

  spans
}

pub fn Timeline.cell_tally(self, row: Size, column: Size) -> Tally {
  var tally = Tally {}
  tally.add_spans(@spans(row, column), 1)
  tally
}

// The sum of every cell's tally.
pub fn Timeline.tally(self) -> Tally {
  var tally = Tally {}
  for stretch in @stretches { tally.add_stretch(stretch, @design) }
  tally
}

internal inline fn Tally.add_stretch(edit self, stretch: Stretch, design: Design) {
  (rows, columns) = (design.rows, design.columns)
  real_cells = stretch.depth * stretch.width
  @add(:working, i128(stretch.height) * real_cells)
  @add(:padding, i128(stretch.height) * (rows * columns - real_cells))
  if stretch.is_between_passes() {
    // Most passes don't wait at all.
    if stretch.previous_end != stretch.start { @add_spans(stretch.waits(0), rows * columns) }
    return
  }

  for diagonal in 0..rows + columns - 1 {
    cells = min(diagonal, rows - 1) - max(diagonal - columns + 1, 0) + 1
    @add_spans(stretch.waits(diagonal), cells)
  }
}

// Some of these may be empty.
fn Stretch.spans(self, row: Size, column: Size) -> [Span; 5] {
  waits = @waits(row + column)
  from = waits[3].until
  activity: Activity = if row < @depth and column < @width { :working } else { :padding }

  [waits[0], waits[1], waits[2], waits[3], Span { activity, from, until: from + @height }]
}

// A gap between two passes marches through the grid as rows do, and keeps the cause that held the
// feeder up. Before the first pass and after the last, a cause ends for every cell at once.
fn Stretch.waits(self, diagonal: Size) -> [Span; 4] {
  from = if @previous_end is some(end) { end + diagonal } else { 0 }
  until = if @height > 0 { @start + diagonal } else { @start }
  delay = if @is_between_passes() { diagonal } else { 0 }
  drained = max(@drained + delay, from)
  loaded = max(@loaded + delay, from)
  started = max(@start + delay, from)
  [
    Span { activity: :draining, from, until: drained },
    Span { activity: :loading, from: drained, until: loaded },
    Span { activity: :storing, from: loaded, until: started },
    Span { activity: :filling, from: started, until },
  ]
}
