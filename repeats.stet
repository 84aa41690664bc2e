// Finds where a plan's timing repeats, so that a dry run can count the repeats and not follow them.
//
// Whole column tiles have the same instructions, apart from which banks and accumulators they take.
// Those are all alike and are taken in turn, so what matters about one is its *turn*: how many
// others are taken before it. Timing only adds to cycles and compares them, so what matters about a
// cycle is its *lag*: how long after the feeder is free it comes. If a dry run has the same lags,
// turn for turn, as it had some column tiles ago, then all that happened since will happen again.
//
// Waiting for every lag to agree would take at least one round of all the parts, however many are
// spare. So each test below leaves out the differences that can't change a wait or its cause.
part of dry_run

// Adds column tiles until it has skipped some repeats, or has `until` of them. A repeat may be any
// number of column tiles long, and Brent's method finds it while keeping just one earlier state.
fn DryRun.follow_to_repeats(edit self, until: Size) {
  var kept: DryRun? = none, next_to_keep = 1
  while @totals.column_tiles < until {
    @add_column()
    if kept is some(earlier) and @is_repeat_of(earlier) {
      @totals.skip_repeats(earlier.totals, until)
      return
    }

    if @totals.column_tiles >= next_to_keep {
      kept = self
      next_to_keep = 2 * @totals.column_tiles
    }
  }
}

// Counts what's been added since `earlier` again, as many times as fit before column tile `until`.
// Each repeat leaves the same waits ahead as it found, so the dry run carries on from where it is.
fn Totals.skip_repeats(edit self, earlier: Totals, until: Size) {
  period = @column_tiles - earlier.column_tiles
  times = (until - @column_tiles) / period
  @column_tiles += times * period
  @cycles += times * (@cycles - earlier.cycles)
  @loads += times * (@loads - earlier.loads)
  @tally.repeat_since(earlier.tally, times)
}

fn DryRun.is_repeat_of(self, earlier: DryRun) -> Bool {
  @stores_repeat(earlier) and @loads_repeat(earlier) and @hold_lags() == earlier.hold_lags()
}

// It's negative for a cycle before the feeder is free.
fn DryRun.lag(self, cycle: Cycle) -> Int { cycle - @causes.units.feeder_free }

// A hold that's over by the time the feeder is free can't be the cause of a wait.
fn DryRun.hold_lags(self) -> (Int, Int) {
  (max(@lag(@causes.load_held_until), 0), max(@lag(@causes.store_held_until), 0))
}

fn DryRun.stores_repeat(self, earlier: DryRun) -> Bool {
  if @storer_lag() != earlier.storer_lag() { return false }

  // Unused accumulators have the first turns, and `earlier` had at least as many of them. None is
  // busy for longer than the storer, so from turn `storer_lag` on, every lag is harmless.
  unused = @design.accumulators - @causes.units.accumulator_free.size
  all_turns(unused, min(@design.accumulators, @storer_lag()), turn => {
    @accumulator_lags(turn) == earlier.accumulator_lags(turn)
  })
}

fn DryRun.storer_lag(self) -> Int { @lag(@causes.units.storer_free) }

// When an accumulator's hold ends, and when it's free. Each one that's taken before it gets a pass,
// which keeps the feeder for at least a cycle. So lags of up to `turn` are harmless, and count as
// the same.
fn DryRun.accumulator_lags(self, turn: Size) -> (Int, Int) {
  accumulator = (@order.next_accumulator + turn) % @design.accumulators
  free = @causes.units.accumulator_free.get(accumulator) else return (turn, turn)
  (max(@lag(@causes.accumulator_held_until[accumulator]), turn), max(@lag(free), turn))
}

// The loads repeat if their lags agree, or if they're ahead and will stay ahead. The second case is
// for a loader that outruns the feeder, whose lags keep changing until it has filled every bank.
//
// If no cycle since `earlier` went to loading, no load decided a pass's start or the cause of its
// wait. With the loader and every bank free no later than they were, each coming load ends no later
// than the one that it repeats, so none of them will decide anything either.
fn DryRun.loads_repeat(self, earlier: DryRun) -> Bool {
  is_ahead = @totals.tally.of(:loading) == earlier.totals.tally.of(:loading)
  gain = earlier.loader_lag() - @loader_lag()
  if gain < 0 or (gain > 0 and not is_ahead) { return false }

  // A bank may even be free later than before, if that leaves time for all of a repeat's loads
  // before the repeat begins. The loader lost no ground, so those loads take no longer than the
  // repeat does, and such a delay can't grow from one repeat to the next.
  repeat_loads = @totals.loads - earlier.totals.loads
  long_free = -repeat_loads * @design.load_cycles()
  unused = @design.weight_banks - @causes.units.bank_free.size
  all_turns(unused, @design.weight_banks, turn => {
    (lag, earlier_lag) = (@bank_lag(turn), earlier.bank_lag(turn))
    lag == earlier_lag or (is_ahead and lag <= max(earlier_lag, long_free))
  })
}

fn DryRun.loader_lag(self) -> Int { @lag(@causes.units.loader_free) }

// When a bank is free. Each one that's taken before it gets a load and a pass. A lag that's over by
// the end of those loads delays nothing, and one that's over by the end of those passes isn't seen
// as draining. So lags that are over by both are harmless, and count as the same.
fn DryRun.bank_lag(self, turn: Size) -> i128 {
  after_loads = @loader_lag() + i128(turn) * @design.load_cycles()
  harmless = min(after_loads, turn)
  bank = (@next_bank() + turn) % @design.weight_banks
  free = @causes.units.bank_free.get(bank) else return harmless
  max(@lag(free), harmless)
}

// Two states of a long rhythm agree over long runs of turns, so this tries distant ones first.
fn all_turns(from: Size, until: Int, agrees: fn(Size) -> Bool) -> Bool {
  for step in [4096, 64, 1] {
    for turn in from..until by step {
      if not agrees(turn) { return false }
    }
  }

  true
}
