# systolic

This Stet package multiplies matrices of signed bytes on an invented processor, which marches skewed rows through a grid of multipliers. It returns the product, and shows when each cell of the grid worked, handled padding or waited, and why.

It's for people who multiply large tables of small integers, such as data scientists comparing compounds, and who want to see why a matrix unit often sits idle. You can change the hardware, the sizes of the matrices or the order of the work, and see what that does to every cycle.

Before you give it a large job, read [Time and memory](#time-and-memory). The last section says [what's proved, and what's tested](#whats-proved-and-whats-tested).

## A first multiplication

Make a program, and add this package to it:

```sh
stet new compounds tool empty
cd compounds
stet add PATH/TO/THIS/FOLDER lab/systolic
```

Put this in src/main.stet, and run it with `stet run`. It chooses the hardware (a `Design`), plans the instructions (a `Program`), runs them, and shows where the time went (a `Timeline`).

```stet
import lab/systolic { Design, Matrix, Program, Timeline }

fn main() {
  left = Matrix<i8>.from_rows([[1, 2, 3], [4, 5, 6], [7, 8, 9]])
  right = Matrix<i8>.from_rows([[1, 0], [0, 1], [-1, 2]])
  design = Design { rows: 2, columns: 2, weight_banks: 1 }
  program = Program.plan(design, systolic.shape_of(left, right))

  product = systolic.run(program, left, right)
  Console.print("{product.matrix.entries}")

  timeline = Timeline.new(program)
  Console.print(timeline.summary())
  Console.print(timeline.chart(0, timeline.cycles))
}
```
```text
[-2, 8, -2, 17, -2, 26]
17 cycles on a grid of 2x2
# working   18  26.5%  multiplying two real numbers
o padding    6   8.8%  multiplying zeros beyond a matrix's edge
> filling    4   5.9%  waiting for the first row to reach it
. draining  12  17.6%  waiting for earlier rows to get out
w loading   16  23.5%  waiting for weights to shift in
s storing   12  17.6%  waiting for a tile to be stored

cycle  0         10
0,0    ww###.ww###...sss
0,1    ww>###.ww###..sss
1,0    ww>###.wwooo..sss
1,1    ww>>###.wwooo.sss
```

The first line is the product, a row at a time. The summary counts cell-cycles, each of which is one cell for one cycle. The chart has a line for each cell, named by its row and column, with one of the summary's symbols for each cycle.

For a longer example, demo/main.stet compares some compounds, and then shows what awkward sizes and scarce hardware cost a larger grid, and what grouping and faster loads win back. In this package's folder, build it with `stet build demo/main.stet -o tmp/demo`, and run `tmp/demo`.

## The processor

Each cell holds a **weight**, which is a number from the right matrix. On every cycle it takes a value from its left and a sum from above, adds `value * weight`, and passes both on. A row of the left matrix enters **skewed**, with each value a cycle behind the one above it. Sums leave the bottom of the grid for an **accumulator**, which adds them up.

A job's `Shape` has three sizes: the left matrix is `rows` by `depth`, and the right one is `depth` by `columns`. So the job above is 3 by 3 by 2. Matrices seldom fit the grid, so each size is cut into tiles, which are numbered from 0:
- A **row tile** is up to `tile_height` rows of the left matrix.
- A **depth tile** is as much of the depth as the grid has rows.
- A **column tile** is as many of the right matrix's columns as the grid has columns.

The last tile is **ragged** if a size doesn't divide evenly. Where that leaves cells beyond a matrix's edge, they multiply zeros, which is **padding**.

A **load** puts the weights for one depth tile and one column tile in a **bank**, which has room for one weight in each cell. A **pass** streams one row tile past the latest load's weights. Each row tile and column tile make one tile of the product, which needs a **contribution** from every depth tile. Its first pass is a `multiply`, and the rest are each an `accumulate`. A **store** then copies it from its accumulator to the product.

| `Design` field | Default | Meaning |
|-|-|-|
| `rows`, `columns` | 32 | The grid, and so a tile of weights. Each is at most 65,536. |
| `tile_height` | 128 | The most rows of the left matrix that one instruction streams. |
| `weight_banks` | 2 | Weights for each cell. With two, a load can overlap a multiply. |
| `accumulators` | 2 | Tiles of the product that can be in progress. |
| `accumulator_bits` | 32 | From 1 to 64. A larger sum wraps, as in two's complement, and `product.wrapped` counts the entries that did. |
| `load_speed` | 1 | Rows of weights that a load shifts in on each cycle, from 1 up. At `rows` or more, a load takes one cycle. |

## Writing your own program

`Program.plan` writes a whole program, but you can also build one a call at a time. With the first example's `design`, `left` and `right`, this is the same program as its plan:

```stet
var by_hand = Program.new(design, systolic.shape_of(left, right))
by_hand.load(depth_tile: 0, column_tile: 0)
by_hand.multiply(row_tile: 0, accumulator: 0)
by_hand.load(depth_tile: 1, column_tile: 0)
by_hand.accumulate(row_tile: 0, accumulator: 0)
by_hand.store(accumulator: 0)
```

| Call | What it does | Waits for | Cycles |
|-|-|-|-|
| `load` | Shifts a tile of weights down into the next bank | Rows that need that bank's old weights, until it can't overtake them | `rows / load_speed`, rounded up |
| `multiply` | Streams a tile past the latest weights, into an empty accumulator | The weights, and that accumulator's last store | One for each row |
| `accumulate` | The same, but adds to the accumulator | The weights | One for each row |
| `store` | Copies the accumulator to the product, and empties it | The last sum, `rows + columns - 1` cycles after the last row went in | One for each row |

Loads, passes and stores have a unit each, which runs them one at a time and in order. The three units work side by side. `program.schedule.steps` says when each starts. Tiles may come in any order, but a call that would spoil the product fails with a `Refusal`: a store with a contribution missing, say, or one added twice.

A load never pauses, and above speed 1 it moves down the grid faster than the skewed rows do. So it gives the rows that need its bank a longer head start, which shows as draining. At any speed, it ends no sooner than the last of them leaves the grid. A higher speed never adds cycles, but it may need spare banks to save many. These are the cycles for 1 by 2,048 by 1,000 on the default grid:

| `weight_banks` | Speed 1 | Speed 2 | Speed 4 |
|-|-|-|-|
| 2 | 65,601 | 65,569 | 65,553 |
| 4 | 65,601 | 32,833 | 32,801 |
| 16 | 65,601 | 32,833 | 16,449 |

## Reusing weights

`Program.plan` finishes one tile at a time, so it may load weights for every pass. A grouped plan streams several row tiles past each load, with an accumulator for each. That needs fewer loads, but can be slower if it leaves no accumulator free during the stores. A `Comparison` times each group size, and needs no matrices.

```stet
import lab/systolic { Comparison, Design, Program, Shape }

fn main() {
  design = Design { rows: 2, columns: 2, tile_height: 2, weight_banks: 1, accumulators: 3 }
  shape = Shape { rows: 5, depth: 3, columns: 3 }
  Console.print(Comparison.new(design, shape).text())

  in_pairs = Program.grouped_plan(design, shape, 2)
  best = Program.best_plan(design, shape)
  Console.print("{in_pairs.schedule.cycles()} cycles in pairs, and {best.schedule.cycles()} at best")
}
```
```text
size  cycles  loads  working  padding  filling  draining  loading  storing
   1      59     12    19.1%    14.8%     1.7%     22.0%    40.7%     1.7%
   2      47      8    23.9%    18.6%     2.1%     19.1%    34.0%     2.1%
   3      36      4    31.3%    24.3%     2.8%     13.9%    22.2%     5.6%  <- best
The best size saves 23 cycles against size 1.

47 cycles in pairs, and 36 at best
```

| Call | What you get |
|-|-|
| `Program.grouped_plan(design, shape, group_size)` | An ordinary program, to run, simulate or draw. Size 1 is `Program.plan`. It fails with a `BadGroupSize` unless the size is from 1 to the design's `accumulators`. |
| `Comparison.new(design, shape)` | `entries`, with a `PlanCost` for each size from 1 to the number of accumulators or of row tiles, whichever is less. Each has its `group_size`, `cycles`, `loads` and `tally`. |
| `comparison.best`, `cycles_saved()`, `text()` | The entry with the fewest cycles, then the fewest loads, then the smallest size; what it saves against size 1; and the table. |
| `Program.best_plan(design, shape)` | The grouped plan of that best size. |

"Best" means among these sizes, and not among all programs. One with some other order may be faster. A size's plan has the same instructions at every load speed, but the best size may differ.

## Looking at a run

| Call | What you get |
|-|-|
| `systolic.run(program, left, right)` | The product, computed a tile at a time. |
| `Timeline.new(program)` | The timing, which needs no matrices. |
| `timeline.activity(row, column, cycle)`, `spans(row, column)` | What one cell did, and when. |
| `timeline.tally()`, `cell_tally(row, column)` | Counts of cell-cycles, each an `i128`, as in `tally.of(:padding)` and `tally.waiting()`. |
| `timeline.summary()`, `chart(from, until)`, `film(from, until)` | Text: totals, a line for each cell, or a frame for each cycle. A chart numbers the multiples of 10, or its first cycle if it shows none. |
| `Simulation.new(program, left, right)` | The grid itself. `step()` runs a cycle, `cell(row, column)` shows a cell's value, weight and sum, and `finish()` returns the product. |

## Time and memory

The times are from one core of a recent Xeon, and a design has the defaults unless the table says otherwise.

### Planning and running

| What costs | Why | Measured |
|-|-|-|
| Large matrices | Most of `run`'s memory is the product. bench/main.stet times these jobs. | 2,001 by 2,048 by 2,001 takes about 0.2 s. 10,000 by 2,048 by 10,000 takes about 6 s and 1.2 GB. |
| Many instructions | A program keeps every instruction, so small grids and short tiles cost more time and memory. `best_plan` builds a whole program too. | The best plan for 100,000 by 2,048 by 20,000 takes about 4.3 GB. |
| Tall tiles | In `run`, a tile that's begun and not yet stored takes about 256 bytes for each of its rows, however narrow the product is, and as much again for each 32 columns after its first 32. | 10,000,000 by 8 by 1 takes 0.3 GB at the default tile height, and 2.9 GB at a height of 10,000,000. |
| Spare banks and accumulators | These cost little, since only the tiles in progress keep their sums. | A spare accumulator costs a program and its run about 64 bytes, and a spare bank less. |

### Simulating

| What costs | Why | Measured |
|-|-|-|
| Large grids | A `Simulation` visits every cell on every cycle, so use a `Timeline` for the largest grids. | It does about 200 million cell-cycles a second, and keeps about 10 bytes for each cell. |
| Tall tiles | It keeps the sums of each tile that's begun and not yet stored. | Each row takes 8 bytes for each of the grid's columns. |
| Many banks | It keeps the weights of each bank that it has loaded, at 2 bytes a cell. | On a 256x256 grid, 1,000 loaded banks take about 130 MB. |

### Comparing

A comparison keeps no instructions, and once a plan's timing repeats from one column tile to a later one, it just counts the repeats. So 100,000 by 2,048 by 20,000 takes about 2 ms and 1 MB, and under 0.1 s with any number of banks and accumulators. Spare ones cost next to nothing, but three things can make a comparison slow.

| What costs | Why | Measured |
|-|-|-|
| Thousands of sizes | Each accumulator up to the number of row tiles adds a size, and each size follows at least two column tiles. | With an accumulator for each row tile, 1,000,000 by 2,048 by 1,000,000 takes about 3 s, and three times the rows take about 28 s. With 1,024 accumulators, the first takes 0.4 s. |
| Too few banks or accumulators for very short tiles | If a plan takes them all before the first is free again, its timing may repeat only after as many column tiles as there are of them. | On a 256x256 grid with a tile height of 1, 1,000,000 by 256 by 1,000,000 takes about 14 s with 301 accumulators, and 0.05 s with 1,000. |
| Too few column tiles to repeat | Each size then takes up to about as long as planning it would. | With an accumulator for each row tile, 400,000 by 64 by 1 takes about 0.2 s, and the time grows with the square of the rows. |

## What's proved, and what's tested

### Proved

`stet prove` proves these for every design, program and pair of matrices:
- **The product.** Each entry that `run` returns is the ordinary product's, wrapped to the accumulator's width, and `wrapped` counts just those that didn't fit. That covers cutting ragged tiles, packing them and the vector code, whose own sums never overflow. `run` fails only if the shapes don't match or a tile is left unstored. The claims are in systolic.stet, and their terms are in product.stet, exact.stet and design.stet.
- **Weights.** When a row is in a cell, its bank holds the tile that it needs. That tile's load has finished, and no other load of the bank has changed the cell since.
- **Stores.** A stored tile got each of its contributions exactly once since its multiply, over all of its rows, and nothing else. The store starts after all those sums have arrived, and ends before its accumulator is used again. No tile is stored twice.
- **Waiting.** An instruction starts as soon as its unit is free and it has what it waits for, as listed under "Writing your own program". That's for the bank and the accumulator that it was given. Those waits are for whole tiles, so a processor that tracked single rows could wait less.
- **Load speed.** The schedule gives each load `rows / load_speed` cycles, rounded up. Raising the speed never adds cycles, as long as the instructions stay the same and each uses the same bank. That they do is only tested.
- **Calls.** A call is accepted exactly when what it names exists and it can't spoil or repeat a tile. It then adds the one instruction that was asked for, and a refused call leaves the program as it was.
- **Plans.** The plain, grouped and best plans all store every tile, so `run` gives the same product and `wrapped` for each. A group size is accepted exactly when it's from 1 to the number of accumulators.
- **The best size.** A comparison has one entry for each of its sizes, in order, and `best` is the entry with the fewest cycles, then the fewest loads, then the smallest size. That the figures are right, and that `best_plan` builds that size, are only tested.

The proofs have two limits. They're about calls that return, so they don't rule out a panic, or say how long a call takes. And those on weights, stores, waiting and load speed (proved.stet and schedule.stet) are about `program.schedule`, and not about what a `Simulation`, a `Timeline` or a `Comparison` shows.

### Only tested

`stet test --scripts` tries these on chosen and generated inputs:
- `Simulation` gives the schoolbook product, and each cell shows the right row, value, weight and sum on every cycle. That's tried on planned and random programs, ragged and empty sizes, any accumulator width, and several load speeds.
- `run`, the three kinds of plan and `Comparison.new` don't panic on those inputs.
- Each wait lasts just as long as the rows, loads and stores that it waits for, and loads take the banks in turn. That's compared with a model that watches markers cross a grid.
- A plan takes the accumulators in turn, doesn't load the same weights twice in a row, and keeps the default grid fed. Nothing says that it's the fastest program.
- A grouped plan has the order in NOTES.md, by comparison with a plain model, and size 1 gives `Program.plan`.
- Each figure in a comparison is what building that plan gives, with or without repeats, and with too few banks and accumulators or more than enough. The best plan takes no more cycles than any grouped plan. A comparison of 100,000 by 2,048 by 20,000 stays under 100 MB.
- The timeline agrees with the simulation for every cell and cycle, each wait goes to the first of its causes, and the tallies add up, even on the largest grid.
- Spare banks and accumulators cost little, within the limits above. A long comparison stays cheap with up to 2^40 of each, and neither `run` nor a `Simulation` keeps the sums of stored tiles.
- Matrices with no entries cost little. Planning, running and drawing a job of 50,000 passes stay within a limit on time.
- Every chart that shows a cycle has a number on its ruler, and each number begins above its cycle.
- Examples check which `Refusal` or `RunError` you get, how the pictures, a comparison and a `BadGroupSize` read, and how a `Matrix` is built and read.

### Checked at run time

A `Design` field that's out of range is a panic, as is asking for a cell, a cycle or an entry that doesn't exist, or giving `Matrix.new` the wrong number of entries, or a picture a `from` that's after its `until`. So is any index or overflow that the compiler couldn't rule out, as with a program of more than 2^56 tiles, or any job of more than 2^63 cycles.
