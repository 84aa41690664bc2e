# Reviews

## 2027-01-09, at 6c594f4

One bug, which is about time. I found no wrong product, schedule, tally or picture.

### Bug: a comparison takes minutes on a design with many accumulators

**Input.** The README's large job, with only the number of accumulators changed:

```stet
Comparison.new(Design { accumulators: 783 }, Shape { rows: 100_000, depth: 2048, columns: 20_000 })
```

**The right answer.** The same table as with 782 accumulators, in a few seconds. The job has 782 row tiles, so both designs compare the same sizes, and no group can fill the extra accumulator. README.md says that "once a plan's timing repeats from one column tile to a later one, it just counts the repeats", and that spare accumulators cost little. Its exception for too few column tiles doesn't apply: this job has 625, and its timing repeats from the third. To check that, I compared the job at 64 and at 96 columns, and extended the difference to 625 tiles. That gave every figure of every entry exactly, in the time in the last column.

**What it did.** It gave the right figures, but took 400 s, where 782 accumulators take 1.5 s for an identical table. Round numbers that a user would try are slow too.

| `accumulators` | `Comparison.new` | The same figures, from 64 and 96 columns |
|-|-|-|
| 128 | 21 s | 0.5 s |
| 256 | 85 s | 1.0 s |
| 512 | 255 s | 2.0 s |
| 782 | 1.5 s | |
| 783 | 400 s | 3.1 s |
| 1,024 | 400 s | |

These are from `stet build`, with up to three runs at once on four cores.

### For the owner to decide

README.md names each of these, so they aren't counted as bugs.
- With the default two banks, a higher load speed gains almost nothing on the ticket's job. 1x2,048x1,000 takes 65,601 cycles at speed 1 and 65,553 at speed 4, where the summary says 73.4% draining and 23.4% loading. Nothing in it points to banks, though 16 of them give 16,449 cycles. This follows from the rule that a load never pauses, which the ticket doesn't give.
- `Program.best_plan` for 100,000x2,048x20,000 on the default design takes 4.3 GB, and gives no warning.
- With few column tiles, a comparison's time grows with the square of the number of sizes. With a tile height of 1 and an accumulator for each row, 10,000x64x64 takes 9 s, and 30,000x64x64 hadn't finished after 60 s.

### What I tried

All of it went through a separate program that imports the package.
- 3,000 grouped plans and 3,000 runs of random calls, against a model in Python that works from single cells and cycles. I compared which calls are refused, each start, each cell's activity on each cycle, spans, tallies, both kinds of product and `wrapped`, and 600 comparisons. They had ragged and empty sizes, bad indexes, unfinished programs, widths from 1 to 64 bits, and load speeds from 1 to the largest Int.
- 30,000 comparisons against their built plans, on grids up to 70x70, with up to 40 banks, 12 accumulators and 300 column tiles.
- The limits: a 65,536x65,536 grid, 2^56 rows or columns, a million banks or accumulators, sums just past 32 bits, and pictures at and beyond a program's end. A load speed of 0 and a job of over 2^63 cycles both panic, as README.md says.
- The README's two whole programs, its table of banks and speeds, its times for `run`, and the demo.

## 2027-01-09, at ae9b82c

This looked where the review above didn't. Its bug is still open, and the number of weight banks brings on the same delay. I found no wrong answer.

### Bug: a comparison takes minutes on a design with many weight banks

This may be the bug above, but it needs only 16 accumulators, so a fix should be tried on both inputs.

**Input.** A million compounds against each other:

```stet
design = Design { weight_banks: 25, accumulators: 16 }
Comparison.new(design, Shape { rows: 1_000_000, depth: 2048, columns: 1_000_000 })
```

**The right answer.** The table in a few seconds, as with 2 or 16 banks. README.md says that a comparison just counts the column tiles whose timing repeats, and that spare banks cost little. This job has 31,250 column tiles. Comparing it at 64 and at 96 columns, and extending the difference, gave every figure of every entry exactly.

**What it did.** It gave the right figures, but took 150 s. The README's own job, with 64 accumulators, also slows from the stated 4 s when only the banks change.

| Job | `accumulators` | `weight_banks` | `Comparison.new` | The same figures, from 64 and 96 columns |
|-|-|-|-|-|
| 1,000,000x2,048x1,000,000 | 16 | 2 | 4.6 s | 0.7 s |
| | 16 | 16 | 4.4 s | 0.7 s |
| | 16 | 25 | 150 s | 0.6 s |
| | 16 | 100 | 148 s | 0.6 s |
| 100,000x2,048x20,000 | 64 | 2 | 4.1 s | 0.3 s |
| | 64 | 7 | 26 s | 0.3 s |

These are from `stet build`, one run at a time.

### For the owner to decide

- README.md says that spare accumulators cost little, but a plan takes them all in turn, and `run`'s memory grows with them. With 100,000 in place of 2, 10,000x2,048x10,000 takes 1.8 GB and not 1.1 GB. On an 8x8 grid, 10,000x64x10,000 takes 4.0 GB and not 0.9 GB.
- README.md warns that short tiles cost memory, but tall ones do too when the product is narrow. `run` on 10,000,000x8x1 takes 2.7 GB with a tile height of 10,000,000, and 0.3 GB with the default.
- NOTES.md says that a plan may load weights that a bank still holds. That can be most of the idle time that a user sees. With 8 banks and a tile height of 8, all the weights of 1,024x256x32 fit in the banks at once. Yet the plan has 1,024 loads and is 74.8% loading, and the best plan has 512.
- A chart only numbers the cycles that are multiples of 10, so `chart(11, 20)` has no number on its ruler.

### What I tried

All of it went through a separate program that added the package with `stet add`.
- The text of 5,000 charts, films, summaries and comparisons, read back and checked against each cell's spans. That covered rulers, frames, counts, shares and the best line, with empty jobs, windows past the end, and tiles up to 2^50 rows tall.
- 5,000 products against the schoolbook one, on grids from 1 to 257 a side, mostly at or beside a multiple of 16, with entries of -128 and 127 and widths from 1 to 64 bits. I simulated 4,246 of them, and checked the row, value, weight, sum and activity of 20 cells on each cycle.
- 3,000 comparisons of up to 20,000 column tiles against their built plans, most with a tile height near half, once or twice the grid's rows, where loads and passes nearly keep pace. At 2^40 columns each took under 12 ms, and had the right work and total.
- Time and memory as one setting or size changes, for planning, `run`, a simulation, `cell_tally` of every cell, and pictures of 70 MB.
- Finishing a copy of a simulation on every cycle, and adding a load to a copy of a finished program. Both gave the same product.
- Forging or editing a `Program`, `Matrix`, `Timeline` or `Comparison` from outside, which the compiler refuses.
- A hand-written order that reverses the depth tiles for every other group. It didn't beat `best_plan` on three designs.
- `stet release` of a copy of the package, and `stet prove deps` in the caller. Both pass.
