# Reviews

## 2027-01-09, at 6c594f4

One bug, which is about time. I found no wrong product, schedule, tally or picture.

### Bug: a comparison takes minutes on a design with many accumulators

**Input.** The README's large job, with only the number of accumulators changed:

```stet
Comparison.new(Design { accumulators: 783 }, Shape { rows: 100_000, depth: 2048, columns: 20_000 })
```

**The right answer.** The same table as with 782 accumulators, in a few seconds. The job has 782 row tiles, so both designs compare the same sizes, and no group can fill the extra accumulator. README.md says that "once a plan's timing repeats from one column tile to a later one, it just counts the repeats", and that spare accumulators cost little. Its exception for too few column tiles doesn't apply: this job has 625, and its timing repeats from the third. To check that, I compared the job at 64 and at 96 columns, and extended the difference to 625 tiles. That gave every figure of every entry exactly, in the time in the last column.

**What it did.** It gave the right figures, but took 400 s, where 782 accumulators take 1.5 s for an identical table. Round numbers that a user would try are slow too.

| `accumulators` | `Comparison.new` | The same figures, from 64 and 96 columns |
|-|-|-|
| 128 | 21 s | 0.5 s |
| 256 | 85 s | 1.0 s |
| 512 | 255 s | 2.0 s |
| 782 | 1.5 s | |
| 783 | 400 s | 3.1 s |
| 1,024 | 400 s | |

These are from `stet build`, with up to three runs at once on four cores.

### For the owner to decide

README.md names each of these, so they aren't counted as bugs.
- With the default two banks, a higher load speed gains almost nothing on the ticket's job. 1x2,048x1,000 takes 65,601 cycles at speed 1 and 65,553 at speed 4, where the summary says 73.4% draining and 23.4% loading. Nothing in it points to banks, though 16 of them give 16,449 cycles. This follows from the rule that a load never pauses, which the ticket doesn't give.
- `Program.best_plan` for 100,000x2,048x20,000 on the default design takes 4.3 GB, and gives no warning.
- With few column tiles, a comparison's time grows with the square of the number of sizes. With a tile height of 1 and an accumulator for each row, 10,000x64x64 takes 9 s, and 30,000x64x64 hadn't finished after 60 s.

### What I tried

All of it went through a separate program that imports the package.
- 3,000 grouped plans and 3,000 runs of random calls, against a model in Python that works from single cells and cycles. I compared which calls are refused, each start, each cell's activity on each cycle, spans, tallies, both kinds of product and `wrapped`, and 600 comparisons. They had ragged and empty sizes, bad indexes, unfinished programs, widths from 1 to 64 bits, and load speeds from 1 to the largest Int.
- 30,000 comparisons against their built plans, on grids up to 70x70, with up to 40 banks, 12 accumulators and 300 column tiles.
- The limits: a 65,536x65,536 grid, 2^56 rows or columns, a million banks or accumulators, sums just past 32 bits, and pictures at and beyond a program's end. A load speed of 0 and a job of over 2^63 cycles both panic, as README.md says.
- The README's two whole programs, its table of banks and speeds, its times for `run`, and the demo.
