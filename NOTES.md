# Notes

## Open questions
None.

## Rules that must always hold
1. My product is what ordinary integer multiplication gives at the accumulator's width, whatever the sizes of my matrices and whichever accepted program I run.
2. New weights never replace old ones that a passing row still needs, and no row meets weights that are half loaded.
3. A store waits until every contribution to its tile has arrived, and no new sum disturbs a tile that's being stored.
4. Every cycle of every cell is accounted for once, and the account is what the cell really did.
5. No instruction waits longer than README.md's table and its unit's order require, so the idle time that I see is the design's.
6. An instruction that's refused leaves my program as it was.
7. Each figure in a comparison is exactly what I get by building that size's plan and looking at its timeline and instructions, whatever the numbers of banks and accumulators.
8. The best plan never takes more cycles than `Program.plan`, or than any grouped plan that the design allows.
9. Every grouped plan stores every tile, and gives the same product and count of wrapped entries as `Program.plan`.
10. Every load takes exactly the grid's rows divided by the load speed, rounded up.
11. Raising the load speed never makes the same instructions take more cycles.
12. Spare banks and accumulators cost little time and memory, on large jobs as on small ones, apart from the limits that README.md gives.
13. Every chart that shows a cycle has a number on its ruler, and each number begins above the cycle that it names.

## Other rules
- Inputs are signed bytes. A sum that's too large for the accumulator wraps, as in two's complement, and the result counts the entries that wrapped.
- A store that's written before one of its contributions is refused. One that's written after them waits for them to leave the grid.
- A multiply waits for its accumulator's whole store.
- A pass uses the latest load, and doesn't name a bank. So a plan may load weights that another bank still holds.
- Banks and accumulators have no limit but memory.
- A short last tile of rows streams only the rows that it has. Padding comes only from the depth and the columns.
- Weights enter at the top of the grid, bottom row first, and move down by the load speed on each cycle. A load's last cycle moves whatever is left.
- A load never pauses, so it starts only when it can't catch up with a row that needs its bank's old weights. Above speed 1 that's later than at speed 1, and the extra wait is draining.
- A plan of a given group size has the same instructions at every load speed, but the best size may differ.
- A load takes its full time even for a ragged tile, and may be repeated or left unused.
- Each tile of the product is computed and stored once, and `run` and `Simulation.new` refuse a program that leaves one unstored.
- If any size is 0, the plan is empty and takes no cycles. With no depth, the product is all zeros.
- A gap between two streams keeps its cause as it marches through the grid, so a cell may show `loading` some cycles after that load has ended. The grid is only `filling` at the start of a program.
- When a wait has several causes, its cycles go first to draining, then to loading, then to storing. Between passes, draining is a cause while a load or a store that the pass waits for has rows to wait for, even if its unit is busy too.
- A chart's ruler leaves out a multiple of 10 if the number before it leaves no room.
- A simulated cell shows its sum before any wrapping.
- A grouped plan takes the column tiles in order, and within each the row tiles in order, a group at a time. The last group may be short, and none spans two column tiles. For each depth tile in order, it loads the weights unless they're the latest load, and streams the group's row tiles past them in order. A tile's store directly follows its last pass.
- In a grouped plan, tiles take all of the design's accumulators in turn as they're begun, from 0, carrying on across groups and column tiles.
- A group size below 1 or above the number of accumulators is refused, even for an empty shape. One above the number of row tiles makes one group, and size 1 gives `Program.plan`.
- A comparison has the sizes from 1 to the number of accumulators or of row tiles, whichever is less, and always size 1. The best has the fewest cycles, then the fewest loads, then the smallest size.
- A comparison's memory doesn't grow with the number of instructions. On the default design, 100,000x2,048x20,000 takes under 100 MB, and no longer than planning it once.
