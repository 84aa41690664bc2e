# Notes

## Open questions
None.

## Rules that must always hold
1. My product is what ordinary integer multiplication gives at the accumulator's width, with the right count of wrapped entries, whatever the sizes of my matrices and whichever accepted program I run.
2. New weights never replace old ones that a passing row still needs, and no row meets weights that are half loaded.
3. A store waits until every contribution to its tile has arrived, and no new sum disturbs a tile that's being stored.
4. Every cycle of every cell is accounted for once, and the account is what the cell really did.
5. No instruction waits longer than README.md's table of calls and its unit's order require, so the idle time that I see is the design's.
6. An instruction that's refused leaves my program as it was.
7. Each figure in a comparison is exactly what I get by building that size's plan and looking at its timeline and instructions, whatever the numbers of banks and accumulators.
8. The best plan never takes more cycles than `Program.plan`, or than any grouped plan that the design allows.
9. Every plan stores every tile.
10. Every load, even of a ragged tile, takes exactly the grid's rows divided by the load speed, rounded up.
11. Raising the load speed never makes the same instructions take more cycles.
12. Spare banks and accumulators cost little time and memory, on large jobs as on small ones, apart from the limits that README.md gives.
13. Every chart that shows a cycle has a number on its ruler, and each number begins above the cycle that it names.

## Other rules
- A pass doesn't name a bank, so a plan may load weights that another bank still holds. A load may also be repeated, or left unused.
- Banks and accumulators have no limit but memory.
- A short last tile of rows streams only the rows that it has. Padding comes only from the depth and the columns.
- Weights enter at the top of the grid, bottom row first. A load's last cycle moves whatever is left.
- `Simulation.new` refuses a program that leaves a tile unstored, as `run` does.
- If any size is 0, the plan is empty and takes no cycles, and a comparison still has size 1. A bad group size is refused even then. With no depth, the product is all zeros.
- A gap between two passes keeps its cause as it marches through the grid, so a cell may show `loading` some cycles after that load has ended. The grid is only `filling` at the start of a program.
- When a wait has several causes, its cycles go first to draining, then to loading, then to storing. Between passes, draining is a cause while a load or a store that the pass waits for has rows to wait for, even if its unit is busy too.
- A chart's ruler leaves out a multiple of 10 if the number before it leaves no room.
- A simulated cell shows its sum before any wrapping.
- A grouped plan takes the column tiles in order, and within each the row tiles in order, a group at a time. The last group may be short, and none spans two column tiles, so a size above the number of row tiles makes one group. For each depth tile in order, the plan loads the weights unless they're the latest load, and streams the group's row tiles past them in order. A tile's store directly follows its last pass. Tiles take all of the design's accumulators in turn as they're begun, from 0, carrying on across groups and column tiles.
- On the default design, comparing the plans for 100,000x2,048x20,000 takes no longer than planning it once.
