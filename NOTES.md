# Notes

## Open questions
- SPEC.md doesn't say what happens to a sum that's too large for "the stated accumulator width". Here it wraps, as two's complement hardware does, and the result counts the entries that wrapped. Saturating would make the answer depend on the order of a program's instructions.
- "Small integers" are taken to be signed bytes, from -128 to 127.
- "A store waits" could also mean that a store written before some of its contributions is held until they're written. Here such a store is refused, and one that's written after them waits for them to leave the grid.
- Should a multiply overlap its accumulator's store? Here it waits until the whole tile is stored. It could start sooner by the stored tile's height plus the grid's `rows`, with its sums landing just behind the store, and the product would be the same. That would remove most of the `storing` that's shown between passes.
- Should a pass be able to name its bank? Here it uses the latest load, so a plan may load weights that another bank still holds.
- Should `weight_banks` and `accumulators` have a limit, or a way to say "unlimited"? Here they have neither. Each costs some tens of bytes even if it's unused, so a million is fine, and billions run out of memory.

## Rules that must always hold
1. My product is what ordinary integer multiplication gives at the accumulator's width, whatever the sizes of my matrices and whichever accepted program I run.
2. New weights never replace old ones that a passing row still needs, and no row meets weights that are half loaded.
3. A store waits until every contribution to its tile has arrived, and no new sum disturbs a tile that's being stored.
4. Every cycle of every cell is accounted for once, and the account is what the cell really did.
5. No instruction waits longer than README.md's table and its unit's order require, so the idle time that I see is the design's.
6. An instruction that's refused leaves my program as it was.

## Other rules
- A short last tile of rows streams only the rows that it has. Padding comes only from the depth and the columns.
- A load takes its full time even for a ragged tile, and may be repeated or left unused.
- Each tile of the product is computed and stored once, and `run` and `Simulation.new` refuse a program that leaves one unstored.
- If any size is 0, the plan is empty and takes no cycles. With no depth, the product is all zeros.
- A gap between two streams keeps its cause as it marches through the grid, so a cell may show `loading` some cycles after that load has ended. The grid is only `filling` at the start of a program.
- When a wait has several causes, its cycles go first to draining, then to loading, then to storing. Between passes, draining is a cause while a load or a store that the pass waits for has rows to wait for, even if its unit is busy too.
- A simulated cell shows its sum before any wrapping.
