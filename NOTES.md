# Notes

## Open questions about the spec
- **Should the estimates allow for uneven data?** They suppose that cells are spread evenly. Take two tables of 10,000 figures that each have half of them under the product "other", and a third that links their other dimensions. Joining the two is estimated at 19,000 cells and chosen, but makes 24 million and takes 1 GB, where another order takes 1.5 MB. The alternative is to estimate from each label's count of cells, which tables already keep. That would change most plans' estimates.
- **How wide are packed coordinates?** SPEC.md doesn't say. They are one 64-bit word here, in which a dimension of n labels takes log2(n) bits, rounded up. A table or a join that needs more is refused as `too_wide`.
- **How large are the integers, and what counts as overflow?** A cell holds a signed 64-bit integer. SPEC.md would let an order fail when a figure along the way is too large. Here those figures are kept exactly, so only a cell of the answer can overflow, and it does so in every order.
- **What if a label is in one table and not in another?** It is taken to be empty in the other, so it adds nothing to the answer. That isn't an error.
- **What does "memory used" cover?** What grows with the number of cells: hash slots, join indexes, and a step's regrouped cells, sums and result. Work that's split for several cores is counted as if all of it ran at once, so the record is the same on every machine. Labels, and some tens of kilobytes of buffers for each core, aren't counted. Labels can take far more than the slots: with one figure for each of 100,000 labels, `bytes()` is 2 MB and the table peaks at 18. The alternative is a separate figure for them.
- **Is a key that's its own hash still a hash join?** It's taken to be. Every table is a flat hash map, but inside a step, an index or sums whose keys are dense are addressed by the key itself.
- **Should a label that has no figure left be forgotten?** It's remembered, and counts toward its table's 64 bits, so even an empty table can refuse a new label as `too_wide`. Forgetting labels at that point would accept more, but could repack the whole table on every `add`.
- **May loading overflow in one order and not in another?** `add` checks each running total, so it can refuse an amount even if a later one would have brought the cell back. The alternative is to keep larger figures in tables, and report them when they're read.
- **Must an order that fits be found for more than ten tables?** With up to ten, `contract` fails with `too_wide` only if every order would. With more, it may miss an order that fits, which `contract_in_order` can still be given. Each table that's added to the full search would triple its time.
- **Must the order be the cheapest by its own estimates?** The estimate for a set of tables can depend on the order that joins them. The search keeps the estimate of each set's cheapest order, so the estimates of another whole order may add up to less than those of the one that's chosen. Comparing whole orders instead would sometimes pick a dearer way to make the very same table.
- **Can the figures come from someone hostile?** They're taken not to. The hashes aren't keyed, and 260,000 cells that are chosen to collide load about 150 times slower than others. A key would have to come from the caller, since the package uses no ports.

## Rules that must always hold
1. Every figure in an answer is exactly the sum of the products that belong to it.
2. Figures are matched by their labels, whatever order the labels, cells and dimensions were loaded in.
3. Every join order that completes gives the same figures.
4. A figure that doesn't fit is reported as an overflow, and is never wrapped or rounded.
5. A figure that cancels to zero takes no slot.
6. A change that's refused leaves the table as it was.
7. The memory record never shows less than the slots and indexes that were really held.

## Other rules
- Adding 0 doesn't introduce a label.
- An answer remembers every label that was matched in a kept dimension, even one whose figures all came to zero.
- Labels and dimension names are compared byte for byte, and sorted that way, so "10" comes before "9".
- If several cells of an answer overflow, the one that's reported is the first by its labels.
- In a table of 4,096 figures or more, up to 32 additions may be queued. Every call sees their effect, except that `bytes()` only grows or shrinks once they've reached the slots.
- A table's slots double to 16 bytes once its largest figure and its coordinates need more than 64 bits together, and may stay so if that figure later cancels.
