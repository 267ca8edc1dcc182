# Notes

## Open questions about the spec
None.

## Rules that must always hold
1. Every figure in a contraction's answer is exactly the sum of the products that belong to it.
2. Figures are matched by their labels, whatever order the labels, cells and dimensions were loaded in.
3. Every join order that completes gives the same figures.
4. A figure that doesn't fit is reported as an overflow, and is never wrapped or rounded.
5. A figure that cancels or rounds to zero takes no slot.
6. A change that's refused leaves the table as it was.
7. The memory record never shows less than the slots and indexes that were really held, even if the order is chosen again. The figures for slots and labels together never show less than all that was, apart from small buffers.
8. With up to ten tables, an order that fits is found if there is one.
9. Every total that's apportioned is either left out whole, or its parts add up to it exactly, and each is less than one unit from its exact share.
10. The figures of `apportion` and `divide` don't depend on the order in which labels or cells were loaded, the order of the weights' or divisors' dimensions, or the number of cores.
11. After an `add_table` that succeeds, each figure is exactly what it was, plus the factor times the other table's.
12. A table that `add_table` has changed works in every call like one that was loaded cell by cell.
13. Choosing the order again changes no figure and no refusal, so a contraction whose plan fits is never refused as too wide.
14. An order that the caller gives is always followed.
15. Steps and memory records are the same on any number of cores.

## Other rules
- A key has 64 bits, of which a dimension of n labels takes log2(n), rounded up. A table or a join that needs more is refused as `too_wide`.
- A cell holds a signed 64-bit integer. Figures along the way are exact, so only a cell of the answer can overflow, and it does so in every order.
- A label that a table lacks is empty there, so it adds nothing to the answer. That isn't an error.
- Work that's split for several cores is counted as if it all ran at once, so the memory record is the same on every machine.
- Every table is a flat hash map, but inside a step, a dense key may be its own hash.
- A label with no figure left is remembered, and counts toward its table's 64 bits. So even an empty table can refuse a new label as `too_wide`.
- `add` checks each running total, so it can refuse an amount even if a later one would have brought the cell back.
- With more than ten tables, `contract` may miss an order that fits, which `contract_in_order` can still be given.
- The search keeps the cheapest order for each set of tables, and needn't compare whole orders. So another order's estimates may add up to less than those of the one that's chosen.
- Figures are taken not to be hostile, so the hashes aren't keyed. Labels that are crafted to collide may be slow, but numbered codes take at most three times as long to load or match as other codes of about their length and count.
- Estimates use each label's count of figures at the time of the call. Queued additions count and canceled figures don't, and an answer is like any other table.
- Any step can have the order chosen again, including the sum of one table. Its size is its `cells`, in which a figure that's too large for an Int may count several times.
- Planning's memory is in proportion to the tables and labels that are given.
- `memory.label_bytes` also has the call's small records for each table, dimension and step, and is never less than its answer's `label_bytes()`.
- Adding 0 doesn't introduce a label.
- `add_table` looks for an unknown dimension first, then for labels that are too wide, and then for an overflow. The last two go by the changed table's order of dimensions.
- An answer remembers every label that was matched in a kept dimension, even one whose figures all came to zero. That goes for `apportion` and `divide` too, and it's those labels that can make an answer `too_wide`.
- A table of what was left out has only the labels of its own figures.
- `apportion` looks for a repeated dimension first, then an unknown one, then an answer that's too wide, and then a negative weight. So a listed dimension that the totals have and the weights lack is repeated.
- A negative weight is refused even if its part would round to zero, or its total's weights add up to zero.
- A figure whose divisor is empty is left out even at a scale of zero.
- Labels and dimension names are compared byte for byte, and sorted that way, so "10" comes before "9".
- If several cells of an answer or an `add_table` overflow, the one that's reported is the first by its labels.
- In a table of 4,096 figures or more, up to 32 additions may be queued. Every call sees their effect, except that `bytes()` only grows or shrinks once they've reached the slots.
- A table's slots double to 16 bytes once its largest figure and its coordinates need more than 64 bits together, and may stay so if that figure later cancels.
