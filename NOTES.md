# Notes

## Open questions about the spec
None.

## Rules that must always hold
1. Every figure in a contraction's answer is exactly the sum of the products that belong to it.
2. Figures are matched by their labels, so none depends on the order in which labels, cells or dimensions were loaded. No figure, step or memory record depends on the number of cores.
3. Every join order that completes gives the same figures. Choosing the order again changes no refusal either, so a contraction whose plan fits is never refused as too wide.
4. An order that the caller gives is always followed. Otherwise, with up to ten tables, an order that fits is found if there is one.
5. A figure that doesn't fit is reported as an overflow, and is never wrapped or rounded.
6. A figure that cancels or rounds to zero takes no slot.
7. A change that's refused leaves the table as it was.
8. The memory record never shows less than the slots and indexes that were really held. The figures for slots and labels together never show less than all that was, apart from small buffers.
9. Every total that's apportioned is either left out whole, or its parts add up to it exactly, and each is less than one unit from its exact share.
10. After an `add_table` that succeeds, each figure is exactly what it was, plus the factor times the other table's, and the table works in every call like one that was loaded cell by cell.

## Other rules
Labels:
- The answer of a contraction, `apportion` or `divide` remembers every label that was matched in a kept dimension, even one whose figures all came to zero, and it's those labels that can make it `too_wide`.
- A table of what was left out has only the labels of its own figures.

Refusals:
- `add` checks each running total, so it can refuse an amount even if a later one would have brought the cell back.
- If several cells of an answer or an `add_table` overflow, the one that's reported is the first by its labels.
- `add_table` looks for an unknown dimension first, then for labels that are too wide, and then for an overflow. The last two go by the changed table's order of dimensions.
- `apportion` looks for a repeated dimension first, then an unknown one, then an answer that's too wide, and then a negative weight. So a listed dimension that the totals have and the weights lack is repeated.
- A negative weight is refused even if its part would round to zero, or its total's weights add up to zero.

The order of joins:
- Estimates use each label's count of figures at the time of the call. Queued additions count and canceled figures don't, and an answer is like any other table.
- The search keeps the cheapest order for each set of tables, and needn't compare whole orders. So another order's estimates may add up to less than those of the one that's chosen.
- Any step can have the order chosen again, including the sum of one table. Its size is its `cells`, in which a figure that's too large for an Int may count several times.

Memory:
- Work that's split for several cores is counted as if it all ran at once.
- Planning's memory is in proportion to the tables and labels that are given.
- `memory.label_bytes` also has the call's small records for each table, dimension and step, and is never less than its answer's `label_bytes()`.
- Additions are queued in a table of 4,096 figures or more, and `bytes()` only grows or shrinks once they've reached the slots.
- A table's slots may stay at 16 bytes after the figure that needed them has canceled.
