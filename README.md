# sparsetable

A Stet package that multiplies and sums mostly empty tables of integers along named dimensions, such as industry, product, region and year. Give it some tables and the dimensions to keep. It matches their labels, multiplies the figures, sums away the rest, and returns a new table with a record of the memory that it used.

Add it to a program with `stet add PATH/TO/THIS/FOLDER accounts/sparsetable`, and then:

```stet
import accounts/sparsetable { Table, contract }

fn main() {
  var made = Table.new(["industry", "product"])
  made.add(["milling", "flour"], 3)
  made.add(["milling", "bran"], 4)
  made.add(["mining", "ore"], 5)

  var prices = Table.new(["product"])
  prices.add(["ore"], 100)
  prices.add(["bran"], 1)
  prices.add(["flour"], 10)

  answer = contract([made, prices], keep: ["industry"])
  for entry in answer.table.entries() {
    Console.print("{entry.labels[0]} {entry.value}")  // milling 34, then mining 500
  }

  Console.print("{answer.memory.peak_bytes} bytes at the peak")
}
```

demo/main.stet is a longer example. Build it with `stet build demo/main.stet -o tmp/demo`, and run `tmp/demo`.

## Calls

| Call | What it does |
|-|-|
| `Table.new(dimensions)` | Makes an empty table. With no dimensions, it holds one figure. |
| `table.add(labels, amount)` | Adds to a cell. A cell that reaches zero gives up its slot. |
| `table.get(labels)` | Returns a figure, or 0 for an empty cell. |
| `table.entries()`, `table.each(visit)` | Give the figures that aren't zero: sorted by their labels, or faster in no order. |
| `table.rename(name, new_name)` | Renames a dimension, which changes what it's matched with. |
| `table.dimension_names()`, `table.size()`, `table.bytes()` | Its dimensions, its number of figures, and the memory of its slots. |
| `contract(tables, keep)` | Multiplies and sums, in the order that's estimated to be cheapest. |
| `plan(tables, keep)` | Returns those steps and their estimated sizes, without joining. Nothing caps memory, so look here first if an answer may be huge. |
| `contract_in_order(tables, keep, order)` | Uses your own list of `Join { left, right }`. The tables are numbered from 0, and each join's result takes the next number. |

Tables are borrowed, never copied. If yours are in a List, pass `tables.map(table => table)`.

An answer has the new `table`, the `memory` (`input_bytes`, `peak_bytes` and `result_bytes`), and the `steps`, each with its estimated and real cells, its multiplications and its bytes. The bytes are those of hash slots and join indexes. Labels aren't counted.

A call that's refused fails with a `Problem`:

| Problem | When |
|-|-|
| `overflow(labels)` | A cell doesn't fit in a signed 64-bit integer. In a contraction, figures along the way may be any size, so only the answer can overflow. |
| `too_wide(dimensions)` | A table's or a step's coordinates don't fit in 64 bits. A dimension of n labels takes log2(n) bits, rounded up, so 500 industries, 5,000 products, 200 regions and 30 years take 35. |
| `repeated_dimension`, `unknown_dimension`, `wrong_label_count`, `no_tables`, `bad_order` | The request doesn't make sense. |

## How it works

- **Storage.** A table is one open-addressed array of 16-byte slots, each a packed key and a value. Zero marks a vacant slot (engine/cell_map.stet, engine/packing.stet).
- **Matching.** Each dimension gets the labels that have a figure in every table with that dimension. Cells are translated to those as they're read (matching.stet, engine/rows.stet).
- **Order.** Sizes are estimated as if cells were spread evenly, so on very uneven data your own order may be faster. Up to ten tables, every subset is searched. With more, the cheapest next join is taken each time (engine/schedule.stet, engine/planner.stet).
- **Joins.** The smaller side is indexed by hash, and the larger is scanned. What passes 64 bits is carried into a second map, which is empty again if the sum comes back (engine/join.stet, engine/sums.stet).

The hash isn't keyed, so cells that were crafted to collide can make it slow.

## Speed

bench/main.stet times random accounts beside a plain version that uses the standard Map. With 5 million cells in the largest table, on one core of a shared server:

| Job | Products | Cells in the answer | This package | Plain Map |
|-|-:|-:|-:|-:|
| Load the table by its labels | | | 1.4 s | |
| Value it at prices | 3 million | 2 million | 0.2 s | 0.6 s |
| Flows between industries | 24 million | 7 million | 1.4 s | 3.2 s |

## What's proved, and what's only tested

Proved:
- An `add` or a `rename` that's refused leaves the table as it was.
- One multiplication and addition is exact for all 64-bit numbers, and has a carry exactly when its result doesn't fit.
- A dimension's labels are counted in the fewest bits that can number them. Laying out such widths gives fields that never overlap, and is refused exactly when they add up to more than 64 bits.
- A coordinate that's packed into an unused field reads back the same, and changes no other field.

Only tested:
- That whole answers are exact, whatever the order of loading and joining, and overflow exactly when a figure doesn't fit. Random tables are compared with a plain version that uses big integers: in every join order for up to four tables, and in the planner's order for twelve.
- The hash map, and that figures which cancel take no slot.
- The estimates, and that the chosen order does the least work on the sample cases.
- The memory record, against a count by hand and against the bytes that were allocated.

Array indexes, and that each coordinate fits its field, are checked at run time.
