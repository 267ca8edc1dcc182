# sparsetable

A Stet package that multiplies and sums mostly empty tables of integers along named dimensions, such as industry, product, region and year. Give it some tables and the dimensions to keep. It matches their labels, multiplies the figures, sums away the rest, and returns a new table with a record of the memory that it used. It also adds one table into another, splits totals into parts that add up, and divides one table by another.

Add it to a program with `stet add PATH/TO/THIS/FOLDER accounts/sparsetable`, and then:

```stet
import accounts/sparsetable { Table, contract }

fn main() {
  var made = Table.new(["industry", "product"])
  made.add(["milling", "flour"], 3)
  made.add(["milling", "bran"], 4)
  made.add(["mining", "ore"], 5)

  var prices = Table.new(["product"])
  prices.add(["ore"], 100)
  prices.add(["bran"], 1)
  prices.add(["flour"], 10)

  answer = contract([made, prices], keep: ["industry"])
  for entry in answer.table.entries() {
    Console.print("{entry.labels[0]} {entry.value}")  // milling 34, then mining 500
  }

  Console.print("up to {answer.memory.peak_bytes + answer.memory.label_bytes} bytes at the peak")
}
```

demo/main.stet is a longer example. Build it with `stet build demo/main.stet -o tmp/demo`, and run `tmp/demo`.

## Calls

| Call | What it does |
|-|-|
| `Table.new(dimensions)` | Makes an empty table. With no dimensions, it holds one figure. |
| `table.add(labels, amount)` | Adds to a cell. A cell that reaches zero gives up its slot. |
| `table.add_table(other, factor)` | Adds each of another table's figures, times the factor, in place. See [Adding one table into another](#adding-one-table-into-another). |
| `table.get(labels)` | Returns a figure, or 0 for an empty cell. |
| `table.entries()`, `table.each(visit)` | Give the figures that aren't zero: sorted by their labels, or faster in no order. |
| `table.rename(name, new_name)` | Renames a dimension, which changes what it's matched with. |
| `table.dimension_names()`, `table.size()`, `table.bytes()` | Its dimensions, its number of figures, and the memory of its slots. |
| `table.label_bytes()` | The memory of its labels: their texts, and what finds and counts them. That includes labels with no figure left. |
| `contract(tables, keep)` | Multiplies and sums, in the order that's estimated to be cheapest. If a step turns out far larger than its estimate, the rest is [chosen again](#choosing-the-order-again). |
| `plan(tables, keep)` | Returns the steps that `contract` starts out with, and their estimated sizes, without joining. Look here first if an answer may be huge, but see [Estimates](#estimates) for what can mislead it. |
| `contract_in_order(tables, keep, order)` | Always follows your own list of `Join { left, right }`. The tables are numbered from 0, and each join's result takes the next number. |
| `apportion(totals, weights, over)` | Splits each total over the listed dimensions, in proportion to its weights. See [Apportioning and dividing](#apportioning-and-dividing). |
| `divide(figures, divisors, scale)` | Multiplies each figure by the scale, divides it by its divisor, and rounds once. |

Tables are borrowed. If yours are in a List, pass `tables.map(table => table)`.

A contraction's answer has the new `table`, the `memory` (`input_bytes`, `peak_bytes`, `result_bytes` and `label_bytes`), and the `steps` that were really taken, each with the estimate that it was chosen by, its real cells, its multiplications and its bytes. `label_bytes` is the most that the call held at once for labels, on top of its inputs: to match them, to plan, and in the answer. The other bytes are those of hash slots, join indexes, and the cells and sums that a step works with.

To size a job, add each table's `bytes()` and `label_bytes()` to the call's `peak_bytes` and `label_bytes`. The figures for labels are cautious, and may be up to about twice the real ones. Some tens of kilobytes of buffers for each core aren't counted, and nor is free memory that the allocator keeps. The buffers are on the stack, which a task's memory limit only sometimes counts, so leave about 200 KB to spare even if a call has run with less. `bytes()` is what a table holds now, and while its slots grow it briefly holds the old ones too.

Large contractions, `apportion`, `divide`, `entries` and the growth of a large table use all the cores, which `STET_CORES` can limit. Answers and memory records are the same on any number.

A call that's refused fails with a `Problem`:

| Problem | When |
|-|-|
| `overflow(labels)` | A cell doesn't fit in a signed 64-bit integer. In a contraction, a division or an `add_table`, figures along the way may be any size, so only a final one can overflow. |
| `too_wide(dimensions)` | A table's or a step's coordinates don't fit in 64 bits. A dimension of n labels takes log2(n) bits, rounded up, so 500 industries, 5,000 products, 200 regions and 30 years take 35. |
| `negative_weight(labels)` | A total has a weight below zero. The labels are those of the first such part. |
| `repeated_dimension`, `unknown_dimension`, `wrong_label_count`, `no_tables`, `bad_order` | The request doesn't make sense. |

## Labels with no match

**A label with no match drops out of a contraction, with no warning.** Quantities of flour 3 and ore 5, times prices of ore 100 and "flour " 10, with a space at its end, total 500 and not 530. To find such figures, divide at a scale of zero. That can't overflow, and leaves out just the quantities with no price:

```stet
unpriced = divide(quantities, prices, scale: 0).left_out
for entry in unpriced.entries() { Console.print("no price for {entry.labels[0]}") }  // flour
```

The quantities have to have every dimension of the prices, and a price of zero counts as none.

## Limiting a call's memory

The package doesn't cap memory, and a plan can be far too low. To limit one call, run it in a task of its own, with `import tasks`:

```stet
limits = tasks.Limits { memory: 500_000_000 }
answer = tasks.isolated(limits, f: () => contract([made, prices], keep: ["industry"]))
  catch tasks.StopReport(report) {
    Log.line("the contraction was stopped: {report}")
    return
  }
```

A call that's stopped for memory has the `reason` `:memory`. Its memory is freed, and its tables are as they were. The limit is loose, so a call may briefly use two or three times as much. It doesn't count the given tables, or the copy of the answer that's made on the way out of the task. A call in such a task runs on one core, which `stet check` may warn of.

## Adding one table into another

```stet
// supply is by product and year, and use by year and product.
var balance = copy supply
balance.add_table(use, factor: -1)
```

Each of the other table's figures is multiplied by the factor, and added to the cell with the same labels. The other table is only borrowed, and there's no memory record. A call that's refused changes nothing.
- The two must have the same dimensions, in any order, even at a factor of zero. Otherwise `unknown_dimension` names the first of the changed table's that the other lacks, or else the first of the other's that the changed one lacks.
- New labels come in with their figures, or are refused as `too_wide`. A label that has no figure in the other table doesn't come in, and none does at a factor of zero.
- On average, the time goes with the other table's figures and labels, so a small batch into a large table is quick. As with `add`, a call now and then has to move all of the changed table's cells, such as when its slots grow or its keys need more bits.

## Apportioning and dividing

```stet
// wages is by industry, and jobs by region and industry.
regional = apportion(wages, jobs, over: ["region"])
percentages = divide(regional.table, wages, scale: 100)
for entry in regional.left_out.entries() { Console.print("no jobs in {entry.labels[0]}") }
```

Both return a `Divided`, with the answer as `table`, a table of what was `left_out`, and the `memory`, whose `result_bytes` counts both tables. What's left out keeps its dimensions, labels and figures, so look there for a misspelled label, or try it again with other weights. Products and sums along the way are exact, and a result of zero takes no slot.

**`apportion`** answers with the totals' dimensions and then those in `over`, which the weights must have and the totals mustn't. The list may be empty.
- A total's weights are those that match it in the dimensions that both tables have. The weights' other dimensions are summed away first, unless they're in `over`, and a weight that comes to zero is no weight.
- Each part gets its exact share, rounded down. The units that are left go one each to the parts with the largest remainders, and a tie goes to the first by its labels. A negative total is split as the positive one would be, with every sign reversed. So the parts add up to their total, and never overflow.
- A total with no weights is left out. If one has a negative weight, the call is refused. A negative weight that no total meets does no harm.

**`divide`** answers with the figures' dimensions, which must include all of the divisors'. It rounds to the nearest integer, and a half goes away from zero. A figure whose divisor is empty is left out.

## Estimates

Along a shared dimension, the pairs that match are reckoned label by label: one table's figures under a label times the other's. So for two tables that share one dimension, with every dimension kept, the estimate is the real number of cells. A heavy label, such as a catch-all "other", is still taken to be heavy after its table has been summed or joined.

These can still mislead an estimate, and so the order. If `steps` shows that one was far out, `contract_in_order` takes your own.
- **Tables with the same cells,** such as quantities, prices and taxes by firm and product. A plan's estimates are too low for those, and lower with each further one. Three tables that fill a thousandth of their 5 billion cells are estimated to share 5, and share all 5 million.
- **Dimensions that go together.** They're supposed independent. If two tables share product and region, and each product comes from one region, far more pairs match than is estimated. A join can also make a label heavy unnoticed. If the product "other" has one figure, in the region "rest", then every figure that's joined to "other" ends up under "rest".
- **Labels that are left out.** If another table lacks some labels, a table's figures are supposed to fall by the same share under every label of its other dimensions.
- **Sums.** Figures are supposed to merge at random and never to cancel. A dimension that only one table has is taken to be even.
- **Many different counts.** After a sum or a join, labels are reckoned in bands with about the same counts, at most 16 for each table that has the dimension.

## Choosing the order again

`contract` follows its plan until a step makes over ten times its estimated cells. Then the joins that remain are chosen again, with every result so far taken at its real size. That changes no figure and no refusal. Like a plan, the new order is chosen for its work, so it may hold more results at once. If more than ten operands are left and the new order would be too wide, the old one is kept, with new estimates.

**It's skipped when it would cost more than it could save.** The steps that remain are first estimated again, in their old order. If their multiplications and cells move by no more, in all, than choosing would cost, they stay as they were, with their old estimates. Choosing is reckoned at 20 multiplications for each join that it would weigh, which comes to 800 for four operands, about 600,000 for ten, and 10n² for n above ten. Operands with uneven labels add one for every four labels that they'd be compared on.

**A first join can still be far larger than its estimate,** since only a finished step shows that. If two tables share product and region, and each product comes from one region, their join may make a thousand times what was planned. The same goes for a heavy label that's hidden by picking one year. Only a result's size is corrected, so any later join can be misjudged in those ways too.

## How it works

- **Storage.** A table is one open-addressed array of slots, each a packed key and a value. A slot takes 8 bytes while every key and value can share 64 bits, and otherwise 16. Zero marks a vacant slot (engine/cell_map.stet, engine/encoding.stet, engine/packing.stet).
- **Loading.** Labels are looked up by a stamp of fixed size. In a large table, up to 32 amounts wait in a queue while their slots are fetched, and every read allows for them (engine/labels.stet, engine/store.stet).
- **Adding a table.** The other table's labels are looked up once each, and its cells are read twice on one core: to check that every new figure fits, and then to add them through the same queue (adding.stet).
- **Matching.** Each dimension gets the labels that have a figure in every table with that dimension. Cells are translated to those as they're read (matching.stet, engine/rows.stet).
- **Order.** Sizes are estimated from each label's count of cells (engine/bands.stet, engine/spread.stet). Up to ten tables, every subset is searched. With more, the cheapest next join is taken each time, and planning time grows with the square of their number, times the labels that they share if those are uneven (engine/schedule.stet, engine/planner.stet). After a step that's far over its estimate, the same search runs on the operands that are left (engine/replanner.stet).
- **Joins.** The smaller side is indexed by hash, and the larger is scanned. Where keys are dense, a key is its own hash, and a table whose coordinates are all join keys is probed in its own map (engine/join.stet, engine/index.stet).
- **Sums.** If a result has many keys, the scanned cells are first copied into groups by those keys, so that each group is summed on one core and in its cache. What passes 64 bits is carried into a second map, which is empty again if the sum comes back (engine/summing.stet, engine/dense_sums.stet, engine/sums.stet).
- **Apportioning and dividing.** Each figure is looked up in the divisors' own map, and each total in a map of the weights' groups, which are summed by a join and then sorted by their labels. The figures or totals are shared among the cores, so one total is split on one core (engine/lookup.stet, engine/weights.stet, engine/shares.stet, engine/rounding.stet).

The hashes aren't keyed, so cells or labels that were crafted to collide can make it very slow. Numbered codes, whatever comes before and after the number, load and match about as fast as other labels of their length and count.

## Speed

bench/accounts.stet times a full run of a country's accounts, with a supply table and a use table of 5 million figures each, which take 67 MB apiece. Build it with `stet build bench/accounts.stet -o tmp/accounts`. On a shared server:

| Job | Four cores | One core |
|-|-:|-:|
| Load both tables, cell by cell | 400 ms | 460 ms |
| Total both by year | 7 ms | 27 ms |
| Value both at prices | 31 ms | 96 ms |
| Roll both up to sector, country and year | 33 ms | 98 ms |
| Flows from maker to industry, by year | 46 ms | 150 ms |
| Those 2.9 million flows as sorted entries | 60 ms | 110 ms |
| The flows of each of 25 single years | 85 ms | 190 ms |
| Supply times use | 17 ms | 65 ms |
| Read the other answers with `each` | 36 ms | 35 ms |
| The whole run | 0.73 s | 1.24 s |

The process peaks at about 600 MB, of which 120 are the benchmark's own figures and 230 the sorted entries. `each` reads a table in far less.

bench/adding.stet times `add_table`. Adding 2 million figures to as many takes about 80 ms, or 0.4 s if their products don't fit in 64 bits. Making a table of one figure and adding it to those takes about 1 µs.

bench/dividing.stet times `apportion` and `divide`. Splitting 10,000 totals 200 ways takes about 50 ms on four cores and 130 on one, and dividing those 2 million parts by their totals about 40 and 110. With 2 million weights, apportioning takes up to 0.5 s on four cores and 1.1 s on one.

bench/against_map.stet compares joins with a plain Map, and bench/unusual.stet times other kinds of work. A tiny contraction takes about 5 µs, with its loading and reading. `size` takes about 0.1 µs on a large table that's being loaded, since it looks up what's queued. Planning ten tables that share 100,000 labels takes under 0.1 s. Planning 200 takes about 1 s if those labels are even, and 4 s if they aren't, since every pair of tables is matched label by label. If every step is far over its estimate, weighing whether to choose again adds about 10 ms for 200 tables and 1 s for 2,000.

## What's proved, and what's only tested

The proofs cover single steps, such as storing one figure, adding up products, splitting one total or dividing one figure. **The figures of a whole contraction, `add_table`, `apportion` or `divide` are only tested.** The proofs are about calls that return, so they don't rule out a panic or an endless search.

### Proved

Changing a table:
- An `add`, `add_table` or `rename` that's refused leaves the table as it was. So does adding 0, or adding a table at a factor of zero.
- `add_table` is refused as unknown exactly when the two tables' dimensions differ. At a factor of zero, it's refused for no other reason.
- `rename` is refused exactly when the name is unknown or another dimension has the new one. It keeps every figure and label, and every other name.

Arithmetic:
- One figure, times a scale and divided by its divisor, comes to the nearest integer, with a half going away from zero. It's refused exactly when that doesn't fit.
- One total, split by a list of positive weights, gives parts that add up to it. Each is less than one unit from its exact share.
- The units that are left over go to the largest remainders, and in a tie to the earliest in that list. This relies on a search that isn't proved, whose answer is checked on every call.
- The fast way of adding up products, which a contraction uses for dense keys, gives each cell its exact sum. It gives up exactly when a product or a running total doesn't fit in 64 bits, and leaves nothing behind for the next cells.

Labels and keys. A cell is stored under a 64-bit key, which holds a number for each of its labels:
- Given each dimension's count of labels, a key is too wide exactly when those numbers need more than 64 bits together. Otherwise each dimension gets bits of its own, and enough for all of its labels.
- A label's number reads back the same from a key, and doesn't disturb the others. A key and its figure read back the same from a slot that was sized for them, whether of 8 bytes or 16.
- An `add` to a cell whose labels are known renumbers no label.
- Labels of up to 20 bytes are compared by a short code, and no other label has the same code.
- The part of `label_bytes()` that's for the labels' texts is the sum of what's counted for each text.

### Proved, as long as cells are moved correctly

Cells are moved into new slots when a table or a set of sums grows, shrinks or goes to 16-byte slots, when keys need more bits, and when an answer is made. That move is only tested. Each rule here is about a cell's key, and finding the key from the labels is only tested too.
- `get` returns the figure under the key, including any additions that are still queued, or 0 if it finds no key. Looking up many keys at once gives the same figures.
- An `add` to a cell whose labels are known is refused exactly when the total doesn't fit. Otherwise it changes that figure by the amount, and changes no other.
- For one cell of an `add_table`, and a product of any size, the check for overflow passes exactly when the new figure fits. Adding the product changes that figure by just that much, and changes no other.
- An addition that was accepted and queued can't overflow later.
- A figure that cancels gives up its slot once it has left the queue, and every other figure can still be found. No key has two slots.
- The general way of adding up products, which is used for sparse keys or when the fast way gives up, is exact for sums of any size. It marks a sum as too large exactly when that doesn't fit in 64 bits.

### Only tested

- **Whole contractions:** that they're exact in any order of loading and joining, and overflow exactly when a figure doesn't fit. That takes in matching labels, pairing cells, sharing the work among cores and collecting the sums. Random tables are compared with a plain version that uses big integers: in every join order for up to four tables, and in the planner's order for twelve. A second plain version checks up to three tables of up to 100,000 cells, which is enough to use the queue and several cores.
- **Long runs of calls,** against that second version. Tables of up to forty dimensions are renamed and added into each other, answers are used again, and keys outgrow their 64 bits.
- **The rest of `add_table`:** that each of the other table's figures is multiplied and added once, to the right cell, and that no other figure changes. The same goes for which labels come in, when the whole call is too wide or overflows, and which dimension or cell a refusal names. It's compared with the plain version in those long runs, and with adding the same figures cell by cell.
- **The rest of `apportion` and `divide`:** finding each divisor, summing each total's weights, putting them in the order of their labels (which settles a tie), what's left out or refused, and collecting the results. Random tables of up to 60,000 cells are compared with plain versions that use big integers.
- **The rest of loading and reading:** an `add` that brings a new label, each label's count of cells (which decides whether it's matched), giving back vacant slots, the order of `entries`, and that `size`, `each`, `entries`, plans and joins see the additions that are still queued.
- **The speed of numbered codes.** With the number at any position, and with drawn text around it, codes have to be spread over their slots nearly as well as at random. Three patterns, of up to 3 million codes, have to load and match within three times as long as another.
- **The estimates and the planner.** On random sets of up to five tables, even or not, its order fits if any does, and is the cheapest of all wherever the estimates don't depend on the order. Random uneven pairs of tables are estimated exactly. With catch-all labels on one dimension, no step is over three times as large as in the best order.
- **Choosing the order again.** On random tables whose dimensions go together, a contraction follows its plan up to a step that's far over its estimate, and has the same figures and overflows as its plan would. On random networks of up to twenty tables, with random sizes for each step, the order stays whole and fits. With up to 14 tables that have the same cells, no step makes over three times as many multiplications as the largest table has figures. Steps and records are compared on 1, 2, 3 and 16 cores.
- **The memory record.** Each part of a contraction's is compared with a count by hand, or with the bytes that were allocated, and a table's `label_bytes()` is compared with the heap. Random contractions, including those whose order is chosen again, and random apportionments and divisions have to run, first time, within their `peak_bytes` and `label_bytes` together, plus 200 KB, and have to need more than half of their `label_bytes`. They also have to run with only 64 KB to spare. That checks the heap, so each gets three tries, in case it's charged for its stack. Two apportionments with 200,000 weights have to stay within that tighter limit too. They check that the record counts the summed weights, the work of summing them, and the room for splitting a total.

Array indexes, arithmetic that isn't meant to wrap, and that each label's number fits its bits of the key, are checked at run time.
