# sparsetable

This is a Stet package for economic tables that are mostly empty, such as output by industry, product, region and year. A table holds integers, and each is found by one label in each of its named dimensions. Only the figures that aren't zero are stored.

Its main job is a *contraction*. You give it some tables and the dimensions to keep, and it matches their labels, multiplies the figures and sums away the other dimensions. The answer is exact, or else the call is refused. It can also add one table into another, split totals into parts that add up, and divide one table by another.

Read the examples first, and then [what's proved](#whats-proved-and-whats-only-tested). Before you rely on a real job, read the [warnings and limits](#warnings-and-limits). The rest is for reference.

## A first contraction

Make a program, and add this package to it:

```sh
stet new report tool empty
cd report
stet add PATH/TO/THIS/FOLDER accounts/sparsetable
```

Put this in src/main.stet. It values each industry's products at their prices.

```stet
import accounts/sparsetable { Table, contract }

fn main() {
  var made = Table.new(["industry", "product"])
  made.add(["milling", "flour"], 3)
  made.add(["milling", "bran"], 4)
  made.add(["mining", "ore"], 5)

  var prices = Table.new(["product"])
  prices.add(["ore"], 100)
  prices.add(["bran"], 1)
  prices.add(["flour"], 10)

  answer = contract([made, prices], keep: ["industry"])
  for entry in answer.table.entries() {
    Console.print("{entry.labels[0]} {entry.value}")
  }
}
```

Then `stet run` prints:

```text
milling 34
mining 500
```

The two tables share the dimension product, so each quantity is multiplied by its product's price. Only industry is kept, so milling's 3 × 10 and 4 × 1 are added together. The answer also has a [record of the memory](#the-memory-record) that the call used. For a large job, use `stet build`, since `stet run` doesn't optimize.

There's a longer example with three tables, which `stet run demo/main.stet` runs from this folder.

## More examples

Each of these can take the place of the body of `main`. For all of them, the imports are:

```stet
import accounts/sparsetable { Table, apportion, contract, divide }
import tasks
```

### Adding one table into another

`add_table` multiplies the other table's figures by a factor, and adds them to the cells with the same labels.

```stet
var supply = Table.new(["product", "year"])
supply.add(["flour", "2025"], 100)
supply.add(["bran", "2025"], 40)

var use = Table.new(["year", "product"])
use.add(["2025", "flour"], 100)
use.add(["2025", "bran"], 55)

var balance = copy supply
balance.add_table(use, factor: -1)
for entry in balance.entries() { Console.print("{entry.labels.join(" ")} {entry.value}") }
```

This prints just `bran 2025 -15`, since the flour has canceled.

### Splitting totals, and dividing

`apportion` splits each total into whole parts, in proportion to some weights. `divide` multiplies each figure by a scale, divides it and rounds once. Each gives back the figures that had no match, as `left_out`.

```stet
var wages = Table.new(["industry"])
wages.add(["milling"], 1000)
wages.add(["fishing"], 50)

var jobs = Table.new(["region", "industry"])
jobs.add(["north", "milling"], 1)
jobs.add(["south", "milling"], 2)

regional = apportion(wages, jobs, over: ["region"])
percentages = divide(regional.table, wages, scale: 100).table
for entry in regional.table.entries() {
  Console.print("{entry.labels.join(" ")} {entry.value}, or {percentages.get(entry.labels)}%")
}

for entry in regional.left_out.entries() { Console.print("no jobs in {entry.labels[0]}") }
```

This prints:

```text
milling north 333, or 33%
milling south 667, or 67%
no jobs in fishing
```

### Finding labels with no match

**A label with no match drops out of a contraction, with no warning.** To find such figures, divide at a scale of zero. That can't overflow, and it leaves out just the quantities with no price.

```stet
var quantities = Table.new(["product"])
quantities.add(["flour"], 3)
quantities.add(["ore"], 5)

var prices = Table.new(["product"])
prices.add(["flour "], 10)  // This label has a space at its end.
prices.add(["ore"], 100)

Console.print("total {contract([quantities, prices], keep: []).table.get([])}")
unpriced = divide(quantities, prices, scale: 0).left_out
for entry in unpriced.entries() { Console.print("no price for {entry.labels[0]}") }
```

This prints `total 500`, where 530 was meant, and then `no price for flour`. The quantities have to have every dimension of the prices, and a price of zero counts as none.

### Limiting a call's memory

**The package doesn't cap memory, and its estimates can be far too low.** To limit one call, run it in a task of its own.

```stet
var sellers = Table.new(["seller"]), buyers = Table.new(["buyer"])
for n in 0..5000 {
  sellers.add(["{n}"], 1)
  buyers.add(["{n}"], 1)
}

limits = tasks.Limits { memory: 10_000_000 }
answer = tasks.isolated(limits, f: () => contract([sellers, buyers], keep: ["seller", "buyer"]))
  catch tasks.StopReport(report) {
    Console.print("stopped: {report.reason}")
    return
  }

Console.print("{answer.table.size()} figures")
```

The answer would have 25 million figures, so this prints `stopped: the work ran out of memory`. The `reason` is `:memory`, and the runtime also logs where the call was. Its memory is freed, and its tables are as they were.

The limit is loose, so a call may briefly use two or three times as much. It doesn't count the given tables, or the copy of the answer that's made on the way out of the task. A call in such a task runs on one core, which `stet check` may warn of.

## What's proved, and what's only tested

Single steps are proved for every input. Those include storing one figure, adding up products, splitting one total and dividing one figure. It's also proved that a change that's refused leaves its table as it was. The proofs about storing figures and sparse sums take it on trust that cells are moved correctly, as when a table grows, and that a cell is found from its labels. All the proofs are about calls that return, so they don't rule out a panic or an endless search.

**The figures of a whole contraction, `add_table`, `apportion` or `divide` are only tested,** by comparing them with slow, plain versions on random tables. The order of joins, the memory record and the speed are only tested too.

[The last section](#the-proofs-and-tests-in-detail) lists each rule.

## Warnings and limits

- **A figure is a signed 64-bit integer.** One that doesn't fit is refused as `overflow`. In a contraction, a division or an `add_table`, figures along the way may be any size, so only a final one can overflow.
- **A cell's labels have to fit in 64 bits together.** A dimension of n labels takes log2(n) bits, rounded up, so 500 industries, 5,000 products, 200 regions and 30 years take 35. A table, or a step of a contraction, that needs more is refused as `too_wide`.
- **A label still counts toward those bits after its figures have canceled.** So a table that takes revisions for a long time may refuse a new label, even if it's empty. Contracting it alone, keeping every dimension, gives a table without such labels.
- **Labels and dimension names are compared byte for byte.** Two ways of writing "é" don't match, and "10" sorts before "9".
- **`apportion` rounds each total on its own, so many small totals that share weights favor the large parts.** If 100 firms each have a total of 1, and the weights are north 3 and south 2, then north gets all 100. In one trial with a median total of 41 over 200 regions, the regions' sums were from 30% under to 15% over their exact shares. Use smaller units: with 1,000 for each firm, north gets 60,000 and south 40,000.
- **`apportion` reads all of each total's weights, however few parts come out.** So 20,000 totals of 3, over 36,000 weights, take several seconds.
- **A join can be far larger than its estimate,** and take gigabytes with no warning. [The order of joins](#the-order-of-joins) says when, and the last example shows how to set a limit.
- **With more than ten tables, the order is chosen less carefully.** An eleventh table, even one that just holds 1, can make a call several times slower, or have it refused as `too_wide` though some order fits. `contract_in_order` can still be given that order.
- **The hashes aren't keyed,** so cells or labels that were crafted to collide can make it very slow. Numbered codes, whatever comes before and after the number, load and match about as fast as other labels of their length and count, and take at most three times as long.

## The calls

| Call | What it does |
|-|-|
| `Table.new(dimensions)` | Makes an empty table. With no dimensions, it holds one figure. |
| `table.add(labels, amount)` | Adds to a cell. A cell that reaches zero gives up its slot. |
| `table.add_table(other, factor)` | Adds each of another table's figures, times the factor, in place. |
| `table.get(labels)` | Returns a figure, or 0 for an empty cell. |
| `table.entries()`, `table.each(visit)` | Give the figures that aren't zero: sorted by their labels, or faster in no order. |
| `table.rename(name, new_name)` | Renames a dimension, which changes what it's matched with. |
| `table.dimension_names()`, `table.size()`, `table.bytes()` | Its dimensions, its number of figures, and the memory of its slots. |
| `table.label_bytes()` | The memory of its labels: their texts, and what finds and counts them. That includes labels with no figure left. |
| `contract(tables, keep)` | Multiplies and sums, in the order that's estimated to be cheapest. If a step turns out far larger than its estimate, the rest is [chosen again](#choosing-the-order-again). |
| `plan(tables, keep)` | Returns the steps that `contract` starts out with, and their estimated sizes, without joining. Look here first if an answer may be huge, but see [Estimates](#estimates) for what can mislead it. |
| `contract_in_order(tables, keep, order)` | Always follows your own list of `Join { left, right }`. The tables are numbered from 0, and each join's result takes the next number. |
| `apportion(totals, weights, over)` | Splits each total over the listed dimensions, in proportion to its weights. |
| `divide(figures, divisors, scale)` | Multiplies each figure by the scale, divides it by its divisor, and rounds once. |

Tables are borrowed. If yours are in a List, pass `tables.map(table => table)`.

Large contractions, `apportion`, `divide`, `entries` and the growth of a large table use all the cores, which `STET_CORES` can limit. Answers and memory records are the same on any number.

A call that's refused fails with a `Problem`:

| Problem | When |
|-|-|
| `overflow(labels)` | That cell's figure doesn't fit in a signed 64-bit integer. |
| `too_wide(dimensions)` | A table's or a step's labels don't fit in 64 bits together. |
| `negative_weight(labels)` | A total has a weight below zero. The labels are those of the first such part. |
| `repeated_dimension`, `unknown_dimension`, `wrong_label_count`, `no_tables`, `bad_order` | The request doesn't make sense. |

### The rules of `add_table`

The other table is only borrowed, and there's no memory record. A call that's refused changes nothing.
- The two must have the same dimensions, in any order, even at a factor of zero. Otherwise `unknown_dimension` names the first of the changed table's that the other lacks, or else the first of the other's that the changed one lacks.
- New labels come in with their figures, or are refused as `too_wide`. A label that has no figure in the other table doesn't come in, and none does at a factor of zero.
- On average, the time goes with the other table's figures and labels, so a small batch into a large table is quick. As with `add`, a call now and then has to move all of the changed table's cells, such as when its slots grow or its keys need more bits.

### The rules of `apportion` and `divide`

Both return a `Divided`, with the answer as `table`, a table of what was `left_out`, and the `memory`, whose `result_bytes` counts both tables. What's left out keeps its dimensions, labels and figures, so look there for a misspelled label, or try it again with other weights. Products and sums along the way are exact, and a result of zero takes no slot.

**`apportion`** answers with the totals' dimensions and then those in `over`, which the weights must have and the totals mustn't. The list may be empty.
- A total's weights are those that match it in the dimensions that both tables have. The weights' other dimensions are summed away first, unless they're in `over`, and a weight that comes to zero is no weight.
- Each part gets its exact share, rounded down. The units that are left go one each to the parts with the largest remainders, and a tie goes to the first by its labels. A negative total is split as the positive one would be, with every sign reversed. So the parts add up to their total, and never overflow.
- A total with no weights is left out. If one has a negative weight, the call is refused. A negative weight that no total meets does no harm.

**`divide`** answers with the figures' dimensions, which must include all of the divisors'. It rounds to the nearest integer, and a half goes away from zero. A figure whose divisor is empty is left out.

## The memory record

A table is a flat hash map, though inside a step a dense key may be its own hash. A slot takes 8 bytes while the table's keys and its largest figure can share 64 bits, and otherwise 16. In a large table, up to 32 additions may wait in a queue, and every call allows for them.

A contraction's answer has the new `table`, the `memory`, and the `steps` that were really taken. Each step has the estimate that it was chosen by, its real cells, its multiplications and its bytes.

In `memory`, `input_bytes` is what the given tables' slots take, and `result_bytes` is what the answer's take. `peak_bytes` is the most that the call held at once, on top of its inputs, for hash slots, join indexes, and the cells and sums that a step works with. `label_bytes` is the same for labels: to match them, to plan, and in the answer.

To size a job, add each table's `bytes()` and `label_bytes()` to the call's `peak_bytes` and `label_bytes`. The figures for labels are cautious, and may be up to about twice the real ones. Some tens of kilobytes of buffers for each core aren't counted, and nor is free memory that the allocator keeps. The buffers are on the stack, which a task's memory limit only sometimes counts, so leave about 200 KB to spare even if a call has run with less. `bytes()` is what a table holds now, and while its slots grow it briefly holds the old ones too.

## The order of joins

A contraction joins two tables or earlier results at a time, in the order that's estimated to be cheapest. That order changes its time and memory, and never its figures.

### Estimates

Along a shared dimension, the pairs that match are reckoned label by label: one table's figures under a label times the other's. So for two tables that share one dimension, with every dimension kept, the estimate is the real number of cells. A heavy label, such as a catch-all "other", is still taken to be heavy after its table has been summed or joined.

These can still mislead an estimate, and so the order. If `steps` shows that one was far out, `contract_in_order` takes your own.
- **Tables with the same cells,** such as quantities, prices and taxes by firm and product. A plan's estimates are too low for those, and lower with each further one. Three tables that fill a thousandth of their 5 billion cells are estimated to share 5, and share all 5 million.
- **Dimensions that go together.** They're supposed independent. If two tables share product and region, and each product comes from one region, far more pairs match than is estimated. A join can also make a label heavy unnoticed. If the product "other" has one figure, in the region "rest", then every figure that's joined to "other" ends up under "rest".
- **Labels that are left out.** If another table lacks some labels, a table's figures are supposed to fall by the same share under every label of its other dimensions.
- **Sums.** Figures are supposed to merge at random and never to cancel. A dimension that only one table has is taken to be even.
- **Many different counts.** After a sum or a join, labels are reckoned in bands with about the same counts, at most 16 for each table that has the dimension.

### Choosing the order again

`contract` follows its plan until a step makes over ten times its estimated cells. Then the joins that remain are chosen again, with every result so far taken at its real size. That changes no figure and no refusal. Like a plan, the new order is chosen for its work, so it may hold more results at once. If more than ten operands are left and the new order would be too wide, the old one is kept, with new estimates.

**It's skipped when it would cost more than it could save.** The steps that remain are first estimated again, in their old order. If their multiplications and cells move by no more, in all, than choosing would cost, they stay as they were, with their old estimates. Choosing is reckoned at 20 multiplications for each join that it would weigh, which comes to 800 for four operands, about 600,000 for ten, and 10n² for n above ten. Operands with uneven labels add one for every four labels that they'd be compared on.

**A first join can still be far larger than its estimate,** since only a finished step shows that. If two tables share product and region, and each product comes from one region, their join may make a thousand times what was planned. The same goes for a heavy label that's hidden by picking one year. Only a result's size is corrected, so any later join can be misjudged in those ways too.

## Speed

These times are from a shared server with four cores. To take your own, build a benchmark, as in `stet build bench/accounts.stet -o tmp/accounts`, and run it.

- **bench/accounts.stet** runs a country's accounts, with two tables of 5 million figures that take 67 MB apiece. Loading both takes 0.4 s, and valuing both at prices takes 31 ms. The whole run takes 0.73 s, or 1.24 s on one core. It peaks at about 600 MB, of which 230 are 2.9 million sorted `entries`. `each` reads a table in far less.
- **bench/adding.stet** times `add_table`, which uses one core. Adding 2 million figures to as many takes about 80 ms, or 0.4 s if their products don't fit in 64 bits. Adding a table of one figure takes about 1 µs.
- **bench/dividing.stet** splits 10,000 totals 200 ways in about 50 ms, and divides those parts by their totals in 40. With 2 million weights, apportioning takes up to 0.5 s, or 1.1 s on one core. One total is always split on one core.
- **bench/against_map.stet** compares joins with a plain Map, and **bench/unusual.stet** times other kinds of work. A tiny contraction takes about 5 µs. `size` takes about 0.1 µs on a large table that's being loaded.

Up to ten tables, planning tries every subset, which takes under 0.1 s even if they share 100,000 labels. With more, it takes the cheapest next join each time, and its time grows with the square of their number. So 200 such tables take about 1 s if the labels are even, and 4 s if they aren't. If every step is far over its estimate, weighing whether to choose again adds about 10 ms for 200 tables and 1 s for 2,000.

## The proofs and tests in detail

### Proved

Changing a table:
- An `add`, `add_table` or `rename` that's refused leaves the table as it was. So does adding 0, or adding a table at a factor of zero.
- `add_table` is refused as unknown exactly when the two tables' dimensions differ. At a factor of zero, it's refused for no other reason.
- `rename` is refused exactly when the name is unknown or another dimension has the new one. It keeps every figure and label, and every other name.

Arithmetic:
- One figure, times a scale and divided by its divisor, comes to the nearest integer, with a half going away from zero. It's refused exactly when that doesn't fit.
- One total, split by a list of positive weights, gives parts that add up to it. Each is less than one unit from its exact share.
- The units that are left over go to the largest remainders, and in a tie to the earliest in that list. This relies on a search that isn't proved, whose answer is checked on every call.
- The fast way of adding up products, which a contraction uses for dense keys, gives each cell its exact sum. It gives up exactly when a product or a running total doesn't fit in 64 bits, and leaves nothing behind for the next cells.

Labels and keys. A cell is stored under a 64-bit key, which holds a number for each of its labels:
- Given each dimension's count of labels, a key is too wide exactly when those numbers need more than 64 bits together. Otherwise each dimension gets bits of its own, and enough for all of its labels.
- A label's number reads back the same from a key, and doesn't disturb the others. A key and its figure read back the same from a slot that was sized for them, whether of 8 bytes or 16.
- An `add` to a cell whose labels are known renumbers no label.
- Labels of up to 20 bytes are compared by a short code, and no other label has the same code.
- The part of `label_bytes()` that's for the labels' texts is the sum of what's counted for each text.

### Proved, as long as cells are moved correctly

Cells are moved into new slots when a table or a set of sums grows, shrinks or goes to 16-byte slots, when keys need more bits, and when an answer is made. That move is only tested. Each rule here is about a cell's key, and finding the key from the labels is only tested too.
- `get` returns the figure under the key, including any additions that are still queued, or 0 if it finds no key. Looking up many keys at once gives the same figures.
- An `add` to a cell whose labels are known is refused exactly when the total doesn't fit. Otherwise it changes that figure by the amount, and changes no other.
- For one cell of an `add_table`, and a product of any size, the check for overflow passes exactly when the new figure fits. Adding the product changes that figure by just that much, and changes no other.
- An addition that was accepted and queued can't overflow later.
- A figure that cancels gives up its slot once it has left the queue, and every other figure can still be found. No key has two slots.
- The general way of adding up products, which is used for sparse keys or when the fast way gives up, is exact for sums of any size. It marks a sum as too large exactly when that doesn't fit in 64 bits.

### Only tested

- **Whole contractions** are tested to be exact in any order of loading and joining, and to overflow exactly when a figure doesn't fit. That takes in matching labels, pairing cells, sharing the work among cores and collecting the sums. One plain version checks every join order of up to four tiny tables, and the planner's order for twelve (tests/plain_by_combinations.tests). Another checks up to three tables of up to 100,000 cells (tests/plain_by_joins.stet).
- **Long runs of calls** are compared with that second version, on tables of up to forty dimensions (tests/sessions.stet).
- **The rest of `add_table`** is checked in those runs: that each figure is multiplied and added once, to the right cell, that no other changes, which labels come in, and what's refused.
- **The rest of `apportion` and `divide`** is compared with plain versions, on tables of up to 60,000 cells (tests/divisions.stet). That covers finding each divisor, summing the weights, putting them in the order of their labels (which settles a tie), what's left out or refused, and collecting the results.
- **The rest of loading and reading** is only tested too. That means an `add` that brings a new label, each label's count of cells (which decides whether it's matched), giving back vacant slots, the order of `entries`, and that `size`, `each`, `entries`, plans and joins see the additions that are still queued.
- **Numbered codes** have to be spread over their slots nearly as well as at random, and three patterns of up to 3 million codes are timed (engine/labels.tests, test/numbered_codes.stet).
- **The planner's order** is compared with every other, for up to five tables. It has to fit if any does, and be the cheapest wherever the estimates don't depend on the order (engine/planner.tests). **The estimates** are tried on uneven tables (tests/uneven.tests).
- **Choosing the order again** is tested to change no figure or overflow, to keep an order that fits, and to avoid a ruinous step when up to 14 tables have the same cells (tests/surveys.tests, engine/replanner.tests, tests/same_cells.tests). Steps and records are compared on 1, 2, 3 and 16 cores (test/cores.sh).
- **The memory record** is compared with counts by hand (tests/memory.tests) and with the heap (tests/heap_use.tests, test/random_heap_use.stet). Random calls have to run, first time, within their `peak_bytes` and `label_bytes` plus 200 KB, and in one of three tries with only 64 KB to spare. They also have to need more than half of their `label_bytes`. No test would notice if the record left out its allowance of 400 bytes for each table.

Array indexes, arithmetic that isn't meant to wrap, and that each label's number fits its bits of the key, are checked at run time.
