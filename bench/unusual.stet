// Times what the accounts in accounts.stet never do, so that tuning for them can't slow it down
// unnoticed. The times go to standard error, and a digest of the answers to standard output.

import random
import sparsetable { Table, contract }
import ./timing { timed }

fn run_job<E>(name: Str, work: fn() -> Int fails E) fails E {
  digest = timed(name, work)
  Console.print("{name}: {digest}")
}

fn numbered(prefix: Str, count: Int) -> List<Text> { List.filled_by(count, n => "{prefix}{n}") }

fn do_nothing(_table: Table, _cell: [Str]) {}

// Adds `count` amounts to random cells, and calls `after` each time.
fn scattered<E>(
  dimensions: [Str],
  labels: [Text],
  count: Int,
  amount: Int = 1,
  after: fn(Table, [Str]) fails E = do_nothing,
) -> Table {
  var table = Table.new(dimensions), rng = random.new(u64(count))
  var cell = List.filled(dimensions.size, ""[..])
  for _ in 0..count {
    for at in 0..cell.size { cell[at] = labels[rng.below(labels.size)] }
    table.add(cell, if rng.chance(0.5) { amount } else { -amount })
    after(table, cell)
  }

  table
}

fn tiny() -> Int {
  var made = Table.new(["industry", "product"]), prices = Table.new(["product"])
  made.add(["milling", "flour"], 3)
  made.add(["milling", "bran"], 4)
  made.add(["mining", "ore"], 5)
  prices.add(["ore"], 100)
  prices.add(["bran"], 1)
  prices.add(["flour"], 10)
  contract([made, prices], ["industry"]).table.entries().sum(entry => entry.value)
}

fn time_loading() {
  short = numbered("", 300)
  abc = ["a", "b", "c"][..]
  run_job("100,000 tiny contractions", () => List.filled_by(100_000, _ => tiny()).sum())
  run_job("add to few cells", () => scattered(abc, short[..10], 2_000_000).size())
  run_job("add and cancel", () => scattered(abc, short[..50], 2_000_000).size())
  run_job("add huge amounts", () => scattered(abc, short, 2_000_000, 1 << 59).size())
  run_job("add with long labels", () => {
    scattered(abc, numbered("manufacture of other products, class ", 300), 2_000_000).size()
  })

  run_job("add, and get each time", () => {
    var sum = 0
    _ = scattered(abc, short, 2_000_000, after: (table, cell) => { sum += table.get(cell) })
    sum
  })

  run_job("add, and count each time", () => {
    var sum = 0
    _ = scattered(abc, short, 2_000_000, after: (table, _) => { sum += table.size() })
    sum
  })
}

fn time_joining() {
  many = numbered("", 1_000_000)
  var links = Table.new([]), next = Table.new([])
  run_job("add with a million labels", () => {
    links = scattered(["a", "b"], many, 2_000_000)
    next = scattered(["b", "c"], many, 2_000_001)
    links.size()
  })

  run_job("join with a million labels", () => contract([links, next], ["a", "c"]).table.size())
  run_job("sort with a million labels", () => links.entries()[1000].value)

  few = many[..400]
  (left, right) = (scattered(["i", "j"], few, 300_000), scattered(["j", "k"], few, 300_001))
  run_job("multiply full matrices", () => contract([left, right], ["i", "k"]).table.size())

  (rows, columns) = (scattered(["i"], many[..2000], 9999), scattered(["k"], many[..2000], 9999))
  run_job("make an outer product", () => contract([rows, columns], ["i", "k"]).table.size())

  huge = scattered(["i", "j", "k"], few, 2_000_000, 1 << 59)
  run_job("join huge figures, and overflow", () => {
    _ = contract([huge, huge, left], ["i", "k"]) catch :overflow(labels) { return labels.size }
    0
  })
}

fn main() {
  time_loading()
  time_joining()
}
