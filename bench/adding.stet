// Times `add_table` on tables of several shapes.

import sparsetable { Table }
import ./timing { timed }

// Has this amount for each of 400 industries, 25 years and 200 regions.
fn full(amount: Int, is_reversed: Bool = false) -> Table {
  names = ["industry"[..], "year", "region"].list()
  var table = Table.new(if is_reversed { names.reversed() } else { names })
  for n in 0..2_000_000 {
    labels = ["{n / 5000}"[..], "{n / 200 % 25}", "{n % 200}"].list()
    table.add(if is_reversed { labels.reversed() } else { labels }, amount)
  }

  table
}

fn main() {
  other = full(2, is_reversed: true)
  var table = full(3)
  timed("add 2,000,000 figures to as many", () => table.add_table(other, 1))
  timed("do that with `each` and `add`", () => {
    other.each((labels, value) => table.add([labels[2], labels[1], labels[0]], value))
  })

  timed("add 10,000 tables of one figure", () => {
    for n in 0..10_000 {
      var revision = Table.new(["region", "year", "industry"])
      revision.add(["0", "{n % 25}", "{n / 25}"], 5)
      table.add_table(revision, 1)
    }
  })

  var empty = Table.new(["year", "industry", "region"])
  timed("add 2,000,000 figures to none", () => empty.add_table(other, 1))
  timed("cancel them", () => empty.add_table(other, -1))

  var huge = full(-Int.max_value())
  timed("add products that don't fit", () => huge.add_table(other, Int.max_value()))
  timed("refuse 2,000,000 overflows", () => {
    huge.add_table(other, 1) catch problem { Console.print("{problem}") }
  })

  var firms = Table.new(["firm"]), no_firms = Table.new(["firm"])
  for n in 0..1_000_000 { firms.add(["{n}"], 1) }
  timed("bring in a million labels", () => no_firms.add_table(firms, 1))
}
