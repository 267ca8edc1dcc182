// Plans for tables in which a few labels have most of the figures.

import sparsetable { Answer, Table, contract, plan }

const count = 5000

fn supply_table() -> Table {
  var table = Table.new(["maker", "product"])
  for n in 0..count {
    for product in ["p{n}", "other"] { table.add(["m{n}", product], 1) }
  }

  table
}

fn use_table() -> Table {
  var table = Table.new(["product", "user"])
  for n in 0..count {
    for product in ["p{n}", "other"] { table.add([product, "u{n}"], 1) }
  }

  table
}

fn links_table() -> Table {
  var table = Table.new(["maker", "user"])
  for n in 0..count {
    for next in n..n + 3 { table.add(["m{n}", "u{next % count}"], 1) }
  }

  table
}

fn vector(dimension: Str, prefix: Str, amount: Int) -> Table {
  var table = Table.new([dimension])
  for n in 0..count { table.add(["{prefix}{n}"], amount) }
  table
}

fn expect_cheap(answer: Answer, other: Int, each_product: Int) {
  expect answer.steps.all(step => step.products <= 100_000)
  expect answer.memory.peak_bytes < 5_000_000
  expect answer.table.size() == count + 1 and answer.table.get(["other"]) == other
  expect count.all_below(n => answer.table.get(["p{n}"]) == each_product)
}

fn estimates(left: Table, right: Table) -> List<F64> {
  plan([left, right], ["maker", "product", "user"]).map(step => step.estimated_cells.round())
}

test "two tables with the same heavy label aren't joined first, however they're listed" {
  set_time_limit(120s)
  var supply = supply_table()
  if each(false, true) { supply = contract([supply], ["maker", "product"]).table }
  tables = [supply, use_table(), links_table()]
  for order in [[0, 1, 2], [0, 2, 1], [1, 0, 2], [1, 2, 0], [2, 0, 1], [2, 1, 0]] {
    expect_cheap(contract(order.map(at => tables[at]), ["product"]), 15_000, 1)
  }
}

test "the plan warns of a join on a heavy label" {
  expect estimates(supply_table(), use_table()) == [25_005_000.0]
}

test "estimates follow cancellations at once, and tell heavy labels apart" {
  var supply = supply_table(), use = use_table()
  for n in 1..count { use.add(["other", "u{n}"], -1) }
  expect estimates(supply, use) == [10_000.0]

  for n in 0..count { use.add(["rest", "u{n}"], 1) }
  supply.add(["m0", "rest"], 1)
  expect estimates(supply, use) == [15_000.0]
  expect contract([supply, use], ["maker", "product", "user"]).table.size() == 15_000
}

test "a label is still heavy after its table has been joined" {
  set_time_limit(120s)
  var products = vector("product", "p", 3)
  products.add(["other"], 3)
  makers = vector("maker", "m", 2)
  answer = contract([supply_table(), use_table(), links_table(), makers, products], ["product"])
  expect_cheap(answer, 90_000, 6)
}

test "a heavy label is allowed for among twelve tables" {
  set_time_limit(120s)
  tables = [supply_table(), use_table(), links_table(), vector("maker", "m", 1)]
  expect_cheap(contract(List.filled_by(12, n => tables[min(n, 3)]), ["product"]), 15_000, 1)
}

test "a label is still heavy after its table has been summed" {
  var yearly = Table.new(["maker", "product", "year"])
  supply_table().each((labels, value) => {
    for year in ["2025", "2026"] { yearly.add([labels[0], labels[1], year], value) }
  })

  expect 10.0e6 <= estimates(yearly, use_table())[1] <= 100.0e6
}
