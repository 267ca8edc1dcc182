// Plans for tables in which a few labels have most of the figures.

import random
import sparsetable { Answer, Table, contract, contract_in_order, plan }
import ./helpers { table_of }
import ./orders { every_order, in_turn, most_products }

const count = 5000

fn supply_table() -> Table {
  var table = Table.new(["maker", "product"])
  for n in 0..count {
    for product in ["p{n}", "other"] { table.add(["m{n}", product], 1) }
  }

  table
}

fn use_table() -> Table {
  var table = Table.new(["product", "user"])
  for n in 0..count {
    for product in ["p{n}", "other"] { table.add([product, "u{n}"], 1) }
  }

  table
}

fn links_table() -> Table {
  var table = Table.new(["maker", "user"])
  for n in 0..count {
    for next in n..n + 3 { table.add(["m{n}", "u{next % count}"], 1) }
  }

  table
}

fn vector(dimension: Str, prefix: Str, amount: Int) -> Table {
  var table = Table.new([dimension])
  for n in 0..count { table.add(["{prefix}{n}"], amount) }
  table
}

fn expect_cheap(answer: Answer, other: Int, each_product: Int) {
  expect answer.steps.all(step => step.products <= 100_000)
  expect answer.memory.peak_bytes < 5_000_000
  expect answer.table.size() == count + 1 and answer.table.get(["other"]) == other
  expect count.all_below(n => answer.table.get(["p{n}"]) == each_product)
}

fn estimates(left: Table, right: Table) -> List<F64> {
  plan([left, right], ["maker", "product", "user"]).map(step => step.estimated_cells.round())
}

test "two tables with the same heavy label aren't joined first, however they're listed" {
  set_time_limit(120s)
  var supply = supply_table()
  if each(false, true) { supply = contract([supply], ["maker", "product"]).table }
  tables = [supply, use_table(), links_table()]
  for order in [[0, 1, 2], [0, 2, 1], [1, 0, 2], [1, 2, 0], [2, 0, 1], [2, 1, 0]] {
    expect_cheap(contract(order.map(at => tables[at]), ["product"]), 15_000, 1)
  }
}

test "the plan warns of a join on a heavy label" {
  expect estimates(supply_table(), use_table()) == [25_005_000.0]
}

test "estimates follow cancellations at once, and tell heavy labels apart" {
  var supply = supply_table(), use = use_table()
  for n in 1..count { use.add(["other", "u{n}"], -1) }
  expect estimates(supply, use) == [10_000.0]

  for n in 0..count { use.add(["rest", "u{n}"], 1) }
  supply.add(["m0", "rest"], 1)
  expect estimates(supply, use) == [15_000.0]
  expect contract([supply, use], ["maker", "product", "user"]).table.size() == 15_000
}

test "a label is still heavy after its table has been joined" {
  set_time_limit(120s)
  var products = vector("product", "p", 3)
  products.add(["other"], 3)
  makers = vector("maker", "m", 2)
  answer = contract([supply_table(), use_table(), links_table(), makers, products], ["product"])
  expect_cheap(answer, 90_000, 6)
}

test "a heavy label is allowed for among twelve tables" {
  set_time_limit(120s)
  tables = [supply_table(), use_table(), links_table(), vector("maker", "m", 1)]
  expect_cheap(contract(List.filled_by(12, n => tables[min(n, 3)]), ["product"]), 15_000, 1)
}

test "a label is still heavy after its table has been summed" {
  var yearly = Table.new(["maker", "product", "year"])
  supply_table().each((labels, value) => {
    for year in ["2025", "2026"] { yearly.add([labels[0], labels[1], year], value) }
  })

  expect 10.0e6 <= estimates(yearly, use_table())[1] <= 100.0e6
}

test "a table that's summed down to one dimension has one cell for each label, however heavy" {
  steps = plan([supply_table(), use_table()], ["product", "user"])
  expect steps[0].dimensions == ["product"] and steps[1].estimated_cells <= 10_000.0
  expect steps[1].estimated_cells > 7000.0  // The real number is 10,000.
}

test "heavy labels on two shared dimensions aren't estimated to match more cells than there are" {
  var cross = supply_table()
  for n in 0..count { cross.add(["others", "p{n}"], 1) }
  expect plan([cross, cross], ["maker", "product"])[0].estimated_cells == 15_000.0
}

test "each of many tables may have a heavy label of its own" {
  // Table n has 40 cells under product n / 2, and one under each of the others.
  tables = List.filled_by(100, n => {
    var table = Table.new(["product", "d{n}"])
    for product in 0..100 { table.add(["{product}", "0"], 1) }
    for label in 1..40 { table.add(["{n / 2}", "{label}"], 1) }
    contract([table], ["d{n}", "product"]).table
  })

  // The pair is first joined to a number, so it's matched by band.
  one = table_of("", ["1"])
  first = 2 * each(0, 17, 49)
  listed: List<read Table> = [one, tables[first], tables[first + 1]] + tables.map(table => table)
  steps = contract_in_order(listed, [], in_turn(listed.size)).steps
  expect steps.all(step => step.planned.estimated_cells.is_finite())
  expect steps[1].planned.estimated_cells.round() == F64(steps[1].cells)
}

// Has up to 150 products, of which a few have far more figures than the rest. Some then cancel.
fn uneven_table(other_dimension: Str, edit rng: random.Rng) -> Table {
  var table = Table.new(["product", other_dimension])
  for _ in 0..rng.below(150) {
    product = "{rng.below(150)}"
    for n in 0..60 / (1 + rng.below(60)) + rng.below(6) {
      table.add([product, "{n}"], if rng.chance(0.8) { 1 } else { -1 })
    }
  }

  if rng.chance(0.3) { contract([table], [other_dimension, "product"]).table } else { table }
}

test "two tables that share one dimension are estimated exactly, among any number of others" (
  seed: u64,
  other_count: u8,
) {
  set_time_limit(120s)
  var rng = random.new(seed)
  var tables = [uneven_table("maker", edit rng), uneven_table("user", edit rng)].list()
  keep = ["maker", "product", "user"][..]
  real = F64(contract(tables.map(table => table), keep).table.size())
  expect plan(tables.map(table => table), keep)[0].estimated_cells.round() == real

  tables.grow_by(other_count % 12, table_of("", ["1"]))
  answer = contract_in_order(tables.map(table => table), keep, in_turn(tables.size))
  expect answer.steps[0].planned.estimated_cells.round() == real
}

const side = 200

// Pairs each label with one other, and maybe each catch-all product with every label. It may have
// every figure in two years, which then have to be summed.
fn linking_table(first: Str, second: Str, edit rng: random.Rng) -> Table {
  years = ["2025", "2026"][..rng.between(1, 2)]
  var table = Table.new([first, second, "year of {first} by {second}"])
  for year in years {
    for n in 0..side { table.add(["{n}", "{n}", year], 1) }
  }

  if first != "product" { return table }
  for product in ["other", "rest"] {
    for n in 0..if rng.chance(0.6) { side } else { 1 } {
      for year in years { table.add([product, "{n}", year], 1) }
    }
  }

  table
}

fn every_label(dimension: Str) -> Table {
  var table = table_of(dimension, ["other 1", "rest 1"])
  for n in 0..side { table.add(["{n}"], 1) }
  table
}

// The extra tables have a 1 for every label, so they needn't make any step larger.
test "no step is far larger than it has to be, whichever labels are heavy" (
  seed: u64,
  extra_count: u8,
) {
  set_time_limit(120s)
  var rng = random.new(seed)
  names = ["product", "maker", "user"][..]
  var tables = [(0, 1), (0, 2), (1, 2)].map(((a, b)) => linking_table(names[a], names[b], edit rng))
  keep = [names[rng.below(3)]]
  least = every_order(3)
      .map(order => {
        most_products(contract_in_order(tables.map(table => table), keep, order))
      })
      .min()
    else panic("there are three orders")

  for _ in 0..extra_count % 12 { tables.push(every_label(names[rng.below(3)])) }
  rng.shuffle(edit tables)
  expect most_products(contract(tables.map(table => table), keep)) <= 3 * least
}
