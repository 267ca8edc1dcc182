// Runs millions of cells, a thousand tables and 100,000 labels through the package, with answers
// that are known in advance.

import random
import sparsetable { Divided, Table, apportion, contract, divide, plan }
import /tests/checks { check, within_a_second }

// Each of a thousand sellers sends 1 to each of a thousand of the two thousand buyers.
fn trade(sign: Int) -> Table {
  var table = Table.new(["seller", "buyer"])
  for n in 0..1_000_000 { table.add(["{n / 1000}", "{n / 1000 + n % 1000}"], sign) }
  table
}

fn many_cells() {
  var sales = trade(1)
  refunds = trade(-1)
  by_seller = contract([sales, refunds], ["seller"]).table
  check(
    by_seller.size() == 1000 and by_seller.entries().all(entry => entry.value == -1000),
    "totals",
  )

  // The two tables have the same keys and the same hash.
  refunds.each((labels, value) => sales.add(labels, value))
  check(sales.size() == 0 and sales.bytes() == Table.new([]).bytes(), "canceled cells")

  // Visiting slots in order would make this quadratic.
  var refilled = copy sales
  refunds.each((labels, value) => refilled.add(labels, value))
  check(refilled.size() == 1_000_000, "refilled cells")
}

// Each table moves every one of seven labels on to the next.
fn many_tables() {
  links = List.filled_by(1000, n => {
    var link = Table.new(["t{n}", "t{n + 1}"])
    for day in 0..7 { link.add(["{day}", "{(day + 1) % 7}"], 1) }
    link
  })

  moved = contract(links.map(link => link), ["t0", "t1000"]).table
  check(moved.size() == 7 and moved.get(["0", "{1000 % 7}"]) == 1, "a long chain")
}

// Two products in the middle of a dense range are too large for an Int, and cancel.
fn huge_products() {
  var ones = Table.new(["i", "j", "k"]), fours = Table.new(["k"])
  for n in 0..512 * 256 * 2 { ones.add(["{n / 512}", "{n / 2 % 256}", "{n % 2}"], 1) }
  for k, amount in [1 << 62, -(1 << 62)] {
    ones.add(["7", "7", "{k}"], amount)
    fours.add(["{k}"], 4)
  }

  entries = contract([ones, fours], ["i", "j"]).table.entries()
  check(entries.size == 512 * 256 and entries.all(entry => entry.value == 8), "huge products")
}

// Gives each firm from 1 to `most` figures.
fn firms(dimensions: [Str], most: Int, seed: u64) -> Table {
  var table = Table.new(dimensions), rng = random.new(seed)
  for n in 0..100_000 {
    for figure in 0..rng.between(1, most) {
      table.add(["F{n.zero_pad(7)}"[..], "{figure}"][..dimensions.size], 1)
    }
  }

  table
}

fn check_plan_of_ten(tables: [read Table]) {
  steps = within_a_second("plan ten tables", () => plan(tables, []))
  check(steps.size == 9, "the steps for ten tables")
}

fn many_labels() {
  even = firms(["firm"], 1, seed: 0)
  check(contract(List.filled_by(10, _ => even), []).table.get([]) == 100_000, "ten tables")
  check_plan_of_ten(List.filled_by(10, _ => even))

  // Hardly any two firms have the same counts in all of these.
  uneven = List.filled_by(10, n => firms(["firm", "d{n / 2}"], 4, u64(n)))
  check_plan_of_ten(uneven.map(table => table))
}

fn all_matched(take divided: Divided) -> Table {
  check(divided.left_out.size() == 0, "what's left out")
  take divided.table
}

fn many_parts() {
  var totals = Table.new(["industry", "year"]), weights = Table.new(["industry", "region"])
  for industry in 0..400 {
    for year in 0..25 { totals.add(["{industry}", "{year}"], 1_000_003) }
    for region in 1..=200 { weights.add(["{industry}", "r{region}"], region) }
  }

  parts = all_matched(within_a_second("apportion", () => apportion(totals, weights, ["region"])))
  shares = all_matched(within_a_second("divide", () => divide(parts, totals, 10_000)))
  check(parts.size() == 2_000_000, "the number of parts")
  check(contract([parts], ["industry", "year"]).table.entries() == totals.entries(), "their sums")
  regions = ["r1"[..], "r2", "r100", "r200"]
  totals.each((labels, _) => {
    cells = regions.map(region => labels + [region])
    check(cells.map(cell => parts.get(cell)) == [50, 99, 4975, 9950], "parts")
    check(cells.map(cell => shares.get(cell)) == [0, 1, 50, 99], "shares")
  })
}

// Of 10 billion combinations of labels, each firm has one total and two weights.
fn sparse_parts() {
  var totals = Table.new(["firm"]), weights = Table.new(["site", "firm"])
  for n in 0..100_000 {
    totals.add(["{n}"], 3)
    for site in n..n + 2 { weights.add([site.zero_pad(6), "{n}"], 1) }
  }

  parts =
    all_matched(within_a_second("apportion sparsely", () => apportion(totals, weights, ["site"])))
  check(parts.size() == 200_000 and parts.get(["99", "000099"]) == 2, "sparse parts")
}

fn many_revisions() {
  var table = Table.new(["industry", "year", "region"])
  var other = Table.new(["region", "year", "industry"])
  for n in 0..2_000_000 {
    (industry, year, region) = ("{n / 5000}", "{n / 200 % 25}", "r{n % 200 + 1}")
    table.add([industry, year, region], 3)
    other.add([region, year, industry], if n % 200 < 100 { 1 } else { 2 })
  }

  within_a_second("add a large table", () => table.add_table(other, -3))
  check(table.size() == 1_000_000, "the figures that are left")
  table.each((_, value) => check(value == -3, "a figure that's left"))

  within_a_second("add 10,000 small tables", () => {
    for n in 0..10_000 {
      var revision = Table.new(["region", "year", "industry"])
      revision.add(["r1", "{n % 25}", "{n / 25}"], 5)
      table.add_table(revision, 1)
    }
  })

  check(table.size() == 1_010_000, "the figures after revisions")
  check(contract([table], []).table.get([]) == 50_000 - 3_000_000, "their sum")
}

// A small table's time mustn't go with the large one's labels, even if it brings new ones.
fn revisions_with_many_labels() {
  var table = firms(["firm", "site"], 4, seed: 0)
  size = table.size()
  within_a_second("add 10,000 small tables with new labels", () => {
    for n in 0..10_000 {
      var revision = Table.new(["site", "firm"])
      revision.add(["new {n}", "new {n}"], 1)
      table.add_table(revision, 1)
    }
  })

  check(table.size() == size + 10_000, "the figures with new labels")
}

// With the same keys in both, taking cells in their slots' order would be quadratic.
fn tables_with_the_same_keys() {
  sales = trade(1)
  var table = copy sales
  within_a_second("cancel a table", () => table.add_table(sales, -1))
  check(table.size() == 0 and table.bytes() == Table.new([]).bytes(), "a canceled table")
  within_a_second("refill a table", () => table.add_table(sales, 2))
  check(contract([table, sales], []).table.get([]) == 2_000_000, "a refilled table")
}

fn main() {
  many_revisions()
  revisions_with_many_labels()
  tables_with_the_same_keys()
  many_parts()
  sparse_parts()
  many_labels()
  many_cells()
  huge_products()
  many_tables()
}
