// Runs a million cells, a thousand tables and 100,000 labels through the package, with answers that
// are known in advance.

import random
import sparsetable { Table, contract, plan }

data Wrong { what: Text }

fn check(holds: Bool, what: Str) {
  if not holds { fail Wrong { what } }
}

// Each of a thousand sellers sends 1 to each of a thousand of the two thousand buyers.
fn trade(sign: Int) -> Table {
  var table = Table.new(["seller", "buyer"])
  for n in 0..1_000_000 { table.add(["{n / 1000}", "{n / 1000 + n % 1000}"], sign) }
  table
}

fn many_cells() {
  var sales = trade(1)
  refunds = trade(-1)
  by_seller = contract([sales, refunds], ["seller"]).table
  check(
    by_seller.size() == 1000 and by_seller.entries().all(entry => entry.value == -1000),
    "totals",
  )

  // The two tables have the same keys and the same hash.
  refunds.each((labels, value) => sales.add(labels, value))
  check(sales.size() == 0 and sales.bytes() == Table.new([]).bytes(), "canceled cells")

  // Visiting slots in order would make this quadratic.
  var refilled = copy sales
  refunds.each((labels, value) => refilled.add(labels, value))
  check(refilled.size() == 1_000_000, "refilled cells")
}

// Each table moves every one of seven labels on to the next.
fn many_tables() {
  links = List.filled_by(1000, n => {
    var link = Table.new(["t{n}", "t{n + 1}"])
    for day in 0..7 { link.add(["{day}", "{(day + 1) % 7}"], 1) }
    link
  })

  moved = contract(links.map(link => link), ["t0", "t1000"]).table
  check(moved.size() == 7 and moved.get(["0", "{1000 % 7}"]) == 1, "a long chain")
}

// Two products in the middle of a dense range are too large for an Int, and cancel.
fn huge_products() {
  var ones = Table.new(["i", "j", "k"]), fours = Table.new(["k"])
  for n in 0..512 * 256 * 2 { ones.add(["{n / 512}", "{n / 2 % 256}", "{n % 2}"], 1) }
  for k, amount in [1 << 62, -(1 << 62)] {
    ones.add(["7", "7", "{k}"], amount)
    fours.add(["{k}"], 4)
  }

  entries = contract([ones, fours], ["i", "j"]).table.entries()
  check(entries.size == 512 * 256 and entries.all(entry => entry.value == 8), "huge products")
}

// Gives each firm from 1 to `most` figures.
fn firms(dimensions: [Str], most: Int, seed: u64) -> Table {
  var table = Table.new(dimensions), rng = random.new(seed)
  for n in 0..100_000 {
    for figure in 0..rng.between(1, most) {
      table.add(["F{n.zero_pad(7)}"[..], "{figure}"][..dimensions.size], 1)
    }
  }

  table
}

fn check_planned_quickly(tables: [read Table]) {
  start = Clock.monotonic()
  steps = plan(tables, [])
  check(steps.size == 9 and Clock.monotonic() - start < 1s, "the time to plan ten tables")
}

fn many_labels() {
  even = firms(["firm"], 1, seed: 0)
  check(contract(List.filled_by(10, _ => even), []).table.get([]) == 100_000, "ten tables")
  check_planned_quickly(List.filled_by(10, _ => even))

  // Hardly any two firms have the same counts in all of these.
  uneven = List.filled_by(10, n => firms(["firm", "d{n / 2}"], 4, u64(n)))
  check_planned_quickly(uneven.map(table => table))
}

fn main() {
  many_labels()
  many_cells()
  huge_products()
  many_tables()
}
