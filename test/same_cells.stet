// Contracts large or many tables that have the same cells, in a built program.

import sparsetable { Answer, Problem, Table, contract, contract_in_order, plan }
import /bench/timing
import /tests/checks { check }
import /tests/firms { Economy, is_cheap, small }
import /tests/orders { joins, joins_of, most_products }

// The gate's scripts run side by side, so each time is the best of a few.
fn takes_at_most(
  times: Int,
  call: fn() -> Answer fails Problem,
  other: fn() -> Answer fails Problem,
) -> Bool {
  var best = forever, other_best = forever
  for _ in 0..5 {
    other_best = min(other_best, timing.measure(() => { _ = other() }).1)
    best = min(best, timing.measure(() => { _ = call() }).1)
    if best <= other_best * times { return true }
  }

  false
}

// Returns every order of the numbers below `count`.
fn arrangements(count: Int) -> List<List<Int>> {
  var all: List<List<Int>> = [[]]
  for number in 0..count {
    all = all.flat_map(rest => List.filled_by(number + 1, at => rest[..at] + [number] + rest[at..]))
  }

  all
}

// The five tables are listed in every order. Ten of the twelve look alike to the planner, so it's
// the other two that are put in every place.
fn every_listing() {
  tables = small.tables()
  var listings = arrangements(5)
  for content_at in 0..11 {
    for rate_at in 0..12 {
      var twelve = [0, 1] + List.filled(8, 2)
      twelve.insert(content_at, 3)
      twelve.insert(rate_at, 4)
      listings.push(twelve)
    }
  }

  for listed in listings {
    answer = contract(listed.map(at => tables[at]), ["firm"])
    check(small.is_answer(answer.table, _ => 3000), "the figures for {listed}")
    check(is_cheap(answer), "the cost of {listed}")
  }
}

fn a_million_firms() {
  economy = Economy { firms: 1_000_000, products: 5000, industries: 500 }
  (ones, content, rate) = (economy.by_firm((_, _) => 1), economy.content(), economy.rate(_ => 1))
  tables: List<read Table> = [ones, ones, ones, content, rate]
  answer = contract(tables, ["firm"])
  check(economy.is_answer(answer.table, _ => 2500), "the figures of a million firms")
  check(most_products(answer) <= 5_000_000, "their multiplications")
  check(answer.memory.peak_bytes < 300_000_000, "their memory")

  by_hand = joins([(0, 1), (5, 2), (3, 4), (6, 7)])
  check(
    takes_at_most(
      3,
      () => contract(tables, ["firm"]),
      () => contract_in_order(tables, ["firm"], by_hand),
    ),
    "their time",
  )
}

// Every step is far over its estimate, and no order is better than another.
fn check_not_slowed(table: Table, count: Int) {
  tables: List<read Table> = List.filled_by(count, _ => table)
  planned = joins_of(plan(tables, ["firm"]).map(step => step.operands))
  check(
    takes_at_most(
      2,
      () => contract(tables, ["firm"]),
      () => contract_in_order(tables, ["firm"], planned),
    ),
    "the time for {count} tables",
  )
}

fn many_tables() {
  table = small.by_firm((firm, k) => Int(k <= firm % 5))
  answer = contract(List.filled_by(200, _ => table), ["firm"])
  check(small.is_answer(answer.table, firm => 1 + firm % 5), "the figures of 200 tables")
  check_not_slowed(table, 200)
}

fn main() {
  every_listing()
  a_million_firms()
  many_tables()
}
