// Contractions of tables with the same cells, whose first joins are far larger than estimated.
// test/same_cells.stet has larger ones, and lists these in every order.

import random
import sparsetable { Table, contract, contract_in_order, plan }
import ./firms { Economy, is_cheap, small }
import ./helpers { scattered, table_of }
import ./orders { in_turn, joins_of, most_products }

test "quantities times prices times taxes are cheap, among five tables or twelve" {
  set_time_limit(120s)
  tables = small.tables()
  listed = [0, 1] + List.filled(each(1, 8), 2) + [3, 4]
  for order in [listed[..], listed.reversed()[..]] {
    answer = contract(order.map(at => tables[at]), ["firm"])
    expect small.is_answer(answer.table, _ => 3000)
    expect is_cheap(answer)
  }
}

test "once the order is chosen again, a table is indexed and not a result of the same size" {
  set_time_limit(120s)
  tables = small.tables()
  step = contract(tables.map(table => table), ["firm"]).steps[1]
  expect step.planned.operands.has(5) and step.cells == tables[0].size()
  expect step.index_bytes == 0  // The table's own map is the index.
}

test "their plan is still too low, and an order that's given is followed" {
  set_time_limit(120s)
  tables = small.tables()
  planned = plan(tables.map(table => table), ["firm"])
  expect planned.map(step => step.estimated_cells.round()) == [1000.0, 10.0, 1000.0, 975.0]

  answer = contract_in_order(tables.map(table => table), ["firm"], in_turn(5))
  expect small.is_answer(answer.table, _ => 3000)
  expect answer.steps.map(step => step.planned.operands) == [[0, 1], [5, 2], [6, 3], [7, 4]]
  expect answer.steps[2].products == 10_000_000
}

test "huge figures along the way still overflow, or cancel cheaply" {
  set_time_limit(120s)
  var tables = small.tables()
  for at in [0, 1] { tables[at] = small.by_firm((_, _) => 1 << 40) }
  expect contract(tables.map(table => table), ["firm"]) fails :overflow(["f0"])

  tables[4] = small.rate(industry => if industry % 2 == 1 { -1 } else { 1 })
  answer = contract(tables.map(table => table), ["firm"])
  expect answer.table.size() == 0 and is_cheap(answer)
}

test "choosing again among many tables that are alike doesn't pile up results" {
  set_time_limit(120s)
  table = Economy { firms: 10_000, products: 100, industries: 1 }.by_firm((_, _) => 1)
  tables: List<read Table> = List.filled_by(20, _ => table)
  planned = joins_of(plan(tables, ["firm"]).map(step => copy step.operands))
  as_planned = contract_in_order(tables, ["firm"], planned).memory.peak_bytes
  expect contract(tables, ["firm"]).memory.peak_bytes <= as_planned + 2 * 8 * table.size()
}

// Eleven tables are planned greedily. After one join ten are left, and each set of those is
// searched.
test "the memory of choosing again is in the record" {
  set_time_limit(120s)
  var tables = Economy { firms: 500, products: 500, industries: 400 }.tables()
  _ = tables.remove(2)
  tables.grow_by(7, table_of("", ["1"]))
  chosen = contract(tables.map(table => table), ["firm"])
  joins = joins_of(chosen.steps.map(step => copy step.planned.operands))
  given = contract_in_order(tables.map(table => table), ["firm"], joins)
  expect chosen.memory.peak_bytes == given.memory.peak_bytes
  expect chosen.memory.label_bytes > given.memory.label_bytes + 1023 * 48
}

fn full(names: [Str], sizes: [Int]) -> Table {
  var table = Table.new(names)
  for n in 0..sizes[0] * (sizes.get(1) else 1) {
    labels = ["{n % sizes[0]}", "{n / sizes[0]}"]
    table.add(labels[..names.size].map(label => label[..]), 1)
  }

  table
}

type Alike = Int where 2 <= it <= 14

// The tables by firm and product have one random set of cells, or nearly. Full tables lead on from
// product, through one or two classifications, to a rate. If those are joined first, no step needs
// more multiplications than the largest table has figures.
test "no step is far larger than it has to be, however many tables have the same cells" (
  seed: u64,
  alike: Alike,
) {
  set_time_limit(120s)
  var rng = random.new(seed)
  sizes = [rng.between(200, 500), rng.between(20, 60), rng.between(20, 60)]
  cells = scattered([("firm", rng.between(1000, 4000)), ("product", sizes[0])], 10_000, rng.next())
  var tables = List.filled_by(alike, _ => {
    var table = Table.new(["firm", "product"])
    missing = [0.0, 0.0, 0.05][rng.below(3)]
    cells.each((labels, _) => if not rng.chance(missing) { table.add(labels, rng.between(1, 3)) })
    table
  })

  names = ["product"[..], "industry", "sector"][..rng.between(2, 3)]
  for at in 0..names.size {
    tables.push(full(names[at..].first_items(2), sizes[at..names.size]))
  }

  rng.shuffle(edit tables)

  largest = tables.map(table => table.size()).max() else panic("there are tables")
  expect most_products(contract(tables.map(table => table), ["firm"])) <= 3 * largest
}
