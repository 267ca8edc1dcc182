// Contractions of tables with the same cells, whose first joins are far larger than estimated.
// test/same_cells.stet has larger ones, and lists these in every order.

import sparsetable { contract, contract_in_order, plan }
import ./firms { is_cheap, small }
import ./helpers { in_turn }

test "quantities times prices times taxes are cheap, among five tables or twelve" {
  set_time_limit(120s)
  tables = small.tables()
  listed = [0, 1] + List.filled(each(1, 8), 2) + [3, 4]
  for order in [listed[..], listed.reversed()[..]] {
    answer = contract(order.map(at => tables[at]), ["firm"])
    expect small.is_answer(answer.table, _ => 3000)
    expect is_cheap(answer)
  }
}

test "their plan is still too low, and an order that's given is followed" {
  set_time_limit(120s)
  tables = small.tables()
  planned = plan(tables.map(table => table), ["firm"])
  expect planned.map(step => step.estimated_cells.round()) == [1000.0, 10.0, 1000.0, 975.0]

  answer = contract_in_order(tables.map(table => table), ["firm"], in_turn(5))
  expect small.is_answer(answer.table, _ => 3000)
  expect answer.steps.map(step => step.planned.operands) == [[0, 1], [5, 2], [6, 3], [7, 4]]
  expect answer.steps[2].products == 10_000_000
}

test "huge figures along the way still overflow, or cancel cheaply" {
  set_time_limit(120s)
  var tables = small.tables()
  for at in [0, 1] { tables[at] = small.by_firm((_, _) => 1 << 40) }
  expect contract(tables.map(table => table), ["firm"]) fails :overflow(["f0"])

  tables[4] = small.rate(industry => if industry % 2 == 1 { -1 } else { 1 })
  answer = contract(tables.map(table => table), ["firm"])
  expect answer.table.size() == 0 and is_cheap(answer)
}
