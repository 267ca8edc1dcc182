// Orders of joins, for the tests and the scripts.

import sparsetable { Answer, Join }

pub fn joins(pairs: [(Int, Int)]) -> List<Join> {
  pairs.map(((left, right)) => Join { left, right })
}

// Returns the joins of a plan, or of the steps that were taken, from each step's operands.
pub fn joins_of(operands: [List<Int>]) -> List<Join> {
  operands.filter(each => each.size == 2).map(each => Join { left: each[0], right: each[1] })
}

// Returns the order that joins each table to the result of those before it.
pub fn in_turn(table_count: Int) -> List<Join> {
  List.filled_by(table_count - 1, n => {
    Join { left: if n == 0 { 0 } else { table_count + n - 1 }, right: n + 1 }
  })
}

// Returns every way to join this many tables, apart from swapping a join's two sides.
pub fn every_order(table_count: Int) -> List<List<Join>> {
  orders_of(List.filled_by(table_count, n => n), table_count)
}

fn orders_of(operands: [Int], next: Int) -> List<List<Join>> {
  if operands.size == 1 { return [[]] }
  var orders = List<List<Join>>()
  for at, left in operands {
    for right in operands[at + 1..] {
      rest = operands.filter(operand => operand != left and operand != right) + [next]

      // allow(may-not-terminate): each call has one operand fewer, and tests only have a few
      for order in orders_of(rest, next + 1) { orders.push([Join { left, right }] + order) }
    }
  }

  orders
}

pub fn most_products(answer: Answer) -> Int {
  answer.steps.map(step => step.products).max() else panic("there's always a step")
}
