import ./item_sizes { expect_item_bytes }
import /tests/orders { joins }

fn network(tables: [List<Int>], keep: [Int]) -> Network {
  Network {
    axes: List.filled_by(4, axis => Axis {
      label_count: 10,
      uses: tables.count(axes => axes.has(axis)) + Int(keep.has(axis)),
    }),
    tables: tables.map(axes => Shape {
      held: axes.map(axis => Held { axis, uses: 1 }),
      cells: 10.0,
    }),
  }
}

test "an order has to use each operand once, after it's made" {
  expect is_complete([], 1)
  expect is_complete(joins([(2, 0), (1, 3)]), 3)
  expect not is_complete([], 0)
  expect not is_complete(joins([(0, 1)]), 3)
  expect not is_complete(joins([(0, 0)]), 2)
  expect not is_complete(joins([(0, -1)]), 2)
  expect not is_complete(joins([(0, 3), (1, 2)]), 3)
  expect not is_complete(joins([(0, 1), (1, 2)]), 3)
}

test "an axis stays until the last table that has it is joined" {
  steps = network([[0, 1], [1], [1, 2]], keep: [0, 2]).steps(joins([(0, 1), (3, 2)]))
  expect steps.map(step => step.axes) == [[0, 1], [0, 2]]
  expect steps.map(step => step.result) == [3, 4]
}

test "an axis that one table has is summed before the join" {
  steps = network([[0, 1], [1, 2]], keep: [2]).steps(joins([(0, 1)]))
  expect steps.map(step => step.axes) == [[1], [2]]
  expect steps[0].right is none and steps[0].result == 0
}

test "the steps that remain are the same from any point on, and no table is summed twice" {
  whole = network([[0, 1], [1, 2], [2, 3]], keep: [])
  order = joins([(0, 1), (2, 3)])
  steps = whole.steps(order)
  expect steps.map(step => step.result) == [0, 3, 2, 4]

  var progress = Progress {}
  for at, step in steps {
    expect whole.steps_after(progress, order[progress.join_count..]) == steps[at..]
    expect whole.follow(edit progress, step) == step
  }

  expect progress.results.keys() == [4]
}

test "a lone table takes one step, even with nothing to sum" {
  expect network([[0, 1]], keep: [0, 1]).steps([]).size == 1
}

fn estimate(tables: [List<Int>], keep: [Int]) -> F64 {
  whole = network(tables, keep)
  whole.joined(whole.tables[0], whole.tables[1]).cells.round_to(2)
}

// Each table has 10 cells, and each axis has 10 labels.
test "estimates follow from how many cells match, and how many of those merge" {
  expect estimate([[0], [1]], keep: [0, 1]) == 100.0
  expect estimate([[0, 1], [0, 1]], keep: [0, 1]) == 1.0
  expect estimate([[0, 1], [1, 2]], keep: [0, 2]) == (100.0 * (1.0 - 0.99.powi(10))).round_to(2)
  expect estimate([[0], [0]], keep: []) == 1.0
}

test "a Held and a Step are counted at their real sizes" {
  expect_item_bytes(held_bytes, () => Held { axis: 0, uses: 1 })
  expect_item_bytes(step_bytes, () => Step {
    left: 0,
    right: none,
    result: 0,
    axes: [],
    estimated_cells: 1.0,
    estimated_products: 1.0,
  })
}
