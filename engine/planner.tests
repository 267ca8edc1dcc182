import ./item_sizes { expect_item_bytes }
import ./networks { made_uneven, random_network, width_of }
import ./schedule { Axis, Held }
import ./spread { Measured }
import /tests/orders { every_order }

fn width(network: Network, shape: Shape) -> Int {
  shape.held.sum(held => width_of(network.axes[held.axis]))
}

fn join_cost(network: Network, left: Shape, right: Shape) -> F64 {
  network.products(left, right) + network.joined(left, right).cells
}

// Returns the shape of each operand, by its number.
fn operands(network: Network, order: [Join]) -> List<Shape> {
  var shapes = network.tables.map(shape => network.summed(shape))
  for join in order {
    shapes.push(network.joined(shapes[join.left], shapes[join.right]))
  }

  shapes
}

// Returns none for an order that's too wide.
fn cost(network: Network, order: [Join]) -> F64? {
  shapes = operands(network, order)
  if shapes.any(shape => width(network, shape) > 64) { return none }
  order.sum(join => join_cost(network, shapes[join.left], shapes[join.right]))
}

// The same numbers may have been added up in another order.
fn is_at_most(a: F64, b: F64) -> Bool { a <= b * (1.0 + 1.0e-9) }

// Whether the estimate for each set of tables is the same, whatever order they're joined in. The
// search keeps one estimate for each set, so only then can every order be compared with its choice.
fn estimates_agree(network: Network) -> Bool {
  var estimates = Map<Int, F64>()
  for order in every_order(network.tables.size) {
    var sets = List.filled_by(network.tables.size, number => 1 << number)
    for join in order { sets.push(sets[join.left] | sets[join.right]) }
    for at, shape in operands(network, order) {
      first = estimates.get_or_insert(sets[at], shape.cells)
      if not is_at_most(first, shape.cells) or not is_at_most(shape.cells, first) { return false }
    }
  }

  true
}

// Returns how many of the orders fit.
fn expect_cheapest_of_all(network: Network) -> Int {
  costs = every_order(network.tables.size).filter_map(order => cost(network, order))
  chosen = cheapest_order(network).joins
  expect schedule.is_complete(chosen, network.tables.size)
  expect (cost(network, chosen) is none) == costs.is_empty()
  if cost(network, chosen) is some(found) and estimates_agree(network) {
    expect costs.all(other => is_at_most(found, other))
  }

  costs.size
}

type Few = Int where 1 <= it <= 5

test "the search finds the cheapest order that fits, if any does" (seed: u64, table_count: Few) {
  _ = expect_cheapest_of_all(random_network(seed, table_count))
}

test "so it does if the labels are uneven" (seed: u64, table_count: Few) {
  _ = expect_cheapest_of_all(made_uneven(random_network(seed, table_count), seed))
}

test "the random networks include those where no order fits, and where only some do" {
  set_time_limit(120s)
  networks = List.filled_by(300, seed => random_network(u64(seed), 4))
  fitting = networks.map(network => expect_cheapest_of_all(network))
  expect networks.count(network => estimates_agree(network)) >= 150
  expect fitting.count(count => count == 0) >= 5
  expect fitting.count(count => 0 < count < every_order(4).size) >= 50
}

test "ten tables are still searched, which can beat taking the cheapest join each time" {
  set_time_limit(120s)
  expect List.filled_by(20, seed => random_network(u64(seed), 10)).any(network => {
    greedy = cost(network, join_greedily(network, operands(network, []))) else return false
    (cost(network, cheapest_order(network).joins) else panic("an order fits")) < greedy
  })
}

test "with more, each join is the cheapest of those that fit and have an axis in common" (
  seed: u64,
) {
  even = random_network(seed, 11)
  network = if each(false, true) { made_uneven(even, seed) } else { even }
  order = cheapest_order(network).joins
  expect schedule.is_complete(order, 11)

  shapes = operands(network, order)
  var unused = List.filled_by(11, number => number)
  for at, join in order {
    chosen = rank(network, shapes[join.left], shapes[join.right])
    for position, left in unused {
      for right in unused[position + 1..] {
        expect chosen <= rank(network, shapes[left], shapes[right])
      }
    }

    unused = unused.filter(number => number != join.left and number != join.right) + [11 + at]
  }
}

fn rank(network: Network, left: Shape, right: Shape) -> (Bool, Bool, F64) {
  is_too_wide = width(network, network.joined(left, right)) > 64
  are_unrelated = not left.axes().any(axis => right.axes().has(axis))
  (is_too_wide, are_unrelated, join_cost(network, left, right))
}

test "of operands that are alike and lined up, the latest is in the first join" {
  count = each(2..30)
  shape = Shape { held: [Held { axis: 0, uses: 1 }], cells: 100.0 }
  network = Network {
    axes: [Axis { label_count: 100, uses: count }],
    tables: List.filled(count, shape),
  }

  numbers = line_up(List.filled_by(count, number => number))
  first = order_of(network, network.tables).joins[0]
  expect [numbers[first.left], numbers[first.right]].has(count - 1)
}

test "choosing is reckoned by the joins that are weighed, and the uneven labels that are compared" {
  work = [4, 10, 200].map(count => {
    network = random_network(0, count)
    choosing_work(network, network.tables.map(shape => shape))
  })

  expect work == [800, 590_480, 400_000]

  // There are three pairs of tables, and 13 joins to weigh.
  counts = List.filled_by(1000, label => 1 + label)
  Measured { bands, spreads, .. } = spread.measure([counts, counts, counts])
  network = Network {
    axes: [Axis { label_count: 1000, uses: 3, bands }],
    tables: spreads.map(each => Shape {
      held: [Held { axis: 0, uses: 1, spread: each }],
      cells: 1.0,
    }),
  }

  expect choosing_work(network, network.tables.map(shape => shape)) == 13 * 20 + 3 * 1000 / 4
}

test "a Subplan is counted at its real size" {
  expect_item_bytes(subplan_bytes, () => Subplan {
    shape: Shape { held: [], cells: 1.0 },
    cost: 0.0,
    left: 0,
  })
}
